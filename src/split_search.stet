// Searches for the best split plan, starting from the plan that keeps each group whole. Serving the
// most ewes is easy, but doing so with the fewest pens is NP-hard. So only a small roster is
// searched in full. Effort is counted in steps, so the same notes give the same plan.
import parallel
import ./bunches { Suits }
import ./repenning { Repenning }
import ./rosters { Mates, Roster }
import ./split_cost { Cost }
import ./splitting { mended }
import ./subsets
import ./yard { Yard, suits_of }

// A large roster spends all of `max_steps` on one try. A smaller one gets several, from other
// seeds.
pub data Effort {
  steps_per_ewe: Size = 600_000,
  max_steps: Size = 4_000_000_000,
  max_tries: Size = 8,
}

fn cheapest(roster: Roster, plans: [Mates]) -> Mates {
  plans.min_by(mates => Cost.of_plan(roster, mates)) else panic("there's a plan to choose")
}

fn one_try(roster: Roster, suits: [Suits], start: [Size?], seed: Int, steps: Size) -> Mates {
  var fresh = Repenning(Yard(roster, suits, start), seed)
  fresh.start_afresh(steps / 2)
  better = cheapest(roster, [start, mended(roster, fresh.yard.mates())])

  var search = Repenning(Yard(roster, suits, better), seed)
  search.cut_pens(steps - fresh.yard.steps)
  mended(roster, search.yard.mates())  // A late round may have made room to join two pens.
}

// `start` has to serve as many ewes as can be served.
fn improved(roster: Roster, start: [Size?], effort: Effort) -> Mates {
  suits = suits_of(roster, start)
  steps = min(effort.steps_per_ewe * roster.ewe_count, effort.max_steps)
  tries = min(effort.max_steps / steps, effort.max_tries)
  cheapest(roster, parallel.filled_by(tries, seed => one_try(roster, suits, start, seed, steps)))
}

// `is_best` is false unless every other plan has been ruled out.
pub data Proposal { mates: Mates, is_best: Bool }

// `whole` has each group's ram. `is_whole_best` says if it's the best plan that splits no group.
pub fn propose(
  roster: Roster,
  whole: [Size?],
  is_whole_best: Bool,
  effort: Effort = Effort {},
) -> Proposal {
  if subsets.is_small(roster) {
    return Proposal { mates: subsets.best_mates(roster), is_best: true }
  }

  var unsplit = Mates()
  for at, group in roster.groups { unsplit.grow_by(group.size(), whole[at]) }
  start = mended(roster, unsplit)

  // If no more ewes can be served, a split would only add pens.
  if is_whole_best and start == unsplit { return Proposal { mates: start, is_best: true } }
  Proposal { mates: improved(roster, start, effort), is_best: false }
}
