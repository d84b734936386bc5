// Searches for the best split plan, starting from the plan that keeps each group whole. Serving the
// most ewes is easy, but doing so with the fewest pens is NP-hard. So only a small roster is
// searched in full. Effort is counted in steps, so the same notes give the same plan.
//
// Every number in this file decides where the search stops, and so can change that plan.
import parallel
import ../../promises
import ../rosters { Mates, Roster }
import ../split_plan { mended }
import ./bunches { Suits }
import ./repenning { Repenning, distances_of }
import ./split_cost { Cost }
import ./subsets
import ./yard { Yard, suits_of }

// A large roster spends all of `max_steps` on one try. A smaller one gets several, from other
// seeds.
pub data Effort {
  steps_per_ewe: Size = 600_000,
  max_steps: Size = 4_000_000_000,
  max_tries: Size = 8,
}

fn cheapest(roster: Roster, plans: [Mates]) -> Mates {
  plans.min_by(mates => Cost.of_plan(roster, mates)) else panic("there's a plan to choose")
}

// What every try works from.
type Search { roster: read Roster, start: [Size?], suits: List<Suits>, distances: List<List<F32>> }

// Starting afresh may not help, so it gets half of the steps at most. Fewer pens outrank lower
// kinship, so they get up to three quarters of what's left.
fn Search.one_try(self, seed: Int, steps: Size) -> Mates {
  var fresh = Repenning(Yard(@roster, @suits, @start), @distances, seed)
  fresh.start_afresh(steps / 2)
  better = cheapest(@roster, [@start, mended(@roster, fresh.yard.mates())])

  steps_left = steps - fresh.yard.steps
  var rounds = Repenning(Yard(@roster, @suits, better), @distances, seed)
  rounds.cut_pens(steps_left * 3 / 4)
  rounds.cut_kinship(steps_left)
  mended(@roster, rounds.yard.mates())  // A late round may have made room to join two pens.
}

// With more pairings of a group and a ram than this, steps wait for memory, so fewer are taken.
const pairings_in_cache = 1_500_000

// `start` has to serve as many ewes as can be served.
fn improved(roster: Roster, start: [Size?], effort: Effort) -> Mates {
  distances = roster.groups.map(group => distances_of(roster, group))
  search = Search { roster, start, suits: suits_of(roster, start), distances }
  slowness = (roster.groups.size * roster.rams.size).ceil_div(pairings_in_cache)
  max_steps = effort.max_steps.ceil_div(slowness)
  steps = min(effort.steps_per_ewe * roster.ewe_count, max_steps)
  tries = min(max_steps / steps, effort.max_tries)
  cheapest(roster, parallel.filled_by(tries, seed => search.one_try(seed, steps)))
}

// `is_best` is false unless every other plan has been ruled out.
pub data Proposal { mates: Mates, is_best: Bool }

// The roster mustn't have any promises.
fn choose_freely(
  roster: Roster,
  unsplit: [Size?],
  is_whole_best: Bool,
  effort: Effort,
) -> Proposal {
  if subsets.is_small(roster) {
    return Proposal { mates: subsets.best_mates(roster), is_best: true }
  }

  start = mended(roster, unsplit)

  // If no more ewes can be served, a split would only add pens.
  if is_whole_best and start == unsplit { return Proposal { mates: start, is_best: true } }
  Proposal { mates: improved(roster, start, effort), is_best: false }
}

// `whole` has each group's ram. `is_whole_best` says if it's the best plan that splits no group.
pub fn propose(
  roster: Roster,
  whole: [Size?],
  is_whole_best: Bool,
  effort: Effort = Effort {},
) -> Proposal {
  unsplit = rosters.unsplit(roster.groups, whole)
  if roster.promised.all(ram => ram is none) {
    return choose_freely(roster, unsplit, is_whole_best, effort)
  }

  others = roster.unpromised_ewes().map(ewe => unsplit[ewe])
  Proposal { mates, is_best } =
    choose_freely(roster.after_promises(), others, is_whole_best, effort)
  Proposal { mates: promises.filled_in(roster.promised, mates), is_best }
}
