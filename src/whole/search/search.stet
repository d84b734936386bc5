// Searches for the best plan. Fitting whole groups to rams with limited room is the generalized
// assignment problem, which is NP-hard. So a small season is searched in full, and a large one is
// improved a few groups at a time. Effort is counted in steps, so the same notes give the same
// plan.
import ../../promises
import ../seasons { Choices, Season }
import ../whole_plan { Plan }
import ./draft { Draft }
import ./rounds

// Chooses again for these groups, and keeps the result if it's better. Returns true if it ruled out
// every other choice for them within `max_steps`.
fn replan(edit best: Draft, groups: [u32], max_steps: Int) -> Bool {
  var branching = best.branching(groups, max_steps)
  is_finished = branching.run(best.needs)
  for placing in branching.best { best.place(placing) }
  is_finished
}

// These keep a large season's search short. They decide where it stops, and so can change the plan.
pub data Effort {
  rounds_per_group: Size = 400,
  max_rounds: Size = 30_000,
  full_steps: Size = 30_000_000,  // For a search of all the groups at once.
}

// A first try gets `full_steps` divided by this, which settles a small season with no rounds. The
// rounds start from what it found, so this can change the plan too.
const first_try_divisor = 100

// `is_best` is false if the search stopped before it had ruled out every other plan.
pub data Proposal { choices: Choices, is_best: Bool }

// The season mustn't have any promises.
fn choose_freely(season: Season, effort: Effort) -> Proposal {
  var best = Draft(season)
  best.fill()

  groups = best.all_groups()
  var is_best = replan(edit best, groups, effort.full_steps / first_try_divisor)
  if not is_best {
    market =
      rounds.improve(edit best, min(effort.rounds_per_group * groups.size, effort.max_rounds))
    is_futile = market is some(prices)
      and best.branching(groups, effort.full_steps)
        .is_futile(best.needs, placings => prices.rules_out(best, placings))
    is_best = not is_futile and replan(edit best, groups, effort.full_steps)
    best.fill()  // A late move may have made room.
  }

  Proposal { choices: best.choices(), is_best }
}

pub fn propose(season: Season, effort: Effort = Effort {}) -> Proposal {
  if season.promised.all(ram => ram is none) { return choose_freely(season, effort) }

  Proposal { choices, is_best } = choose_freely(season.after_promises(), effort)
  Proposal { choices: promises.filled_in(season.promised, choices), is_best }
}

// `was_mended` means that the search has a bug, since it should only propose what keeps the rules.
pub data Recommendation { plan: Plan, is_best: Bool, was_mended: Bool = false }

// Whatever was proposed, this gives a plan.
pub fn Proposal.approved(self, take season: Season) -> Recommendation {
  proved require seasons.can_keep_promises(season)
  claim result.plan.season == old season
  claim result.was_mended == (not seasons.keeps_rules(old season, @choices))
  claim result.was_mended or result.plan.choices == @choices
  claim result.is_best == (@is_best and not result.was_mended)
  claim never panics
  claim terminates

  choices = season.mended(@choices)
  was_mended = choices != @choices
  plan = Plan.approve(season, choices) else panic("mended choices keep the rules")
  Recommendation { plan, is_best: @is_best and not was_mended, was_mended }
}
