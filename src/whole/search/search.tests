import graph
import random
import ../../models { random_season }
import ../seasons { SeasonGroup, SeasonRam }
import ./plain_search

// Mending would hide a bug in the search, so no test lets it.
fn recommend(season: Season, effort: Effort = Effort {}) -> Recommendation {
  found = propose(season, effort).approved(season)
  expect not found.was_mended
  found
}

// What README.md ranks plans by, lowest first, or none if a ram is too close or overworked, or a
// promise is broken.
fn score(season: Season, choices: [Size?]) -> (Int, Int, Int, Int)? {
  var left_out = 0
  var kinship = 0
  var thin = 0
  var borrowed = 0
  var given = List.filled(season.rams.size, 0)
  for at, group in season.groups {
    if season.promised[at] is not none and choices[at] != season.promised[at] { return none }

    ram = choices[at] else {
      left_out += group.ewe_count
      continue
    }

    candidate = season.rams[ram]
    given[ram] += group.ewe_count
    if candidate.highest[at] > season.limit.units or given[ram] > candidate.max_ewes { return none }

    kinship += candidate.totals[at]
    thin += Int(candidate.has_thin_records)
    borrowed += Int(candidate.flock != group.flock)
  }

  (left_out, kinship, thin, borrowed)
}

fn best_of_all_plans(season: Season) -> (Int, Int, Int, Int)? {
  base = season.rams.size + 1
  List
    .filled_by(
      base.pow(season.groups.size),
      code => score(season, List<Size?>.filled_by(season.groups.size, group => {
        Size.of(code / base.pow(group) % base - 1)
      })),
    )
    .filter_map(found => found)
    .min()
}

type Few = Int where 0 <= it <= 4

test "a small season gets the best of all its plans" (seed: Int, groups: Few, rams: Few) {
  season = random_season(seed, groups + 1, rams, 4, 5)
  found = recommend(season)
  expect found.is_best and score(season, found.plan.choices) == best_of_all_plans(season)
}

// Tries a promise for about half of the groups, and keeps those that break no rule.
fn with_promises(take season: Season, edit rng: random.Rng) -> Season {
  for group in 0..season.groups.size {
    if rng.chance(0.5) { season.promised[group] = rng.below(season.rams.size) }
    if score(season, season.promised) is none { season.promised[group] = none }
  }

  season
}

test "with promises, it gets the best of the plans that keep them" (
  seed: Int,
  groups: Few,
  rams: Few,
) {
  var rng = random.new(seed)
  season = with_promises(random_season(seed, groups + 1, rams + 1, 4, 5), edit rng)
  found = recommend(season)
  expect found.is_best and score(season, found.plan.choices) == best_of_all_plans(season)
}

test "a large season's promises are kept, by the search and by mending any guess" (seed: Int) {
  var rng = random.new(seed)
  season = with_promises(random_season(seed, 30, rng.between(1, 30), 6, 100), edit rng)
  found = recommend(season, Effort { max_rounds: 30, full_steps: 1_000 })
  expect score(season, found.plan.choices) is not none

  guess = Choices.filled_by(rng.below(35), _ => Size.of(rng.between(-1, season.rams.size)))
  expect score(season, season.mended(guess)) is not none
}

test "a search that's cut short still keeps the rules, and says that it was" (
  seed: Int,
  rounds: Few,
) {
  season = random_season(seed, 20, 8, 6, 100)
  found = recommend(season, Effort { max_rounds: rounds, full_steps: 0 })
  expect score(season, found.plan.choices) is not none and not found.is_best
}

test "a group gives up its best ram if he's the only one for another" {
  season = Season {
    limit: 6.25,
    groups: [SeasonGroup { ewe_count: 1 }, SeasonGroup { ewe_count: 1 }],
    rams: [
      SeasonRam { max_ewes: 1, highest: [0, 62_500], totals: [0, 62_500] },
      SeasonRam { max_ewes: 1, highest: [62_500, 250_000], totals: [62_500, 250_000] },
    ],
    promised: [none, none],
  }

  expect recommend(season).plan.choices == [1, 0]
}

test "with one group to a ram, rounds alone match an exact assignment" {
  set_time_limit(120s)
  season = Season { ..random_season(each(1, 2, 3), 30, 30, 1, 10_000), limit: 100 }
  costs = List.filled_by(30 * 30, at => u32(season.rams[at % 30].totals[at / 30]))
  var least = 0
  for group, ram in graph.min_cost_assignment(30, 30, costs) {
    least += costs[group * 30 + Int(ram else panic("there's a ram for each group"))]
  }

  found = recommend(season, Effort { full_steps: 0 })
  expect score(season, found.plan.choices) is some((0, kinship, _, _)) and kinship == least
}

test "a season with no groups has an empty plan" {
  expect recommend(random_season(1, 0, 2, 4, 5)).plan.choices.is_empty()
}

test "a proposal that breaks a rule is mended, and isn't called the best" {
  season = Season {
    limit: 6.25,
    groups: [SeasonGroup { ewe_count: 2 }, SeasonGroup { ewe_count: 2 }],
    rams: [
      SeasonRam { max_ewes: 3, highest: [0, 0], totals: [0, 0] },
      SeasonRam { max_ewes: 4, highest: [62_501, 0], totals: [62_501, 0] },
    ],
    promised: [none, none],
  }

  // In turn: too close, too many ewes, a ram wasted, no such ram, too few and too many choices.
  choices = each<Choices>([1, 1], [0, 0], [0, none], [0, 2], [], [0, 1, 1])
  found = Proposal { choices, is_best: true }.approved(season)
  expect found.plan.choices == [0, 1] and found.was_mended and not found.is_best
}

fn expect_plain_plan(season: Season, effort: Effort) {
  found = recommend(season, effort)
  plain = plain_search.recommend(season, effort)
  expect found.plan.choices == plain.plan.choices and found.is_best == plain.is_best
}

test "any season gets the plain search's plan, wherever its steps run out" (seed: Int) {
  var rng = random.new(seed)
  season = random_season(
    seed,
    rng.between(1, 30),
    rng.between(1, 30),
    rng.between(1, 12),
    [3, 10, 10_000][rng.below(3)],
  )
  expect_plain_plan(season, Effort { max_rounds: rng.below(30), full_steps: rng.below(50_000) })
}

test "a season like a valley's gets the plain search's plan, through many batches of rounds" {
  set_time_limit(120s)
  season = random_season(each(1, 2), 70, 66, 45, 10_000)
  expect_plain_plan(season, Effort { max_rounds: 700, full_steps: 1_000_000 })
}

test "rounds that have too many ewes or offers for a playout get the plain search's plan too" {
  (groups, rams, largest) = each((20, 14, 2_000), (150, 150, 3))
  expect_plain_plan(random_season(1, groups, rams, largest, 5), Effort {
    max_rounds: 40,
    full_steps: 0,
  })
}
