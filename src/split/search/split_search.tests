import random
import ../rosters { RosterGroup, RosterRam }
import ../split_models { best_score, expect_sound, random_roster, score, with_promises }

fn from_nothing(roster: Roster, effort: Effort = Effort {}) -> Proposal {
  propose(roster, Mates.filled(roster.groups.size, none), false, effort)
}

test "a large roster's plan is sound wherever its steps run out, and isn't called the best" (
  seed: Int,
) {
  var rng = random.new(seed)
  roster = random_roster(seed, rng.between(17, 200), rng.between(1, 20), rng.between(1, 100))
  effort = Effort { steps_per_ewe: rng.between(1, 5_000), max_tries: 2 }
  found = from_nothing(roster, effort)
  expect_sound(roster, found.mates)
  expect not found.is_best and found == from_nothing(roster, effort)
}

test "rounds find as few pens as the full search does" {
  set_time_limit(120s)
  roster = random_roster(each(0..100), 12, 5, 7)
  found = improved(roster, mended(roster, []), Effort { steps_per_ewe: 20_000 })
  expect score(roster, found).1 == score(roster, subsets.best_mates(roster)).1
}

test "no group is split if they all just fit, two to a ram" {
  set_time_limit(120s)
  var groups = List<RosterGroup>(), ewe_count: Size = 0
  for size in [12, 13, 14, 16, 18, 22, 24, 25, 25, 28, 30, 34, 34, 35, 35, 37] {
    groups.push(RosterGroup { start: ewe_count, end: ewe_count + size })
    ewe_count += size
  }

  rams = [31, 42, 46, 49, 51, 52, 59, 72].map(max_ewes => RosterRam {
    max_ewes,
    kinships: List.filled(ewe_count, 0),
  })

  roster = Roster { limit: 0, ewe_count, groups, rams, promised: Mates.filled(ewe_count, none) }
  expect score(roster, from_nothing(roster, Effort { max_tries: 1 }).mates) == (0, 16, 0, 0, 0)
}

test "the best whole plan is still the best if no split serves more" {
  roster = Roster {
    limit: 0,
    ewe_count: 50,
    groups: [RosterGroup { start: 0, end: 20 }, RosterGroup { start: 20, end: 50 }],
    rams: [RosterRam { max_ewes: each(20, 21), kinships: List.filled(50, 0) }],
    promised: Mates.filled(50, none),
  }

  expect propose(roster, [0, none], true, Effort { max_steps: 1_000 }).is_best
    == (roster.rams[0].max_ewes == 20)
}

test "a large group's two pens get the most distant rams, and each ewe the better of them" {
  ewe_count = 100
  rams = List.filled_by(6, ram => RosterRam {
    max_ewes: 70,
    kinships: List.filled_by(ewe_count, ewe => if ram == 2 + ewe % 2 { 1 } else { 5 }),
  })

  roster = Roster {
    limit: 6.25,
    ewe_count,
    groups: [RosterGroup { start: 0, end: ewe_count }],
    rams,
    promised: Mates.filled(ewe_count, none),
  }

  expect from_nothing(roster, Effort { steps_per_ewe: 5_000 }).mates
    == Mates.filled_by(ewe_count, ewe => 2 + ewe % 2)
}

test "a few ewes get the best of the plans that keep the promises" (seed: Int) {
  var rng = random.new(seed)
  roster = with_promises(random_roster(seed, rng.between(1, 8), rng.between(1, 4), 3), edit rng)
  found = from_nothing(roster)
  expect_sound(roster, found.mates)
  expect found.is_best and score(roster, found.mates) == best_score(roster)
}

test "a large roster's plan keeps the promises, and needs no mending" (seed: Int) {
  var rng = random.new(seed)
  drawn = random_roster(seed, rng.between(40, 200), rng.between(1, 20), rng.between(1, 30))
  roster = with_promises(drawn, edit rng)
  found = from_nothing(roster, Effort { steps_per_ewe: rng.between(1, 5_000), max_tries: 2 })
  expect_sound(roster, found.mates)
  expect mended(roster, found.mates) == found.mates
}
