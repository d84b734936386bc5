import random
import ./rosters { RosterGroup, RosterRam }
import ./split_models { expect_sound, random_roster, with_promises }

test "any proposal becomes a sound plan, which needs no more mending" (seed: Int) {
  var rng = random.new(seed)
  drawn = random_roster(seed, rng.between(1, 40), rng.between(1, 15), 8)
  roster = if each(false, true) { with_promises(drawn, edit rng) } else { drawn }

  // It may be too long or too short, and name a ram who isn't there.
  proposed = Mates.filled_by(rng.below(45), _ => Size.of(rng.between(-1, roster.rams.size)))
  plan = SplitPlan(roster, proposed)
  expect_sound(roster, plan.mates)
  expect mended(roster, plan.mates) == plan.mates
}

test "every ewe moves along, if that's what it takes to serve one more" {
  size = 300
  rams = List.filled_by(size, ram => RosterRam {
    max_ewes: 1,
    kinships: List.filled_by(size, ewe => if ram <= ewe <= ram + 1 { 0 } else { 1 }),
  })

  roster = Roster {
    limit: 0,
    ewe_count: size,
    groups: [RosterGroup { start: 0, end: size }],
    rams,
    promised: Mates.filled(size, none),
  }

  expect mended(roster, Mates.filled_by(size, ewe => Size.of(ewe - 1)))
    == Mates.filled_by(size, ewe => ewe)
}
