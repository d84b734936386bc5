import random
import ../split_models { best_score, expect_sound, random_roster, score }

test "a few ewes get the best of all their plans" (seed: Int) {
  var rng = random.new(seed)
  roster = random_roster(seed, rng.between(1, 7), rng.between(1, 4), 5)
  mates = best_mates(roster)
  expect_sound(roster, mates)
  expect score(roster, mates) == best_score(roster)
}

test "so do 12 ewes with 4 rams" {
  set_time_limit(120s)
  roster = Roster { ..random_roster(each(0..8), 12, 4, 7), limit: 0.0003 }
  expect is_small(roster) and score(roster, best_mates(roster)) == best_score(roster)
}

expect not is_small(random_roster(0, 17, 1, 5)) and not is_small(random_roster(0, 1_000, 1, 5))
