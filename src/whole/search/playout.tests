import random
import ../../models { random_season }

test "a playout finds just what branching does, wherever its steps run out" (seed: Int) {
  var rng = random.new(seed), playout = Playout()
  levels = [3, 10, 1_000_000][rng.below(3)]
  var best = Draft(random_season(seed, rng.between(2, 40), rng.between(1, 60), 12, levels))
  if rng.chance(0.5) { best.fill() }

  for _ in 0..10 {
    count = rng.between(1, max_members)
    (groups, steps) = (rng.sample(best.all_groups(), count), rng.below(5_000))
    expected = best.better_placings(groups, steps)
    expect playout.run(best, groups, steps) == expected
    for placing in expected else [] { best.place(placing) }
  }
}
