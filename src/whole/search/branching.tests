import ../../models { random_season }
import ./draft { Draft }
import ./market { Market }
import ./rounds

test "a search that's called futile does run out of steps, with nothing found" {
  set_time_limit(120s)
  var futile_count = 0
  for seed in 0..50 {
    var best = Draft(random_season(seed, 24, 22, 12, if seed % 2 == 0 { 10_000 } else { 20 }))
    best.fill()
    _ = rounds.improve(edit best, seed)
    market = Market.of(best) else continue
    for steps in [10, 100, 1_000, 10_000, 100_000] {
      var branching = best.branching(best.all_groups(), steps)
      if not branching.is_futile(best.needs, placings => market.rules_out(best, placings)) {
        continue
      }

      futile_count += 1
      expect not branching.run(best.needs)
      expect branching.best.all(placing => placing.offer == best.taken[placing.group])
    }
  }

  expect futile_count >= 20
}
