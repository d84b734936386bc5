import random
import ../../models { random_season }
import ./branching { Placing }

fn trades_of(best: Draft, market: Market) -> Trades {
  Trades.of(best, market, market.gap(best)) else panic("few trades save anything")
}

// Plays rounds to their end, and returns how many of them improved the draft.
fn expect_right_verdicts(edit best: Draft, market: Market, seed: Int, rounds: Size) -> Int {
  var rng = random.new(seed), improvements = 0, trades = trades_of(best, market)
  for _ in 0..rounds {
    groups = rng.sample(best.all_groups(), 5)
    var branching = best.branching(groups, Int.max_value()), scratch = Scratch()
    expect branching.run(best.needs)
    if branching.best.all(placing => placing.offer == best.taken[placing.group]) { continue }

    expect trades.may_improve(best, groups, edit scratch)
    for placing in branching.best { best.place(placing) }
    trades = trades_of(best, market)
    improvements += 1
  }

  improvements
}

test "a round that could improve the draft is never ruled out" (seed: Int, has_ties: Bool) {
  var best = Draft(random_season(seed, 14, 14, 6, if has_ties { 5 } else { 10_000 }))
  best.fill()
  market = Market.of(best) else return
  _ = expect_right_verdicts(edit best, market, seed, 20)
}

test "that holds with more groups than a word has bits" {
  var best = Draft(random_season(1, 100, 110, 2, 10_000))
  best.fill()

  // With so many rams, that's nearly the best plan. So spoil it a little.
  for group in 0..100 by 7 {
    offer = best.needs[group].next_with_room(best.rooms, best.taken[group] + 1)
    best.place(Placing { group: u32(group), offer })
  }

  market = Market.of(best) else panic("there are rams enough")
  expect expect_right_verdicts(edit best, market, 1, 500) > 10
}

test "every round is ruled out once the draft is the best" {
  var best = Draft(random_season(each(1..6), 10, 14, 6, 10_000)), scratch = Scratch()
  best.fill()
  market = Market.of(best) else panic("there are rams enough")
  var branching = best.branching(best.all_groups(), Int.max_value())
  expect branching.run(best.needs)
  for placing in branching.best { best.place(placing) }
  trades = trades_of(best, market)
  expect not trades.may_improve(best, best.all_groups(), edit scratch)
}
