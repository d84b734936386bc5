import random
import ../rosters { RosterGroup, RosterRam }
import ../split_models { keeps_rules, most_served, random_roster, score }
import ../split_plan

test "a split group moves an ewe to make room for another group's" {
  roster = Roster {
    limit: 0,
    ewe_count: 5,
    groups: [RosterGroup { start: 0, end: 2 }, RosterGroup { start: 2, end: 5 }],
    rams: [1, 3, 2].map(max_ewes => RosterRam { max_ewes, kinships: [0, 0, 0, 0, 0] }),
    promised: Mates.filled(5, none),
  }

  mates: Mates = [0, 1, 1, 1, 2]
  suits = suits_of(roster, mates)
  var yard = Yard(roster, suits, mates)
  yard.close(0, 0)
  yard.settle(0)
  expect yard.mates() == [1, 1, 2, 1, 2] and yard.pen_count == 3
}

test "any changes keep the rules and the counts, and can be undone" (seed: Int) {
  var rng = random.new(seed)
  roster = random_roster(seed, rng.between(1, 150), rng.between(1, 10), rng.between(1, 100))
  var kept = split_plan.mended(roster, [])
  (suits, most) = (suits_of(roster, kept), most_served(roster))
  var yard = Yard(roster, suits, kept)
  for _ in 0..50 {
    (group, ram) = (rng.below(roster.groups.size), rng.below(yard.rooms.size))
    if yard.holders[ram].has(group) { yard.close(group, ram) } else { yard.open(group, ram) }
    yard.settle(group)

    mates = yard.mates()
    expect keeps_rules(roster, mates)
    if yard.folds.all(fold => fold.loose.size == 0) {
      (left_out, pens, _, _, _) = score(roster, mates)
      expect left_out == roster.ewe_count - most and pens == yard.pen_count
      yard.keep()
      kept = mates
    } else if rng.chance(0.2) {
      yard.undo()
      expect yard.mates() == kept
    }
  }
}
