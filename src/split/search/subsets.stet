// Finds the very best split plan for a few ewes. It adds one ram at a time, and keeps the least
// cost of each set of ewes. A set has a bit for each ewe.
import ../rosters { Mates, Roster }
import ./split_cost { Cost }

// This is enough for 12 ewes and 94 rams, or 14 and 10. It can change the plan, since a larger
// roster only gets the best that rounds find.
const max_steps = 50_000_000

pub fn is_small(roster: Roster) -> Bool {
  3.checked_pow(roster.ewe_count) is some(steps) and steps <= max_steps / roster.rams.size
}

fn members(set: Size, start: Size, end: Size) -> List<Size> {
  List<Size>.filled_by(end - start, at => start + at).filter(ewe => ((set >> ewe) & 1) == 1)
}

// What it costs to give each set of ewes this mate, or none if a rule forbids it.
fn costs_with(roster: Roster, mate: Size?) -> List<Cost?> {
  List<Cost?>.filled_by(1 << roster.ewe_count, set => {
    if mate is some(ram) {
      ewes = members(set, 0, roster.ewe_count)
      if ewes.size > roster.rams[ram].max_ewes { return none }
      if not ewes.all(ewe => roster.allows(ewe, ram)) { return none }
    }

    var cost = Cost {}
    for group in roster.groups {
      cost = cost.plus(Cost.of_pen(roster, group, mate, members(set, group.start, group.end)))
    }

    cost
  })
}

// Lowers each set's least cost by what this ram can do. Returns the part of each set that he gets.
fn add_ram(edit least: List<Cost>, costs: [Cost?]) -> List<Size> {
  var parts = List<Size>.filled(least.size, 0)

  // Larger sets go first, so that the costs which they read don't count on him yet.
  for set in reverse 0..least.size {
    var his = set
    while his != 0 {
      if costs[his] is some(cost) and least[set - his].plus(cost) < least[set] {
        (least[set], parts[set]) = (least[set - his].plus(cost), his)
      }

      his = (his - 1) & set
    }
  }

  parts
}

pub fn best_mates(roster: Roster) -> Mates {
  var least = costs_with(roster, none).map(cost => cost else panic("any ewes may go without"))
  parts = List.filled_by(roster.rams.size, ram => add_ram(edit least, costs_with(roster, ram)))
  var mates = Mates.filled(roster.ewe_count, none), left = least.size - 1
  for ram, his in reverse parts {
    for ewe in members(his[left], 0, roster.ewe_count) { mates[ewe] = ram }
    left -= his[left]
  }

  mates
}
