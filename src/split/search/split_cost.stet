// What split plans are ranked by.
import ../pens
import ../rosters { Roster, RosterGroup }

// The lowest is best, and the fields are in order of importance.
pub data Cost {
  unserved: Int = 0,
  pens: Int = 0,
  kinship: Int = 0,
  thin: Int = 0,
  borrowed: Int = 0,
}

pub Cost is Ordered

pub inline fn Cost.plus(self, other: Cost) -> Cost {
  Cost {
    unserved: @unserved + other.unserved,
    pens: @pens + other.pens,
    kinship: @kinship + other.kinship,
    thin: @thin + other.thin,
    borrowed: @borrowed + other.borrowed,
  }
}

pub fn Cost.of_pen(roster: Roster, group: RosterGroup, mate: Size?, ewes: [Size]) -> Cost {
  if ewes.is_empty() { return Cost {} }

  number = mate else return Cost { unserved: ewes.size, pens: 1 }
  ram = roster.rams[number]
  Cost {
    pens: 1,
    kinship: ewes.sum(ewe => Int(ram.kinships[ewe])),
    thin: Int(ram.has_thin_records),
    borrowed: Int(ram.flock != group.flock),
  }
}

pub fn Cost.of_plan(roster: Roster, mates: [Size?]) -> Cost {
  var cost = Cost {}
  for group in roster.groups {
    for pen in pens.of_group(group, mates) {
      cost = cost.plus(Cost.of_pen(roster, group, pen.ram, pen.ewes))
    }
  }

  cost
}
