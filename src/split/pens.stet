// A pen is the ewes of one group who get the same ram, or who get none.
import ./rosters { Mates, Roster, RosterGroup }

pub data Pen { ram: Size?, ewes: List<Size> }

// The pen has just those of the group's ewes who get its ram, each of them once.
pub spec fn is_pen_of(group: RosterGroup, mates: [Size?], pen: Pen) -> Bool {
  pen.ewes.size > 0
    and group.end <= mates.size
    and pen.ewes == range_list(group.start, group.end)
      .filter(ewe => { mates.get(ewe) is some(mate) and mate == pen.ram })
}

// Each of the group's ewes is in just one of these pens.
pub spec fn are_pens_of(group: RosterGroup, mates: [Size?], pens: [Pen]) -> Bool {
  (every pen in pens { is_pen_of(group, mates, pen) })
    and every ewe in group.start..group.end { pens.count(pen => pen.ewes.has(ewe)) == 1 }
}

// Each of these mates once, in the rams' order, with none last.
fn distinct(mates: [Size?]) -> Mates {
  claim every ram in result { mates.has(ram) }
  claim every mate in mates { result.count(ram => ram == mate) == 1 }

  var rams = Mates()
  for mate in mates { rams.push_unique(mate) }
  rams.sorted_by(ram => (ram is none, ram else 0))
}

fn pen_with(group: RosterGroup, mates: [Size?], ram: Size?) -> Pen {
  require group.end <= mates.size
  claim result.ram == ram
  claim if mates[group.start..group.end].has(ram) { is_pen_of(group, mates, result) }
  claim every ewe in group.start..group.end { result.ewes.has(ewe) == (mates[ewe] == ram) }

  ewes = group.ewes()
  prove every ewe in group.start..group.end { ewes.has(ewe) } by {
    prove ewes[ewe - group.start] == ewe
  }

  Pen { ram, ewes: ewes.filter(ewe => mates[ewe] == ram) }
}

// A group's pens in the rams' order, with the ewes who have no ram last.
pub fn of_group(group: RosterGroup, mates: [Size?]) -> List<Pen> {
  claim are_pens_of(group, mates, result)

  own = mates[group.start..group.end]
  rams = distinct(own)
  pens = rams.map(ram => pen_with(group, mates, ram))
  prove every ewe in group.start..group.end { pens.count(pen => pen.ewes.has(ewe)) == 1 } by {
    counts_match(pens, rams, ewe, own[ewe - group.start])
  }

  pens
}

proof fn counts_match(pens: [Pen], rams: [Size?], ewe: Size, mate: Size?) {
  require pens.size == rams.size, every at, pen in pens { pen.ewes.has(ewe) == (rams[at] == mate) }
  claim pens.count(pen => pen.ewes.has(ewe)) == rams.count(ram => ram == mate)

  if pens.size > 0 {
    counts_match(pens[..pens.size - 1], rams[..rams.size - 1], ewe, mate)
  }
}

fn can_take(roster: Roster, rooms: [Int], ram: Size, pen: Pen) -> Bool {
  pen.ewes.size <= rooms[ram] and pen.ewes.all(ewe => roster.allows(ewe, ram))
}

type Join { ewes: List<Size>, from: Size, to: Size }

fn first_join(roster: Roster, rooms: [Int], pens: [Pen]) -> Join? {
  for pen in pens {
    from = pen.ram else continue
    for other in pens {
      if other.ram is some(to) and to != from and can_take(roster, rooms, to, pen) {
        return Join { ewes: pen.ewes, from, to }
      }
    }
  }

  none
}

// Mates with fewer pens than these, if some group has two rams where one could take both pens.
pub fn joined(roster: Roster, mates: [Size?]) -> Mates? {
  var fewer = copy mates, rooms = roster.rooms(mates), has_joined = false
  for group in roster.groups {
    while first_join(roster, rooms, of_group(group, fewer)) is some(join) {
      for ewe in join.ewes { fewer[ewe] = join.to }
      rooms[join.from] += join.ewes.size
      rooms[join.to] -= join.ewes.size
      has_joined = true
    }
  }

  if has_joined { fewer } else { none }
}
