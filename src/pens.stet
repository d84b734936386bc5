// A pen is the ewes of one group who get the same ram, or who get none.
import ./rosters { Group, Mates, Roster }

pub data Pen { ram: Size?, ewes: List<Size> }

// A group's pens in the rams' order, with the ewes who have no ram last.
pub fn of_group(group: Group, mates: [Size?]) -> List<Pen> {
  var rams = List<Size?>()
  for mate in mates[group.start..group.end] { rams.push_unique(mate) }
  rams.sort_by(ram => (ram is none, ram else 0))

  ewes = group.ewes()
  rams.map(ram => Pen { ram, ewes: ewes.filter(ewe => mates[ewe] == ram) })
}

fn can_take(roster: Roster, rooms: [Int], ram: Size, pen: Pen) -> Bool {
  pen.ewes.size <= rooms[ram] and pen.ewes.all(ewe => roster.allows(ewe, ram))
}

type Join { ewes: List<Size>, from: Size, to: Size }

fn first_join(roster: Roster, rooms: [Int], pens: [Pen]) -> Join? {
  for pen in pens {
    from = pen.ram else continue
    for other in pens {
      if other.ram is some(to) and to != from and can_take(roster, rooms, to, pen) {
        return Join { ewes: pen.ewes, from, to }
      }
    }
  }

  none
}

// Mates with fewer pens than these, if some group has two rams where one could take both pens.
pub fn joined(roster: Roster, mates: [Size?]) -> Mates? {
  var fewer = copy mates, rooms = roster.rooms(mates), has_joined = false
  for group in roster.groups {
    while first_join(roster, rooms, of_group(group, fewer)) is some(join) {
      for ewe in join.ewes { fewer[ewe] = join.to }
      rooms[join.from] += join.ewes.size
      rooms[join.to] -= join.ewes.size
      has_joined = true
    }
  }

  if has_joined { fewer } else { none }
}
