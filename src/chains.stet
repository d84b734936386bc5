// Serves more ewes by chains of moves: an ewe who has no ram takes another's place, who takes a
// third's, and so on until one goes to a ram with room. If there's no such chain, no plan serves
// more. These are a matching's augmenting paths, found many at a time as Hopcroft and Karp do.
import ./rosters { Mates, Roster }

// For each ram, the fewest ewes who must give up their places for a chain to reach him. It's none
// if no chain does.
pub fn depths_of(roster: Roster, mates: [Size?]) -> List<Size?> {
  ewes = List<Size>.filled_by(mates.size, ewe => ewe)
  var depths = List<Size?>.filled(roster.rams.size, none)
  var movers = ewes.filter(ewe => mates[ewe] is none), depth: Size = 0
  while not movers.is_empty() {
    for ram in 0..depths.size {
      if depths[ram] is none and movers.any(ewe => roster.allows(ewe, ram)) { depths[ram] = depth }
    }

    movers = ewes.filter(ewe => mates[ewe] is some(ram) and depths[ram] == depth)
    depth += 1
  }

  depths
}

// `asked` counts the ewes who have been tried for each ram, since none needs a second try.
type Chains { roster: read Roster, depths: [Size?], mates: Mates, asked: List<Size> }

// The next ewe who could come to this ram in a shortest chain.
fn Chains.next_mover(edit self, ram: Size) -> Size? {
  for ewe in @asked[ram]..@mates.size {
    if not @roster.allows(ewe, ram) { continue }
    if @mates[ewe] is some(from) and @depths[from].map(depth => depth + 1) != @depths[ram] {
      continue
    }

    @asked[ram] = ewe + 1
    return ewe
  }

  @asked[ram] = @mates.size
  none
}

// Works back from a ram with room to an ewe who has no ram. Returns false if there's no such chain.
fn Chains.serve_one(edit self, last_ram: Size) -> Bool {
  var moves = List<(Size, Size)>(), ram = last_ram
  loop {
    if @next_mover(ram) is some(ewe) {
      moves.push((ewe, ram))
      ram = @mates[ewe] else break
    } else {
      dead_end = moves.pop() else return false
      ram = dead_end.1
    }
  }

  for (ewe, to) in moves { @mates[ewe] = to }
  true
}

fn with_chains(roster: Roster, mates: [Size?], depths: [Size?], rooms: [Int]) -> Mates {
  var chains = Chains { roster, depths, mates, asked: List.filled(rooms.size, 0) }
  for ram, room in rooms {
    var left = room
    while depths[ram] is not none and left > 0 and chains.serve_one(ram) { left -= 1 }
  }

  chains.mates
}

// Mates that serve more ewes than these, if there are any.
pub fn serving_more(roster: Roster, mates: [Size?]) -> Mates? {
  (depths, rooms) = (depths_of(roster, mates), roster.rooms(mates))
  for ram, room in rooms {
    if depths[ram] is not none and room > 0 { return with_chains(roster, mates, depths, rooms) }
  }

  none
}
