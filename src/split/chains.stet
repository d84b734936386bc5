// Serves more ewes by chains of moves: an ewe who has no ram takes another's place, who takes a
// third's, and so on until one goes to a ram with room. If there's no such chain, no plan serves
// more. These are a matching's augmenting paths, found many at a time as Hopcroft and Karp do.
// An ewe who is promised a ram never moves.
import ./rosters { Mates, Roster, ewes_given, ewes_served }

spec fn is_reached(depths: [Size?], ram: Int) -> Bool { depths.get(ram) is some(some(_)) }

// An ewe with this mate could be part of a chain, unless he's promised to her.
spec fn is_mover(depths: [Size?], mate: Size?) -> Bool {
  if mate is some(ram) { is_reached(depths, ram) } else { true }
}

// Each of the first `count` rams is reached if he's within the limit for this ewe.
spec fn is_followed(roster: Roster, depths: [Size?], ewe: Int, count: Int) -> Bool {
  every ram in 0..count {
    if roster.is_distant(ewe, ram) { is_reached(depths, ram) }
  }
}

spec fn is_closed(roster: Roster, mates: [Size?], depths: [Size?]) -> Bool {
  depths.size == roster.rams.size and mates.size == roster.ewe_count and every ewe, mate in mates {
    if roster.promised[ewe] is none and is_mover(depths, mate) {
      is_followed(roster, depths, ewe, depths.size)
    }
  }
}

// For each ram, the fewest ewes who must give up their places for a chain to reach him. It's none
// if no chain does.
pub fn depths_of(roster: Roster, mates: [Size?]) -> List<Size?> {
  require mates.size == roster.ewe_count
  claim is_closed(roster, mates, result)

  ewes = roster.unpromised_ewes()
  var depths = List<Size?>.filled(roster.rams.size, none)
  var movers = ewes.filter(ewe => mates[ewe] is none), depth: Size = 0
  while not movers.is_empty() {
    invariant every ewe, mate in mates {
      if roster.promised[ewe] is none and is_mover(depths, mate) {
        movers.has(ewe) or is_followed(roster, depths, ewe, depths.size)
      }
    }

    for ram in 0..depths.size {
      invariant every ewe in movers { is_followed(roster, depths, ewe, ram) }

      if depths[ram] is none and movers.any(ewe => roster.allows(ewe, ram)) { depths[ram] = depth }
    }

    movers = ewes.filter(ewe => mates[ewe] is some(ram) and depths[ram] == depth)
    depth += 1
  }

  depths
}

// `asked` counts the ewes who have been tried for each ram, since none needs a second try.
type Chains { roster: read Roster, depths: [Size?], mates: Mates, asked: List<Size> }

// The next ewe who could come to this ram in a shortest chain.
fn Chains.next_mover(edit self, ram: Size) -> Size? {
  for ewe in @asked[ram]..@mates.size {
    if not @roster.allows(ewe, ram) or @roster.promised[ewe] is not none { continue }
    if @mates[ewe] is some(from) and @depths[from].map(depth => depth + 1) != @depths[ram] {
      continue
    }

    @asked[ram] = ewe + 1
    return ewe
  }

  @asked[ram] = @mates.size
  none
}

// Works back from a ram with room to an ewe who has no ram. Returns false if there's no such chain.
fn Chains.serve_one(edit self, last_ram: Size) -> Bool {
  var moves = List<(Size, Size)>(), ram = last_ram
  loop {
    if @next_mover(ram) is some(ewe) {
      moves.push((ewe, ram))
      ram = @mates[ewe] else break
    } else {
      dead_end = moves.pop() else return false
      ram = dead_end.1
    }
  }

  for (ewe, to) in moves { @mates[ewe] = to }
  true
}

fn with_chains(roster: Roster, mates: [Size?], depths: [Size?], rooms: [Int]) -> Mates {
  var chains = Chains { roster, depths, mates, asked: List.filled(rooms.size, 0) }
  for ram, room in rooms {
    var left = room
    while depths[ram] is not none and left > 0 and chains.serve_one(ram) { left -= 1 }
  }

  chains.mates
}

// Mates that serve more ewes than these, if there are any.
pub fn serving_more(roster: Roster, mates: [Size?]) -> Mates? {
  claim if result is none and roster.permits(mates) { roster.serves_most(mates) }

  (depths, rooms) = (depths_of(roster, mates), roster.rooms(mates))
  for ram, room in rooms {
    if depths[ram] is not none and room > 0 { return with_chains(roster, mates, depths, rooms) }
  }

  prove every other: Mates {
    if roster.permits(mates) and roster.permits(other) { ewes_served(other) <= ewes_served(mates) }
  } by {
    none_serves_more(roster, mates, depths, other)
  }

  none
}

// How many ewes go to those of the first `count` rams who are reached.
spec fn ewes_reached(mates: [Size?], depths: [Size?], count: Int) -> Int {
  mates.count(mate => mate is some(ram) and ram < count and is_reached(depths, ram))
}

// How many go to the other rams.
spec fn ewes_beyond(mates: [Size?], depths: [Size?]) -> Int {
  mates.count(mate => not is_mover(depths, mate))
}

// The rams who are reached are full, and each ewe who could have another ram has one of those.
proof fn none_serves_more(roster: Roster, mates: [Size?], depths: [Size?], other: [Size?]) {
  require roster.permits(mates), roster.permits(other), is_closed(roster, mates, depths)
  require every ram, offered in roster.rams {
    if is_reached(depths, ram) { ewes_given(mates, ram) >= offered.max_ewes }
  }

  claim ewes_served(other) <= ewes_served(mates)

  fewer_reached(mates, other, depths, depths.size)
  fewer_beyond(mates, other, depths)
  served_in_two_parts(mates, depths)
  served_in_two_parts(other, depths)
}

proof fn served_in_two_parts(mates: [Size?], depths: [Size?]) {
  claim ewes_served(mates) == ewes_reached(mates, depths, depths.size) + ewes_beyond(mates, depths)

  if mates.size > 0 { served_in_two_parts(mates[..mates.size - 1], depths) }
}

proof fn fewer_beyond(mates: [Size?], other: [Size?], depths: [Size?]) {
  require other.size == mates.size
  require every ewe, mate in mates {
    if is_mover(depths, mate) { is_mover(depths, other[ewe]) }
  }

  claim ewes_beyond(other, depths) <= ewes_beyond(mates, depths)

  if mates.size > 0 {
    fewer_beyond(mates[..mates.size - 1], other[..other.size - 1], depths)
  }
}

proof fn fewer_reached(mates: [Size?], other: [Size?], depths: [Size?], count: Int) {
  require count >= 0
  require every ram in 0..count {
    if is_reached(depths, ram) { ewes_given(other, ram) <= ewes_given(mates, ram) }
  }

  claim ewes_reached(other, depths, count) <= ewes_reached(mates, depths, count)

  if count > 0 {
    fewer_reached(mates, other, depths, count - 1)

    // Each side grows by the last ram's ewes, if he's reached.
    one_more_ram(mates, depths, count - 1)
    one_more_ram(other, depths, count - 1)  // This side grows by no more.
  }
}

proof fn one_more_ram(mates: [Size?], depths: [Size?], ram: Int) {
  claim ewes_reached(mates, depths, ram + 1)
    == ewes_reached(mates, depths, ram)
      + if is_reached(depths, ram) { ewes_given(mates, ram) } else { 0 }

  if mates.size > 0 { one_more_ram(mates[..mates.size - 1], depths, ram) }
}
