// Made-up rosters, and plain ways to judge a split plan.
import graph
import random
import ../percent { FourPlaces, Millionths }
import ./rosters { Roster, RosterGroup, RosterRam }

// Kinships are from 0 to 9 millionths, so plans often tie. The limit rules out from none to nearly
// all of the pairings, and the rams may have room to spare or far too little.
pub fn random_roster(seed: Int, ewe_count: Size, ram_count: Size, largest_group: Size) -> Roster {
  var rng = random.new(seed), groups = List<RosterGroup>(), start: Size = 0
  while start < ewe_count {
    end = min(start + rng.between(1, largest_group), ewe_count)
    groups.push(RosterGroup { start, end, flock: u32(rng.below(2)) })
    start = end
  }

  most_allowed = (rng.between(1, 4) * ewe_count).ceil_div(ram_count)
  rams = List.filled_by(ram_count, _ => RosterRam {
    max_ewes: rng.between(1, most_allowed),
    flock: u32(rng.below(2)),
    has_thin_records: rng.chance(0.3),
    kinships: List.filled_by(ewe_count, _ => Millionths(rng.below(10))),
  })

  promised = List<Size?>.filled(ewe_count, none)
  Roster { limit: FourPlaces.units(rng.below(10)), ewe_count, groups, rams, promised }
}

// Promises some groups a ram who has room, and brings him within the limit for them. He may be left
// with no room at all.
pub fn with_promises(roster: Roster, edit rng: random.Rng) -> Roster {
  var rams = copy roster.rams, promised = copy roster.promised
  for group in roster.groups {
    number = rng.below(rams.size)
    load = promised.count(mate => mate == number) + group.size()
    if load > rams[number].max_ewes or rng.chance(0.5) { continue }

    if rng.chance(0.3) { rams[number].max_ewes = load }
    for ewe in group.start..group.end {
      promised[ewe] = number
      rams[number].kinships[ewe] = Millionths(rng.between(0, roster.limit.units))
    }
  }

  Roster { ..roster, rams, promised }
}

pub fn keeps_rules(roster: Roster, mates: [Size?]) -> Bool {
  var given = List.filled(roster.rams.size, 0)
  for ewe, mate in mates {
    if roster.promised[ewe] is not none and mate != roster.promised[ewe] { return false }

    number = mate else continue
    ram = roster.rams[number]
    given[number] += 1
    if ram.kinships[ewe] > roster.limit.units or given[number] > ram.max_ewes { return false }
  }

  mates.size == roster.ewe_count
}

// The most ewes that can be served: those who are promised, and the library's maximum flow for the
// rest.
pub fn most_served(roster: Roster) -> Int {
  source = roster.ewe_count + roster.rams.size
  var edges = List<(Int, Int)>.filled_by(roster.ewe_count, ewe => (source, ewe))
  for number, ram in roster.rams {
    for ewe, kinship in ram.kinships {
      if kinship <= roster.limit.units and roster.promised[ewe] is none {
        edges.push((ewe, roster.ewe_count + number))
      }
    }

    room = ram.max_ewes - roster.promised.count(mate => mate == number)
    for _ in 0..room { edges.push((roster.ewe_count + number, source + 1)) }
  }

  network = graph.Network.from_edges(source + 2, edges) else panic("each node is in range")
  network.max_flow(source, source + 1, List.filled(edges.size, u32(1))).total
    + roster.promised.count(mate => mate is not none)
}

fn could_join_pens(roster: Roster, mates: [Size?], group: RosterGroup) -> Bool {
  rams = Set.of(mates[group.start..group.end].filter_map(mate => mate))
  for from in rams {
    for to in rams {
      var moved = copy mates
      for edit mate in moved[group.start..group.end] {
        if mate == from { mate = to }
      }

      if from != to and keeps_rules(roster, moved) { return true }
    }
  }

  false
}

// What has to hold of a plan of any size.
pub fn expect_sound(roster: Roster, mates: [Size?]) {
  expect keeps_rules(roster, mates)
  expect mates.count(mate => mate is not none) == most_served(roster)
  expect not roster.groups.any(group => could_join_pens(roster, mates, group))
}

// What README.md ranks split plans by, lowest first.
pub type Score = (Int, Int, Int, Int, Int)

pub fn score(roster: Roster, mates: [Size?]) -> Score {
  var left_out = 0, pens = 0, kinship = 0, thin = 0, borrowed = 0
  for group in roster.groups {
    for ewe in group.start..group.end {
      starts_pen = not mates[group.start..ewe].has(mates[ewe])
      pens += Int(starts_pen)
      if mates[ewe] is some(number) {
        ram = roster.rams[number]
        kinship += ram.kinships[ewe]
        thin += Int(starts_pen and ram.has_thin_records)
        borrowed += Int(starts_pen and ram.flock != group.flock)
      } else {
        left_out += 1
      }
    }
  }

  (left_out, pens, kinship, thin, borrowed)
}

fn try_every_plan(roster: Roster, edit mates: List<Size?>, edit best: Score) {
  if mates.size == roster.ewe_count {
    best = min(best, score(roster, mates))
    return
  }

  for number in -1..roster.rams.size {
    mate = Size.of(number)
    if roster.promised[mates.size] is some(promised) and number != promised { continue }
    if roster.rams.get(number) is some(ram) {
      if ram.kinships[mates.size] > roster.limit.units { continue }
      if mates.count(other => other == mate) == ram.max_ewes { continue }
    }

    mates.push(mate)
    try_every_plan(roster, edit mates, edit best)
    _ = mates.pop()
  }
}

pub fn best_score(roster: Roster) -> Score {
  var mates = List<Size?>(), best = score(roster, List<Size?>.filled(roster.ewe_count, none))
  try_every_plan(roster, edit mates, edit best)
  best
}
