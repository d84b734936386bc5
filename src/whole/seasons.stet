// The numbers that a plan of whole groups is chosen by, and the family's rules for such a plan.
part mending

import ../percent { Millionths, Percent }
import ../relatedness/kinship { Column }

pub data SeasonGroup { ewe_count: Size where it > 0, flock: u32 = 0 }

// For each group, a ram has his highest kinship with any of its ewes, and the total for them all.
pub data SeasonRam {
  max_ewes: Size,
  flock: u32 = 0,
  has_thin_records: Bool = false,
  highest: List<Millionths>,
  totals: List<Int>,
  columns: ProofOnly<List<Column>> = proof_only([]),  // The kinships that those came from.
}

// Groups and rams are numbered by their places here. `promised` has the choices that are made
// already.
pub data Season {
  limit: Percent,
  groups: List<SeasonGroup>,
  rams: List<SeasonRam>,
  promised: Choices,
}
  where promised.size == groups.size,
    every ram in rams {
      ram.highest.size == groups.size and ram.totals.size == groups.size
    }

pub inline fn Season.is_borrowed(self, group: Size, ram: Size) -> Bool {
  @rams[ram].flock != @groups[group].flock
}

pub fn Season.highest(self, group: Size, ram: Size) -> Percent {
  percent.of_millionths(@rams[ram].highest[group])
}

pub fn Season.ewe_total(self) -> Size { @groups.sum(group => group.ewe_count) }

// Each group's ram, if it has one.
pub type Choices = List<Size?>

pub spec fn is_complete(season: Season, choices: [Size?]) -> Bool {
  choices.size == season.groups.size and every choice in choices {
    if choice is some(ram) { ram < season.rams.size } else { true }
  }
}

spec fn is_distant(season: Season, group: Int, ram: Int) -> Bool {
  0 <= ram < season.rams.size
    and 0 <= group < season.rams[ram].highest.size
    and season.rams[ram].highest[group] <= season.limit.units
}

// How many ewes the first `count` groups bring to this ram.
pub spec fn ewes_given(groups: [SeasonGroup], choices: [Size?], ram: Int, count: Int) -> Int {
  if not 0 < count <= min(groups.size, choices.size) { return 0 }
  last = if choices[count - 1] is some(chosen) and chosen == ram {
    groups[count - 1].ewe_count
  } else {
    0
  }

  ewes_given(groups, choices, ram, count - 1) + last
}

spec fn room_left(season: Season, choices: [Size?], ram: Int) -> Int {
  if not 0 <= ram < season.rams.size { return 0 }
  season.rams[ram].max_ewes - ewes_given(season.groups, choices, ram, choices.size)
}

// No ewe is put to a ram who is closer kin than the limit.
pub spec fn keeps_limit(season: Season, choices: [Size?]) -> Bool {
  every group in 0..choices.size {
    if choices[group] is some(ram) { is_distant(season, group, ram) } else { true }
  }
}

// No ram gets more ewes than he is allowed.
pub spec fn spares_rams(season: Season, choices: [Size?]) -> Bool {
  every ram in 0..season.rams.size { room_left(season, choices, ram) >= 0 }
}

// No group goes without while a ram who is within the limit has room for it.
pub spec fn wastes_no_ram(season: Season, choices: [Size?]) -> Bool {
  choices.size == season.groups.size and every group in 0..choices.size {
    if choices[group] is none {
      every ram in 0..season.rams.size {
        not is_distant(season, group, ram)
          or room_left(season, choices, ram) < season.groups[group].ewe_count
      }
    }
  }
}

// Each promised group has its promised ram.
pub spec fn keeps_promises(season: Season, choices: [Size?]) -> Bool {
  choices.size == season.promised.size
    and every group, ram in season.promised { ram is none or choices[group] == ram }
}

// The promises by themselves are within the limit and the allowances.
pub spec fn can_keep_promises(season: Season) -> Bool {
  keeps_limit(season, season.promised) and spares_rams(season, season.promised)
}

pub spec fn keeps_rules(season: Season, choices: [Size?]) -> Bool {
  is_complete(season, choices)
    and keeps_limit(season, choices)
    and spares_rams(season, choices)
    and wastes_no_ram(season, choices)
    and keeps_promises(season, choices)
}

pub fn Season.allows(self, group: Size, ram: Size) -> Bool {
  require group < @groups.size, ram < @rams.size
  claim result == is_distant(self, group, ram)

  @rams[ram].highest[group] <= @limit.units
}

// How many ewes each ram gets.
pub fn Season.loads(self, choices: [Size?]) -> List<i128> {
  require choices.size == @groups.size
  claim result.size == @rams.size
  claim every ram in 0..result.size {
    result[ram] == ewes_given(@groups, choices, ram, choices.size)
  }

  var loads = List.filled(@rams.size, i128(0))
  for group, choice in choices {
    if choice is some(ram) { loads[ram] += @groups[group].ewe_count }
  }

  loads
}

// What's left to plan: the groups that aren't promised, and the room that each ram still has.
pub fn Season.after_promises(self) -> Season {
  open =
    List<Size>.filled_by(@groups.size, group => group).filter(group => @promised[group] is none)
  loads = @loads(@promised)
  rams = List.filled_by(@rams.size, number => {
    ram = @rams[number]
    SeasonRam {
      max_ewes: Size(ram.max_ewes - loads[number]),
      flock: ram.flock,
      has_thin_records: ram.has_thin_records,
      highest: open.map(group => ram.highest[group]),
      totals: open.map(group => ram.totals[group]),
    }
  })

  groups = open.map(group => @groups[group])
  Season { limit: @limit, groups, rams, promised: Choices.filled(open.size, none) }
}
