// The numbers that a split plan is chosen by. Where a season has a ram's figures for each group, a
// roster has his kinship with each ewe.
import ../percent { Millionths, Percent }
import ../reading/notes { Herd }
import ../relatedness/matrix { Matrix }

// A group has the ewes from `start` up to `end`.
pub data RosterGroup { start: Size, end: Size, flock: u32 = 0 } where start < end

pub fn RosterGroup.size(self) -> Size { @end - @start }

pub fn RosterGroup.ewes(self) -> List<Size> {
  claim result == range_list(@start, @end)

  List<Size>.filled_by(@size(), at => @start + at)
}

pub data RosterRam {
  max_ewes: Size,
  flock: u32 = 0,
  has_thin_records: Bool = false,
  kinships: List<Millionths>,
}

// Groups and rams are numbered as in the herd. Ewes are numbered through each group in turn.
// `promised` has each ewe's promised ram, who has to be within the limit and his allowance.
pub data Roster {
  limit: Percent,
  ewe_count: Size,
  groups: List<RosterGroup>,
  rams: List<RosterRam>,
  promised: Mates,
}
  where every ram in rams { ram.kinships.size == ewe_count },
    every group in groups { group.end <= ewe_count },
    promised.size == ewe_count,
    every ewe, mate in promised {
      if mate is some(ram) { ram < rams.size and rams[ram].kinships[ewe] <= limit.units }
    },
    every number, ram in rams {
      promised.count(mate => mate is some(hers) and hers == number) <= ram.max_ewes
    }

pub spec fn Roster.is_distant(self, ewe: Int, ram: Int) -> Bool {
  0 <= ram < @rams.size
    and 0 <= ewe < @rams[ram].kinships.size
    and @rams[ram].kinships[ewe] <= @limit.units
}

pub inline fn Roster.allows(self, ewe: Size, ram: Size) -> Bool {
  claim result == @is_distant(ewe, ram)

  @rams[ram].kinships[ewe] <= @limit.units
}

// Each ewe's ram, if she has one.
pub type Mates = List<Size?>

pub spec fn ewes_given(mates: [Size?], ram: Int) -> Int {
  mates.count(mate => mate is some(hers) and hers == ram)
}

pub spec fn ewes_served(mates: [Size?]) -> Int { mates.count(mate => mate is not none) }

// Each ewe who is promised a ram has him.
pub spec fn Roster.keeps_promises(self, mates: [Size?]) -> Bool {
  mates.size == @promised.size and every ewe, ram in @promised { ram is none or mates[ewe] == ram }
}

// No ewe is put to a ram who is closer kin than the limit, no ram gets more than he's allowed, and
// no promise is broken.
pub spec fn Roster.permits(self, mates: [Size?]) -> Bool {
  mates.size == @ewe_count
    and (every ewe, mate in mates {
      if mate is some(ram) { @is_distant(ewe, ram) }
    })
    and (every ram in 0..@rams.size { ewes_given(mates, ram) <= @rams[ram].max_ewes })
    and @keeps_promises(mates)
}

// No plan that keeps the limit, the allowances and the promises serves more ewes.
pub spec fn Roster.serves_most(self, mates: [Size?]) -> Bool {
  every other: Mates {
    if @permits(other) { ewes_served(other) <= ewes_served(mates) }
  }
}

// How many more ewes each ram could take.
pub fn Roster.rooms(self, mates: [Size?]) -> List<Int> {
  claim result.size == @rams.size
  claim every ram, room in result { room == @rams[ram].max_ewes - ewes_given(mates, ram) }

  var rooms = @rams.map(ram => Int(ram.max_ewes))
  for mate in mates {
    if mate is some(ram) { rooms[ram] -= 1 }
  }

  rooms
}

pub fn Roster.unpromised_ewes(self) -> List<Size> {
  List<Size>.filled_by(@ewe_count, ewe => ewe).filter(ewe => @promised[ewe] is none)
}

// What's left to plan: the groups that aren't promised, and the room that each ram still has.
pub fn Roster.after_promises(self) -> Roster {
  var groups = List<RosterGroup>(), start: Size = 0
  for group in @groups {
    if @promised[group.start] is not none { continue }

    groups.push(RosterGroup { ..group, start, end: start + group.size() })
    start += group.size()
  }

  (ewes, rooms) = (@unpromised_ewes(), @rooms(@promised))
  rams = List.filled_by(@rams.size, number => {
    ram = @rams[number]
    RosterRam { ..ram, max_ewes: rooms[number], kinships: ewes.map(ewe => ram.kinships[ewe]) }
  })

  promised = Mates.filled(ewes.size, none)
  Roster { limit: @limit, ewe_count: ewes.size, groups, rams, promised }
}

// Each ewe has the ram that's chosen for her group, or none if it has none.
pub spec fn are_unsplit(groups: [RosterGroup], choices: [Size?], mates: [Size?]) -> Bool {
  groups.size <= choices.size and every at, group in groups {
    group.end <= mates.size and every ewe in group.start..group.end { mates[ewe] == choices[at] }
  }
}

pub fn unsplit(groups: [RosterGroup], choices: [Size?]) -> Mates {
  spec are_in_turn = every at, group in groups { group.start == end_of(groups[..at]) }
  claim if are_in_turn { are_unsplit(groups, choices, result) }

  var mates = Mates()
  for at, group in groups {
    invariant if are_in_turn {
      mates.size == end_of(groups[..at]) and are_unsplit(groups[..at], choices, mates)
    }

    mates.grow_by(group.size(), choices[at])
  }

  mates
}

// The groups are as large as the herd's, and each starts where the one before it ends.
spec fn are_groups_of(herd: Herd, groups: [RosterGroup]) -> Bool {
  groups.size <= herd.groups.size and every at, group in groups {
    group.start == end_of(groups[..at]) and group.end == group.start + herd.groups[at].ewes.size
  }
}

spec fn end_of(groups: [RosterGroup]) -> Int { groups.last()?.end else 0 }

// The roster has the herd's groups and rams. This doesn't cover the kinships.
pub spec fn Roster.is_of_herd(self, herd: Herd, generations: Int) -> Bool {
  @groups.size == herd.groups.size
    and are_groups_of(herd, @groups)
    and @ewe_count == end_of(@groups)
    and @rams.size == herd.rams.size
    and every number, offered in herd.rams {
      @rams[number].max_ewes == offered.max_ewes
        and @rams[number].has_thin_records == (not herd.has_full_records(offered.id, generations))
    }
}

fn groups_of(herd: Herd) -> List<RosterGroup> {
  claim result.size == herd.groups.size and are_groups_of(herd, result)
  claim end_of(result) == herd.groups.sum(group => group.ewes.size)

  var groups = List<RosterGroup>(), start: Size = 0
  for group in herd.groups {
    groups.push(RosterGroup {
      start,
      end: start + group.ewes.size,
      flock: herd.flocks[group.ewes[0]],
    })

    start += group.ewes.size
  }

  groups
}

// For each ram on offer, his kinship with each ewe to be bred.
fn kinships_of(herd: Herd) -> List<List<Millionths>> {
  ewes = herd.ewes_to_breed()
  table = Matrix(herd, herd.rams_on_offer(), ewes)
  var kinships = List.filled(herd.rams.size, List<Millionths>.filled(ewes.size, 0))
  var row = List<u32>()
  for ewe in 0..ewes.size {
    table.read_row(ewe, edit row)
    for ram, column in table.columns { kinships[ram][ewe] = row[column] }
  }

  kinships
}

// `promised` has each group's promised ram.
pub fn Roster.new(herd: Herd, limit: Percent, generations: Int, promised: [Size?]) -> Roster {
  claim result.limit == limit and result.is_of_herd(herd, generations)
  claim are_unsplit(result.groups, promised, result.promised)

  var rams = List<RosterRam>()
  for number, kinships in take kinships_of(herd) {
    offered = herd.rams[number]
    rams.push(RosterRam {
      max_ewes: offered.max_ewes,
      flock: herd.flocks[offered.id],
      has_thin_records: herd.has_thin_records(offered.id, generations),
      kinships,
    })
  }

  ewe_count = herd.groups.sum(group => group.ewes.size)
  groups = groups_of(herd)
  Roster { limit, ewe_count, groups, rams, promised: unsplit(groups, promised) }
}
