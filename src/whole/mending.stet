// Makes a plan out of whatever the search proposes, so that a bug there can't leave us without one.
part of seasons

// `rooms` is how many more ewes each ram could take.
spec fn are_rooms(season: Season, choices: [Size?], rooms: [Size]) -> Bool {
  rooms.size == season.rams.size
    and every ram in 0..rooms.size { rooms[ram] == room_left(season, choices, ram) }
}

// None of the first `count` rams is within the limit and has room for this group.
spec fn suits_none(season: Season, group: Int, rooms: [Size], count: Int) -> Bool {
  0 <= group < season.groups.size and count <= rooms.size and every ram in 0..count {
    not is_distant(season, group, ram) or rooms[ram] < season.groups[group].ewe_count
  }
}

// Gives a group that has no ram to this one, if he's within the limit and has room.
inline fn Season.try_ram(
  self,
  group: Size,
  ram: Size,
  edit choices: Choices,
  edit rooms: List<Size>,
) {
  require group < @groups.size,
    ram < @rams.size,
    choices.size == @groups.size,
    rooms.size == @rams.size
  proved require choices[group] is none, are_rooms(self, choices, rooms)
  spec fits = is_distant(self, group, ram) and @groups[group].ewe_count <= (old rooms)[ram]
  claim choices == if fits { (old choices).with_item_at(group, ram) } else { old choices }
  claim are_rooms(self, choices, rooms)
  claim every other in 0..rooms.size {
    rooms[other]
      == (old rooms)[other] - if fits and other == ram { @groups[group].ewe_count } else { 0 }
  }

  if @allows(group, ram) and @groups[group].ewe_count <= rooms[ram] {
    choices[group] = ram
    rooms[ram] -= @groups[group].ewe_count
  }
}

// Makes any choices keep the rules. It starts from the promises, adds the choices that break no
// rule, and then gives each group that has no ram the first who can take it.
pub fn Season.mended(self, proposed: [Size?]) -> Choices {
  proved require can_keep_promises(self)
  claim keeps_rules(self, result)
  claim if keeps_rules(self, proposed) { result == proposed }
  claim never panics
  claim terminates

  loads = @loads(@promised)
  var choices = copy @promised
  var rooms = List.filled_by(@rams.size, ram => Size(@rams[ram].max_ewes - loads[ram]))
  spec is_sound = keeps_rules(self, proposed)
  for group in 0..@groups.size {
    invariant if is_sound {
      every done in 0..group { choices[done] == proposed[done] }
    }

    if choices[group] is none and proposed.get(group) is some(some(ram)) and ram < @rams.size {
      @try_ram(group, ram, edit choices, edit rooms)
    }
  }

  for group in 0..@groups.size {
    for ram in 0..@rams.size {
      // Each try keeps the limit and the allowances.
      invariant is_complete(self, choices)
        and keeps_limit(self, choices)
        and are_rooms(self, choices, rooms)
      invariant if is_sound { choices == proposed }

      // Rooms only shrink, so a group that no ram suited stays that way.
      invariant every done in 0..group {
        choices[done] is not none or suits_none(self, done, rooms, @rams.size)
      }

      invariant choices[group] is not none or suits_none(self, group, rooms, ram)

      if choices[group] is not none { break }
      @try_ram(group, ram, edit choices, edit rooms)
    }
  }

  choices
}
