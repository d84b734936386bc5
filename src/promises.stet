// Reads the loans that the families have already agreed on.
import ./names { matching_key }
import ./notes { Herd }
import ./sheet { Mistake }

// The group and the ram are positions in the herd's lists of them. `text` is as it was typed.
pub data Promise { text: Text, group: Size, ram: Size }

fn refusal(texts: [Text], reason: Str) -> Mistake {
  quoted = texts.map(text => "--promise \"{text}\"")
  Mistake { message: "{quoted.join(" and ")}: {reason}" }
}

// The herd's groups and rams on offer, by their names' keys.
type Directory { groups: Map<(Text, Text), Size> = Map(), rams: Map<Text, Size> = Map() }

fn Directory.new(herd: Herd) -> Directory {
  var directory = Directory {}
  for at, group in herd.groups {
    directory.groups[(matching_key(group.flock), matching_key(group.name))] = at
  }

  for at, ram in herd.rams { directory.rams[matching_key(herd.name(ram.id))] = at }
  directory
}

fn Directory.parse(self, text: Str) -> Promise {
  (full_name, after_equals) = text.cut_last('=')
  ram_name = after_equals else fail refusal([text], "it has no =. Write FLOCK/GROUP=RAM")
  (flock, some(group_name)) =
    full_name.cut('/') else fail refusal([text], "it has no / before the =. Write FLOCK/GROUP=RAM")

  group = @groups.get((matching_key(flock), matching_key(group_name)))
    else fail refusal([text], "the notes have no group named \"{full_name.trim()}\"")

  ram = @rams.get(matching_key(ram_name))
    else fail refusal([text], "no ram named \"{ram_name.trim()}\" is on offer")

  Promise { text, group, ram }
}

pub fn parse(herd: Herd, texts: [Text]) -> List<Promise> {
  if texts.is_empty() { return [] }

  directory = Directory(herd)
  texts.map(text => directory.parse(text))
}

// `promised` has each promise's ram for its group, and no ram for any other group.
pub spec fn are_filed(promises: [Promise], promised: [Size?]) -> Bool {
  (every promise in promises {
    promise.group < promised.size and promised[promise.group] == promise.ram
  })
    and every group, ram in promised {
      ram is none or any promise in promises { promise.group == group }
    }
}

// Each group's promised ram, if it has one.
pub fn by_group(herd: Herd, promises: [Promise]) -> List<Size?> {
  claim succeeds == every one in promises {
    every other in promises { one.group != other.group or one.ram == other.ram }
  }

  claim if succeeds {
    result.size == herd.groups.size and are_filed(promises, result)
  }

  var firsts = List<Promise?>.filled(herd.groups.size, none)
  for promise in promises {
    first = firsts[promise.group] else {
      firsts[promise.group] = promise
      continue
    }

    if first.ram != promise.ram {
      name = herd.groups[promise.group].full_name()
      fail refusal([first.text, promise.text], "{name} can't be promised a second ram")
    }
  }

  firsts.map(first => first?.ram)
}

// The promised rams, with each of `others` in turn where none is promised.
pub fn filled_in(promised: [Size?], others: [Size?]) -> List<Size?> {
  var rams = copy promised, next: Size = 0
  for edit ram in rams {
    if ram is none { (ram, next) = (others[next], next + 1) }
  }

  rams
}

expect filled_in([none, 1, none, none, 1], [0, none, 2]) == [0, 1, none, 2, 1]
