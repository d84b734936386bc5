// Reads the loans that the families have already agreed on, and refuses any that can't be kept.
import ./mistakes { Mistake }
import ./percent
import ./reading/notes { Herd }
import ./reading/spelling { matching_key }
import ./whole/seasons { Season }
import ./whole/tally { PoorPairing }

// The group and the ram are positions in the herd's lists of them. `text` is as it was typed.
pub data Promise { text: Text, group: Size, ram: Size }

fn refusal(texts: [Text], reason: Str) -> Mistake {
  quoted = texts.map(text => "--promise \"{text}\"")
  Mistake { message: "{quoted.join(" and ")}: {reason}" }
}

// The herd's groups and rams on offer, by their names' keys.
type Directory { groups: Map<(Text, Text), Size> = Map(), rams: Map<Text, Size> = Map() }

fn Directory.new(herd: Herd) -> Directory {
  var directory = Directory {}
  for at, group in herd.groups {
    directory.groups[(matching_key(group.flock), matching_key(group.name))] = at
  }

  for at, ram in herd.rams { directory.rams[matching_key(herd.name(ram.id))] = at }
  directory
}

fn Directory.parse(self, text: Str) -> Promise {
  (full_name, after_equals) = text.cut_last('=')
  ram_name = after_equals else fail refusal([text], "it has no =. Write FLOCK/GROUP=RAM")
  (flock, some(group_name)) =
    full_name.cut('/') else fail refusal([text], "it has no / before the =. Write FLOCK/GROUP=RAM")

  group = @groups.get((matching_key(flock), matching_key(group_name)))
    else fail refusal([text], "the notes have no group named \"{full_name.trim()}\"")

  ram = @rams.get(matching_key(ram_name))
    else fail refusal([text], "no ram named \"{ram_name.trim()}\" is on offer")

  Promise { text, group, ram }
}

pub fn parse(herd: Herd, texts: [Text]) -> List<Promise> {
  if texts.is_empty() { return [] }

  directory = Directory(herd)
  texts.map(text => directory.parse(text))
}

// `promised` has each promise's ram for its group, and no ram for any other group.
pub spec fn are_filed(promises: [Promise], promised: [Size?]) -> Bool {
  (every promise in promises {
    promise.group < promised.size and promised[promise.group] == promise.ram
  })
    and every group, ram in promised {
      ram is none or any promise in promises { promise.group == group }
    }
}

// Each group's promised ram, if it has one.
pub fn by_group(herd: Herd, promises: [Promise]) -> List<Size?> {
  claim succeeds == every one in promises {
    every other in promises { one.group != other.group or one.ram == other.ram }
  }

  claim if succeeds {
    result.size == herd.groups.size and are_filed(promises, result)
  }

  var firsts = List<Promise?>.filled(herd.groups.size, none)
  for promise in promises {
    first = firsts[promise.group] else {
      firsts[promise.group] = promise
      continue
    }

    if first.ram != promise.ram {
      name = herd.group_name(promise.group)
      fail refusal([first.text, promise.text], "{name} can't be promised a second ram")
    }
  }

  firsts.map(first => first?.ram)
}

fn too_close(herd: Herd, season: Season, poor: [PoorPairing], promise: Promise) -> Mistake {
  Promise { text, group, ram } = promise
  pairing = poor.first_where(pairing => pairing.ram == ram) else panic("he's a poor pairing")
  ewe = herd.name(herd.groups[group].ewes[pairing.closest])
  (kinship, limit) = (percent.show(season.highest(group, ram)), percent.show(season.limit))
  refusal([text], "{herd.ram_name(ram)} is too close to {ewe}, at {kinship}. The limit is {limit}")
}

fn overworked(herd: Herd, promises: [Promise], ram: Size, load: i128) -> Mistake {
  var groups = Set<Size>(), texts = List<Text>()
  for promise in promises {
    if promise.ram == ram and groups.add(promise.group) { texts.push(promise.text) }
  }

  offered = herd.rams[ram]
  refusal(texts, "{herd.name(offered.id)} would get {load} ewes, but is allowed {offered.max_ewes}")
}

// The kinship limit and the allowances outrank a promise. `poor` has a list for each group.
pub fn check(herd: Herd, season: Season, poor: [List<PoorPairing>], promises: [Promise]) {
  proved require are_filed(promises, season.promised)
  claim succeeds == seasons.can_keep_promises(season)

  for promise in promises {
    if not season.allows(promise.group, promise.ram) {
      fail too_close(herd, season, poor[promise.group], promise)
    }
  }

  for ram, load in season.loads(season.promised) {
    if load > season.rams[ram].max_ewes { fail overworked(herd, promises, ram, load) }
  }
}

// The promised rams, with each of `others` in turn where none is promised.
pub fn filled_in(promised: [Size?], others: [Size?]) -> List<Size?> {
  var rams = copy promised, next: Size = 0
  for edit ram in rams {
    if ram is none { (ram, next) = (others[next], next + 1) }
  }

  rams
}

expect filled_in([none, 1, none, none, 1], [0, none, 2]) == [0, 1, none, 2, 1]
