// A hash table of positions in one list of names, which each call has to be given.
import ./names { Names, hash_of, is_found_by, is_same_name }

// `number` counts from 1, and is 0 if the slot is empty.
type Slot { hash: u32 = 0, number: u32 = 0 }

pub type Index {
  slots: List<Slot>,
  pub readonly spellings: ProofOnly<List<List<u8>>> = proof_only([]),
  places: ProofOnly<List<Size>> = proof_only([]),  // Each name's slot.
}
  claim @places.size == @spellings.size
  claim every slot in @slots {
    if slot.number > 0 {
      slot.number <= @spellings.size and slot.hash == hash_of(@spellings[slot.number - 1])
    }
  }
  // A search from a name's home reaches it before any empty slot.
  claim every position, place in @places {
    place < @slots.size and @slots[place].number == position + 1 and every at in 0..@slots.size {
      if is_on_way(home(@slots.size, @slots[place].hash), at, place) { @slots[at].number != 0 }
    }
  }

// No name is there twice.
pub spec fn are_distinct(spellings: [List<u8>]) -> Bool {
  every later in 0..spellings.size {
    every first in 0..later { not is_found_by(spellings[first], spellings[later]) }
  }
}

inline fn home(slot_count: Size, name_hash: u32) -> Size {
  Size((u64(name_hash) << 32).mul_high(u64(slot_count)))
}

// Whether a search that goes from `start` to `end` passes over `at`. It may wrap around.
spec fn is_on_way(start: Int, at: Int, end: Int) -> Bool {
  if start <= end { start <= at < end } else { start <= at or at < end }
}

inline fn Index.after(self, at: Size) -> Size {
  if at + 1 == @slots.size { 0 } else { at + 1 }
}

pub inline fn Index.prefetch(self, name_hash: u32) { @slots.prefetch(home(@slots.size, name_hash)) }

// The position of the first name with this hash, or else 0.
pub inline fn Index.guess(self, name_hash: u32) -> u32 {
  claim result == 0 or result < @spellings.size

  var at = home(@slots.size, name_hash)
  while @slots[at].number != 0 and @slots[at].hash != name_hash { at = @after(at) }
  max(@slots[at].number, 1) - 1
}

// The slot of the name that matches the one at `position` in `wanted`, or else the empty one where
// that would go.
inline fn Index.slot_of(self, names: Names, wanted: Names, position: Size, name_hash: u32) -> Size {
  proved require @spellings.is_prefix_of(names.spellings)
  proved require position < wanted.spellings.size
    and name_hash == hash_of(wanted.spellings[position])
  spec name = wanted.spellings[position]
  claim result < @slots.size
  claim every at in 0..@slots.size {
    if is_on_way(home(@slots.size, name_hash), at, result) { @slots[at].number != 0 }
  }

  claim if @slots[result].number == 0 {
    every spelling in @spellings { not is_found_by(spelling, name) }
  } else {
    is_found_by(@spellings[@slots[result].number - 1], name)
  }

  start = home(@slots.size, name_hash)
  var at = start
  loop {
    invariant every passed in 0..@slots.size {
      if is_on_way(start, passed, at) {
        @slots[passed].number != 0 and not is_found_by(@spellings[@slots[passed].number - 1], name)
      }
    }

    slot = @slots[at]
    if slot.number == 0 { return at }
    if slot.hash == name_hash and names.matches(slot.number - 1, wanted, position) { return at }
    at = @after(at)
  }
}

// Finds the name that matches the one at `position` in `wanted`.
pub inline fn Index.find(
  self,
  names: Names,
  wanted: Names,
  position: Size,
  name_hash: u32,
) -> u32? {
  proved require @spellings == names.spellings
  proved require position < wanted.spellings.size
    and name_hash == hash_of(wanted.spellings[position])
  claim if result is some(found) {
    found < @spellings.size and is_found_by(@spellings[found], wanted.spellings[position])
  } else {
    every spelling in @spellings { not is_found_by(spelling, wanted.spellings[position]) }
  }

  @slots[@slot_of(names, wanted, position, name_hash)].number.checked_sub(1)
}

// The name at `position` matches the one at `first`.
pub data Repeat { position: u32, first: u32 }

// How many names ahead to fetch a slot.
const lookahead = 16

// Fails at the first name that matches an earlier one.
pub simd fn Index.of(names: Names) -> Index {
  require names.hashes.size == names.size()
  claim if succeeds {
    result.spellings == names.spellings and are_distinct(names.spellings)
  }

  claim if fails Repeat(repeat) {
    repeat.first < repeat.position < names.spellings.size
      and is_same_name(names.spellings[repeat.first], names.spellings[repeat.position])
  }

  var index = Index { slots: List.filled(2 * names.size() + 1, Slot {}) }
  for position, hash in names.hashes {
    invariant index.spellings == names.spellings[..position]
      and are_distinct(names.spellings[..position])

    if names.hashes.get(position + lookahead) is some(later) { index.prefetch(later) }
    at = index.slot_of(names, names, position, hash)
    number = index.slots[at].number
    if number != 0 { fail Repeat { position: u32(position), first: number - 1 } }

    index.slots[at] = Slot { hash, number: u32(position + 1) }
    index.spellings = proof_only(index.spellings + [names.spellings[position]])
    index.places = proof_only(index.places + [at])
  }

  index
}
