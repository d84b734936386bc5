// Long lists of names, and an index that finds one whatever its case.
import unicode

// The names are kept end to end. Each starts where the one before it ends.
pub type Names { bytes: List<u8> = [], starts: List<Size> = [0] }

pub fn Names.new() -> Names { Names {} }

pub inline fn Names.size(self) -> Size { @starts.size - 1 }

pub fn Names.reserve(edit self, count: Size, byte_count: Size) {
  @starts.reserve_exact(count)
  @bytes.reserve_exact(byte_count)
}

pub inline fn Names.push(edit self, name: Str) {
  @bytes.extend(name)
  @starts.push(@bytes.size)
}

// The name at this position, or nothing if there isn't one.
pub spec fn Names.spelling(self, at: Int) -> [u8] {
  start = @starts.get(at) else return []
  end = @starts.get(at + 1) else return []
  if start <= end <= @bytes.size { @bytes[start..end] } else { [] }
}

pub inline fn Names.bytes_of(self, at: Size) -> [u8] { @bytes[@starts[at]..@starts[at + 1]] }

pub fn Names.get(self, at: Size) -> Str {
  claim result == @spelling(at)

  as_text(@bytes_of(at))
}

fn as_text(name: [u8]) -> Str { name.utf8() else panic("only text is pushed") }

pub fn Names.joined(take parts: List<Names>) -> Names {
  var all = Names()
  all.reserve(parts.sum(part => part.size()), parts.sum(part => part.bytes.size))
  for part in take parts {
    offset = all.bytes.size
    for start in part.starts[1..] { all.starts.push(offset + start) }
    all.bytes.extend(part.bytes)
  }

  all
}

const case_bits: u64 = 0x2020_2020_2020_2020
const top_bits: u64 = 0x8080_8080_8080_8080
const multiplier: u64 = 0x9e37_79b9_7f4a_7c15

inline fn mix(state: u64, word: u64) -> u64 {
  input = state ^ (word | case_bits)
  (input *% multiplier) ^ input.mul_high(multiplier)
}

fn hash_of_key(name: [u8]) -> u32 {
  var state: u64 = 0
  for part in unicode.name_key(as_text(name)).bytes.chunks(16) {
    (low, high) = two_words(part)
    state = mix(mix(state, low), high)
  }

  u32(state >> 32)
}

// It's the same for names that match, if they aren't empty and have no spaces around them.
pub inline fn Names.hash(self, at: Size) -> u32 {
  Head { low, high, size } = @head(at)
  if size > 16 or ((low | high) & top_bits) != 0 { return hash_of_key(@bytes_of(at)) }

  u32(mix(mix(0, low), high) >> 32)  // Its key only differs in case, which `mix` ignores.
}

fn have_same_key(one: [u8], other: [u8]) -> Bool {
  unicode.name_key(as_text(one)) == unicode.name_key(as_text(other))
}

// `number` counts from 1, and is 0 if the slot is empty.
type Slot { hash: u32 = 0, number: u32 = 0 }

// A hash table of positions in one list of names, which each call has to be given.
pub type Index { slots: List<Slot> }

// It has room for `count` names, and doesn't grow.
pub fn Index.new(count: Size) -> Index { Index { slots: List.filled(2 * count + 1, Slot {}) } }

inline fn Index.home(self, name_hash: u32) -> Size {
  Size((u64(name_hash) << 32).mul_high(u64(@slots.size)))
}

pub inline fn Index.prefetch(self, name_hash: u32) { @slots.prefetch(@home(name_hash)) }

// The slot that has a name for which `is_match` is true, or else the empty one where it would go.
inline fn Index.slot_of(self, name_hash: u32, is_match: fn(u32) -> Bool) -> Size {
  var at = @home(name_hash)
  loop {
    slot = @slots[at]
    if slot.number == 0 or slot.hash == name_hash and is_match(slot.number - 1) { return at }
    at = if at + 1 == @slots.size { 0 } else { at + 1 }
  }
}

// For each size up to 16, the bits that so many bytes take up in two words.
const head_masks: List<(u64, u64)> = List.filled_by(17, size => {
  var bytes = [u8(0); 16]
  bytes[..size].fill(0xff)
  (bytes.load_le64(0), bytes.load_le64(8))
})

// A name's first 16 bytes, with zeros after it. That's all of most names, so they can be hashed and
// compared with no branch on their size.
type Head { low: u64, high: u64, size: Size }

inline fn Names.head(self, at: Size) -> Head {
  start = @starts[at]
  size = @starts[at + 1] - start
  (low_mask, high_mask) = head_masks[min(size, 16)]
  (low, high) = if start + 16 <= @bytes.size {
    (@bytes.load_le64(start), @bytes.load_le64(start + 8))
  } else {
    two_words(@bytes[start..])
  }

  Head { low: low & low_mask, high: high & high_mask, size }
}

fn two_words(bytes: [u8]) -> (u64, u64) {
  (
    bytes.first_items(8).load_le64_padded(),
    bytes[min(8, bytes.size)..].first_items(8).load_le64_padded(),
  )
}

pub inline fn Names.has_same_bytes(self, at: Size, others: Names, other_at: Size) -> Bool {
  (one, other) = (@head(at), others.head(other_at))
  differences = (one.low ^ other.low) | (one.high ^ other.high) | u64(one.size ^ other.size)
  differences == 0 and (one.size <= 16 or @bytes_of(at) == others.bytes_of(other_at))
}

fn Names.matches(self, at: Size, others: Names, other_at: Size) -> Bool {
  have_same_key(@bytes_of(at), others.bytes_of(other_at))
}

// The position of the first name with this hash, or else 0.
pub inline fn Index.guess(self, name_hash: u32) -> u32 {
  max(@slots[@slot_of(name_hash, _ => true)].number, 1) - 1
}

// Finds the name that matches the one at `position` in `wanted`.
pub inline fn Index.find(
  self,
  names: Names,
  wanted: Names,
  position: Size,
  name_hash: u32,
) -> u32? {
  number = @slots[@slot_of(name_hash, at => names.matches(at, wanted, position))].number
  number.checked_sub(1)
}

// Adds the name at `position`, unless one that matches is there. Returns the position of either.
pub inline fn Index.add(edit self, names: Names, position: u32, name_hash: u32) -> u32 {
  at = @slot_of(name_hash, other => names.matches(other, names, position))
  if @slots[at].number == 0 { @slots[at] = Slot { hash: name_hash, number: position + 1 } }
  @slots[at].number - 1
}

// Numbers the names that it's given, whatever their case, and keeps each one's first spelling.
pub type Labels {
  pub readonly spellings: List<Text> = [],
  numbers: Map<Text, u32> = Map(),
  latest: u32 = 0,
}

pub fn Labels.new() -> Labels { Labels {} }

pub inline fn Labels.number(edit self, label: Str) -> u32 {
  // Neighboring rows mostly have the same one.
  if @spellings.is_empty() or @spellings[@latest] != label { @look_up(label) }
  @latest
}

fn Labels.look_up(edit self, label: Str) {
  @latest = @numbers.get_or_insert(unicode.name_key(label), u32(@spellings.size))
  if @latest == @spellings.size { @spellings.push(label) }
}
