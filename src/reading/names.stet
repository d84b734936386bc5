// Long lists of names, which are hashed and compared by their keys from `spelling`.
import ./spelling

// The names are kept end to end. Each starts where the one before it ends.
pub type Names {
  bytes: List<u8> = [],
  starts: List<Size> = [0],
  pub readonly hashes: List<u32> = [],  // For those that were there when `hash_all` was called.
  pub readonly spellings: ProofOnly<List<List<u8>>> = proof_only([]),
}
  claim @starts.size == @spellings.size + 1
  claim @starts[0] == 0 and @starts[@spellings.size] == @bytes.size
  claim every at in 0..@spellings.size {
    @starts[at] <= @starts[at + 1] <= @bytes.size
      and @bytes[@starts[at]..@starts[at + 1]] == @spellings[at]
  }
  claim @hashes.size <= @spellings.size
  claim every at in 0..@hashes.size { @hashes[at] == hash_of(@spellings[at]) }

pub fn Names.new() -> Names { Names {} }

pub inline fn Names.size(self) -> Size { @starts.size - 1 }

pub fn Names.reserve(edit self, count: Size, byte_count: Size) {
  claim @spellings == old @spellings

  @starts.reserve_exact(count)
  @bytes.reserve_exact(byte_count)
}

pub inline fn Names.push(edit self, name: Str) {
  claim @spellings == old @spellings + [name.bytes]

  @bytes.extend(name)
  @starts.push(@bytes.size)
  @spellings = proof_only(@spellings + [name.bytes])
}

pub inline fn Names.bytes_of(self, at: Size) -> [u8] { @bytes[@starts[at]..@starts[at + 1]] }

pub fn Names.get(self, at: Size) -> Str {
  claim at < @spellings.size and result == @spellings[at]

  as_text(@bytes_of(at))
}

fn as_text(name: [u8]) -> Str { name.utf8() else panic("only text is pushed") }

pub fn Names.append(edit self, more: Names) {
  claim @spellings == old @spellings + more.spellings

  (count, offset) = (@size(), @bytes.size)
  for start in more.starts[1..] { @starts.push(offset + start) }
  if @hashes.size == count { @hashes.extend(more.hashes) }
  @bytes.extend(more.bytes)
  @spellings = proof_only(@spellings + more.spellings)
}

pub fn Names.joined(take parts: List<Names>) -> Names {
  claim result.spellings == parts.flat_map(part => part.spellings)

  var all = Names()
  all.reserve(parts.sum(part => part.size()), parts.sum(part => part.bytes.size))
  all.hashes.reserve_exact(parts.sum(part => part.hashes.size))
  for part in take parts { all.append(part) }
  all
}

const case_bits: u64 = 0x2020_2020_2020_2020
const all_spaces: u64 = 0x2020_2020_2020_2020
const top_bits: u64 = 0x8080_8080_8080_8080
const multiplier: u64 = 0x9e37_79b9_7f4a_7c15

inline fn mix(state: u64, word: u64) -> u64 {
  input = state ^ (word | case_bits)
  (input *% multiplier) ^ input.mul_high(multiplier)
}

// It's none for bytes that aren't text.
fn key_of(name: [u8]) -> Text? { spelling.matching_key(try name.utf8()) }

fn hash_of_key(name: [u8]) -> u32? {
  var state: u64 = 0
  key = try key_of(name)
  for part in key.bytes.chunks(16) {
    (low, high) = two_words(part)
    state = mix(mix(state, low), high)
  }

  u32(state >> 32)
}

// The top bit of each byte that's a space, in a word of ASCII.
inline fn spaces_in(word: u64) -> u64 { ~((word ^ all_spaces) +% ~top_bits) & top_bits }

// Whether two words are all ASCII, with no space next to another.
inline fn is_plain_ascii(low: u64, high: u64) -> Bool {
  (first, second) = (spaces_in(low), spaces_in(high))
  doubled = (first & ((first >> 8) | (second <<% 56))) | (second & (second >> 8))
  (((low | high) & top_bits) | doubled) == 0
}

// Such a name's key only differs in case, which `mix` ignores.
inline fn hash_of_short_ascii(low: u64, high: u64) -> u32 { u32(mix(mix(0, low), high) >> 32) }

// Eight of a name's bytes as a word, with zeros after its end.
spec fn word_at(name: [u8], start: Int) -> u64 {
  require start >= 0

  u64.wrap(little_endian(name[min(start, name.size)..min(start + 8, name.size)]))
}

// A hash depends on the spelling alone, and not on where that's kept.
pub spec fn hash_of(name: [u8]) -> u32? {
  (low, high) = (word_at(name, 0), word_at(name, 8))
  if name.size <= 16 and is_plain_ascii(low, high) {
    hash_of_short_ascii(low, high)
  } else if name.size <= 1 << 48 {
    hash_of_key(name)
  } else {
    none
  }
}

// It's the same for names that match, if they aren't empty and have no spaces around them.
pub inline fn Names.hash(self, at: Size) -> u32 {
  claim at < @spellings.size and result == hash_of(@spellings[at])

  Head { low, high, size } = @head(at)
  if size <= 16 and is_plain_ascii(low, high) { return hash_of_short_ascii(low, high) }
  hash_of_key(@bytes_of(at)) else panic("only text is pushed")
}

pub simd fn Names.hash_all(edit self) {
  claim @spellings == old @spellings

  @hashes = List.filled_by(@size(), at => @hash(at))
}

// The two are the same name, in any case and spacing.
pub spec fn is_same_name(one: [u8], other: [u8]) -> Bool {
  one == other or max(one.size, other.size) <= 1 << 48 and key_of(one) == key_of(other)
}

// The index finds one name by the other. That's so of any two with the same spelling.
pub spec fn is_found_by(one: [u8], other: [u8]) -> Bool {
  is_same_name(one, other) and hash_of(one) == hash_of(other)
}

// For each size up to 16, the bits that so many bytes take up in two words.
const head_masks: List<(u64, u64)> = List.filled_by(17, size => {
  var bytes = [u8(0); 16]
  bytes[..size].fill(0xff)
  (bytes.load_le64(0), bytes.load_le64(8))
})

// A name's first 16 bytes, with zeros after it. That's all of most names, so they can be hashed and
// compared with no branch on their size.
type Head { low: u64, high: u64, size: Size }

inline fn Names.head(self, at: Size) -> Head {
  claim at < @spellings.size and result.size == @spellings[at].size
  claim result.low == word_at(@spellings[at], 0) and result.high == word_at(@spellings[at], 8)

  start = @starts[at]
  size = @starts[at + 1] - start
  (low_mask, high_mask) = head_masks[min(size, 16)]
  (low, high) = if start + 16 <= @bytes.size {
    (@bytes.load_le64(start), @bytes.load_le64(start + 8))
  } else {
    two_words(@bytes[start..])
  }

  prove low == word_at(@bytes[start..], 0) and high == word_at(@bytes[start..], 8)
  prove low_mask == mask_of(size) and high_mask == mask_of(size - 8)
  proof masks_a_word(@bytes[start..], size, 0)
  proof masks_a_word(@bytes[start..], size, 8)
  Head { low: low & low_mask, high: high & high_mask, size }
}

spec fn mask_of(byte_count: Int) -> u64 { u64((1 << (8 * min(max(byte_count, 0), 8))) - 1) }

proof fn masks_a_word(bytes: [u8], size: Int, start: Int) {
  require 0 <= size <= bytes.size, start >= 0
  claim (word_at(bytes, start) & mask_of(size - start)) == word_at(bytes[..size], start)

  cases min(max(size - start, 0), 8)
}

fn two_words(bytes: [u8]) -> (u64, u64) {
  (
    bytes.first_items(8).load_le64_padded(),
    bytes[min(8, bytes.size)..].first_items(8).load_le64_padded(),
  )
}

pub inline fn Names.has_same_bytes(self, at: Size, others: Names, other_at: Size) -> Bool {
  claim at < @spellings.size and other_at < others.spellings.size
  claim result == (@spellings[at] == others.spellings[other_at])

  (one, other) = (@head(at), others.head(other_at))
  differences = (one.low ^ other.low) | (one.high ^ other.high) | u64(one.size ^ other.size)
  prove (differences == 0)
    == (one.low == other.low and one.high == other.high and one.size == other.size)
  proof same_words_spell_the_same(@spellings[at], others.spellings[other_at])
  differences == 0 and (one.size <= 16 or @bytes_of(at) == others.bytes_of(other_at))
}

proof fn same_words_spell_the_same(one: [u8], other: [u8]) {
  claim if one.size == other.size <= 16
      and word_at(one, 0) == word_at(other, 0)
      and word_at(one, 8) == word_at(other, 8) {
    one == other
  }

  if one.size == other.size <= 16 {
    middle = min(one.size, 8)
    little_endian_same(one[..middle], other[..middle])
    little_endian_same(one[middle..], other[middle..])
  }
}

pub fn Names.matches(self, at: Size, others: Names, other_at: Size) -> Bool {
  claim at < @spellings.size and other_at < others.spellings.size
  claim result == is_same_name(@spellings[at], others.spellings[other_at])

  key_of(@bytes_of(at)) == key_of(others.bytes_of(other_at))
}

// Gives names that match the same number, and keeps each one's first spelling.
pub type Labels {
  pub readonly spellings: List<Text> = [],
  numbers: Map<Text, u32> = Map(),
  latest: u32 = 0,
}
  claim every key, number in @numbers {
    number < @spellings.size and key_of(@spellings[number].bytes) == key
  }

  claim every number, spelling in @spellings {
    key_of(spelling.bytes) is some(key) and @numbers.get(key) == number
  }

pub fn Labels.new() -> Labels { Labels {} }

pub inline fn Labels.number(edit self, label: Str) -> u32 {
  claim result < @spellings.size and is_same_name(@spellings[result].bytes, label.bytes)
  claim @spellings == old @spellings + if result < old @spellings.size { [] } else { [label] }
  claim every number, spelling in @spellings {
    if is_same_name(spelling.bytes, label.bytes) { result == number }
  }

  // Neighboring rows mostly have the same one.
  if @spellings.is_empty() or @spellings[@latest] != label { @look_up(label) }
  @latest
}

fn Labels.look_up(edit self, label: Str) {
  key = key_of(label) else panic("a label is text")
  @latest = @numbers.get_or_insert(key, u32(@spellings.size))
  if @latest == @spellings.size { @spellings.push(label) }
}
