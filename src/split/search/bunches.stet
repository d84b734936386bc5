// Some of one group's ewes, as a bit for each. That makes it quick to count how many of them every
// ram could take, which is most of the work in searching for a split plan.
import masks
import cpu/simd512
import ../rosters { RosterGroup }

const word_bits = 64

pub type Bunch { words: List<u64>, pub readonly size: Size = 0 }

pub fn Bunch.word_count(self) -> Size { @words.size }

// The two bunches mustn't share an ewe.
pub fn Bunch.add_all(edit self, other: Bunch) {
  for at, word in other.words { @words[at] |= word }
  @size += other.size
}

// Which of a group's ewes each ram suits. The ewes who have the fewest rams get the lowest bits.
pub type Suits {
  ewes: List<Size>,       // For each bit.
  rows: List<List<u64>>,  // For each word of a bunch, that word for each ram.
}

pub fn Suits.new(group: RosterGroup, ram_count: Size, suits: fn(Size, Size) -> Bool) -> Suits {
  var counts = List.filled(group.size(), 0)
  for ram in 0..ram_count {
    for at, edit count in counts { count += Int(suits(group.start + at, ram)) }
  }

  ewes = group.ewes().sorted_by(ewe => counts[ewe - group.start])
  var rows = List<List<u64>>()
  for chunk in ewes.chunks(word_bits) {
    var row = List.filled(ram_count, u64(0))
    for ram, edit word in row {
      for bit, ewe in chunk { word |= u64(suits(ewe, ram)) << bit }
    }

    rows.push(row)
  }

  Suits { ewes, rows }
}

pub fn Suits.empty_bunch(self) -> Bunch { Bunch { words: List.filled(@rows.size, u64(0)) } }

// The bunch that each ram has, given every ewe's ram.
pub fn Suits.bunches(self, rams: [Size]) -> Map<Size, Bunch> {
  var bunches = Map<Size, Bunch>()
  for bit, ewe in @ewes {
    edit bunch = bunches.get_or_insert_by(rams[ewe], () => @empty_bunch())
    bunch.words[bit / word_bits] |= u64(1) << (bit % word_bits)
    bunch.size += 1
  }

  bunches
}

pub fn Suits.members(self, bunch: Bunch) -> List<Size> {
  var ewes = List<Size>()
  ewes.reserve(bunch.size)
  for at, word in bunch.words { each_bit(at, word, bit => ewes.push(@ewes[bit])) }
  ewes
}

// Visits the set bits of the word at this position in a bunch.
inline fn each_bit(at: Size, word: u64, visit: fn(Size)) {
  var rest = word
  while rest != 0 {
    visit(at * word_bits + masks.first_set_bit(rest))
    rest = masks.clear_first_set_bit(rest)
  }
}

// How many of these ewes the ram suits.
pub inline fn Suits.count(self, bunch: Bunch, ram: Size) -> Size {
  var count: Size = 0
  for at, word in bunch.words {
    if word != 0 { count += (word & @rows[at][ram]).count_ones() }
  }

  count
}

// The same for every ram at once.
pub simd fn Suits.count_each(self, bunch: Bunch, edit counts: [u32]) {
  simd512.enable()
  counts.fill(0)
  for at, word in bunch.words {
    if word == 0 { continue }

    row = @rows[at][..counts.size]
    for ram in 0..counts.size { counts[ram] += u32((word & row[ram]).count_ones()) }
  }
}

// Moves so many of the ewes whom this ram suits, starting with those who have the fewest rams.
pub fn Suits.transfer(self, edit from: Bunch, edit to: Bunch, ram: Size, count: Size) {
  var left = count
  for at, edit word in from.words {
    var moved = word & @rows[at][ram]
    while moved.count_ones() > left { moved ^= u64(1) << (word_bits - 1 - moved.leading_zeros()) }
    left -= moved.count_ones()
    word ^= moved
    to.words[at] |= moved
  }

  if left > 0 { panic("the ram suits that many of the ewes") }
  from.size -= count
  to.size += count
}

// Deals out again the ewes whom both of two rams suit, at the least cost. `rooms` says how much
// each bunch may grow, and `extra_cost` how much more an ewe costs in the first than in the second.
pub fn Suits.redeal(
  self,
  edit first: Bunch,
  edit second: Bunch,
  rams: (Size, Size),
  rooms: (Int, Int),
  extra_cost: fn(Size) -> Int,
) {
  var free = List<(Int, Size)>(), had = 0
  for at, row in @rows {
    word = (first.words[at] | second.words[at]) & row[rams.0] & row[rams.1]
    each_bit(at, word, bit => free.push((extra_cost(@ewes[bit]), bit)))
    had += (first.words[at] & word).count_ones()
    first.words[at] &= ~word
    second.words[at] &= ~word
  }

  free.sort()

  // Ewes who cost the same either way are dealt so as to keep the bunches' sizes.
  wanted = had.clamp(free.count(ewe => ewe.0 < 0), free.count(ewe => ewe.0 <= 0))
  gain = (wanted - had).clamp(-rooms.1, rooms.0)
  for rank, (_, bit) in free {
    edit bunch = if rank < had + gain { first } else { second }
    bunch.words[bit / word_bits] |= u64(1) << (bit % word_bits)
  }

  first.size += gain
  second.size -= gain
}
