// Numbers the rows of the matrix of shares, leaving out all the animals that can't matter.
import masks
import ./pedigree { Id, Parents, Pedigree }

pub type Row = u32

// The row for any unknown parent.
pub const unknown_parent: Row = 0

// After that there's a row for each of some animals and their ancestors, in order of generation.
pub data Lineup {
  parents: List<(Row, Row)>,
  ids: List<Id>,
  generation_starts: List<Row>,  // Each one's first row, and then the number of rows.
  animals: List<Row>,            // Those that it was made for.
}

// These animals and all of their ancestors, in order.
simd fn lineage(pedigree: Pedigree, animals: [Id]) -> List<Id> {
  unknown = pedigree.size()
  var is_found = List.filled(unknown + 1, false)
  var found = List<Id>.filled(unknown + 1, 0)
  var count: Size = 0
  is_found[unknown] = true
  for id in animals { note(id, edit is_found, edit found, edit count) }

  var next: Size = 0
  while next < count {
    Parents { sire, dam } = pedigree.parents[found[next]]
    note(sire else Id(unknown), edit is_found, edit found, edit count)
    note(dam else Id(unknown), edit is_found, edit found, edit count)
    next += 1
  }

  count = 0
  for id in 0..unknown {
    found[count] = Id(id)
    count += Int(is_found[id])
  }

  found.truncate(count)
  found
}

inline fn note(id: Id, edit is_found: [Bool], edit found: [Id], edit count: Size) {
  found[count] = id
  count += Int(not is_found[id])
  is_found[id] = true
}

// For a counting sort: where each key's items start if the first are at `first`, and then the end.
pub inline fn key_starts<T>(
  items: [T],
  key_count: Size,
  first: u32,
  key: fn(T) -> Size,
) -> List<u32> {
  var starts = List.filled(key_count + 1, u32(0)), next = first
  for item in items { starts[key(item)] += 1 }
  for edit start in starts { (start, next) = (next, next + start) }
  starts
}

pub fn Lineup.new(pedigree: Pedigree, animals: [Id]) -> Lineup {
  needed = lineage(pedigree, animals)
  generation_count = animals.map(id => pedigree.generations[id] + 1).max() else 0
  generation_starts = key_starts(needed, generation_count, 1, id => pedigree.generations[id])

  unknown = Id(pedigree.size())
  var next_rows = copy generation_starts, rows = List.filled(pedigree.size() + 1, unknown_parent)
  var ids = List<Id>.filled(needed.size + 1, unknown)
  for id in needed {
    edit row = next_rows[pedigree.generations[id]]
    (rows[id], ids[row]) = (row, id)
    row += 1
  }

  var parents = List.filled(ids.size, (unknown_parent, unknown_parent))
  for id in needed {
    Parents { sire, dam } = pedigree.parents[id]
    parents[rows[id]] = (rows[sire else unknown], rows[dam else unknown])
  }

  Lineup { parents, ids, generation_starts, animals: animals.map(id => rows[id]) }
}

pub inline fn Lineup.size(self) -> Size { @parents.size }

// Scratch space for finding ancestors. It has a bit for each row that's yet to be visited.
pub type Walk { waiting: List<u64> = [] }

pub fn Walk.new() -> Walk { Walk {} }

// These animals and their ancestors, with children before parents.
pub simd fn Walk.ancestors(edit self, lineup: Lineup, animals: [Row]) -> List<Row> {
  @waiting.grow_to(lineup.size().ceil_div(64), 0)
  edit waiting = @waiting[..]
  for row in animals { add_row(edit waiting, row) }

  var rows = List<Row>()
  for word in reverse 0..=(animals.max() else unknown_parent) / 64 {
    while waiting[word] != 0 {
      var bits = replace(edit waiting[word], 0)
      while bits != 0 {
        row = Row(64 * word + 63 - masks.first_set_bit(bits))
        if row == unknown_parent { return rows }

        bits = masks.clear_first_set_bit(bits)
        rows.push(row)
        (sire, dam) = lineup.parents[row]
        add_row(edit waiting, sire)
        add_row(edit waiting, dam)
        if max(sire, dam) / 64 == word { break }  // That parent may come before the rest of `bits`.
      }

      waiting[word] |= bits
    }
  }

  rows
}

// A word's last row has its lowest bit, which is the quickest to take.
inline fn add_row(edit bits: [u64], row: Row) { bits[row / 64] |= (u64(1) << 63) >> (row % 64) }
