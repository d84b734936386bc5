// Turns the names in the sire and dam columns into links between animals. A *cell* is one of those
// names, and a position counts each row's sire and dam in turn.
import parallel
import ../relatedness/pedigree { Id, Parents }
import ./cells { Sex }
import ./name_index { Index, are_distinct }
import ./names { Labels, Names, hash_of, is_found_by, is_same_name }
import ./sheet { Sheet }

pub spec fn link_at(parents: [Parents], at: Int) -> Id? {
  own = parents.get(at / 2) else return none
  if at % 2 == 0 { own.sire } else { own.dam }
}

// An empty cell has no link. Any other leads to an animal of that name, and to the one that has a
// row if there is one. `all_names` starts with the `row_names`.
pub spec fn is_link_for(
  cell: [u8],
  link: Id?,
  row_names: [List<u8>],
  all_names: [List<u8>],
) -> Bool {
  parent = link else return cell.is_empty()
  not cell.is_empty()
    and parent < all_names.size
    and is_same_name(all_names[parent], cell)
    and every row, name in row_names {
      if is_found_by(name, cell) { parent == row }
    }
}

// The cell has its link, unless it names a parent who has no row.
spec fn is_settled(cell: [u8], link: Id?, row_names: [List<u8>]) -> Bool {
  if link is none {
    cell.is_empty() or every name in row_names { not is_found_by(name, cell) }
  } else {
    is_link_for(cell, link, row_names, row_names)
  }
}

// `starts` has each sheet's first id, and then the number of rows.
pub spec fn are_cells_of(sheets: [Sheet], starts: [Int], cells: [List<u8>]) -> Bool {
  starts.size == sheets.size + 1
    and starts[0] == 0
    and 2 * starts[sheets.size] == cells.size
    and every at, sheet in sheets {
      0 <= starts[at] <= starts[at + 1] <= starts[sheets.size]
        and cells[2 * starts[at]..2 * starts[at + 1]] == sheet.parents.spellings
    }
}

inline fn has_link(parents: [Parents], at: Size) -> Bool {
  (if at % 2 == 0 { parents[at / 2].sire } else { parents[at / 2].dam }) is not none
}

inline fn set_parent(edit parents: [Parents], at: Size, id: Id?) {
  claim every other in 0..2 * parents.size {
    link_at(parents, other) == if other == at { id } else { link_at(old parents, other) }
  }

  if at % 2 == 0 { parents[at / 2].sire = id } else { parents[at / 2].dam = id }
}

// The animal with a row that this cell names, if there is one. `guess` is most likely it.
inline fn row_named(
  column: Names,
  at: Size,
  hash: u32,
  guess: u32,
  index: Index,
  all_names: Names,
) -> Id? {
  proved require index.spellings == all_names.spellings, are_distinct(all_names.spellings)
  proved require at < column.spellings.size and hash == hash_of(column.spellings[at])
  claim is_settled(column.spellings[at], result, all_names.spellings)

  if column.bytes_of(at).is_empty() { return none }
  if all_names.has_same_bytes(guess, column, at) { return Id(guess) }
  Id(try index.find(all_names, column, at, hash))
}

// Fills in the parents who have a row.
simd fn find_parents(column: Names, index: Index, all_names: Names, edit parents: [Parents]) {
  spec cells = column.spellings
  spec row_names = all_names.spellings
  proved require index.spellings == row_names,
    are_distinct(row_names),
    cells.size == 2 * parents.size
  claim every at, cell in cells { is_settled(cell, link_at(parents, at), row_names) }

  hashes = List.filled_by(column.size(), at => {
    hash = column.hash(at)
    index.prefetch(hash)
    hash
  })

  // Comparing the names in a loop of their own lets the processor fetch many at once.
  guesses = hashes.map(hash => index.guess(hash))
  for at, guess in guesses {
    invariant every done in 0..at { is_settled(cells[done], link_at(parents, done), row_names) }

    set_parent(edit parents, at, row_named(column, at, hashes[at], guess, index, all_names))
  }
}

fn known_parents(
  sheets: [Sheet],
  starts: [Int],
  cells: ProofOnly<List<List<u8>>>,
  index: Index,
  all_names: Names,
) -> List<Parents> {
  spec row_names = all_names.spellings
  proved require index.spellings == row_names,
    are_distinct(row_names),
    are_cells_of(sheets, starts, cells)
  claim 2 * result.size == cells.size
  claim every at, cell in cells { is_settled(cell, link_at(result, at), row_names) }

  var parents = List.filled(starts[sheets.size], Parents {})
  parallel.parts(edit parents, starts, (at, edit part) => {
    invariant every done in 0..2 * starts[at] {
      is_settled(cells[done], link_at(parents, done), row_names)
    }

    find_parents(sheets[at].parents, index, all_names, edit part)
  })

  parents
}

// Whether some cell of this column has a name but no link. The first cell's position is `first`.
fn lacks_links(column: Names, parents: [Parents], first: Size) -> Bool {
  claim result or every at, cell in column.spellings {
    cell.is_empty() or link_at(parents, first + at) is not none
  }

  for at in 0..column.size() {
    if not has_link(parents, first + at) and not column.bytes_of(at).is_empty() { return true }
  }

  false
}

// The names are those of the rows, and then those of the strangers, who have no row.
spec fn are_names_of(row_names: [List<u8>], strangers: Labels, all_names: [List<u8>]) -> Bool {
  row_names.is_prefix_of(all_names)
    and all_names.size == row_names.size + strangers.spellings.size
    and every number, name in strangers.spellings {
      all_names[row_names.size + number] == name.bytes
    }
}

// The first `count` cells have their links, and the rest only lack those to strangers.
spec fn is_linked_up_to(
  count: Int,
  cells: [List<u8>],
  parents: [Parents],
  row_names: [List<u8>],
  all_names: [List<u8>],
) -> Bool {
  cells.size == 2 * parents.size and every at, cell in cells {
    if at < count {
      is_link_for(cell, link_at(parents, at), row_names, all_names)
    } else {
      is_settled(cell, link_at(parents, at), row_names)
    }
  }
}

// Finds each row's parents, and adds those who have no row to the names and the sexes.
pub fn parents_of(
  sheets: [Sheet],
  starts: [Int],
  cells: ProofOnly<List<List<u8>>>,
  index: Index,
  edit all_names: Names,
  edit sexes: List<Sex>,
) -> List<Parents> {
  spec row_names = old all_names.spellings
  proved require index.spellings == row_names,
    are_distinct(row_names),
    are_cells_of(sheets, starts, cells)
  claim row_names.is_prefix_of(all_names.spellings) and result.size >= all_names.spellings.size
  claim every at, cell in cells {
    is_link_for(cell, link_at(result, at), row_names, all_names.spellings)
  }

  claim every id in cells.size / 2..result.size { result[id] == Parents {} }

  // A stranger who was added twice would hide the kinship of his lambs.
  claim are_distinct(all_names.spellings)

  var parents = known_parents(sheets, starts, cells, index, all_names), strangers = Labels()
  row_count = all_names.size()

  // Most sheets name no stranger, and all cores can find out which.
  has_strangers = parallel.filled_by(
    sheets.size,
    number => lacks_links(sheets[number].parents, parents, 2 * starts[number]),
  )
  spec known = parents
  for number, sheet in sheets {
    invariant are_names_of(row_names, strangers, all_names.spellings)

    // The sheets before this one are fully linked.
    invariant is_linked_up_to(2 * starts[number], cells, parents, row_names, all_names.spellings)
    invariant every at in 2 * starts[number]..cells.size {
      link_at(parents, at) == link_at(known, at)
    }

    first = 2 * starts[number]
    if not has_strangers[number] { continue }

    for position in 0..sheet.parents.size() {
      invariant are_distinct(all_names.spellings)
      invariant is_linked_up_to(first + position, cells, parents, row_names, all_names.spellings)

      at = first + position
      prove cells[at] == sheet.parents.spellings[position]
      if has_link(parents, at) or sheet.parents.bytes_of(position).is_empty() { continue }

      name = sheet.parents.get(position)
      id = Id(row_count + strangers.number(name))
      if id == all_names.size() {
        all_names.push(name)
        sexes.push(if at % 2 == 0 { :ram } else { :ewe })
      }

      prove are_names_of(row_names, strangers, all_names.spellings)
      set_parent(edit parents, at, id)
    }
  }

  parents.grow_to(all_names.size(), Parents {})
  parents
}
