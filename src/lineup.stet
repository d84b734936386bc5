// Numbers the rows and columns of the matrix of shares, leaving out all that can't matter.
import ./pedigree { Id, Pedigree }

pub type Row = u32

// There is a row for each ram, each ewe and each of their ancestors, with parents before children.
// Only an animal that's behind both some ram and some ewe can make them kin. Those come first, and
// only they get a column, which has the same number as their row.
pub data Lineup {
  parents: List<(Row, Row)>,  // An unknown parent has the row after the last.
  column_count: Size,
  rams: List<Row>,
  ewes: List<Row>,
}

// Marks these animals and all of their ancestors.
fn mark_lineage(pedigree: Pedigree, oldest_first: [Id], animals: [Id]) -> List<Bool> {
  var is_marked = List.filled(pedigree.size(), false)
  for id in animals { is_marked[id] = true }
  for id in reverse oldest_first {
    if not is_marked[id] { continue }
    for parent in pedigree.parents[id].known() { is_marked[parent] = true }
  }

  is_marked
}

pub fn Lineup.new(pedigree: Pedigree, rams: [Id], ewes: [Id]) -> Lineup {
  var oldest_first = List<Id>.filled_by(pedigree.size(), id => Id(id))
  oldest_first.sort_by_int(id => pedigree.generations[id])
  behind_ram = mark_lineage(pedigree, oldest_first, rams)
  behind_ewe = mark_lineage(pedigree, oldest_first, ewes)

  // The parents of a shared ancestor are shared too, so this still has parents before children.
  shared = oldest_first.filter(id => behind_ram[id] and behind_ewe[id])
  order = shared + oldest_first.filter(id => behind_ram[id] != behind_ewe[id])

  unknown = Row(order.size)
  var rows = List.filled(pedigree.size(), unknown)
  for row, id in order { rows[id] = Row(row) }

  Lineup {
    parents: order.map(id => {
      parents = pedigree.parents[id]
      (
        parents.sire.map(sire => rows[sire]) else unknown,
        parents.dam.map(dam => rows[dam]) else unknown,
      )
    }),
    column_count: shared.size,
    rams: rams.map(id => rows[id]),
    ewes: ewes.map(id => rows[id]),
  }
}
