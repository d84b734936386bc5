// The rows of a file of notes, once they've been read.
import ./cells { Cells, Quirks, Row, Sex, remembered, trimmed }
import ./names { Labels, Names }

// A run of rows from one file, kept by column.
pub data Sheet {
  names: Names = Names(),
  sexes: List<Sex> = [],
  parents: Names = Names(),  // Each row's sire and dam in turn. A forgotten one is empty.
  flocks: List<u32> = [],
  flock_labels: Labels = Labels(),
  groups: List<GroupRun> = [],
  allowances: List<(Size, Size)> = [],  // The row and max_ewes of each ram who is on offer.
  other_lines: List<Size> = [],         // For each line that starts no row, the rows before it.
}

// Neighboring rows that have the same flock and group.
pub data GroupRun { name: Text, start: Size, end: Size }

pub inline fn Sheet.size(self) -> Size { @sexes.size }

pub fn Sheet.line_count(self) -> Size { @size() + @other_lines.size }

// How many of the sheet's lines come before this row.
pub fn Sheet.lines_before(self, row: Size) -> Size {
  row + @other_lines.count(before => before <= row)
}

pub inline fn Sheet.add_row(edit self, cells: Cells, quirks: Quirks) {
  claim @names.spellings
    == old @names.spellings + if succeeds { [trimmed(cells[0], quirks).bytes] } else { [] }
  claim @parents.spellings
    == old @parents.spellings
      + if succeeds { [remembered(cells[2], quirks), remembered(cells[3], quirks)] } else { [] }

  Row { name, sex, sire, dam, flock, group, max_ewes } = Row.read(cells, quirks)
  row = @size()
  @names.push(name)
  @sexes.push(sex)
  @parents.push(sire)
  @parents.push(dam)
  @flocks.push(@flock_labels.number(flock))
  if max_ewes > 0 { @allowances.push((row, max_ewes)) }
  if group != "" { @add_to_group(row, group) }
}

fn Sheet.add_to_group(edit self, row: Size, name: Str) {
  if edit @groups.last() is some(run)
      and run.end == row
      and run.name == name
      and @flocks[run.start] == @flocks[row] {
    run.end += 1
  } else {
    @groups.push(GroupRun { name, start: row, end: row + 1 })
  }
}

// The room for the names is a guess.
pub fn Sheet.with_room(row_count: Size, byte_count: Size) -> Sheet {
  var sheet = Sheet {}
  sheet.names.reserve(row_count, byte_count / 4)
  sheet.parents.reserve(2 * row_count, byte_count / 2)
  sheet.sexes.reserve_exact(row_count)
  sheet.flocks.reserve_exact(row_count)
  sheet
}
