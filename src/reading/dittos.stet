// A ditto mark is a lone `"`. To CSV, two of them make one cell of all that's between them, even if
// they're on different rows.
import csv
import ./cells { column_count }
import ./spelling { looks_blank }

pub const complaint = "a quoted cell runs on into what looks like another row."
  + " If the \" is a ditto mark, write out what it stands for"

// Whether a row looks like several that were read as one. `width` is how many headings there are.
pub fn have_joined_rows(cells: [Text], separator: csv.Separator, width: Size) -> Bool {
  cells.any(cell => has_line_break(cell))
    and (has_row_in_cell(cells, separator, width) or has_two_rows(cells, separator, width))
}

// Whether the headings look as if they've run on into a row. That row's cells would then be counted
// among them, so the file may really be no wider than our own columns.
pub fn have_joined_headings(cells: [Text], separator: csv.Separator) -> Bool {
  has_row_in_cell(cells, separator, cells.size) or has_two_rows(cells, separator, column_count)
}

fn has_row_in_cell(cells: [Text], separator: u8, width: Size) -> Bool {
  cells.any(cell => has_line_break(cell) and separators_in(cell, separator) >= width - 1)
}

// A pair of marks within a row hides separators too, so that no one cell need have a row's worth.
fn has_two_rows(cells: [Text], separator: u8, width: Size) -> Bool {
  cells.any(cell => has_line_break(cell) and is_between_lone_marks(cell, separator))
    and cells.size - 1 + cells.sum(cell => separators_in(cell, separator)) >= 2 * (width - 1)
}

fn has_line_break(cell: [u8]) -> Bool { cell.any(is_line_break) }

fn is_line_break(byte: u8) -> Bool { byte is '\n' | '\r' }

fn separators_in(cell: [u8], separator: u8) -> Size { cell.count(byte => byte == separator) }

// Whether each of the quotes around this cell could have been a cell by itself.
fn is_between_lone_marks(cell: [u8], separator: u8) -> Bool {
  parts = cell.split_where(byte => byte == separator or is_line_break(byte))
  [parts[0], parts[parts.size - 1]].all(part => looks_blank(part.utf8_lossy()))
}
