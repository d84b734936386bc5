// A ditto mark is a lone `"`. To CSV, two of them make one cell of all that's between them, even if
// they're on different rows.
import csv
import ./spelling { looks_blank }

pub const complaint = "a quoted cell runs on into what looks like another row."
  + " If the \" is a ditto mark, write out what it stands for"

// Whether these cells look like several rows that were read as one. `width` is how many headings
// were read. If the cells are those headings, there may really be as few as `least_width`.
pub fn have_joined_rows(
  cells: [Text],
  separator: csv.Separator,
  width: Size,
  least_width: Size,
) -> Bool {
  long_cells = cells.filter(cell => cell.bytes.any(is_line_break))
  if long_cells.any(cell => separators_in(cell, separator) >= width - 1) { return true }

  // A pair of marks within a row hides separators too, so that no one cell need have a row's worth.
  long_cells.any(cell => is_between_lone_marks(cell, separator))
    and cells.size - 1 + cells.sum(cell => separators_in(cell, separator)) >= 2 * (least_width - 1)
}

fn is_line_break(byte: u8) -> Bool { byte is '\n' | '\r' }

fn separators_in(cell: [u8], separator: u8) -> Size { cell.count(byte => byte == separator) }

// Whether each of the quotes around this cell could have been a cell by itself.
fn is_between_lone_marks(cell: [u8], separator: u8) -> Bool {
  parts = cell.split_where(byte => byte == separator or is_line_break(byte))
  [parts[0], parts[parts.size - 1]].all(part => looks_blank(part.utf8_lossy()))
}
