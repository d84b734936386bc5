// Reads the rows of one file of notes, and checks each by itself.
import csv
import ../mistakes { mistake_at }
import ./cells { Cells, Quirks, column_count }
import ./dittos
import ./headers { Layout, read_header }
import ./sheet { Sheet }
import ./skimming { skim_more }
import ./spelling { looks_blank, may_have_invisibles }

pub data NotesFile { name: Text, text: Text }

fn read_all(file: NotesFile, edit reader: csv.Reader, layout: Layout) -> Sheet {
  quirks = Quirks { invisibles: may_have_invisibles(file.text) }
  var sheet = Sheet {}
  while reader.next() {
    if dittos.have_joined_rows(reader.row, layout.separator, layout.width) {
      fail mistake_at("{file.name}:{reader.line}", dittos.complaint)
    }

    if reader.row.size != layout.width {
      fail csv.ParseError { line: reader.line, kind: :wrong_cell_count }
    }

    if reader.row.all(text => looks_blank(text)) { continue }  // A spreadsheet's empty row.

    sheet.other_lines.grow_by(reader.line - 1 - sheet.line_count(), sheet.size())
    var cells: Cells = [""; column_count]
    for at in 0..column_count { cells[at] = reader.row[layout.places[at]] }
    sheet.add_row(cells, quirks) catch bad {
      fail mistake_at("{file.name}:{reader.line}", bad.message)
    }
  }

  sheet.names.hash_all()
  sheet
}

// Most notes can be skimmed. The CSV reader takes the rest, and finds the first mistake.
pub fn read_sheets(file: NotesFile, piece_size: Size) -> List<Sheet> {
  var (reader, layout) = read_header(file.name, file.text)
  var sheets = List<Sheet>()
  if skim_more(file.text, layout, piece_size, edit sheets) {
    sheets
  } else {
    [read_all(file, edit reader, layout)]
  }
}
