// Works out a file's layout from its first line.
import csv
import unicode
import ../mistakes { mistake_at }
import ./cells { Column, column_count }
import ./dittos

// How a file is laid out: how many cells a row has, and which of them each `Column` is.
pub data Layout { separator: csv.Separator, width: Size, places: [Size; column_count] }

fn read_headings(edit reader: csv.Reader) -> List<Text> {
  if reader.next() { reader.row.map(heading => unicode.name_key(heading)) } else { [] }
}

const separators: List<csv.Separator> = [',', ';', '\t', '|']

// The one that gives the header all of our columns. If none does, the file will be refused, and a
// guess is enough to say why.
fn separator_of(text: Str) -> csv.Separator {
  for separator in separators {
    var reader = csv.reader(text, separator)
    headings = read_headings(edit reader) catch _ { continue }
    if Column.all.all(column => headings.has(column.name)) { return separator }
  }

  csv.guess_separator(text)
}

// The reader is left at the first row after the headings.
pub fn read_header(file_name: Str, text: Str) -> (csv.Reader, Layout) {
  separator = separator_of(text)
  var reader = csv.reader(text, separator)
  headings = read_headings(edit reader)
  if dittos.have_joined_headings(reader.row, separator) {
    fail mistake_at("{file_name}:{reader.line}", dittos.complaint)
  }

  // Other columns are ignored, so they may share a heading.
  if Column.all.any(column => headings.count(heading => heading == column.name) > 1) {
    fail csv.ParseError { line: reader.line, kind: :duplicate_column }
  }

  var layout = Layout { separator, width: headings.size, places: [0; column_count] }
  for at, column in Column.all {
    layout.places[at] = headings.find(column.name)
      else fail mistake_at(file_name, "the first line has no {column.name} column")
  }

  (reader, layout)
}
