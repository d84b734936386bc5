// Reads the rows of one file of notes, and checks each by itself.
import csv
import parallel
import unicode
import ./cells { Cells, Column, Quirks, Row, Sex, column_count, remembered, trimmed }
import ./dittos
import ./names { Labels, Names }
import ./scanning { Scan }
import ./spelling { looks_blank, may_have_invisibles }

pub data NotesFile { name: Text, text: Text }

// Why the notes, or a name that was looked up in them, can't be used.
pub data Mistake { message: Text }

pub fn mistake_at(place: Str, message: Str) -> Mistake { Mistake { message: "{place}: {message}" } }

// A run of rows from one file, kept by column.
pub data Sheet {
  names: Names = Names(),
  sexes: List<Sex> = [],
  parents: Names = Names(),  // Each row's sire and dam in turn. A forgotten one is empty.
  flocks: List<u32> = [],
  flock_labels: Labels = Labels(),
  groups: List<GroupRun> = [],
  allowances: List<(Size, Size)> = [],  // The row and max_ewes of each ram who is on offer.
  other_lines: List<Size> = [],         // For each line that starts no row, the rows before it.
}

// Neighboring rows that have the same flock and group.
pub data GroupRun { name: Text, start: Size, end: Size }

pub inline fn Sheet.size(self) -> Size { @sexes.size }

pub fn Sheet.line_count(self) -> Size { @size() + @other_lines.size }

// How many of the sheet's lines come before this row.
pub fn Sheet.lines_before(self, row: Size) -> Size {
  row + @other_lines.count(before => before <= row)
}

// How a file is laid out: how many cells a row has, and which of them each `Column` is.
type Layout { separator: csv.Separator, width: Size, places: [Size; column_count] }

inline fn Sheet.add_row(edit self, cells: Cells, quirks: Quirks) {
  claim @names.spellings
    == old @names.spellings + if succeeds { [trimmed(cells[0], quirks).bytes] } else { [] }
  claim @parents.spellings
    == old @parents.spellings
      + if succeeds { [remembered(cells[2], quirks), remembered(cells[3], quirks)] } else { [] }

  Row { name, sex, sire, dam, flock, group, max_ewes } = Row.read(cells, quirks)
  row = @size()
  @names.push(name)
  @sexes.push(sex)
  @parents.push(sire)
  @parents.push(dam)
  @flocks.push(@flock_labels.number(flock))
  if max_ewes > 0 { @allowances.push((row, max_ewes)) }
  if group != "" { @add_to_group(row, group) }
}

fn Sheet.add_to_group(edit self, row: Size, name: Str) {
  if edit @groups.last() is some(run)
      and run.end == row
      and run.name == name
      and @flocks[run.start] == @flocks[row] {
    run.end += 1
  } else {
    @groups.push(GroupRun { name, start: row, end: row + 1 })
  }
}

fn read_all(file: NotesFile, edit reader: csv.Reader, layout: Layout) -> Sheet {
  quirks = Quirks { invisibles: may_have_invisibles(file.text) }
  var sheet = Sheet {}
  while reader.next() {
    if dittos.have_joined_rows(reader.row, layout.separator, layout.width, layout.width) {
      fail mistake_at("{file.name}:{reader.line}", dittos.complaint)
    }

    if reader.row.size != layout.width {
      fail csv.ParseError { line: reader.line, kind: :wrong_cell_count }
    }

    if reader.row.all(text => looks_blank(text)) { continue }  // A spreadsheet's empty row.

    sheet.other_lines.grow_by(reader.line - 1 - sheet.line_count(), sheet.size())
    var cells: Cells = [""; column_count]
    for at in 0..column_count { cells[at] = reader.row[layout.places[at]] }
    sheet.add_row(cells, quirks) catch bad {
      fail mistake_at("{file.name}:{reader.line}", bad.message)
    }
  }

  sheet.names.hash_all()
  sheet
}

// Reads whole lines that have no quotes. Returns none if they have, or if anything is wrong.
simd fn skim(text: Str, layout: Layout) -> Sheet? {
  Scan { starts, line_count, is_printable_ascii, may_have_spaces } =
    try scanning.scan(text, layout.separator)
  quirks = Quirks {
    spaces: may_have_spaces,
    controls: not is_printable_ascii,
    invisibles: not is_printable_ascii and may_have_invisibles(text),
  }

  var sheet = Sheet.with_room(line_count, text.size), first: Size = 0
  while first + 1 < starts.size {
    if text[starts[first]] is '\n' | '\r' {
      sheet.other_lines.push(sheet.size())
      first += 1
      continue
    }

    row = try starts.slice(first, first + layout.width + 1)
    first += layout.width
    line_end = starts[first] - 1
    if line_end < text.size and text[line_end] != '\n' { return none }

    var cells: Cells = [""; column_count]
    for at in 0..column_count {
      cells[at] = text[row[layout.places[at]]..row[layout.places[at] + 1] - 1]
    }

    sheet.add_row(cells, quirks) catch _ {
      if not text[row[0]..line_end].split(layout.separator).all(cell => looks_blank(cell)) {
        return none
      }

      sheet.other_lines.push(sheet.size())
    }
  }

  // Otherwise several short lines were taken for one row.
  if sheet.line_count() != line_count { return none }

  sheet.names.hash_all()
  sheet
}

// The room for the names is a guess.
fn Sheet.with_room(row_count: Size, byte_count: Size) -> Sheet {
  var sheet = Sheet {}
  sheet.names.reserve(row_count, byte_count / 4)
  sheet.parents.reserve(2 * row_count, byte_count / 2)
  sheet.sexes.reserve_exact(row_count)
  sheet.flocks.reserve_exact(row_count)
  sheet
}

// Adds sheets for a file's next whole lines, or returns false if they can't be skimmed.
fn skim_more(text: Str, layout: Layout, piece_size: Size, edit sheets: List<Sheet>) -> Bool {
  var start: Size = 0
  if sheets.is_empty() {
    (header, rest) = text.cut('\n')
    if rest is none or not header.has(layout.separator) or header.has('"') { return false }

    sheets.push(Sheet { other_lines: [0] })
    start = header.size + 1
  }

  for sheet in take parallel.map(
    scanning.pieces_of(text[start..], piece_size),
    piece => skim(piece, layout),
  ) {
    sheets.push(sheet else return false)
  }

  true
}

fn read_headings(edit reader: csv.Reader) -> List<Text> {
  if reader.next() { reader.row.map(heading => unicode.name_key(heading)) } else { [] }
}

const separators: List<csv.Separator> = [',', ';', '\t', '|']

// The one that gives the header all of our columns. If none does, the file will be refused, and a
// guess is enough to say why.
fn separator_of(text: Str) -> csv.Separator {
  for separator in separators {
    var reader = csv.reader(text, separator)
    headings = read_headings(edit reader) catch _ { continue }
    if Column.all.all(column => headings.has(column.name)) { return separator }
  }

  csv.guess_separator(text)
}

fn read_header(file_name: Str, text: Str) -> (csv.Reader, Layout) {
  separator = separator_of(text)
  var reader = csv.reader(text, separator)
  headings = read_headings(edit reader)
  if dittos.have_joined_rows(reader.row, separator, headings.size, column_count) {
    fail mistake_at("{file_name}:{reader.line}", dittos.complaint)
  }

  // Other columns are ignored, so they may share a heading.
  if Column.all.any(column => headings.count(heading => heading == column.name) > 1) {
    fail csv.ParseError { line: reader.line, kind: :duplicate_column }
  }

  var layout = Layout { separator, width: headings.size, places: [0; column_count] }
  for at, column in Column.all {
    layout.places[at] = headings.find(column.name)
      else fail mistake_at(file_name, "the first line has no {column.name} column")
  }

  (reader, layout)
}

// A core skims this many bytes at a time.
pub const usual_piece_size = 32 * 1024

// Most notes can be skimmed. The CSV reader takes the rest, and finds the first mistake.
pub fn read_sheets(file: NotesFile, piece_size: Size) -> List<Sheet> {
  var (reader, layout) = read_header(file.name, file.text)
  var sheets = List<Sheet>()
  if skim_more(file.text, layout, piece_size, edit sheets) {
    sheets
  } else {
    [read_all(file, edit reader, layout)]
  }
}

// Skims a file a block at a time, without holding all of it. `read_at` fills a block from an
// offset, and returns how much there was. If this returns none, the file needs `read_sheets`.
pub fn skim_blocks<E>(
  block_size: Size,
  read_at: fn(Size, edit [u8]) -> Int fails E,
) -> List<Sheet>? {
  var block = List.filled(block_size, u8(0)), sheets = List<Sheet>(), at: Size = 0
  var known: Layout? = none
  loop {
    size = read_at(at, edit block)
    is_last = size < block_size
    text = try block[..if is_last { size } else { (try block.find_last('\n')) + 1 }].utf8()
    layout = known else (read_header("", text).1 catch _ { return none })
    if not skim_more(text, layout, usual_piece_size, edit sheets) { return none }
    if is_last { return sheets }

    (known, at) = (layout, at + text.size)
  }
}
