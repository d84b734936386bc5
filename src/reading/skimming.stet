// The fast way to read notes, on all cores. It gives up at a quote or a mistake, and leaves those
// to the CSV reader in `notes_file`.
import parallel
import ./cells { Cells, Quirks, column_count }
import ./headers { Layout, read_header }
import ./scanning { Scan }
import ./sheet { Sheet }
import ./spelling { looks_blank, may_have_invisibles }

// A core skims this many bytes at a time.
pub const usual_piece_size = 32 * 1024

// Reads whole lines that have no quotes. Returns none if they have, or if anything is wrong.
simd fn skim(text: Str, layout: Layout) -> Sheet? {
  Scan { starts, line_count, is_printable_ascii, may_have_spaces } =
    try scanning.scan(text, layout.separator)
  quirks = Quirks {
    spaces: may_have_spaces,
    controls: not is_printable_ascii,
    invisibles: not is_printable_ascii and may_have_invisibles(text),
  }

  var sheet = Sheet.with_room(line_count, text.size), first: Size = 0
  while first + 1 < starts.size {
    if text[starts[first]] is '\n' | '\r' {
      sheet.other_lines.push(sheet.size())
      first += 1
      continue
    }

    row = try starts.slice(first, first + layout.width + 1)
    first += layout.width
    line_end = starts[first] - 1
    if line_end < text.size and text[line_end] != '\n' { return none }

    var cells: Cells = [""; column_count]
    for at in 0..column_count {
      cells[at] = text[row[layout.places[at]]..row[layout.places[at] + 1] - 1]
    }

    sheet.add_row(cells, quirks) catch _ {
      if not text[row[0]..line_end].split(layout.separator).all(cell => looks_blank(cell)) {
        return none
      }

      sheet.other_lines.push(sheet.size())
    }
  }

  // Otherwise several short lines were taken for one row.
  if sheet.line_count() != line_count { return none }

  sheet.names.hash_all()
  sheet
}

// Adds sheets for a file's next whole lines, or returns false if they can't be skimmed.
pub fn skim_more(text: Str, layout: Layout, piece_size: Size, edit sheets: List<Sheet>) -> Bool {
  var start: Size = 0
  if sheets.is_empty() {
    (header, rest) = text.cut('\n')
    if rest is none or not header.has(layout.separator) or header.has('"') { return false }

    sheets.push(Sheet { other_lines: [0] })
    start = header.size + 1
  }

  for sheet in take parallel.map(
    scanning.pieces_of(text[start..], piece_size),
    piece => skim(piece, layout),
  ) {
    sheets.push(sheet else return false)
  }

  true
}

// Skims a file a block at a time, without holding all of it. `read_at` fills a block from an
// offset, and returns how much there was. If this returns none, the file needs `read_sheets`.
pub fn skim_blocks<E>(
  block_size: Size,
  read_at: fn(Size, edit [u8]) -> Int fails E,
) -> List<Sheet>? {
  var block = List.filled(block_size, u8(0)), sheets = List<Sheet>(), at: Size = 0
  var known: Layout? = none
  loop {
    size = read_at(at, edit block)
    is_last = size < block_size
    text = try block[..if is_last { size } else { (try block.find_last('\n')) + 1 }].utf8()
    layout = known else (read_header("", text).1 catch _ { return none })
    if not skim_more(text, layout, usual_piece_size, edit sheets) { return none }
    if is_last { return sheets }

    (known, at) = (layout, at + text.size)
  }
}
