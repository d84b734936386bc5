// Writes the kinship of every ram with every ewe as CSV, in percent.
import csv
import parallel
import ../percent { Millionths }
import ../reading/notes { Herd }
import ../relatedness/matrix { Matrix }
import ../relatedness/pedigree { Id }

const units_in_percent = 10_000

// Each cell under 1%, such as ",0.25", in the low bytes of a word. Its size is in the top byte.
const small_cells: List<u64> = List.filled_by(units_in_percent, units => {
  cell = ",{percent.number(percent.of_millionths(Millionths(units)))}"
  cell.bytes.load_le64_padded() | (u64(cell.size) << 56)
})

const max_cell_size = 8

// Writes a comma and a number for each column, and returns how many bytes that took.
simd fn write_cells(row: [u32], columns: [u32], edit out: [u8]) -> Size {
  cells = small_cells[..units_in_percent]
  var at: Size = 0
  for column in columns {
    units = row[column]
    whole = u64(units / units_in_percent)
    cell = cells[units % units_in_percent]
    if whole < 10 {
      out.store_le64(at, cell | (whole << 8))
      at += Int(cell >> 56)
    } else if whole < 100 {
      tens = (cell & 0xffff) | ((whole / 10) << 8)
      out.store_le64(at, tens | ((((cell >> 8) & 0xffff_ffff_ffff) | (whole % 10)) << 16))
      at += Int(cell >> 56) + 1
    } else {
      out[at..at + 4].copy_from(",100")
      at += 4
    }
  }

  at
}

// Some lines, in the first `size` bytes. The rest is scratch space.
type Page { writer: csv.Writer, bytes: List<u8> = [], size: Size = 0, row: List<u32> = [] }

fn Page.add(edit self, text: Str, room_after: Size) {
  @bytes.grow_to(@size + text.size + room_after, 0)
  @bytes[@size..][..text.size].copy_from(text)
  @size += text.size
}

fn Page.add_line(edit self, name: Str, kinships: Matrix, ewe: Size) {
  kinships.read_row(ewe, edit @row)

  // After some names the writer quotes the rest of the row too, so try it on one number.
  @writer.write_cell(name)
  @writer.write_cell("0")
  trial = @writer.take_text()
  if trial.strip_suffix(",0\n") is some(heading) {
    @add(heading, kinships.columns.size * max_cell_size)
    @size += write_cells(@row, kinships.columns, edit @bytes[@size..])
    @add("\n", 0)
  } else {
    @writer.write_cell(name)
    for column in kinships.columns {
      @writer.write_cell(percent.number(percent.of_millionths(@row[column])))
    }

    @add(@writer.take_text(), 0)
  }
}

const pages_at_once = 12

// There's a column for each ram and a row for each ewe. Other cores fill pages as this one writes.
pub fn write<E>(
  herd: Herd,
  rams: [Id],
  ewes: [Id],
  add: nonblocking fn([u8]),
  flush: fn() fails E,
  cells_in_page: Size = 16 * 1024,
) {
  kinships = Matrix(herd, rams, ewes)
  var writer = csv.Writer.for_people(',', line_ending: :lf)
  writer.write_cell("ewe")
  for ram in rams { writer.write_cell(herd.name(ram)) }
  add(writer.take_text())

  lines_in_page = cells_in_page.ceil_div(rams.size + 1)
  page_count = ewes.size.ceil_div(lines_in_page)
  var filling = List.filled(min(pages_at_once, page_count), Page { writer }), full = copy filling
  for first_page in 0..page_count by pages_at_once {
    _ = parallel.both_complete(
      () => {
        for page in full { add(page.bytes[..page.size]) }
      },
      () => filling.parallel_each((at, edit page) => {
        start = (first_page + at) * lines_in_page
        page.size = 0
        for ewe in start..min(start + lines_in_page, ewes.size) {
          page.add_line(herd.name(ewes[ewe]), kinships, ewe)
        }
      }),
    )
    flush()
    swap(edit filling, edit full)
  }

  for page in full { add(page.bytes[..page.size]) }
  flush()
}
