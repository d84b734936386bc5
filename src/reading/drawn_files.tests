// Made-up files of notes, in all the ways that they may be spelled, laid out or damaged.
import random
import ./notes_file { NotesFile }

pub const demo_notes: Str = embed "../../demo/bat.csv"

pub fn one_of(edit rng: random.Rng, choices: [Str]) -> Text { choices[rng.below(choices.size)] }

// Animal `number`, in one of its spellings. The Kelvin sign's lower case is a plain k.
fn any_spelling(edit rng: random.Rng, number: Int) -> Text {
  stem = match number % 3 {
    0 => one_of(edit rng, ["k", "K", "\u{212a}", " k", "\u{a0}k", "\u{200b} k"])
    1 => one_of(edit rng, ["Хар", "хар", "ХАР", "Х\u{200b}ар", "Ха\u{ad}р"])
    else => one_of(edit rng, [
      "The Old Gray One of ",
      "the old gray one of ",
      "The  Old Gray One of\u{a0}",
      "\u{feff}The Old\u{1680}Gray One of\u{3000}",
    ])
  }

  "{stem}{number}"
}

fn any_parent(edit rng: random.Rng, child: Int, parity: Int) -> Text {
  if rng.chance(0.2) {
    return one_of(edit rng, ["", "?", "-", "Unknown", " ", "\u{200b}", "-\u{200b}"])
  }

  number = 2 * rng.below(child / 2) + parity
  any_spelling(edit rng, number)
}

fn any_row(edit rng: random.Rng, number: Int) -> List<Text> {
  is_ram = number % 2 == 0
  var cells: List<Text> = [
    any_spelling(edit rng, number),
    if is_ram { one_of(edit rng, ["ram", "Ram "]) } else { one_of(edit rng, ["ewe", "EWE"]) },
    any_parent(edit rng, number, 0),
    any_parent(edit rng, number, 1),
    one_of(edit rng, ["Bat", "Bat", "BAT", "Bat\u{200b}", "Дорж"]),
    if is_ram {
      ""
    } else {
      one_of(edit rng, ["", "hill", "Hill", "гол", "\u{200b}гол", "\u{200b}"])
    },
    if is_ram { one_of(edit rng, ["", "0", "40", "-", "\u{2060}-"]) } else { "" },
    one_of(edit rng, ["", "a note", "\u{7}"]),
  ]

  if rng.chance(0.04) {
    odd: List<Str> = [
      "",
      "\"",
      "\"a\nb\"",
      "\"k12\"",
      "a,b",
      "\r",
      "a\n",
      "\u{7f}",
      "\u{202e}",
      "\u{200b}",
      "k12",
      "k15",
      "3",
      "-",
      "?",
      "Un\u{ad}known",
    ]
    column = rng.below(cells.size)
    cells[column] = one_of(edit rng, odd)
  }

  cells
}

// Animals are numbered from 10 up, so parents below that have no row.
pub fn any_file(edit rng: random.Rng, name: Str, numbers: [Int]) -> NotesFile {
  var rows: List<List<Text>> = [
    ["name", "sex", "Sire", "dam", "flock", "group", "max_ewes", "note"],
  ]
  for number in numbers {
    if rng.chance(0.05) {
      rows.push(List.filled(8, one_of(edit rng, ["", " ", "\u{200b}", "\u{180e}"])))
    }

    rows.push(any_row(edit rng, number))
  }

  order = rng.sample([0, 1, 2, 3, 4, 5, 6, 7], 8)
  separator = one_of(edit rng, [",", ";", "\t", "|"])
  var text = one_of(edit rng, ["", "", "", "\u{feff}", "\n"])
  for at, row in rows {
    if at > 0 {
      text.add(one_of(edit rng, ["\n", "\n", "\r\n", "\n\n", "\r\n\r\n"]))
    }

    text.add(order.map(column => row[column]).join(separator))
  }

  NotesFile { name, text: text + one_of(edit rng, ["", "\n", "\r\n"]) }
}

pub const other_headings: List<Text> = [
  "note", "Note", "color", "", " ", "color, marks", "old; name", "born\n(year)",
]

pub const other_cells: List<Text> = [
  "",
  "black",
  "Khar",
  "ram",
  "12",
  "1,5",
  "a;b",
  "a|b",
  "a\tb",
  "5\" horns",
  "lame, 2024\nlent, 2025\nback, 2026",
  "name,sex,sire,dam,flock,group,max_ewes\n",
]

// Saves a table as some spreadsheet might.
pub fn saved(edit rng: random.Rng, rows: [List<Text>]) -> Text {
  separator = one_of(edit rng, [",", ";", "\t", "|"])
  (line_end, quotes_all) = (one_of(edit rng, ["\n", "\r\n"]), rng.chance(0.2))
  var text = one_of(edit rng, ["", "\u{feff}"])
  for row in rows {
    cells = row.map(cell => {
      is_quoted = quotes_all or cell.contains(separator) or cell.has('\n') or cell.has('"')
      if is_quoted { "\"{cell.replace("\"", "\"\"")}\"" } else { cell }
    })

    text.add(cells.join(separator) + line_end)
  }

  text
}

// Some of the demo's rows, with up to five other columns.
pub fn any_wide_table(edit rng: random.Rng) -> List<List<Text>> {
  var rows =
    demo_notes.lines()[..rng.between(2, 5)].map(line => line.split(',').map(cell => "{cell}"))
  for _ in 0..rng.below(6) {
    place = rng.below(rows[0].size + 1)
    for edit row in rows { row.insert(place, "note") }
  }

  rows
}
