// What each cell of a row means, and whether the row makes sense by itself. Both the CSV reader and
// the skimmer leave all of that to `Row.read`.
import unicode
import ./spelling { has_invisibles, with_plain_spaces }

// A misspelled heading would hide parents or ewes, so none of these is optional.
pub type Column = name | sex | sire | dam | flock | group | max_ewes

pub const column_count = 7

// A row's cells as they were written, in the order of `Column`.
pub type Cells = [Str; column_count]

// What a family may write where it has no name or number to give.
type Mark =
  | empty
  | invisible  // only spaces and characters that can't be seen
  | dash
  | unknown  // that word, or a question mark
  | text     // anything else

// `in_doubt` means that there may be something to write, but nobody knows what.
type Meaning = blank | in_doubt | as_written

// A blank in `name` or `sex` is refused, and so is anything in `max_ewes` but a count or a blank.
table meaning(column: Column, mark: Mark) -> Meaning {
  _         | :text                  => :as_written
  _         | :empty or :dash        => :blank
  :group    | :unknown               => :in_doubt
  :max_ewes | :invisible or :unknown => :as_written
  _         | :invisible or :unknown => :blank
}

// What may be in some cells. Ruling any of it out only saves the time of looking for it.
pub data Quirks { spaces: Bool = true, controls: Bool = true, invisibles: Bool = true }

inline fn plain_mark(cell: Str) -> Mark {
  if cell == "" {
    :empty
  } else if cell == "-" {
    :dash
  } else if cell == "?" or cell.size == 7 and cell.equals_no_case_ascii("unknown") {
    :unknown
  } else {
    :text
  }
}

// Trimming leaves invisible characters, which mustn't turn a mark into a name.
fn hidden_mark(cell: Str) -> Mark {
  plain = with_plain_spaces(cell)
  if plain == "" { :invisible } else { plain_mark(plain) }
}

inline fn meaning_of(column: Column, cell: Str, quirks: Quirks) -> Meaning {
  may_hide_mark = quirks.invisibles and has_invisibles(cell)
  meaning(column, if may_hide_mark { hidden_mark(cell) } else { plain_mark(cell) })
}

// The cell's text, or "" if it stands for a blank.
inline fn text_of(column: Column, cell: Str, quirks: Quirks) -> Str {
  if meaning_of(column, cell, quirks) is :blank { "" } else { cell }
}

pub table Sex | with_article: Str {
  ram         | "a ram"
  ewe         | "an ewe"
}

inline fn read_sex(word: Str) -> Sex? {
  if word == "ewe" {
    :ewe
  } else if word == "ram" {
    :ram
  } else {
    Sex.from_name(word.lower_ascii())
  }
}

fn read_count(digits: Str) -> Size? { Size.of(try digits.parse_digits(10)) }

// What's wrong with a row.
pub data BadRow { message: Text }

// The first test is only there because it's quicker.
inline fn is_control(char: Char) -> Bool { char is not ' '..='~' and char.is_unsafe_to_print() }

fn check_printable(cells: Cells) {
  for at, cell in cells {
    if cell.chars.any(is_control) {
      fail BadRow { message: "the {Column.all[at].name} column has a control character in it" }
    }
  }
}

pub inline fn trimmed(cell: Str, quirks: Quirks) -> Str {
  if quirks.spaces and cell != "" { unicode.trim(cell) } else { cell }
}

// A parent's name as it's kept.
pub spec fn remembered(written: Str, quirks: Quirks) -> [u8] {
  cell = trimmed(written, quirks)
  is_forgotten = if quirks.invisibles and has_invisibles(cell) {
    means_forgotten(with_plain_spaces(cell))
  } else {
    means_forgotten(cell)
  }

  if is_forgotten { [] } else { cell.bytes }
}

spec fn means_forgotten(cell: Str) -> Bool {
  cell is "" | "?" | "-" or cell.equals_no_case_ascii("unknown")
}

// What a row says. Whatever is blank is "" here, or 0 in `max_ewes`.
pub data Row { name: Str, sex: Sex, sire: Str, dam: Str, flock: Str, group: Str, max_ewes: Size }

pub inline fn Row.read(written: Cells, quirks: Quirks) -> Row {
  claim if succeeds { result.name == trimmed(written[0], quirks) }
  claim if succeeds {
    result.sire.bytes == remembered(written[2], quirks)
      and result.dam.bytes == remembered(written[3], quirks)
  }

  var cells: Cells = [""; column_count]
  for at in 0..column_count { cells[at] = trimmed(written[at], quirks) }
  if quirks.controls { check_printable(cells) }

  [name, sex_word, sire_cell, dam_cell, flock_cell, group_cell, allowance_cell] = cells
  if meaning_of(:name, name, quirks) is :blank {
    fail BadRow { message: "the animal needs a name" }
  }

  sex = read_sex(sex_word) else fail BadRow { message: "the sex of {name} must be ram or ewe" }
  group_meaning = meaning_of(:group, group_cell, quirks)
  group = if group_meaning is :blank { "" } else { group_cell }
  if sex is :ram and group != "" { fail BadRow { message: "{name} is a ram, but has a group" } }
  if group_meaning is :in_doubt {
    fail BadRow {
      message: "{name} may be running with a ram. Name her group, or leave it blank if she has none",
    }
  }

  digits = text_of(:max_ewes, allowance_cell, quirks)
  if sex is :ewe and digits != "" {
    fail BadRow { message: "{name} is an ewe, but has max_ewes" }
  }

  max_ewes = (if digits == "" { 0 } else { read_count(digits) })
    else fail BadRow { message: "max_ewes for {name} must be a count, such as 40" }

  flock = text_of(:flock, flock_cell, quirks)
  if flock == "" and (group != "" or max_ewes > 0) {
    fail BadRow { message: "{name} is to be bred, and so needs a flock" }
  }

  (sire, dam) = (text_of(:sire, sire_cell, quirks), text_of(:dam, dam_cell, quirks))
  Row { name, sex, sire, dam, flock, group, max_ewes }
}
