import random
import ../helpers { file_of, herd_of, verdict }
import ./drawn_files {
  any_file, any_wide_table, demo_notes, one_of, other_cells, other_headings, saved,
}
import ./plain_notes { Animal }
import ./respelling { Speller, invisibles, odd_spaces }

fn read_files(files: [NotesFile], piece_size: Size = usual_piece_size) -> Herd {
  read_herd(files.map(file => Source.whole(file)), piece_size)
}

fn Herd.without_row(self) -> List<Id> {
  List.filled_by(@sexes.size - @row_count, at => Id(@row_count + at))
}

fn refusal(rows: Str) -> Text { verdict(() => herd_of(rows)) }

fn expect_ditto_at(line: Int, headings: Str, rows: Str) {
  message = verdict(() => herd_of(rows, headings))
  expect message.starts_with("a.csv:{line}: ") and message.contains("ditto")
}

fn expect_same_herd(herd: Herd, plain: plain_notes.Herd) {
  animals = List.filled_by(herd.sexes.size, id => Animal {
    name: herd.name(Id(id)),
    sex: herd.sexes[id],
    flock: herd.flock(Id(id)),
    has_row: id < herd.row_count,
  })

  expect animals == plain.animals and herd.pedigree.parents == plain.pedigree.parents
  expect herd.rams == plain.rams and herd.groups == plain.groups
}

fn expect_plain_herd(files: [NotesFile], piece_size: Size) {
  plain = plain_notes.read_herd(files) catch expected {
    _ = read_files(files, piece_size) catch mistake {
      expect mistake == expected
      return
    }

    panic("the notes should have been refused")
  }

  expect_same_herd(read_files(files, piece_size), plain)
}

// ---- Files and their columns ----

test "neighbors' files make one herd, however names are capitalized and columns are laid out" {
  herd = read_files([
    file_of("Алаг,ewe, хар ,?,Bat,river,\n,,,,,,\nBor,EWE,-,Алаг,BAT,River,\n"),
    NotesFile {
      name: "b",
      text: "Flock;Name;Color;Sex;Dam;Sire;Group;Max_ewes\r\nDorj;Хар;black;ram;Unknown;Old;;30\r\nDorj;Sul;;ewe;;;river;\r\n",
    },
  ])

  expect herd.pedigree.parents
    == [Parents { sire: 2 }, Parents { dam: 0 }, Parents { sire: 4 }, Parents {}, Parents {}]
  expect herd.name(4) == "Old" and herd.sexes[4] == :ram and herd.flock(4) == ""
  expect herd.without_row() == [4]
  expect herd.rams == [OfferedRam { id: 2, max_ewes: 30 }]
  expect herd.groups == [
    Group { flock: "Bat", name: "river", ewes: [0, 1] },
    Group { flock: "Dorj", name: "river", ewes: [3] },
  ]
  expect herd.find("ХАР") == 2
  expect herd.find("Nobody") fails Mistake { .. }
}

test "a missing column is rejected" {
  expect read_files([NotesFile { name: "a", text: "name,sex,father,dam\n" }]) fails Mistake {
    message: "a: the first line has no sire column",
  }

  expect read_files([NotesFile { name: "a", text: "" }]) fails Mistake { .. }
}

test "other columns may share a heading, but ours may not" {
  row = "A,ram,B,,F,,5,C,D\n"
  expect herd_of(row, each("note,note", "Weight,weight", " , ")).name(1) == "B"
  expect herd_of(row, each("note,sire", " Sire,note")) fails Mistake {
    message: "a.csv:1: two columns have the same name",
  }
}

test "commas in a remark don't hide that a file is separated by semicolons" {
  text = """
    name;sex;sire;dam;flock;group;max_ewes;note
    R;ram;;;F;;5;"black, horned
    lame, 2024
    lent, 2025
    back, 2026"
    E;ewe;R;;F;g;;white, polled
    """
  expect read_files([NotesFile { name: "a", text }]).pedigree.parents
    == [Parents {}, Parents { sire: 0 }]
}

test "two short lines aren't taken for one row" {
  rows = each("A,ram,\n,,,\n", "A,ram,,,,,,B,ram,,,,,\n", "A,ram,,,,\n\n")
  expect_plain_herd([file_of(rows)], 100)
}

test "a table gives the same herd, whatever other columns it has and however it's saved" (
  seed: Int,
) {
  var rng = random.new(seed)
  lines = demo_notes.lines()[..rng.between(2, 15)].list()
  bare = plain_notes.read_herd([NotesFile { name: "a", text: lines.join("\n") }])

  var rows = lines.map(line => line.split(',').map(cell => "{cell}"))
  for _ in 0..rng.below(4) {
    place = rng.below(rows[0].size + 1)
    choices = rng.sample(other_cells, 2)
    for at, edit row in rows {
      row.insert(place, rng.sample(if at == 0 { other_headings } else { choices }, 1)[0])
    }
  }

  expect_same_herd(read_files([NotesFile { name: "a", text: saved(edit rng, rows) }]), bare)
}

test "any notes give the plain reader's herd or mistake, wherever they're cut" (
  seed: Int,
  piece_size: u8,
) {
  var rng = random.new(seed)
  var numbers = List.filled_by(rng.below(30), at => 10 + at)
  rng.shuffle(edit numbers)
  cut = rng.below(numbers.size + 1)
  files = [any_file(edit rng, "a", numbers[..cut]), any_file(edit rng, "b", numbers[cut..])]
  expect_plain_herd(files, 4 * Size(piece_size))
}

// ---- Notes that make no sense ----

test "a row that makes no sense is rejected" {
  expect refusal("?,ram,,,,,") == "a.csv:2: the animal needs a name"
  expect refusal("A,goat,,,,,") == "a.csv:2: the sex of A must be ram or ewe"
  expect refusal("A,ram,,,F,hill,") == "a.csv:2: A is a ram, but has a group"
  expect refusal("A,ewe,,,F,,3") == "a.csv:2: A is an ewe, but has max_ewes"
  expect refusal("A,ram,,,F,,{each("-1", "2.5", "99999999999999999999")}")
    == "a.csv:2: max_ewes for A must be a count, such as 40"
  expect refusal(each("A,ram,,,,,3", "A,ewe,,,,hill,"))
    == "a.csv:2: A is to be bred, and so needs a flock"
  expect refusal("A,ram,\u{1b}[2J,,,,") == "a.csv:2: the sire column has a control character in it"
  expect refusal("A,ram,,,,,\nB,ram").starts_with("a.csv:3: ")
}

test "notes that contradict themselves are rejected" {
  expect refusal("A,ram,,,,,\na,ram,,,,,") == "a.csv:3: a already has a row, at a.csv:2"
  expect refusal("A,ewe,,,,,\nB,ewe,A,,,,")
    == "a.csv:3: the sire of B is A, who is an ewe elsewhere"
  expect refusal("B,ewe,X,x,,,") == "a.csv:2: the dam of B is X, who is a ram elsewhere"
}

test "an animal listed as its own ancestor is rejected" {
  expect refusal("A,ram,a,,,,") == "a.csv:2: A is listed as its own ancestor: A, child of A"
  expect refusal("L,ewe,A,,,,\nA,ram,,B,,,\nB,ewe,C,,,,\nC,ram,A,,,,")
    == "a.csv:3: A is listed as its own ancestor: A, child of B, child of C, child of A"
}

// ---- Spellings ----

test "an animal keeps its row's spaces, and anything else keeps those that it had first" {
  herd = herd_of(
    "A,ewe,Ikh Khar,Old  One,Bat  Od,far\u{a0}hill,\nB,ewe,,old one,Bat Od,far hill,\n"
      + "Ikh\u{a0}Khar,ram,,,Bat \u{200b} Od,,"
  )
  expect herd.name(2) == "Ikh\u{a0}Khar" and herd.flock(2) == "Bat  Od"
  expect herd.without_row() == [3] and herd.name(3) == "Old  One"
  expect herd.groups == [Group { flock: "Bat  Od", name: "far\u{a0}hill", ewes: [0, 1] }]
}

test "a name without its space is another name" {
  expect herd_of("Ikh Khar,ram,,,,,\nA,ewe,{each("IkhKhar", "Ikh\u{200b}Khar")},,,,").without_row()
    == [2]
}

test "each character that can't be seen is a space or nothing, wherever it stands" {
  char = each("{odd_spaces}{invisibles}".char_list())
  (space, quotes) = (if invisibles.contains("{char}") { "" } else { " " }, each("", "\"\""))
  herd = herd_of("""
    Ikh{space}Khar,ram,,,Bat{space}Od,,{quotes}
    {char},{char},{char},,,,{char}
    A,ewe,{char}Ikh{char}Khar{char},?{char},Bat{char}Od,far{char}hill,
    B,ewe,{char},A{char},Bat{space}Od,far{space}hill,
    C,ewe,,,{char},{char},
    """)
  expect herd.pedigree.parents == [Parents {}, Parents { sire: 0 }, Parents { dam: 1 }, Parents {}]
  expect herd.groups.size == 1 and herd.groups[0].ewes == [1, 2] and herd.flock(3) == ""
  expect herd.find("ikh{char}khar") == 0
}

// ---- Blanks ----

test "a name, parent, flock or group that only has spaces is blank" {
  blank = each("\u{200b}", "\u{a0}", "\u{200b} \u{a0}\u{200b}")
  expect refusal("{blank},ram,,,,,") == "a.csv:2: the animal needs a name"
  expect refusal("A,ram,,,{blank},,3") == "a.csv:2: A is to be bred, and so needs a flock"

  herd = herd_of("A,{each("ram", "ewe")},{blank},?{blank},{blank},{blank},")
  expect herd.pedigree.parents == [Parents {}] and herd.flock(0) == "" and herd.groups.is_empty()
}

test "a mark that stands for a blank is read as one, however it's spelled" (
  seed: Int,
  has_quotes: Bool,
) {
  var rng = random.new(seed), speller = Speller(seed)
  rows = demo_notes.lines()[1..] + ["R,ram,,,,,", "E,ewe,,,,,"]
  var marked = rows.map(row => {
    var cells = row.split(',').map(cell => "{cell}")
    for at, edit cell in cells {
      mark = if at < 5 { one_of(edit rng, ["-", "?", "unknown", "UnKnown"]) } else { "-" }
      if cell == "" { cell = speller.name(mark) }
    }

    cells.join(",")
  })

  if has_quotes { marked.push("\"\",,,,,,") }  // Such a file can't be skimmed.
  bare = plain_notes.read_herd([file_of(rows.join("\n"))])
  expect_same_herd(herd_of(marked.join("\n")), bare)
}

test "no such mark passes for a group or a breeding flock, however it's spelled" (seed: Int) {
  var speller = Speller(seed)
  for mark in ["?", "unknown", "UNKNOWN", "-"] {
    cell = speller.name(mark)
    for row in ["A,ram,,,{cell},,3", "A,ewe,,,{cell},hill,"] {
      expect refusal(row) == "a.csv:2: A is to be bred, and so needs a flock"
    }

    if mark == "-" { continue }

    expect refusal("A,ewe,,,F,{cell},").starts_with("a.csv:2: A may be running with a ram.")
    expect refusal("A,ram,,,F,{cell},") == "a.csv:2: A is a ram, but has a group"
    expect refusal("A,ram,,,F,,{cell}") == "a.csv:2: max_ewes for A must be a count, such as 40"
  }
}

// ---- Ditto marks ----

test "a remark is only refused if it has both a line break and a row's separators" {
  line_break = each("\n", "\r\n", "\r")
  (six, seven) = ("a,b,c,d{line_break}e,f,g,h", "a,b,c,d{line_break}e,f,g,h,i")
  expect herd_of("A,ram,,,,,,\"{six};;;\",\"{six}\"", "x,y").row_count == 1
  expect herd_of("A,ram,,,,,,\"{seven}\",\",,,,,,,,,\"", "x,y").row_count == 1
  expect herd_of("A,ram,,,,,,\"{line_break}{six}{line_break}\"", "x").row_count == 1
  expect_ditto_at(4, "x", "A,ram,,,,,,\"a\nb\"\nB,ram,,,,,,\"{seven}\"")
}

test "ditto marks are refused even if no one cell gets a row's separators" {
  expect_ditto_at(2, "born,color,marks", "A,ewe,,,,,,\",\",\"\nB,ewe,,,,,,2023,\",horned")
}

test "ditto marks are refused in different columns, and among the headings" {
  expect_ditto_at(2, "x,y", "A,ewe,,,,,,\",\nB,ewe,,,,,,,\"")
  expect_ditto_at(1, "x,\"", "A,ewe,,,,,,{each(",\"", "\",")}")
}

test "ditto marks never lose an animal or swap its parents, wherever they are" (seed: Int) {
  var rng = random.new(seed)
  for _ in 0..200 {
    var rows = any_wide_table(edit rng)
    separator = one_of(edit rng, [",", ";", "\t", "|"])
    line_end = one_of(edit rng, ["\n", "\r\n", "\n\n"])
    unmarked = rows.map(row => row.join(separator)).join(line_end)
    for _ in 0..rng.between(1, 6) {
      (row, column) = (rng.below(rows.size), rng.below(rows[0].size))
      rows[row][column] = one_of(edit rng, ["\"", "\"", "\"", "\"", "\" ", " \""])
    }

    text = rows.map(row => row.join(separator)).join(line_end)
    expect_plain_herd([NotesFile { name: "a", text }], usual_piece_size)
    herd = read_files([NotesFile { name: "a", text }]) catch _ { continue }
    expect_same_herd(herd, plain_notes.read_herd([NotesFile { name: "a", text: unmarked }]))
  }
}
