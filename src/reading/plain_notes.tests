// The reader with none of its tuning. The real one has to give the same herds and mistakes.
import csv
import unicode
import ../mistakes { Mistake }
import ../relatedness/pedigree { Id, OwnAncestor, Parents, Pedigree }
import ./cells { Sex }
import ./dittos
import ./notes { Group, OfferedRam }
import ./notes_file { NotesFile }
import ./respelling { invisibles, odd_spaces }

// An animal without a row is one that the notes only name as a parent.
pub data Animal { name: Text, sex: Sex, flock: Text = "", has_row: Bool = true }

pub data Herd {
  animals: List<Animal>,
  pedigree: Pedigree,
  rams: List<OfferedRam>,
  groups: List<Group>,
}

// A misspelled heading would hide parents or ewes, so none of these is optional.
const columns: List<Text> = ["name", "sex", "sire", "dam", "flock", "group", "max_ewes"]

type Row {
  place: Text,
  name: Text,
  sex: Sex,
  sire: Text,
  dam: Text,
  flock: Text,
  group: Text,
  max_ewes: Size,
}

fn mistake_at(place: Str, message: Str) -> Mistake { Mistake { message: "{place}: {message}" } }

fn tidied(name: Str) -> Text {
  var spaced = ""
  for char in name.chars {
    letter = "{char}"
    if not invisibles.contains(letter) {
      spaced.add(if odd_spaces.contains(letter) { " " } else { letter })
    }
  }

  unicode.trim(spaced).split(' ').filter(word => word != "").join(" ")
}

fn key(name: Str) -> Text { unicode.name_key(tidied(name)) }

fn is_unknown(name: Str) -> Bool { tidied(name).lower_ascii() is "" | "?" | "-" | "unknown" }

fn blank_if(marks: [Text], text: Str) -> Text {
  if marks.has(tidied(text).lower_ascii()) { "" } else { text }
}

fn cell(cells: Map<Text, Text>, column: Str) -> Str { unicode.trim(cells[column]) }

fn read_row(cells: Map<Text, Text>, place: Str) -> Row {
  for column in columns {
    if cell(cells, column).chars.any(char => char.is_unsafe_to_print()) {
      fail mistake_at(place, "the {column} column has a control character in it")
    }
  }

  name = cell(cells, "name")
  if is_unknown(name) { fail mistake_at(place, "the animal needs a name") }

  sex = Sex.from_name(cell(cells, "sex").lower_ascii())
    else fail mistake_at(place, "the sex of {name} must be ram or ewe")

  group = blank_if(["", "-"], cell(cells, "group"))
  if sex is :ram and group != "" { fail mistake_at(place, "{name} is a ram, but has a group") }
  if tidied(group).lower_ascii() is "?" | "unknown" {
    fail mistake_at(
      place,
      "{name} may be running with a ram. Name her group, or leave it blank if she has none",
    )
  }

  digits = blank_if(["-"], cell(cells, "max_ewes"))
  if sex is :ewe and digits != "" { fail mistake_at(place, "{name} is an ewe, but has max_ewes") }
  max_ewes = (if digits == "" { 0 } else { read_count(digits) })
    else fail mistake_at(place, "max_ewes for {name} must be a count, such as 40")

  flock = blank_if(["", "-", "?", "unknown"], cell(cells, "flock"))
  if flock == "" and (group != "" or max_ewes > 0) {
    fail mistake_at(place, "{name} is to be bred, and so needs a flock")
  }

  Row {
    place,
    name,
    sex,
    sire: cell(cells, "sire"),
    dam: cell(cells, "dam"),
    flock,
    group,
    max_ewes,
  }
}

fn read_count(digits: Str) -> Size? { Size.of(try digits.parse_digits(10)) }

fn has_header(text: Str, separator: csv.Separator) -> Bool {
  var reader = csv.reader(text, separator)
  _ = reader.next() catch _ { return false }
  columns.all(column => reader.row.any(heading => unicode.name_key(heading) == column))
}

fn check_dittos(place: Str, row: [Text], separator: Str, width: Int, least_width: Int) {
  has_two_rows = row.join(separator).count(separator) >= 2 * (least_width - 1)
  for text in row {
    if not text.has('\n') and not text.has('\r') { continue }

    parts = text.replace("\r", "\n").replace(separator, "\n").split('\n').list()
    has_lone_marks = tidied(parts[0]) == "" and tidied(parts[parts.size - 1]) == ""
    if text.count(separator) >= width - 1 or has_lone_marks and has_two_rows {
      fail mistake_at(place, dittos.complaint)
    }
  }
}

fn read_rows(file: NotesFile) -> List<Row> {
  separators: List<csv.Separator> = [',', ';', '\t', '|']
  separator =
    separators.first_where(it => has_header(file.text, it)) else csv.guess_separator(file.text)
  var reader = csv.reader(file.text, separator), rows = List<Row>()
  _ = reader.next()
  headings = reader.row.map(heading => unicode.name_key(heading))
  width = headings.size
  check_dittos("{file.name}:{reader.line}", reader.row, "{Char(separator)}", width, columns.size)
  ours = headings.filter(heading => columns.has(heading))
  if Set.of(ours).size < ours.size {
    fail csv.ParseError { line: reader.line, kind: :duplicate_column }
  }

  if columns.first_where(column => not ours.has(column)) is some(missing) {
    fail mistake_at(file.name, "the first line has no {missing} column")
  }

  while reader.next() {
    check_dittos("{file.name}:{reader.line}", reader.row, "{Char(separator)}", width, width)
    if reader.row.size != width {
      fail csv.ParseError { line: reader.line, kind: :wrong_cell_count }
    }

    if reader.row.all(text => tidied(text) == "") { continue }  // A spreadsheet's empty row.
    var cells = Map<Text, Text>()
    for at, heading in headings { cells[heading] = reader.row[at] }
    rows.push(read_row(cells, "{file.name}:{reader.line}"))
  }

  rows
}

// The animals so far. Those with a row come first, so a row's position is its animal's id.
type Register { animals: List<Animal> = [], ids: Map<Text, Id> = Map() }

fn Register.of(rows: [Row]) -> Register {
  var register = Register {}, flocks = Map<Text, Text>()
  for id, row in rows {
    first = register.ids.get_or_insert(key(row.name), Id(id))
    if first != id {
      fail mistake_at(row.place, "{row.name} already has a row, at {rows[first].place}")
    }

    // A flock keeps its first spelling, so that later code can compare flocks with `==`.
    flock = flocks.get_or_insert(key(row.flock), row.flock)
    register.animals.push(Animal { name: row.name, sex: row.sex, flock })
  }

  register
}

// Finds a parent by name, and adds it if it has no row.
fn Register.parent(edit self, name: Str, sex: Sex) -> Id? {
  if is_unknown(name) { return none }
  id = @ids.get_or_insert(key(name), Id(@animals.size))
  if id == @animals.size { @animals.push(Animal { name, sex, has_row: false }) }
  id
}

fn check_parent(row: Row, role: Str, parent: Id?, sex: Sex, animals: [Animal]) {
  if parent is some(id) and animals[id].sex != sex {
    Animal { name, sex: other, .. } = animals[id]
    fail mistake_at(
      row.place,
      "the {role} of {row.name} is {name}, who is {other.with_article} elsewhere",
    )
  }
}

fn own_ancestor_mistake(line: [Id], rows: [Row]) -> Mistake {
  Row { place, name, .. } = rows[line[0]]
  names = line.map(id => rows[id].name).join(", child of ")
  mistake_at(place, "{name} is listed as its own ancestor: {names}")
}

fn groups_of(rows: [Row], animals: [Animal]) -> List<Group> {
  var groups = Map<(Text, Text), Group>()
  for id, row in rows {
    if row.group == "" { continue }
    flock = animals[id].flock
    edit group = groups.get_or_insert((flock, key(row.group)), Group { flock, name: row.group })
    group.ewes.push(Id(id))
  }

  groups.values()
}

// Names are shared by all of the files, so a parent's row may be in a neighbor's notes.
pub fn read_herd(files: [NotesFile]) -> Herd fails Mistake {
  var rows = List<Row>()
  for file in files {
    rows.append(read_rows(file) catch csv.ParseError(e) {
      fail mistake_at("{file.name}:{e.line}", "{e.kind.message()}")
    })
  }

  var register = Register.of(rows), parents = List<Parents>(), rams = List<OfferedRam>()
  for id, row in rows {
    parents.push(Parents {
      sire: register.parent(row.sire, :ram),
      dam: register.parent(row.dam, :ewe),
    })

    if row.max_ewes > 0 { rams.push(OfferedRam { id: Id(id), max_ewes: row.max_ewes }) }
  }

  animals = take register.animals
  parents.grow_to(animals.size, Parents {})
  pedigree = Pedigree(parents) catch OwnAncestor(found) {
    fail own_ancestor_mistake(found.line, rows)
  }

  for id, row in rows {
    check_parent(row, "sire", parents[id].sire, :ram, animals)
    check_parent(row, "dam", parents[id].dam, :ewe, animals)
  }

  Herd { groups: groups_of(rows, animals), animals, pedigree, rams }
}
