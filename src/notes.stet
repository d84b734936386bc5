// Reads the families' parentage notes, which are CSV, into one herd.
import csv
import parallel
import unicode
import ./name_index { Index, Repeat }
import ./names { Labels, Names }
import ./pedigree { Id, OwnAncestor, Parents, Pedigree }
import ./sheet { Mistake, NotesFile, Sex, Sheet, mistake_at, read_sheets, usual_piece_size }

// A ram who is on offer this season.
pub data Ram { id: Id, max_ewes: Size }

// Ewes who run together, and so share one ram.
pub data Group { flock: Text, name: Text, ewes: List<Id> = [] }

pub fn Group.full_name(self) -> Text { "{@flock}/{@name}" }

// Animals that have a row come first, in order. The rest are only named as a parent.
pub data Herd {
  names: Names,
  sexes: List<Sex>,
  flocks: List<u32>,  // Positions in `flock_names`.
  flock_names: List<Text>,
  row_count: Size,
  pedigree: Pedigree,
  rams: List<Ram>,
  groups: List<Group>,
}

pub fn Herd.name(self, id: Id) -> Str { @names.get(id) }

// A flock keeps its first spelling, so flocks can be compared with `==`.
pub fn Herd.flock(self, id: Id) -> Str { @flock_names[@flocks[id]] }

pub fn Herd.find(self, name: Str) -> Id {
  key = unicode.name_key(name)
  for id in 0..@names.size() {
    if unicode.name_key(@names.get(id)) == key { return Id(id) }
  }

  fail Mistake { message: "the notes have no animal named {name}" }
}

pub fn Herd.find_of_sex(self, name: Str, sex: Sex) -> Id {
  id = @find(name)
  if @sexes[id] != sex {
    fail Mistake { message: "{@name(id)} isn't {sex.with_article}" }
  }

  id
}

// Names what's missing for an animal that lacks a parent, as in "the dam of Oyu".
pub fn Herd.missing_parents(self, id: Id) -> Text {
  require @pedigree.parents[id].known().size < 2

  Parents { sire, dam } = @pedigree.parents[id]
  roles = if sire is not none { "dam" } else if dam is not none { "sire" } else { "parents" }
  "the {roles} of {@name(id)}"
}

pub fn Herd.rams_on_offer(self) -> List<Id> { @rams.map(ram => ram.id) }

// The first group's ewes, then the second's, and so on.
pub fn Herd.ewes_to_breed(self) -> List<Id> { @groups.flat_map(group => group.ewes) }

pub fn Herd.all_of(self, sex: Sex) -> List<Id> {
  List<Id>.filled_by(@sexes.size, id => Id(id)).filter(id => @sexes[id] == sex)
}

pub fn Herd.without_row(self) -> List<Id> {
  List.filled_by(@sexes.size - @row_count, at => Id(@row_count + at))
}

// The sheets of all of the files. `starts` has each one's first id, and then the number of rows.
type Rows { sheets: List<Sheet> = [], starts: List<Int> = [0], origins: List<Origin> = [] }

type Origin { file: Text, first_line: Size }

// A file's text, or its sheets if it has been skimmed already.
pub type Source = whole(NotesFile) | skimmed(name: Text, sheets: List<Sheet>)

fn read_rows(take sources: List<Source>, piece_size: Size) -> Rows fails Mistake {
  var rows = Rows {}
  for source in take sources {
    (name, sheets) = match take source {
      :skimmed(file_name, skimmed) => (file_name, skimmed)
      :whole(file) => (
        file.name,
        read_sheets(file, piece_size) catch csv.ParseError(e) {
          fail mistake_at("{file.name}:{e.line}", "{e.kind.message()}")
        },
      )
    }

    var first_line: Size = 1
    for sheet in take sheets {
      rows.origins.push(Origin { file: name, first_line })
      first_line += sheet.line_count()
      rows.starts.push(rows.count() + sheet.size())
      rows.sheets.push(sheet)
    }
  }

  rows
}

fn Rows.count(self) -> Size { @starts[@starts.size - 1] }

// The file and line of an animal's row.
fn Rows.place(self, id: Id) -> Text {
  at = @starts.partition_point(start => start <= id) - 1
  Origin { file, first_line } = @origins[at]
  "{file}:{first_line + @sheets[at].lines_before(id - @starts[at])}"
}

fn Rows.index(self, all_names: Names) -> Index {
  Index.of(all_names) catch Repeat(repeat) {
    message = "{all_names.get(repeat.position)} already has a row, at {@place(Id(repeat.first))}"
    fail mistake_at(@place(Id(repeat.position)), message)
  }
}

// Fills in the parents who have a row. Returns the positions of the others in `sheet.parents`.
simd fn find_parents(
  sheet: Sheet,
  index: Index,
  all_names: Names,
  edit parents: [Parents],
) -> List<Size> {
  proved require index.spellings == all_names.spellings

  hashes = List.filled_by(sheet.parents.size(), at => {
    hash = sheet.parents.hash(at)
    index.prefetch(hash)
    hash
  })

  // Comparing the names in a loop of their own lets the processor fetch many at once.
  guesses = hashes.map(hash => index.guess(hash))
  var missing = List<Size>()
  for at, guess in guesses {
    if all_names.has_same_bytes(guess, sheet.parents, at) {
      set_parent(edit parents, at, Id(guess))
    } else if not sheet.parents.bytes_of(at).is_empty() {
      if index.find(all_names, sheet.parents, at, hashes[at]) is some(id) {
        set_parent(edit parents, at, Id(id))
      } else {
        missing.push(at)
      }
    }
  }

  missing
}

// `at` counts each animal's sire and dam in turn.
inline fn set_parent(edit parents: [Parents], at: Size, id: Id) {
  if at % 2 == 0 { parents[at / 2].sire = id } else { parents[at / 2].dam = id }
}

// Finds each row's parents, and adds those who have no row to the names and the sexes.
fn Rows.parents(self, index: Index, edit all_names: Names, edit sexes: List<Sex>) -> List<Parents> {
  proved require index.spellings == all_names.spellings

  var parents = List.filled(@count(), Parents {}), strangers = Labels()
  missing = parallel.map_parts(edit parents, @starts, (at, edit part) => {
    find_parents(@sheets[at], index, all_names, edit part)
  })

  for at, sheet in @sheets {
    for position in missing[at] {
      name = sheet.parents.get(position)
      id = Id(@count() + strangers.number(name))
      set_parent(edit parents[@starts[at]..], position, id)
      if id == sexes.size {
        all_names.push(name)
        sexes.push(if position % 2 == 0 { :ram } else { :ewe })
      }
    }
  }

  parents.grow_to(sexes.size, Parents {})
  parents
}

// All that the rows say, apart from names and parents.
type Roll {
  sexes: List<Sex> = [],
  flocks: List<u32> = [],
  flock_labels: Labels = Labels(),
  rams: List<Ram> = [],
  groups: Map<(u32, Text), Group> = Map(),
}

fn Rows.roll(self) -> Roll {
  var roll = Roll {}
  roll.sexes.reserve(@count())
  roll.flocks.reserve(@count())
  for at, sheet in @sheets { roll.add(sheet, @starts[at]) }
  roll
}

fn Roll.add(edit self, sheet: Sheet, first_id: Size) {
  numbers = sheet.flock_labels.spellings.map(spelling => @flock_labels.number(spelling))
  for flock in sheet.flocks { @flocks.push(numbers[flock]) }
  @sexes.extend(sheet.sexes)
  for (row, max_ewes) in sheet.allowances { @rams.push(Ram { id: Id(first_id + row), max_ewes }) }

  for run in sheet.groups {
    flock = numbers[sheet.flocks[run.start]]
    edit group = @groups.get_or_insert((flock, unicode.name_key(run.name)), Group {
      flock: @flock_labels.spellings[flock],
      name: run.name,
    })

    for row in run.start..run.end { group.ewes.push(Id(first_id + row)) }
  }
}

fn Rows.own_ancestor_mistake(self, line: [Id], all_names: Names) -> Mistake {
  chain = line.map(id => all_names.get(id)).join(", child of ")
  mistake_at(@place(line[0]), "{all_names.get(line[0])} is listed as its own ancestor: {chain}")
}

inline fn Rows.check_parent(self, herd: Herd, child: Size, role: Str, parent: Id?, sex: Sex) {
  if parent is some(id) and herd.sexes[id] != sex {
    fail mistake_at(
      @place(Id(child)),
      "the {role} of {herd.name(Id(child))} is {herd.name(id)},"
        + " who is {herd.sexes[id].with_article} elsewhere",
    )
  }
}

// Names are shared by all of the files, so a parent's row may be in a neighbor's notes.
pub fn read_herd(take sources: List<Source>, piece_size: Size = usual_piece_size) -> Herd
    fails Mistake {
  var rows = read_rows(sources, piece_size), name_parts = List<Names>()
  for edit sheet in rows.sheets { name_parts.push(replace(edit sheet.names, Names())) }
  var all_names = Names.joined(name_parts)

  (index, found_roll) = parallel.both_complete(() => rows.index(all_names), () => rows.roll())
  var roll = found_roll
  parents = rows.parents(index, edit all_names, edit roll.sexes)
  roll.flocks.grow_to(parents.size, roll.flock_labels.number(""))
  pedigree = Pedigree(parents) catch OwnAncestor(found) {
    fail rows.own_ancestor_mistake(found.line, all_names)
  }

  Roll { sexes, flocks, flock_labels, rams, groups } = take roll
  herd = Herd {
    names: all_names,
    sexes,
    flocks,
    flock_names: flock_labels.spellings,
    row_count: rows.count(),
    pedigree,
    rams,
    groups: groups.values(),
  }

  for child, Parents { sire, dam } in herd.pedigree.parents {
    rows.check_parent(herd, child, "sire", sire, :ram)
    rows.check_parent(herd, child, "dam", dam, :ewe)
  }

  herd
}
