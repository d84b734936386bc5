// Reads the families' parentage notes, which are CSV, into one herd.
import csv
import parallel
import ../mistakes { Mistake, mistake_at }
import ../relatedness/ancestry
import ../relatedness/pedigree { Id, OwnAncestor, Parents, Pedigree }
import ./cells { Sex }
import ./links { are_cells_of, is_link_for }
import ./name_index { Index, Repeat, are_distinct }
import ./names { Labels, Names }
import ./notes_file { NotesFile, read_sheets }
import ./sheet { Sheet }
import ./skimming { usual_piece_size }
import ./spelling { matching_key }

// A ram who is on offer this season.
pub data OfferedRam { id: Id, max_ewes: Size }

// Ewes who run together, and so share one ram.
pub data Group { flock: Text, name: Text, ewes: List<Id> = [] }

pub fn Group.full_name(self) -> Text { "{@flock}/{@name}" }

// Animals that have a row come first, in order. The rest are only named as a parent.
pub data Herd {
  names: Names,
  sexes: List<Sex>,
  flocks: List<u32>,  // Positions in `flock_names`.
  flock_names: List<Text>,
  row_count: Size,
  pedigree: Pedigree,
  rams: List<OfferedRam>,
  groups: List<Group>,
}

pub fn Herd.name(self, id: Id) -> Str { @names.get(id) }

// A flock keeps its first spelling, so flocks can be compared with `==`.
pub fn Herd.flock(self, id: Id) -> Str { @flock_names[@flocks[id]] }

// These three take a position in `groups` or `rams`.
pub fn Herd.group_name(self, group: Size) -> Text { @groups[group].full_name() }

pub fn Herd.ram_name(self, ram: Size) -> Str { @name(@rams[ram].id) }

pub fn Herd.ram_flock(self, ram: Size) -> Str { @flock(@rams[ram].id) }

pub fn Herd.find(self, name: Str) -> Id {
  key = matching_key(name)
  for id in 0..@names.size() {
    if matching_key(@names.get(id)) == key { return Id(id) }
  }

  fail Mistake { message: "the notes have no animal named {name}" }
}

pub fn Herd.find_of_sex(self, name: Str, sex: Sex) -> Id {
  id = @find(name)
  if @sexes[id] != sex {
    fail Mistake { message: "{@name(id)} isn't {sex.with_article}" }
  }

  id
}

pub inline fn Herd.has_row(self, id: Id) -> Bool { ancestry.has_row(@row_count, id) }

// No ancestor in the animal's last `generations` is forgotten or lacks a row.
pub spec fn Herd.has_full_records(self, animal: Id, generations: Int) -> Bool {
  ancestry.has_full_records(@pedigree.parents, @row_count, animal, generations)
}

pub fn Herd.gaps(self, animal: Id, generations: Int) -> List<Id> {
  ancestry.gaps(@pedigree, @row_count, animal, generations)
}

pub fn Herd.has_thin_records(self, animal: Id, generations: Int) -> Bool {
  claim result == (not @has_full_records(animal, generations))

  not @gaps(animal, generations).is_empty()
}

// Names what's missing for an animal that lacks a row or a parent, as in "the dam of Oyu".
pub fn Herd.describe_gap(self, id: Id) -> Text {
  require @pedigree.parents[id].known().size < 2

  if not @has_row(id) { return "a row for {@name(id)}" }

  Parents { sire, dam } = @pedigree.parents[id]
  roles = if sire is not none { "dam" } else if dam is not none { "sire" } else { "parents" }
  "the {roles} of {@name(id)}"
}

pub fn Herd.rams_on_offer(self) -> List<Id> { @rams.map(ram => ram.id) }

// The first group's ewes, then the second's, and so on.
pub fn Herd.ewes_to_breed(self) -> List<Id> { @groups.flat_map(group => group.ewes) }

pub fn Herd.all_of(self, sex: Sex) -> List<Id> {
  List<Id>.filled_by(@sexes.size, id => Id(id)).filter(id => @sexes[id] == sex)
}

// Whether this is an ewe whose flock and whose dam's flock are both given, and don't match.
pub fn Herd.has_dam_elsewhere(self, id: Id) -> Bool {
  dam = @pedigree.parents[id].dam else return false
  @flocks[id] != @flocks[dam] and @sexes[id] is :ewe and @flock(id) != "" and @flock(dam) != ""
}

// The sheets of all of the files. `starts` has each one's first id, and then the number of rows.
type Rows { sheets: List<Sheet> = [], starts: List<Int> = [0], origins: List<Origin> = [] }

// The name column of all of these sheets.
spec fn names_in(sheets: [Sheet]) -> [List<u8>] { sheets.flat_map(sheet => sheet.names.spellings) }

// Each row's sire and dam in turn.
spec fn parents_in(sheets: [Sheet]) -> [List<u8>] {
  sheets.flat_map(sheet => sheet.parents.spellings)
}

spec fn Rows.is_in_order(self) -> Bool {
  are_cells_of(@sheets, @starts, parents_in(@sheets))
    and names_in(@sheets).size == @starts[@sheets.size]
}

fn Rows.add(edit self, take sheet: Sheet, take origin: Origin) {
  require sheet.names.size() == sheet.size(), sheet.parents.size() == 2 * sheet.size()
  claim if (old self).is_in_order() { @is_in_order() }

  @origins.push(origin)
  @starts.push(@count() + sheet.size())
  @sheets.push(sheet)
}

type Origin { file: Text, first_line: Size }

// A file's text, or its sheets if it has been skimmed already.
pub type Source = whole(NotesFile) | skimmed(name: Text, sheets: List<Sheet>)

fn read_rows(take sources: List<Source>, piece_size: Size) -> Rows fails Mistake {
  claim if succeeds { result.is_in_order() }

  var rows = Rows {}
  for source in take sources {
    invariant rows.is_in_order()

    (name, sheets) = match take source {
      :skimmed(file_name, skimmed) => (file_name, skimmed)
      :whole(file) => (
        file.name,
        read_sheets(file, piece_size) catch csv.ParseError(e) {
          fail mistake_at("{file.name}:{e.line}", "{e.kind.message()}")
        },
      )
    }

    var first_line: Size = 1
    for sheet in take sheets {
      origin = Origin { file: name, first_line }
      first_line += sheet.line_count()
      rows.add(sheet, origin)
    }
  }

  rows
}

fn Rows.count(self) -> Size { @starts[@starts.size - 1] }

// The file and line of an animal's row.
fn Rows.place(self, id: Id) -> Text {
  at = @starts.partition_point(start => start <= id) - 1
  Origin { file, first_line } = @origins[at]
  "{file}:{first_line + @sheets[at].lines_before(id - @starts[at])}"
}

fn Rows.index(self, all_names: Names) -> Index {
  Index.of(all_names) catch Repeat(repeat) {
    message = "{all_names.get(repeat.position)} already has a row, at {@place(Id(repeat.first))}"
    fail mistake_at(@place(Id(repeat.position)), message)
  }
}

// All that the rows say, apart from names and parents.
type Roll {
  sexes: List<Sex> = [],
  flocks: List<u32> = [],
  flock_labels: Labels = Labels(),
  rams: List<OfferedRam> = [],
  groups: Map<(u32, Text), Group> = Map(),
}

fn Rows.roll(self) -> Roll {
  var roll = Roll {}
  roll.sexes.reserve(@count())
  roll.flocks.reserve(@count())
  for at, sheet in @sheets { roll.add(sheet, @starts[at]) }
  roll
}

fn Roll.add(edit self, sheet: Sheet, first_id: Size) {
  numbers = sheet.flock_labels.spellings.map(spelling => @flock_labels.number(spelling))
  for flock in sheet.flocks { @flocks.push(numbers[flock]) }
  @sexes.extend(sheet.sexes)
  for (row, max_ewes) in sheet.allowances {
    @rams.push(OfferedRam { id: Id(first_id + row), max_ewes })
  }

  for run in sheet.groups {
    flock = numbers[sheet.flocks[run.start]]
    edit group = @groups.get_or_insert((flock, matching_key(run.name)), Group {
      flock: @flock_labels.spellings[flock],
      name: run.name,
    })

    for row in run.start..run.end { group.ewes.push(Id(first_id + row)) }
  }
}

fn Rows.own_ancestor_mistake(self, line: [Id], all_names: Names) -> Mistake {
  chain = line.map(id => all_names.get(id)).join(", child of ")
  mistake_at(@place(line[0]), "{all_names.get(line[0])} is listed as its own ancestor: {chain}")
}

inline fn Rows.check_parent(self, herd: Herd, child: Size, role: Str, parent: Id?, sex: Sex) {
  if parent is some(id) and herd.sexes[id] != sex {
    fail mistake_at(
      @place(Id(child)),
      "the {role} of {herd.name(Id(child))} is {herd.name(id)},"
        + " who is {herd.sexes[id].with_article} elsewhere",
    )
  }
}

// Names are shared by all of the files, so a parent's row may be in a neighbor's notes.
pub fn read_herd(take sources: List<Source>, piece_size: Size = usual_piece_size) -> Herd
    fails Mistake {
  read_rows(sources, piece_size).herd()
}

// Each row is the animal of that number, with the sire and dam that the row names. No other animal
// has a parent.
spec fn has_links_of(sheets: [Sheet], all_names: [List<u8>], parents: [Parents]) -> Bool {
  (row_names, cells) = (names_in(sheets), parents_in(sheets))
  row_names.is_prefix_of(all_names)
    and cells.size == 2 * row_names.size <= 2 * parents.size
    and every id, own in parents {
      if id < row_names.size {
        is_link_for(cells[2 * id], own.sire, row_names, all_names)
          and is_link_for(cells[2 * id + 1], own.dam, row_names, all_names)
      } else {
        own == Parents {}
      }
    }
}

fn Rows.take_names(edit self) -> Names {
  claim result.spellings == names_in(old @sheets)
  claim @starts == old @starts and @sheets.size == old @sheets.size
  claim every at, sheet in @sheets {
    sheet.parents.spellings == (old @sheets)[at].parents.spellings
  }

  var parts = List<Names>()
  for edit sheet in @sheets { parts.push(replace(edit sheet.names, Names())) }
  Names.joined(parts)
}

fn Rows.herd(take self) -> Herd fails Mistake {
  proved require @is_in_order()
  claim if succeeds { are_distinct(result.names.spellings) }
  claim if succeeds { result.row_count == names_in(@sheets).size }
  claim if succeeds {
    has_links_of(@sheets, result.names.spellings, result.pedigree.parents)
  }

  cells: ProofOnly<List<List<u8>>> = proof_only(parents_in(@sheets))
  var rows = self
  var all_names = rows.take_names()
  (index, found_roll) = parallel.both_complete(() => rows.index(all_names), () => rows.roll())
  var roll = found_roll
  parents =
    links.parents_of(rows.sheets, rows.starts, cells, index, edit all_names, edit roll.sexes)
  roll.flocks.grow_to(parents.size, roll.flock_labels.number(""))
  pedigree = Pedigree(parents) catch OwnAncestor(found) {
    fail rows.own_ancestor_mistake(found.line, all_names)
  }

  Roll { sexes, flocks, flock_labels, rams, groups } = take roll
  herd = Herd {
    names: all_names,
    sexes,
    flocks,
    flock_names: flock_labels.spellings,
    row_count: rows.count(),
    pedigree,
    rams,
    groups: groups.values(),
  }

  for child, Parents { sire, dam } in herd.pedigree.parents {
    rows.check_parent(herd, child, "sire", sire, :ram)
    rows.check_parent(herd, child, "dam", dam, :ewe)
  }

  herd
}
