// Made-up notes, and a check of the plan's table that has nothing of the program's in it.
import random
import ./models { PlainKinship, is_complete, random_parents }
import ./pedigree { Id, Parents }

// The youngest rams and ewes are bred. Each flock has up to `group_names` groups.
pub data Shape {
  size: Size,
  ram_count: Size,
  ewe_count: Size,
  flock_count: Size,
  group_names: Size,
}

type Offered { id: Id, flock: Text, allowed: Int, room: Int }

pub type Drawing {
  pub readonly rows: List<Text> = [],
  recorded: List<Parents>,  // Only the parents who have a row.
  plain: PlainKinship,
  rams: Map<Text, Offered> = Map(),
  groups: Map<Text, List<Id>> = Map(),
}

fn name_of(id: Id?) -> Text {
  if id is some(known) { "a{known}" } else { "" }
}

fn Shape.is_bred(self, id: Size) -> Bool {
  id >= @size - 2 * if id % 2 == 0 { @ram_count } else { @ewe_count }
}

fn with_row(parent: Id?, has_row: [Bool]) -> Id? {
  if has_row[try parent] { parent } else { none }
}

pub fn Drawing.new(seed: Int, shape: Shape) -> Drawing {
  var rng = random.new(seed), parents = random_parents(seed, shape.size, 12)
  has_row = List.filled_by(shape.size, id => shape.is_bred(id) or rng.chance(0.85))
  for id, edit own in parents {
    if not has_row[id] { own = Parents {} }
  }

  recorded = parents.map(own => Parents {
    sire: with_row(own.sire, has_row),
    dam: with_row(own.dam, has_row),
  })

  var drawing = Drawing { recorded, plain: PlainKinship(parents) }
  for at, Parents { sire, dam } in parents {
    if not has_row[at] { continue }

    (id, flock) = (Id(at), "F{rng.below(shape.flock_count)}")
    var sex = if id % 2 == 0 { "ram" } else { "ewe" }, group = "", max_ewes = ""
    if sex == "ram" and shape.is_bred(at) {
      room = rng.between(1, 6)
      drawing.rams[name_of(id)] = Offered { id, flock, allowed: room, room }
      max_ewes = "{room}"
    } else if sex == "ewe" and shape.is_bred(at) {
      group = "g{rng.below(shape.group_names)}"
      drawing.groups.get_or_insert("{flock}/{group}", []).push(id)
    }

    drawing.rows.push(
      "{name_of(id)},{sex},{name_of(sire)},{name_of(dam)},{flock},{group},{max_ewes}"
    )
  }

  rng.shuffle(edit drawing.rows)
  drawing
}

// A ram's kinship with each of a group's ewes, in percent.
fn Drawing.kinships(edit self, ram: Id, group: Str) -> List<F64> {
  ewes = copy @groups[group]
  ewes.map(ewe => 100.0 * @plain.between(ram, ewe))
}

fn Drawing.records(self, ram: Id, group: Str, generations: Int) -> Text {
  if not is_complete(@recorded, ram, generations) { return "too thin for the ram" }
  match @groups[group].count(ewe => not is_complete(@recorded, ewe, generations)) {
    0 => "enough"
    1 => "too thin for 1 ewe"
    count => "too thin for {count} ewes"
  }
}

fn number_in(cell: Str) -> F64 {
  cell.trim_suffix("%").to_float() else panic("the cell is a percentage")
}

// How many of a flock's ewes the table gives to a neighbor's ram, by the names of the two.
type Loans = Map<(Text, Text), Int>

fn Drawing.expect_exchanges(self, report: Str, loans: Loans) {
  expect report.lines().filter(line => line.contains(" borrows ")).map(line => "{line}")
    == loans.map(((flock, name), count) => {
      ram = @rams[name]
      "  {flock} borrows {name} from {ram.flock} for {count.with_noun("ewe")}."
        + " In all he gets {ram.allowed - ram.room} of the {ram.allowed} allowed."
    })
}

// Checks the plan, every cell of its table and its exchanges. Returns true if each group has a ram.
pub fn Drawing.expect_right_table(edit self, report: Str, limit: F64, generations: Int) -> Bool {
  expect not report.contains("The search went wrong")

  var listed = Set<Text>(), left_out = List<Text>(), loans = Loans()
  for line in report.lines()[3..][..@groups.size] {
    cells = line.words().list()
    group = cells[0]
    expect listed.add(group) and cells[1] == "{@groups[group].size}"
    if cells[2] == "(none)" {
      left_out.push(group)
      continue
    }

    ram = copy @rams[cells[2]]
    kinships = @kinships(ram.id, group)
    expect kinships.size <= ram.room and kinships.all(kinship => kinship <= limit)
    @rams[cells[2]].room -= kinships.size
    (flock, _) = group.cut('/')
    if flock != ram.flock { loans.get_or_insert((flock, cells[2]), 0) += kinships.size }

    // The average is of figures that were rounded up, and is then rounded up itself.
    average = kinships.sum() / F64(kinships.size)
    highest = kinships.max() else panic("a group has an ewe")
    expect cells[3] == ram.flock
    expect average <= number_in(cells[4]) < average + 0.0002
    expect highest <= number_in(cells[5]) < highest + 0.0001
    expect cells[6..].join(" ") == @records(ram.id, group, generations)
  }

  for group in left_out {
    for ram in @rams.values() {
      kinships = @kinships(ram.id, group)
      expect ram.room < kinships.size or kinships.any(kinship => kinship > limit)
    }
  }

  @expect_exchanges(report, loans)
  left_out.is_empty()
}
