// Made-up notes, and a check of the plan's table that has nothing of the program's in it.
import random
import ../models { PlainKinship, is_complete, random_parents }
import ../relatedness/pedigree { Id, Parents }

// The youngest rams and ewes are bred. Each flock has up to `group_names` groups.
pub data Shape {
  size: Size,
  ram_count: Size,
  ewe_count: Size,
  flock_count: Size,
  group_names: Size,
}

type Offered { id: Id, flock: Text, allowed: Int, room: Int }

pub type Drawing {
  pub readonly rows: List<Text> = [],
  recorded: List<Parents>,  // Only the parents who have a row.
  plain: PlainKinship,
  rams: Map<Text, Offered> = Map(),
  groups: Map<Text, List<Id>> = Map(),
}

fn name_of(id: Id?) -> Text {
  if id is some(known) { "a{known}" } else { "" }
}

fn Shape.is_bred(self, id: Size) -> Bool {
  id >= @size - 2 * if id % 2 == 0 { @ram_count } else { @ewe_count }
}

fn with_row(parent: Id?, has_row: [Bool]) -> Id? {
  if has_row[try parent] { parent } else { none }
}

pub fn Drawing.new(seed: Int, shape: Shape) -> Drawing {
  var rng = random.new(seed), parents = random_parents(seed, shape.size, 12)
  has_row = List.filled_by(shape.size, id => shape.is_bred(id) or rng.chance(0.85))
  for id, edit own in parents {
    if not has_row[id] { own = Parents {} }
  }

  recorded = parents.map(own => Parents {
    sire: with_row(own.sire, has_row),
    dam: with_row(own.dam, has_row),
  })

  var drawing = Drawing { recorded, plain: PlainKinship(parents) }
  for at, Parents { sire, dam } in parents {
    if not has_row[at] { continue }

    (id, flock) = (Id(at), "F{rng.below(shape.flock_count)}")
    var sex = if id % 2 == 0 { "ram" } else { "ewe" }, group = "", max_ewes = ""
    if sex == "ram" and shape.is_bred(at) {
      room = rng.between(1, 6)
      drawing.rams[name_of(id)] = Offered { id, flock, allowed: room, room }
      max_ewes = "{room}"
    } else if sex == "ewe" and shape.is_bred(at) {
      group = "g{rng.below(shape.group_names)}"
      drawing.groups.get_or_insert("{flock}/{group}", []).push(id)
    }

    drawing.rows.push(
      "{name_of(id)},{sex},{name_of(sire)},{name_of(dam)},{flock},{group},{max_ewes}"
    )
  }

  rng.shuffle(edit drawing.rows)
  drawing
}

// A ram's kinship with each of these ewes, in percent.
fn Drawing.kinships(edit self, ram: Id, ewes: [Id]) -> List<F64> {
  ewes.map(ewe => 100.0 * @plain.between(ram, ewe))
}

fn Drawing.records(self, ram: Id, ewes: [Id], generations: Int) -> Text {
  if not is_complete(@recorded, ram, generations) { return "too thin for the ram" }
  match ewes.count(ewe => not is_complete(@recorded, ewe, generations)) {
    0 => "enough"
    1 => "too thin for 1 ewe"
    count => "too thin for {count} ewes"
  }
}

fn number_in(cell: Str) -> F64 {
  cell.trim_suffix("%").to_float() else panic("the cell is a percentage")
}

// How many of a flock's ewes the table gives to a neighbor's ram, by the names of the two.
type Loans = Map<(Text, Text), Int>

fn Drawing.expect_exchanges(self, report: Str, loans: Loans) {
  expect report.lines().filter(line => line.contains(" borrows ")).map(line => "{line}")
    == loans.map(((flock, name), count) => {
      ram = @rams[name]
      "  {flock} borrows {name} from {ram.flock} for {count.with_noun("ewe")}."
        + " In all he gets {ram.allowed - ram.room} of the {ram.allowed} allowed."
    })
}

// Checks a row that gives these ewes a ram, and takes them from his room.
fn Drawing.expect_right_row(
  edit self,
  cells: [Str],
  ewes: [Id],
  limit: F64,
  generations: Int,
  edit loans: Loans,
) {
  ram = copy @rams[cells[2]]
  kinships = @kinships(ram.id, ewes)
  expect kinships.size <= ram.room and kinships.all(kinship => kinship <= limit)
  @rams[cells[2]].room -= kinships.size
  (flock, _) = cells[0].cut('/')
  if flock != ram.flock { loans.get_or_insert((flock, cells[2]), 0) += kinships.size }

  // The average is of figures that were rounded up, and is then rounded up itself.
  average = kinships.sum() / F64(kinships.size)
  highest = kinships.max() else panic("a group has an ewe")
  expect cells[3] == ram.flock
  expect average <= number_in(cells[4]) < average + 0.0002
  expect highest <= number_in(cells[5]) < highest + 0.0001
  expect cells[6..].join(" ") == @records(ram.id, ewes, generations)
}

// Checks the plan, every cell of its table and its exchanges. Returns true if each group has a ram.
pub fn Drawing.expect_right_table(edit self, report: Str, limit: F64, generations: Int) -> Bool {
  expect not report.contains("The search went wrong")

  var listed = Set<Text>(), left_out = List<Text>(), loans = Loans()
  for line in report.lines()[3..][..@groups.size] {
    cells = line.words().list()
    group = cells[0]
    expect listed.add(group) and cells[1] == "{@groups[group].size}"
    if cells[2] == "(none)" {
      left_out.push(group)
      continue
    }

    @expect_right_row(cells, @groups[group], limit, generations, edit loans)
  }

  for group in left_out {
    for ram in @rams.values() {
      kinships = @kinships(ram.id, @groups[group])
      expect ram.room < kinships.size or kinships.any(kinship => kinship > limit)
    }
  }

  @expect_exchanges(report, loans)
  left_out.is_empty()
}

fn lines_under(report: Str, title: Str) -> List<Str> {
  rest = report.cut_text("\n{title}\n").1 else return []
  rest.cut_text("\n\n").0.lines().map(line => line.trim())
}

// Where an animal's row is. "(none)" comes after them all.
fn Drawing.place(self, name: Str) -> Int {
  @rows.find_where(row => row.starts_with("{name},")) else @rows.size
}

fn Drawing.in_order(self, animals: [Id]) -> List<Id> {
  animals.sorted_by(id => @place(name_of(id)))
}

// The ewes of a row, from its line under "Sorting the split groups".
fn sorted_ewes(cells: [Str], line: Str) -> List<Id> {
  ram = if cells[2] == "(none)" { "no ram" } else { cells[2] }
  names = line.strip_prefix("{cells[0]}, with {ram}: ") else panic("lines are in the table's order")
  names.split_text(", ").map(name => Id(name[1..].to_int() else panic("a name has its number")))
}

fn Drawing.why_no_ram(edit self, ewe: Id, limit: F64) -> Text {
  rams = @in_order(@rams.values().map(ram => ram.id))
  rounded = rams.map(ram => (@plain.between(ram, ewe) * 1e6).ceil() / 1e4)
  least = rounded.find_min_by(kinship => kinship) else panic("some ram is on offer")
  if rounded[least] <= limit {
    return "the rams who could take her are needed for other ewes."
  }

  "every ram is too close. The least related is {name_of(rams[least])}, at {rounded[least]}%."
}

// Checks a split plan's table, exchanges and lists of ewes. Returns true if each ewe has a ram.
pub fn Drawing.expect_right_pens(edit self, report: Str, limit: F64, generations: Int) -> Bool {
  expect not report.contains("The search went wrong") and not report.contains("Groups without")

  var sorting = lines_under(report, "Sorting the split groups").reversed()
  var penned = Map<Text, List<Id>>()
  var order = List<(Int, Int)>()
  var reasons = List<Text>()
  var loans = Loans()
  for line in report.split_text("\n\n").list()[1].lines()[1..] {
    cells = line.words().list()
    var ewes = @in_order(@groups[cells[0]])
    order.push((@place(name_of(ewes[0])), @place(cells[2])))
    if cells[1] != "{ewes.size}" {
      ewes = sorted_ewes(cells, sorting.pop() else panic("a split group's pen has a line"))
    }

    expect cells[1] == "{ewes.size}" and ewes == @in_order(ewes)
    penned.get_or_insert(cells[0], []).extend(ewes)
    if cells[2] == "(none)" {
      for ewe in ewes {
        reasons.push("{cells[0]}, {name_of(ewe)}: {@why_no_ram(ewe, limit)}")
      }
    } else {
      @expect_right_row(cells, ewes, limit, generations, edit loans)
    }
  }

  expect sorting.is_empty() and order.is_sorted() and Set.of(order).size == order.size
  expect @groups.all((group, ewes) => penned[group].sorted() == ewes)
  expect lines_under(report, "Ewes without a ram").map(line => "{line}") == reasons
  @expect_exchanges(report, loans)
  reasons.is_empty()
}

// A ram for each of a few groups, by name. He may be too close to it, or lack room.
pub fn Drawing.draw_promises(self, edit rng: random.Rng) -> Map<Text, Text> {
  (groups, rams) = (@groups.keys(), @rams.keys())
  Map.of_pairs(List.filled_by(rng.between(1, 3), _ => {
    (groups[rng.below(groups.size)], rams[rng.below(rams.size)])
  }))
}

pub fn Drawing.can_keep(edit self, promised: Map<Text, Text>, limit: F64) -> Bool {
  var loads = Map<Text, Int>()
  for group, name in promised {
    ram = copy @rams[name]
    kinships = @kinships(ram.id, @groups[group])
    loads.get_or_insert(name, 0) += kinships.size
    if loads[name] > ram.allowed or kinships.any(kinship => kinship > limit) { return false }
  }

  true
}
