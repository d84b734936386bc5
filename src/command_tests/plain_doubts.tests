// Works out from the rows' text which names are worth asking about.
import random

pub const namesake_label = "whether a dam in another flock is only a namesake, for these ewes"

type Row { sex: Text, sire: Text, dam: Text, flock: Text }

fn by_name(rows: [Text]) -> Map<Text, Row> {
  Map.of(rows, row => {
    cells = row.split(',').list()
    (
      "{cells[0]}",
      Row { sex: cells[1], sire: cells[2], dam: cells[3], flock: cells[4].lower_ascii() },
    )
  })
}

pub fn with_dam_elsewhere(rows: [Text]) -> List<Text> {
  animals = by_name(rows)
  animals.keys().filter(name => {
    Row { sex, dam, flock, .. } = animals[name]
    dams_flock = animals.get(dam)?.flock else ""
    sex == "ewe" and flock != "" and dams_flock != "" and flock != dams_flock
  })
}

// Writes some of the flocks in another case, and leaves out some that may be.
pub fn with_careless_flocks(rows: [Text], seed: Int) -> List<Text> {
  var rng = random.new(seed)
  rows.map(row => {
    var cells = row.split(',').map(cell => "{cell}")
    if rng.chance(0.3) { cells[4] = cells[4].lower_ascii() }
    if row.ends_with(",,") and rng.chance(0.2) { cells[4] = "" }
    cells.join(",")
  })
}

// In the order that they're first named.
pub fn without_row(rows: [Text]) -> List<Text> {
  animals = by_name(rows)
  parents = animals.values().flat_map(row => [row.sire, row.dam])
  Set.of(parents).filter(name => name != "" and not animals.has(name)).keys()
}

pub fn with_ancestors(rows: [Text], names: [Text]) -> List<Text> {
  animals = by_name(rows)
  var found = copy names, next = 0
  while next < found.size {
    if animals.get(found[next]) is some(row) {
      for parent in [row.sire, row.dam] {
        if parent != "" { found.push_unique(parent) }
      }
    }

    next += 1
  }

  found
}
