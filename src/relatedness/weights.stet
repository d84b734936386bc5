// Each ancestor's weight is the part of its kinship with itself that its parents don't account for.
// That depends on how inbred those parents are, which is the kinship of their own parents.
import ./lineup { Lineup, Row, key_starts, unknown_parent }
import ./panel { Panel }
import ./workers

const behind_ram: u8 = 1
const behind_ewe: u8 = 2
const has_shared_child: u8 = 4

// The animals whose inbreeding matters. Only an ancestor of both a ram and an ewe needs a weight.
fn inbred_parents(lineup: Lineup, rams: [Row], ewes: [Row]) -> List<Row> {
  var marks = List.filled(lineup.size(), u8(0))
  for row in rams { marks[row] |= behind_ram }
  for row in ewes { marks[row] |= behind_ewe }

  var found = List.filled(lineup.size() + 1, unknown_parent), count: Size = 0
  for row, (sire, dam) in reverse lineup.parents {
    behind = marks[row] & (behind_ram | behind_ewe)
    passed = behind | (has_shared_child * u8(behind == (behind_ram | behind_ewe)))
    marks[sire] |= passed
    marks[dam] |= passed
    found[count] = Row(row)
    count += Int(
      (marks[row] >= has_shared_child) & (sire != unknown_parent) & (dam != unknown_parent)
    )
  }

  found.truncate(count)
  found
}

// Some animals, in the order of their sires.
type Broods { starts: List<u32>, lambs: List<Row> }

fn Broods.new(lineup: Lineup, animals: [Row]) -> Broods {
  // Each sire's lambs are counted at the row after his, whose start moves on as they're placed.
  var starts = key_starts(animals, lineup.size() + 1, 0, lamb => lineup.parents[lamb].0 + 1)
  var lambs = List.filled(animals.size, unknown_parent)
  for lamb in animals {
    edit next = starts[lineup.parents[lamb].0 + 1]
    lambs[next] = lamb
    next += 1
  }

  Broods { starts, lambs }
}

inline fn Broods.of(self, sire: Row) -> [Row] { @lambs[@starts[sire]..@starts[sire + 1]] }

// The kinship of each of these sires with the dam of each of his lambs.
fn inbreeding(
  lineup: Lineup,
  broods: Broods,
  sires: [Row],
  weights: [F64],
  edit shares: Panel,
) -> List<(Row, F64)> {
  var parents = copy sires, found = List<(Row, F64)>()
  for sire in sires {
    for lamb in broods.of(sire) { parents.push(lineup.parents[lamb].1) }
  }

  shares.start(lineup, parents)
  shares.inherit(lineup, sires, weights)
  shares.multiply(lineup)
  for lane, sire in sires {
    for lamb in broods.of(sire) {
      found.push((lamb, shares.values[shares.slots[lineup.parents[lamb].1]][lane]))
    }
  }

  found
}

// Returns a weight for each row. It's only right for those who are behind both a ram and an ewe.
pub fn weights_of(
  lineup: Lineup,
  flocks: [u32],
  rams: [Row],
  ewes: [Row],
  edit panels: [Panel],
) -> List<F64> {
  broods = Broods(lineup, inbred_parents(lineup, rams, ewes))
  var weights = List.filled(lineup.size(), 0.0), self_kinships = List.filled(lineup.size(), 0.5)
  self_kinships[unknown_parent] = 0.0

  // An animal's weight needs its grandsires' kinships, so two generations can be done at once.
  generation_count = lineup.generation_starts.size - 1
  for generation in 0..generation_count by 2 {
    var sires = List<Row>()
    for row in lineup.generation_starts[generation]..lineup.generation_starts[min(
      generation + 2,
      generation_count,
    )] {
      (sire, dam) = lineup.parents[row]
      weights[row] = 0.5 - (self_kinships[sire] + self_kinships[dam]) * 0.25
      if not broods.of(row).is_empty() { sires.push(row) }
    }

    sires.sort_by_int(sire => flocks[lineup.ids[sire]])
    found = workers.share_out(edit panels, sires.size.ceil_div(panel.width), (at, edit shares) => {
      inbreeding(lineup, broods, sires.chunk_up_to(at, panel.width), weights, edit shares)
    })

    for lambs in found {
      for (lamb, kinship) in lambs { self_kinships[lamb] = (1.0 + kinship) * 0.5 }
    }
  }

  weights
}
