// A panel is a few rows of the matrix of shares, side by side in a vector's lanes: what each of a
// few animals inherits from each ancestor. The whole matrix is never held, since it grows as the
// square of the herd.
import cpu/simd512
import ./lineup { Lineup, Row, Walk }

pub const width = 16

// How many panels are worked on at once. Each is used again and again, as new memory is slow.
pub const at_once = 4

// A number for each animal of a panel.
pub type Lanes = [F64; width]

// Only the ancestors of its animals have a slot, with children before parents. Slot 0 is all zeros,
// and stands for everyone else.
pub type Panel {
  rows: List<Row> = [],                   // For each slot from 1 on.
  pub readonly slots: List<u32> = [],     // For each row.
  pub readonly values: List<Lanes> = [],  // For each slot.
  walk: Walk = Walk(),
}

pub fn Panel.new() -> Panel { Panel {} }

// Gives a slot of zeros to each of these animals and their ancestors, and to nobody else.
pub simd fn Panel.start(edit self, lineup: Lineup, animals: [Row]) {
  @slots.grow_to(lineup.size(), 0)
  for row in @rows { @slots[row] = 0 }
  @rows = @walk.ancestors(lineup, animals)
  for at, row in @rows { @slots[row] = u32(at + 1) }
  @values.clear()
  @values.grow_to(@rows.size + 1, [0.0; width])
}

// Works out the shares of these animals, a lane for each, and weights them. An animal has all of
// itself, and half of what comes through it comes from each of its parents.
pub simd fn Panel.inherit(edit self, lineup: Lineup, animals: [Row], weights: [F64]) {
  simd512.enable()
  edit values = @values[..]
  slots = @slots[..]
  for lane, row in animals { values[slots[row]][lane] = 1.0 }

  for at, row in @rows {
    (sire, dam) = lineup.parents[row]
    (shares, weight) = (copy values[at + 1], weights[row])
    for k in 0..width { values[at + 1][k] = shares[k] * weight }
    add_half(edit values[slots[sire]], shares)
    add_half(edit values[slots[dam]], shares)
  }

  values[0] = [0.0; width]
}

inline fn add_half(edit sums: Lanes, more: Lanes) {
  for k in 0..width { sums[k] = more[k].mul_add(0.5, sums[k]) }
}

// One row of T × W × (a panel's shares). An animal's row of T is half of each parent's, and 1 for
// itself. So its row of the product is half of each parent's, and its own weighted shares.
pub inline fn product_row(sire: Lanes, dam: Lanes, weighted: Lanes) -> Lanes {
  var row = [0.0; width]
  for k in 0..width { row[k] = (sire[k] + dam[k]).mul_add(0.5, weighted[k]) }
  row
}

// Replaces the weighted shares in each slot with the kinships of its animal and the panel's.
pub simd fn Panel.multiply(edit self, lineup: Lineup) {
  simd512.enable()
  edit values = @values[..]
  slots = @slots[..]
  for at, row in reverse @rows {
    slot = at + 1
    (sire, dam) = lineup.parents[row]
    values[slot] = product_row(values[slots[sire]], values[slots[dam]], values[slot])
  }
}
