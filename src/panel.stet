// The vector code. A panel is a strip of neighboring columns of the matrix of shares, in which
// row i and column k is the share that animal i inherits from ancestor k. The whole matrix is
// never held, since it grows as the square of the herd.
import ./lineup { Lineup, Row }

pub const width = 64

// The product is worked out in tiles of 6 ewes by 8 rams, which fill 12 of AVX2's 16 registers.
pub const rams_in_block = 8
pub const ewes_in_tile = 6

type Shares = [F64; width]

// A number for each ram of a block.
pub type Lanes = [F64; rams_in_block]

// Eight rams' shares, weighted, and turned so that one load gives a column for all of them.
type RamBlock { index: Size, columns: [Lanes; width] }

pub type Panel {
  first_column: Size = 0,
  rows: List<Shares> = [],  // Only those that aren't all zero, after one that is.
  slots: List<u32> = [],    // Where each row of the lineup is in `rows`.
  ram_blocks: List<RamBlock> = [],
}

pub fn Panel.new() -> Panel { Panel {} }

// Works out the shares in the columns from `first_column` on. Each animal inherits half of what
// each parent has, and all of itself.
pub simd fn Panel.inherit(edit self, lineup: Lineup, first_column: Size) {
  @first_column = first_column
  @rows.clear()
  @rows.push([0.0; width])
  @slots.clear()
  @slots.grow_to(lineup.parents.size + 1, 0)

  end_column = min(first_column + width, lineup.column_count)
  for row in first_column..lineup.parents.size {
    (sire, dam) = lineup.parents[row]
    sire_slot = @slots[sire]
    dam_slot = @slots[dam]
    if row >= end_column and (sire_slot | dam_slot) == 0 { continue }

    var shares = [0.0; width]
    for k in 0..width { shares[k] = (@rows[sire_slot][k] + @rows[dam_slot][k]) * 0.5 }
    if row < end_column { shares[row - first_column] = 1.0 }
    @slots[row] = u32(@rows.size)
    @rows.push(shares)
  }
}

inline fn weighted_square(shares: Shares, weights: Shares) -> F64 {
  var sums = [0.0; 16]
  for at in 0..width by 16 {
    for k in 0..16 {
      sums[k] = (shares[at + k] * shares[at + k]).mul_add(weights[at + k], sums[k])
    }
  }

  for k in 0..8 { sums[k] += sums[k + 8] }
  for k in 0..4 { sums[k] += sums[k + 4] }
  (sums[0] + sums[2]) + (sums[1] + sums[3])
}

// Returns each column's weight: the part of that ancestor's kinship with itself that its parents
// don't account for. `self_kinships` has the sum over the earlier panels for each row, and this
// adds its own columns. A parent's sum is complete by the time that its child's weight is needed.
simd fn Panel.column_weights(self, lineup: Lineup, edit self_kinships: [F64]) -> Shares {
  var weights = [0.0; width]
  for row in @first_column..lineup.column_count {
    if row - @first_column < width {
      (sire, dam) = lineup.parents[row]
      weights[row - @first_column] = 0.5 - (self_kinships[sire] + self_kinships[dam]) * 0.25
    }

    slot = @slots[row]
    if slot != 0 { self_kinships[row] += weighted_square(@rows[slot], weights) }
  }

  weights
}

// Weights the rams' shares for `multiply`. Panels have to be weighed in the order of their columns.
pub fn Panel.weigh(edit self, lineup: Lineup, edit self_kinships: [F64]) {
  weights = @column_weights(lineup, edit self_kinships)
  @ram_blocks.clear()
  for index in 0..lineup.rams.size.ceil_div(rams_in_block) {
    rams = lineup.rams[index * rams_in_block..].first_items(rams_in_block)
    if rams.all(ram => @slots[ram] == 0) { continue }

    var block = RamBlock { index, columns: [[0.0; rams_in_block]; width] }
    for lane, ram in rams {
      for k, share in @rows[@slots[ram]] { block.columns[k][lane] = share * weights[k] }
    }

    @ram_blocks.push(block)
  }
}

// An ewe's place in `Panel.rows`, and where her sums begin.
type TileRow { slot: u32 = 0, first_sum: Size = 0 }

simd fn Panel.multiply_tile(self, tile: [TileRow; ewes_in_tile], edit sums: [Lanes]) {
  for block in @ram_blocks {
    var products = [[0.0; rams_in_block]; ewes_in_tile]
    for k in 0..width {
      column = block.columns[k]
      for ewe in 0..ewes_in_tile {
        share = @rows[tile[ewe].slot][k]
        for lane in 0..rams_in_block {
          products[ewe][lane] = share.mul_add(column[lane], products[ewe][lane])
        }
      }
    }

    for ewe in 0..ewes_in_tile {
      edit sum = sums[tile[ewe].first_sum + block.index]
      for lane in 0..rams_in_block { sum[lane] += products[ewe][lane] }
    }
  }
}

// Adds this panel's part of the kinships of `ewes` to `sums`, which has `block_count` items for
// each.
pub fn Panel.multiply(self, ewes: [Row], block_count: Size, edit sums: [Lanes]) {
  require sums.size == ewes.size * block_count

  var tile = [TileRow {}; ewes_in_tile], filled = 0
  for at, ewe in ewes {
    slot = @slots[ewe]
    if slot == 0 { continue }
    tile[filled] = TileRow { slot, first_sum: at * block_count }
    filled += 1
    if filled == ewes_in_tile {
      @multiply_tile(tile, edit sums)
      filled = 0
    }
  }

  if filled > 0 {
    tile[filled..].fill(TileRow {})  // The row of zeros adds nothing.
    @multiply_tile(tile, edit sums)
  }
}
