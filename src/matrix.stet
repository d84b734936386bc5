// Holds every ram's kinship with every ewe. Most are small, and so take only a byte or two.
import cpu/simd512
import ./kinship { Kinships, Pairings }
import ./notes { Herd }
import ./panel { width }
import ./pedigree { Id }
import ./percent { Millionths }

pub const ewes_in_tile = 32

// The kinships of a run of ewes with a panel of rams.
type Tile = zeros | narrow(List<[u8; width]>) | medium(List<[u16; width]>) | wide(List<Kinships>)

simd fn Tile.new(run: [Kinships]) -> Tile {
  simd512.enable()
  highest = kinship.highest_in(run)
  var most: Millionths = 0
  for k in 0..width { most = max(most, highest[k]) }

  if most == 0 { return :zeros }
  if most > u16.max_value() { return :wide(run) }
  if most > u8.max_value() {
    var rows = List.filled(run.size, [u16(0); width])
    for at, edit row in rows {
      for k in 0..width { row[k] = u16(run[at][k]) }
    }

    return :medium(rows)
  }

  var rows = List.filled(run.size, [u8(0); width])
  for at, edit row in rows {
    for k in 0..width { row[k] = u8(run[at][k]) }
  }

  :narrow(rows)
}

type Strip { rams: List<Size>, tiles: List<Tile> = [] }

pub type Matrix {
  strips: List<Strip>,
  pub readonly columns: List<u32>,  // Where each ram is in a row.
}

pub fn Matrix.new(herd: Herd, rams: [Id], ewes: [Id]) -> Matrix {
  run_starts = List<Size>.filled_by(
    ewes.size.ceil_div(ewes_in_tile) + 1,
    at => min(at * ewes_in_tile, ewes.size),
  )
  strips = kinship.fold_panels(
    herd.pedigree,
    herd.flocks,
    Pairings { rams, ewes, run_starts },
    panel_rams => Strip { rams: panel_rams },
    (edit strip, run) => strip.tiles.push(Tile(run)),
  )

  var columns = List.filled(rams.size, u32(0))
  for at, strip in strips {
    for lane, ram in strip.rams { columns[ram] = u32(at * width + lane) }
  }

  Matrix { strips, columns }
}

// Replaces `row` with the kinships of the ewe at this position.
pub simd fn Matrix.read_row(self, ewe: Size, edit row: List<Millionths>) {
  simd512.enable()
  row.grow_to(@strips.size * width, 0)
  (tile, within) = (ewe / ewes_in_tile, ewe % ewes_in_tile)
  for at, strip in @strips {
    edit lanes = row[at * width..][..width]
    match strip.tiles[tile] {
      :zeros => for k in 0..width { lanes[k] = 0 }
      :narrow(rows) => for k in 0..width { lanes[k] = rows[within][k] }
      :medium(rows) => for k in 0..width { lanes[k] = rows[within][k] }
      :wide(rows) => for k in 0..width { lanes[k] = rows[within][k] }
    }
  }
}
