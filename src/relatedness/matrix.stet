// Holds every ram's kinship with every ewe. Most are small, and so take only a byte or two.
import masks
import cpu/simd512
import ../percent { Millionths }
import ../reading/notes { Herd }
import ./kinship { Kinships, Pairings }
import ./panel { width }
import ./pedigree { Id }

pub const ewes_in_tile = 32

// One byte of each of an ewe's kinships with a panel of rams.
type Plane = [u8; width]
const max_planes = 3

// The kinships of a run of ewes. Each has her planes from the lowest to the last that isn't zero.
type Tile { starts: [u8; ewes_in_tile + 1], planes: List<Plane> }

simd fn Tile.new(run: [Kinships]) -> Tile {
  simd512.enable()
  var starts = [u8(0); ewes_in_tile + 1], planes = [[u8(0); width]; max_planes * ewes_in_tile]
  var count: Size = 0
  for at, kinships in run {
    edit hers = planes[count..count + max_planes]
    for plane in 0..max_planes {
      for k in 0..width { hers[plane][k] = u8.wrap(kinships[k] >> (8 * plane)) }
      count += Int(masks.bitmask_x16(k => (kinships[k] >> (8 * plane)) != 0) != 0)
    }

    starts[at + 1] = u8(count)
  }

  Tile { starts, planes: planes[..count] }
}

inline fn Tile.kinships(self, ewe: Size) -> [u32; width] {
  var kinships = [u32(0); width]
  for plane in reverse @planes[@starts[ewe]..@starts[ewe + 1]] {
    for k in 0..width { kinships[k] = (kinships[k] <<% 8) | plane[k] }
  }

  kinships
}

type Strip { rams: List<Size>, tiles: List<Tile> = [] }

pub type Matrix {
  strips: List<Strip>,
  pub readonly columns: List<u32>,  // Where each ram is in a row.
}

pub fn Matrix.new(herd: Herd, rams: [Id], ewes: [Id]) -> Matrix {
  run_starts = List<Size>.filled_by(
    ewes.size.ceil_div(ewes_in_tile) + 1,
    at => min(at * ewes_in_tile, ewes.size),
  )
  strips = kinship.fold_panels(
    herd.pedigree,
    herd.flocks,
    Pairings { rams, ewes, run_starts },
    panel_rams => Strip { rams: panel_rams },
    (edit strip, run) => strip.tiles.push(Tile(run)),
  )

  var columns = List.filled(rams.size, u32(0))
  for at, strip in strips {
    for lane, ram in strip.rams { columns[ram] = u32(at * width + lane) }
  }

  Matrix { strips, columns }
}

// Replaces `row` with the kinships of the ewe at this position, in millionths.
pub simd fn Matrix.read_row(self, ewe: Size, edit row: List<u32>) {
  simd512.enable()
  row.grow_to(@strips.size * width, 0)
  (tile, within) = (ewe / ewes_in_tile, ewe % ewes_in_tile)
  for at, strip in @strips {
    edit lanes = row[at * width..][..width]
    kinships = strip.tiles[tile].kinships(within)
    for k in 0..width { lanes[k] = kinships[k] }
    strip.tiles[tile].planes.prefetch(strip.tiles[tile].starts[within] + 8)
  }
}
