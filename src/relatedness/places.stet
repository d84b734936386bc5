// Lends each row of a lineup a place in a short list, from its first use until it's released.
import ./lineup { Row, unknown_parent }

// Place 0 is always `unknown_parent`'s.
pub type Place = u32

// `unused` is a stack whose top is at `used`.
pub type Places { of_row: List<Place>, unused: List<Place> = [], used: Size = 0 }

pub fn Places.new(row_count: Size) -> Places { Places { of_row: List.filled(row_count, 0) } }

// Every place so far is below this.
pub inline fn Places.count(self) -> Size { @unused.size + 1 }

// Returns the row's place, which may be new. A branch on that would be hard to predict.
pub inline fn Places.keep(edit self, row: Row) -> Place {
  if @used == @unused.size { @unused.push(Place(@count())) }

  had = @of_row[row]
  is_new = u32((had == 0) & (row != unknown_parent))
  place = had | (@unused[@used] * is_new)
  @of_row[row] = place
  @used += is_new
  place
}

// Returns the place that the row had.
pub inline fn Places.release(edit self, row: Row) -> Place {
  place = replace(edit @of_row[row], 0)
  @used -= 1
  @unused[@used] = place
  place
}
