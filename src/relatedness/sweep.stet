// The order in which to work out the rows of a product, so that few have to be kept at a time. The
// ewes come in *runs*, and each row is worked out just before the first run that needs it.
import cpu/simd512
import ./lineup { Lineup, Row, key_starts, unknown_parent }
import ./panel { Lanes, Panel, product_row }
import ./places { Place, Places }

type Step { row: Row = 0, place: Place = 0, sire: Place = 0, dam: Place = 0 }

pub type Sweep {
  steps: List<Step>,
  step_starts: List<u32>,  // For each run.
  pub readonly ewe_places: List<Place>,
  pub readonly place_count: Size,
}

// `run_starts` has each run's first position in `ewes`, and then the number of ewes.
pub fn Sweep.new(lineup: Lineup, ewes: [Row], run_starts: [Size]) -> Sweep {
  run_count = run_starts.size - 1
  var first_runs = List.filled(lineup.size(), u32(run_count))
  for run in reverse 0..run_count {
    for ewe in ewes[run_starts[run]..run_starts[run + 1]] { first_runs[ewe] = u32(run) }
  }

  for row, (sire, dam) in reverse lineup.parents {
    first_runs[sire] = min(first_runs[sire], first_runs[row])
    first_runs[dam] = min(first_runs[dam], first_runs[row])
  }

  first_runs[unknown_parent] = u32(run_count)
  step_starts = key_starts(first_runs, run_count + 1, 0, run => run)
  var steps = List.filled(lineup.size(), Step {}), next_steps = copy step_starts
  for row, run in first_runs {
    // The parents are rows until they have places.
    (sire, dam) = lineup.parents[row]
    steps[next_steps[run]] = Step { row: Row(row), sire, dam }
    next_steps[run] += 1
  }

  // Going backward, a row is first met at its last use.
  var places = Places(lineup.size())
  var ewe_places = List<Place>.filled(ewes.size, 0)
  for run in reverse 0..run_count {
    for at in run_starts[run]..run_starts[run + 1] { ewe_places[at] = places.keep(ewes[at]) }
    for edit step in reverse steps[step_starts[run]..step_starts[run + 1]] {
      step.place = places.release(step.row)
      step.dam = places.keep(step.dam)
      step.sire = places.keep(step.sire)
    }
  }

  Sweep { steps, step_starts, ewe_places, place_count: places.count() }
}

// Leaves the kinships of this run's ewes in their places. The runs have to be done in order,
// and the shares have to be weighted.
pub simd fn Sweep.multiply(self, run: Size, shares: Panel, edit places: [Lanes]) {
  simd512.enable()
  for step in @steps[@step_starts[run]..@step_starts[run + 1]] {
    places[step.place] =
      product_row(places[step.sire], places[step.dam], shares.values[shares.slots[step.row]])
  }
}
