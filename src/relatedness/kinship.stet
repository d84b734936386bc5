// The kinship of every ram with every ewe: the chance that a gene drawn from each is a copy of the
// same ancestor's gene. It's also how inbred their lamb would be.
//
// With T for the matrix of shares, and W for a weight on each ancestor, the kinships are
// T[ewes] × W × T[rams]ᵀ. That product is worked out for a panel of rams at a time.
import cpu/simd512
import ../percent { Millionths, Percent }
import ./lineup { Lineup, Row }
import ./panel { Lanes, Panel, width }
import ./pedigree { Id, Pedigree }
import ./sweep { Sweep }
import ./weights { weights_of }
import ./workers

// Every number in the product is a multiple of 2^-(n + 1), where n is the ram's generation plus the
// ewe's. So up to here an F64 holds it exactly.
const max_exact_generations = 52.0

// Beyond that, a kinship may be off by this fraction of itself.
const tolerance = 1e-9

// Beyond this, a kinship may be too small for an F64, so 0 no longer shows that there's none.
const max_nonzero_generations = 1000.0

// An ewe's kinship with each ram of a panel. Any lanes after its last ram mean nothing.
pub type Kinships = [Millionths; width]

// Any doubt is rounded up, so that rounding can't bring a pairing under the limit.
inline fn with_margin(fraction: F64, generations: F64) -> F64 {
  claim if 0.0 <= fraction <= 1.0 { fraction <= result <= 1.0 }
  claim if 0.0 <= fraction <= 1.0 and generations <= 52.0 { result == fraction }

  underflow = if generations <= max_nonzero_generations { 0.0 } else { F64.epsilon() }
  padded = fraction * (1.0 + tolerance) + underflow
  prove if 0.0 <= fraction <= 1.0 { fraction <= fraction * (1.0 + tolerance) <= padded }
  raised = if generations <= max_exact_generations { fraction } else { padded }
  if raised > 1.0 { 1.0 } else { raised }
}

// An ewe's kinships with a panel's rams, as they're compared with the limit.
inline fn rounded_up(fractions: Lanes, ram_generations: Lanes, ewe_generation: F64) -> Kinships {
  // Rounding never brings a kinship under a limit.
  claim every k in 0..width {
    every limit: Millionths {
      if 0.0 <= fractions[k] <= 1.0 and result[k] <= limit {
        percent.is_within(fractions[k], limit)
      }
    }
  }

  // Where the product is exact, it never puts one over a limit either.
  claim every k in 0..width {
    if 0.0 <= fractions[k] <= 1.0 and ram_generations[k] + ewe_generation <= 52.0 {
      percent.rounds_up_to(fractions[k], result[k])
    }
  }

  var raised = [0.0; width]
  for k in 0..width {
    raised[k] = with_margin(fractions[k], ram_generations[k] + ewe_generation)
  }

  percent.each_rounded_up(raised)
}

// The ewes are in runs, such as groups. `run_starts` has each one's first position, and then the
// number of ewes.
pub data Pairings { rams: List<Id>, ewes: List<Id>, run_starts: List<Size> }

// The ewes of one run.
pub spec fn Pairings.run(self, run: Int) -> [Id] {
  start = @run_starts.get(run) else return []
  end = @run_starts.get(run + 1) else return []
  if start <= end <= @ewes.size { @ewes[start..end] } else { [] }
}

// What the product gave for one ram with each ewe of a run. No other module can make one up.
pub spec type Column {
  pub readonly ram: Id,
  pub readonly ewes: List<Id>,
  pub readonly kinships: List<Millionths>,
}

// What it gave for a panel of rams with a run of ewes, and who those were.
pub type Block {
  pub readonly kinships: List<Kinships> = [],
  pub readonly rams: ProofOnly<List<Id>> = proof_only([]),
  pub readonly ewes: ProofOnly<List<Id>> = proof_only([]),
}

pub spec fn Block.column(self, lane: Int) -> Column {
  require 0 <= lane < min(@rams.size, width)

  Column { ram: @rams[lane], ewes: @ewes, kinships: @kinships.map(hers => hers[lane]) }
}

pub type Product {
  pub readonly pairings: Pairings,
  lineup: Lineup,
  weights: List<F64>,
  sweep: Sweep,
  generations: List<F64>,  // The rams' and then the ewes', like `lineup.animals`.
}

fn Product.new(
  pedigree: Pedigree,
  flocks: [u32],
  pairings: Pairings,
  edit panels: [Panel],
) -> Product {
  claim result.pairings == pairings

  animals = pairings.rams + pairings.ewes
  ram_count = pairings.rams.size
  rows = Lineup(pedigree, animals)
  weights =
    weights_of(rows, flocks, rows.animals[..ram_count], rows.animals[ram_count..], edit panels)
  Product {
    pairings,
    sweep: Sweep(rows, rows.animals[ram_count..], pairings.run_starts),
    lineup: rows,
    weights,
    generations: animals.map(id => F64(pedigree.generations[id])),
  }
}

pub type Workspace { shares: Panel, places: List<Lanes> = [], pub readonly block: Block = Block {} }

// Calls `use_run` with each run in turn, while its kinships with these rams are in `space.block`.
// The rams are positions in `pairings.rams`.
pub inline fn Product.each_run(
  self,
  rams: [Size],
  edit space: Workspace,
  use_run: fn(Int, Workspace),
) {
  var generations = [0.0; width]
  for lane, ram in rams { generations[lane] = @generations[ram] }

  ids = rams.map(ram => @pairings.rams[ram])
  rows: List<Row> = rams.map(ram => @lineup.animals[ram])
  space.shares.start(@lineup, rows)
  space.shares.inherit(@lineup, rows, @weights)
  space.places.grow_to(@sweep.place_count, [0.0; width])
  for run in 0..@pairings.run_starts.size - 1 {
    (start, end) = (@pairings.run_starts[run], @pairings.run_starts[run + 1])
    @sweep.multiply(run, space.shares, edit space.places)
    edit block = space.block
    block.kinships.grow_to(end - start, [0; width])
    block.kinships.truncate(end - start)
    @round_up(start, generations, space.places, edit block.kinships)
    (block.rams, block.ewes) = (proof_only(ids), proof_only(@pairings.run(run)))
    use_run(run, space)
  }
}

simd fn Product.round_up(
  self,
  first_ewe: Size,
  ram_generations: Lanes,
  places: [Lanes],
  edit rounded: [Kinships],
) {
  simd512.enable()
  for at, edit kinships in rounded {
    fractions = places[@sweep.ewe_places[first_ewe + at]]
    kinships =
      rounded_up(fractions, ram_generations, @generations[@pairings.rams.size + first_ewe + at])
  }
}

// The product, and a workspace for each panel that can be worked on at once.
pub fn prepare(
  pedigree: Pedigree,
  flocks: [u32],
  pairings: Pairings,
) -> (Product, List<Workspace>) {
  claim result.0.pairings == pairings

  var panels = List.filled(panel.at_once, Panel()), spaces = List<Workspace>()
  product = Product(pedigree, flocks, pairings, edit panels)
  for shares in take panels { spaces.push(Workspace { shares }) }
  (product, spaces)
}

// The rams' positions, in the order in which they fill panels. That only matters to the speed: a
// flock's animals have much the same ancestors, so they share panels.
pub fn panel_order(flocks: [u32], rams: [Id]) -> List<Size> {
  claim every ram in 0..rams.size { result.has(ram) }

  List<Size>.filled_by(rams.size, at => at).sorted_by(at => flocks[rams[at]])
}

// Folds each panel's kinships into a result, a run at a time. `start` gets the panel's rams, as
// positions in `pairings.rams`.
pub fn fold_panels<T: Owned>(
  pedigree: Pedigree,
  flocks: [u32],
  pairings: Pairings,
  start: pure fn([Size]) -> T,
  add_run: pure fn(edit T, [Kinships]),
) -> List<T> {
  var (product, spaces) = prepare(pedigree, flocks, pairings)
  order = panel_order(flocks, pairings.rams)
  workers.share_out(edit spaces, order.size.ceil_div(width), (at, edit space) => {
    rams = order.chunk_up_to(at, width)
    var folded = start(rams)
    product.each_run(rams, edit space, (_, ready) => add_run(edit folded, ready.block.kinships))
    folded
  })
}

pub fn between(pedigree: Pedigree, flocks: [u32], ram: Id, ewe: Id) -> Percent {
  pairing = Pairings { rams: [ram], ewes: [ewe], run_starts: [0, 1] }
  found = fold_panels<Millionths>(
    pedigree,
    flocks,
    pairing,
    _ => 0,
    (edit kinship, run) => { kinship = run[0][0] },
  )
  percent.of_millionths(found[0])
}
