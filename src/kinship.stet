// The kinship of every ram with every ewe: the chance that a gene drawn from each is a copy of the
// same ancestor's gene. It's also how inbred their lamb would be.
//
// With T for the matrix of shares, and W for a weight on each ancestor, the kinships are
// T[ewes] × W × T[rams]ᵀ. That product is summed a panel of ancestors at a time.
import ./lineup { Lineup }
import ./panel { Lanes, Panel, ewes_in_tile, rams_in_block }
import ./pedigree { Id, Pedigree }
import ./percent { Percent }

const panels_at_once = 4

// Few enough that their sums stay in the cache from one panel to the next.
const ewes_in_chunk = 16 * ewes_in_tile

// Every number in the product is a multiple of 2^-(n + 1), where n is the ram's generation plus the
// ewe's. So up to here an F64 holds it exactly.
const max_exact_generations = 52

// Beyond that, a kinship may be off by this fraction of itself.
const tolerance = 1e-9

// Beyond this, a kinship may be too small for an F64, so 0 no longer shows that there's none.
const max_nonzero_generations = 1000

// Its methods take positions in the lists of rams and ewes that it was made from.
pub type Kinships { sums: List<Lanes>, ram_generations: List<Size>, ewe_generations: List<Size> }

fn weighted_product(lineup: Lineup) -> List<Lanes> {
  block_count = lineup.rams.size.ceil_div(rams_in_block)
  var sums = List.filled(lineup.ewes.size * block_count, [0.0; rams_in_block])
  var self_kinships = List.filled(lineup.parents.size + 1, 0.0)
  var panels = List.filled(panels_at_once, Panel())

  for first in 0..lineup.column_count by panels_at_once * panel.width {
    panels.truncate((lineup.column_count - first).ceil_div(panel.width))
    panels.parallel_each((at, edit strip) => strip.inherit(lineup, first + at * panel.width))
    for edit strip in panels { strip.weigh(lineup, edit self_kinships) }
    sums.parallel_chunks(ewes_in_chunk * block_count, (start, edit chunk) => {
      ewes = lineup.ewes[start / block_count..][..chunk.size / block_count]
      for strip in panels { strip.multiply(ewes, block_count, edit chunk) }
    })
  }

  sums
}

pub fn Kinships.new(pedigree: Pedigree, rams: [Id], ewes: [Id]) -> Kinships {
  Kinships {
    sums: weighted_product(Lineup(pedigree, rams, ewes)),
    ram_generations: rams.map(id => pedigree.generations[id]),
    ewe_generations: ewes.map(id => pedigree.generations[id]),
  }
}

fn Kinships.fraction(self, ram: Size, ewe: Size) -> F64 {
  require ram < @ram_generations.size, ewe < @ewe_generations.size

  block_count = @ram_generations.size.ceil_div(rams_in_block)
  @sums[ewe * block_count + ram / rams_in_block][ram % rams_in_block]
}

// Any doubt is rounded up, so that rounding can't bring a pairing under the limit.
pub fn Kinships.percent(self, ram: Size, ewe: Size) -> Percent {
  fraction = @fraction(ram, ewe)
  generations = @ram_generations[ram] + @ewe_generations[ewe]
  if generations <= max_exact_generations { return percent.rounded_up(fraction) }

  underflow = if generations <= max_nonzero_generations { 0.0 } else { F64.epsilon() }
  percent.rounded_up(min(fraction * (1.0 + tolerance) + underflow, 1.0))
}
