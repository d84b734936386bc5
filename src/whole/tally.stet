// Sums up each ram's kinships with each group as the product gives them, so that they needn't all
// be kept.
import parallel
import cpu/simd512
import ../percent { Millionths, Percent }
import ../reading/notes { Herd }
import ../relatedness/kinship { Block, Column, Kinships, Pairings, Product, Workspace }
import ../relatedness/panel { width }
import ./seasons { SeasonRam }

// A ram who is over the limit for `too_close` of a group's ewes. `closest` is her place in it.
pub data PoorPairing { group: u32, ram: u32, too_close: u32, closest: u32 }

// No ewe's kinship is above `highest`, and it's the kinship of one of them.
pub spec fn is_highest(highest: Millionths, kinships: [Millionths]) -> Bool {
  (every kinship in kinships { kinship <= highest }) and kinships.has(highest)
}

// The ram's figures for this group come from his own kinship with each of its ewes.
pub spec fn is_filed(herd: Herd, number: Int, group: Int, ram: SeasonRam) -> Bool {
  offered = herd.rams.get(number) else return false
  members = herd.groups.get(group) else return false
  column = ram.columns.get(group) else return false
  highest = ram.highest.get(group) else return false
  column.ram == offered.id
    and column.ewes == members.ewes
    and column.kinships.size == members.ewes.size
    and is_highest(highest, column.kinships)
    and ram.totals.get(group) == column.kinships.sum()
}

// This is the herd's ram of that number, with his figures for the first `group_count` groups.
pub spec fn is_ram_of(
  herd: Herd,
  generations: Int,
  number: Int,
  group_count: Int,
  ram: SeasonRam,
) -> Bool {
  offered = herd.rams.get(number) else return false
  ram.max_ewes == offered.max_ewes
    and ram.flock == herd.flocks.get(offered.id)
    and ram.has_thin_records == (not herd.has_full_records(offered.id, generations))
    and ram.highest.size == group_count
    and ram.totals.size == group_count
    and ram.columns.size == group_count
    and every group in 0..group_count { is_filed(herd, number, group, ram) }
}

// What's known so far about some rams. `numbers` are their positions in the season.
type Tally { numbers: List<Size>, rams: List<SeasonRam>, poor: List<PoorPairing> = [] }

spec fn Tally.covers(self, herd: Herd, generations: Int, group_count: Int) -> Bool {
  @rams.size == @numbers.size and every lane in 0..@rams.size {
    is_ram_of(herd, generations, @numbers[lane], group_count, @rams[lane])
  }
}

fn Tally.new(herd: Herd, numbers: [Size], generations: Int) -> Tally {
  claim result.numbers == numbers and result.covers(herd, generations, 0)

  rams = numbers.map(number => {
    offered = herd.rams[number]
    var ram = SeasonRam {
      max_ewes: offered.max_ewes,
      flock: herd.flocks[offered.id],
      has_thin_records: herd.has_thin_records(offered.id, generations),
      highest: [],
      totals: [],
    }

    ram.highest.reserve_exact(herd.groups.size)
    ram.totals.reserve_exact(herd.groups.size)
    ram
  })

  Tally { numbers, rams }
}

// The plan's limit is checked on these, so no ewe may be missed.
inline fn highest_in(ewes: [Kinships]) -> Kinships {
  claim every ewe in 0..ewes.size {
    every lane in 0..width { ewes[ewe][lane] <= result[lane] }
  }

  // Nor may it be too high, or a group could go without a ram who suits it.
  claim every lane in 0..width {
    ewes.is_empty() or any kinships in ewes { kinships[lane] == result[lane] }
  }

  var highest: Kinships = [0; width]
  for done, kinships in ewes {
    invariant every lane in 0..width {
      if done == 0 {
        highest[lane] == 0
      } else {
        any ewe in 0..done { ewes[ewe][lane] == highest[lane] }
      }
    }

    for k in 0..width { highest[k] = max(highest[k], kinships[k]) }
  }

  highest
}

inline fn totals_in(ewes: [Kinships]) -> [Int; width] {
  claim every lane in 0..width { result[lane] == ewes.map(kinships => kinships[lane]).sum() }

  var totals = [0; width]
  for kinships in ewes {
    for k in 0..width { totals[k] += kinships[k] }
  }

  totals
}

// The ram has one more group's figures, which come from this column.
spec fn is_extended(before: SeasonRam, column: Column, ram: SeasonRam) -> Bool {
  ram.max_ewes == before.max_ewes
    and ram.flock == before.flock
    and ram.has_thin_records == before.has_thin_records
    and ram.columns == before.columns + [column]
    and ram.totals == before.totals + [column.kinships.sum()]
    and ram.highest.last() is some(highest)
    and ram.highest == before.highest + [highest]
    and is_highest(highest, column.kinships)
}

simd fn Tally.add_group(edit self, block: Block, limit: Percent) {
  proved require @rams.size == block.rams.size <= width, block.kinships.size > 0
  claim @numbers == old @numbers and @rams.size == old @rams.size
  claim every lane in 0..@rams.size {
    is_extended((old @rams)[lane], block.column(lane), @rams[lane])
  }

  simd512.enable()
  ewes = block.kinships[..]
  (highest, totals) = (highest_in(ewes), totals_in(ewes))
  for lane, edit ram in @rams {
    if highest[lane] > limit.units {
      closest = ewes.find_where(kinships => kinships[lane] == highest[lane])
        else panic("some ewe has the highest kinship")
      @poor.push(PoorPairing {
        group: u32(ram.highest.size),
        ram: u32(@numbers[lane]),
        too_close: u32(ewes.count(kinships => kinships[lane] > limit.units)),
        closest: u32(closest),
      })
    }

    ram.highest.push(highest[lane])
    ram.totals.push(totals[lane])
    ram.columns = proof_only(ram.columns + [block.column(lane)])
  }
}

// The herd's rams, and its ewes with a run for each group.
spec fn are_pairings_of(herd: Herd, pairings: Pairings) -> Bool {
  pairings.rams == herd.rams.map(ram => ram.id)
    and pairings.run_starts.size == herd.groups.size + 1
    and every at, group in herd.groups { group.ewes.size > 0 and pairings.run(at) == group.ewes }
}

fn pairings_of(herd: Herd) -> Pairings {
  proved require every group in herd.groups { group.ewes.size > 0 }
  claim are_pairings_of(herd, result)

  var pairings = Pairings { rams: herd.rams_on_offer(), ewes: [], run_starts: [0] }
  for at, group in herd.groups {
    invariant pairings.run_starts.size == at + 1 and pairings.run_starts[at] == pairings.ewes.size

    pairings.ewes.extend(group.ewes)
    pairings.run_starts.push(pairings.ewes.size)
  }

  pairings
}

fn tally_panel(
  herd: Herd,
  limit: Percent,
  generations: Int,
  product: Product,
  numbers: [Size],
  edit space: Workspace,
) -> Tally {
  proved require are_pairings_of(herd, product.pairings), numbers.size <= width
  claim result.numbers == numbers and result.covers(herd, generations, herd.groups.size)

  var tally = Tally(herd, numbers, generations)
  product.each_run(numbers, edit space, (group, ready) => {
    invariant tally.numbers == numbers and tally.covers(herd, generations, group)

    tally.add_group(ready.block, limit)
  })

  tally
}

// One tally for these rams, who may fill several panels.
fn tally_hand(
  herd: Herd,
  limit: Percent,
  generations: Int,
  product: Product,
  hand: [Size],
  edit space: Workspace,
) -> Tally {
  proved require are_pairings_of(herd, product.pairings)
  claim result.numbers == hand and result.covers(herd, generations, herd.groups.size)

  var all = Tally { numbers: [], rams: [] }
  while all.numbers.size < hand.size {
    next = hand[all.numbers.size..].first_items(width)
    Tally { numbers, rams, poor } = tally_panel(herd, limit, generations, product, next, edit space)
    all.numbers.append(numbers)
    all.rams.append(rams)
    all.poor.append(poor)
  }

  all
}

// Deals the rams into `count` hands, a panel at a time.
fn deal(order: [Size], count: Size) -> List<List<Size>> {
  claim result.size == count
  claim every ram in order {
    any hand in result { hand.has(ram) }
  }

  var hands = List.filled(count, List<Size>())
  for at, ram in order { hands[at / width % count].push(ram) }

  hands
}

// A tally from each workspace. Between them they have every ram.
fn tallies_of(herd: Herd, limit: Percent, generations: Int) -> List<Tally> {
  proved require every group in herd.groups { group.ewes.size > 0 }
  claim every tally in result { tally.covers(herd, generations, herd.groups.size) }
  claim every number in 0..herd.rams.size {
    any tally in result { tally.numbers.has(number) }
  }

  pairings = pairings_of(herd)
  var (product, spaces) = kinship.prepare(herd.pedigree, herd.flocks, pairings)
  order = kinship.panel_order(herd.flocks, pairings.rams)
  hands = deal(order, min(spaces.size, order.size.ceil_div(width)))
  parallel.map_parts(
    edit spaces,
    List.filled_by(hands.size + 1, at => at),
    (at, edit space) => tally_hand(herd, limit, generations, product, hands[at], edit space[0]),
  )
}

// Puts each ram back in his place.
fn in_order(take tallies: List<Tally>, ram_count: Size) -> List<SeasonRam> {
  proved require every tally in tallies { tally.rams.size == tally.numbers.size }
  claim result.size == ram_count
  claim every number in 0..ram_count {
    if any tally in tallies { tally.numbers.has(number) } {
      any tally in tallies {
        any lane in 0..tally.rams.size {
          tally.numbers[lane] == number and tally.rams[lane] == result[number]
        }
      }
    }
  }

  var rams = List.filled(ram_count, SeasonRam { max_ewes: 0, highest: [], totals: [] })
  for tally in take tallies {
    for lane, ram in take tally.rams { rams[tally.numbers[lane]] = ram }
  }

  rams
}

// The herd's rams in order, and each group's poor pairings in no order.
pub fn rams_of(
  herd: Herd,
  limit: Percent,
  generations: Int,
) -> (List<SeasonRam>, List<List<PoorPairing>>) {
  proved require every group in herd.groups { group.ewes.size > 0 }
  claim result.0.size == herd.rams.size
  claim every number, ram in result.0 {
    is_ram_of(herd, generations, number, herd.groups.size, ram)
  }

  tallies = tallies_of(herd, limit, generations)
  var poor = List.filled(herd.groups.size, List<PoorPairing>())
  for tally in tallies {
    for pairing in tally.poor { poor[pairing.group].push(pairing) }
  }

  (in_order(tallies, herd.rams.size), poor)
}
