// Turns a herd into the numbers that a plan is chosen by.
import cpu/simd512
import ./ancestry
import ./kinship { Kinships, Pairings }
import ./mating { Group, Ram, Season }
import ./notes { Herd }
import ./panel { width }
import ./percent { Percent }
import ./sheet { Mistake }

// A ram who is over the limit for `too_close` of a group's ewes. `closest` is her place in it.
pub data PoorPairing { group: u32, ram: u32, too_close: u32, closest: u32 }

// What's known so far about one panel's rams. `numbers` are their positions in the season.
type Tally { numbers: List<Size>, rams: List<Ram>, poor: List<PoorPairing> = [] }

fn Tally.new(herd: Herd, numbers: [Size], generations: Int) -> Tally {
  rams = numbers.map(number => {
    offered = herd.rams[number]
    var ram = Ram {
      max_ewes: offered.max_ewes,
      flock: herd.flocks[offered.id],
      has_thin_records: not ancestry.gaps(herd.pedigree, offered.id, generations).is_empty(),
      highest: [],
      totals: [],
    }

    ram.highest.reserve_exact(herd.groups.size)
    ram.totals.reserve_exact(herd.groups.size)
    ram
  })

  Tally { numbers, rams }
}

// The plan's limit is checked on these, so no ewe may be missed.
inline fn highest_in(ewes: [Kinships]) -> Kinships {
  claim every ewe in 0..ewes.size {
    every lane in 0..width { ewes[ewe][lane] <= result[lane] }
  }

  var highest: Kinships = [0; width]
  for kinships in ewes {
    for k in 0..width { highest[k] = max(highest[k], kinships[k]) }
  }

  highest
}

simd fn Tally.add_group(edit self, ewes: [Kinships], limit: Percent) {
  simd512.enable()
  highest = highest_in(ewes)
  var totals = [0; width]
  for kinships in ewes {
    for k in 0..width { totals[k] += kinships[k] }
  }

  for lane, edit ram in @rams {
    if highest[lane] > limit.units {
      closest = ewes.find_where(kinships => kinships[lane] == highest[lane])
        else panic("some ewe has the highest kinship")
      @poor.push(PoorPairing {
        group: u32(ram.highest.size),
        ram: u32(@numbers[lane]),
        too_close: u32(ewes.count(kinships => kinships[lane] > limit.units)),
        closest: u32(closest),
      })
    }

    ram.highest.push(highest[lane])
    ram.totals.push(totals[lane])
  }
}

// The season has the herd's rams and groups in the same order as the herd does. Each group's poor
// pairings come with it, in no order.
pub fn season_of(
  herd: Herd,
  limit: Percent,
  generations: Int,
) -> (Season, List<List<PoorPairing>>) {
  if herd.groups.is_empty() {
    fail Mistake { message: "no ewe has a group, so there's nothing to plan" }
  }

  if herd.rams.is_empty() {
    fail Mistake { message: "no ram has max_ewes, so none is on offer" }
  }

  groups = herd.groups.map(group => Group {
    ewe_count: group.ewes.size,
    flock: herd.flocks[group.ewes[0]],
  })

  var run_starts: List<Size> = [0]
  for at, group in groups { run_starts.push(run_starts[at] + group.ewe_count) }

  tallies = kinship.fold_panels(
    herd.pedigree,
    herd.flocks,
    Pairings { rams: herd.rams_on_offer(), ewes: herd.ewes_to_breed(), run_starts },
    numbers => Tally(herd, numbers, generations),
    (edit tally, ewes) => tally.add_group(ewes, limit),
  )

  var rams = List.filled(herd.rams.size, Ram { max_ewes: 0, highest: [], totals: [] })
  var poor = List.filled(groups.size, List<PoorPairing>())
  for tally in take tallies {
    for pairing in tally.poor { poor[pairing.group].push(pairing) }
    for lane, ram in take tally.rams { rams[tally.numbers[lane]] = ram }
  }

  (Season { limit, groups, rams }, poor)
}
