// Made-up pedigrees and seasons, and the plain calculation that the vector code is compared with.
import random
import ./percent { FourPlaces, Millionths }
import ./relatedness/pedigree { Id, Parents }
import ./whole/seasons { Season, SeasonGroup, SeasonRam }

// Even animals are rams and odd ones are ewes. Each parent is among the `reach` animals of its sex
// before the lamb, so a short reach makes a deep and inbred pedigree.
pub fn random_parents(seed: Int, size: Size, reach: Size) -> List<Parents> {
  var rng = random.new(seed), parents = List<Parents>()
  for id in 0..size {
    sire = id / 2 - 1 - rng.below(reach)
    dam = id / 2 - 1 - rng.below(reach)
    parents.push(Parents {
      sire: if sire < 0 or rng.chance(0.1) { none } else { Id(2 * sire) },
      dam: if dam < 0 or rng.chance(0.1) { none } else { Id(2 * dam + 1) },
    })
  }

  parents
}

// The textbook recursion, for a list that has parents before children. It remembers its answers,
// or it would take exponential time.
pub type PlainKinship { parents: List<Parents>, known: List<F64?> }

pub fn PlainKinship.new(parents: [Parents]) -> PlainKinship {
  PlainKinship { parents, known: List<F64?>.filled(parents.size * parents.size, none) }
}

pub fn PlainKinship.between(edit self, one: Id?, other: Id?) -> F64 {
  (some(a), some(b)) = (one, other) else return 0.0
  (younger, older) = (max(a, b), min(a, b))
  key = younger * @parents.size + older
  if @known[key] is some(kinship) { return kinship }

  Parents { sire, dam } = @parents[younger]
  kinship = if younger == older {
    (1.0 + @between(sire, dam)) / 2.0
  } else {
    (@between(sire, older) + @between(dam, older)) / 2.0
  }

  @known[key] = kinship
  kinship
}

// Whether this animal is known, and so are all of its ancestors for so many generations.
pub fn is_complete(parents: [Parents], animal: Id?, generations: Int) -> Bool {
  id = animal else return false
  generations == 0
    or is_complete(parents, parents[id].sire, generations - 1)
      and is_complete(parents, parents[id].dam, generations - 1)
}

// With few `levels` of kinship, plans often tie. The top fifth of them are over the limit.
pub fn random_season(
  seed: Int,
  group_count: Size,
  ram_count: Size,
  largest: Int,
  levels: Int,
) -> Season {
  var rng = random.new(seed)
  groups = List.filled_by(group_count, _ => SeasonGroup {
    ewe_count: rng.between(1, largest),
    flock: u32(rng.below(2)),
  })

  rams = List.filled_by(ram_count, _ => {
    highest = List.filled_by(group_count, _ => Millionths(rng.below(levels)))
    SeasonRam {
      max_ewes: rng.between(1, largest + largest / 2),
      flock: u32(rng.below(2)),
      has_thin_records: rng.chance(0.3),
      totals: List.filled_by(group_count, group => groups[group].ewe_count * highest[group]),
      highest,
    }
  })

  promised = List<Size?>.filled(group_count, none)
  Season { limit: FourPlaces.units(levels * 4 / 5 - 1), groups, rams, promised }
}
