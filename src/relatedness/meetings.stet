// Finds the closest shared ancestors of many pairs. Neighboring pairs have much the same ancestors,
// so one walk up the pedigree serves a batch of them, with a pair in each lane.
import masks
import parallel
import cpu/simd512
import ./ancestry { SharedAncestor }
import ./lineup { Lineup, Row, Walk }
import ./panel
import ./pedigree { Id, Pedigree }
import ./places { Places }
import ./workers

// The first few of a pair's `ancestry.shared_ancestors`, and how many there are in all.
pub data Meetings { closest: List<SharedAncestor>, count: Size }

const width = 32

// Up to here an F64 holds a share exactly, so it doesn't matter in what order it's added up.
const max_exact_generations = 52

// What each pair's ram inherits from one ancestor, and then what each pair's ewe does.
type Inheritance = [F64; 2 * width]
const nothing: Inheritance = [0.0; 2 * width]

// A bit for each pair that reaches an ancestor by one of its children, and by several.
type Reach { once: u32 = 0, twice: u32 = 0 }

type Workspace {
  walk: Walk,
  places: Places,
  shares: List<Inheritance> = [],
  reaches: List<Reach> = [],
}

// Keeps the ancestors with the `most` largest products so far and any that tie, largest first.
// Returns the product that the next one will need.
fn keep_closest(edit found: List<SharedAncestor>, ancestor: SharedAncestor, most: Size) -> F64 {
  found.insert(found.partition_point(other => other.product() >= ancestor.product()), ancestor)
  least = (found.get(most - 1) else return 0.0).product()
  found.truncate(found.partition_point(other => other.product() >= least))
  least
}

inline fn Workspace.keep(edit self, row: Row) -> u32 {
  place = @places.keep(row)
  if place >= @shares.size {
    @shares.grow_to(place + 1, nothing)
    @reaches.grow_to(place + 1, Reach {})
  }

  place
}

inline fn Workspace.pass_to(edit self, place: u32, child: Inheritance, pairs: u32) {
  edit reach = @reaches[place]
  reach = Reach { once: reach.once | pairs, twice: reach.twice | (reach.once & pairs) }
  edit shares = @shares[place]
  for k in 0..2 * width { shares[k] = child[k].mul_add(0.5, shares[k]) }
}

// `animals` has each pair's ram and then its ewe. Ties are left in, and in no order.
simd fn Workspace.climb(edit self, lineup: Lineup, animals: [Row], most: Size) -> List<Meetings> {
  simd512.enable()
  for at, row in animals {
    place = @keep(row)
    @shares[place][at % 2 * width + at / 2] = 1.0
    @reaches[place].once |= u32(1) << (at / 2)
    @reaches[place].twice |= u32(1) << (at / 2)  // One of a pair may be the other's ancestor.
  }

  var found = List.filled(width, List<SharedAncestor>())
  var bars = [0.0; width]
  var counts = [u32(0); width]
  for row in @walk.ancestors(lineup, animals) {
    place = @places.release(row)
    reach = replace(edit @reaches[place], Reach {})
    if reach.twice != 0 {
      shares = copy @shares[place]
      var products = [0.0; width]
      for k in 0..width { products[k] = shares[k] * shares[width + k] }

      meeting = reach.twice & masks.bitmask_x32(k => products[k] > 0.0)
      for k in 0..width { counts[k] += (meeting >> k) & 1 }

      var close = u64(meeting & masks.bitmask_x32(k => products[k] >= bars[k]))
      while close != 0 {
        k = masks.first_set_bit(close)
        close = masks.clear_first_set_bit(close)
        ancestor = SharedAncestor {
          id: lineup.ids[row],
          ram_share: @shares[place][k],
          ewe_share: @shares[place][width + k],
        }

        bars[k] = keep_closest(edit found[k], ancestor, most)
      }
    }

    (sire, dam) = lineup.parents[row]
    dam_place = @keep(dam)
    sire_place = @keep(sire)
    shares = replace(edit @shares[place], nothing)  // A parent may have just been given this place.
    @pass_to(dam_place, shares, reach.once)
    @pass_to(sire_place, shares, reach.once)
  }

  List.filled_by(animals.size / 2, k => Meetings { closest: found[k], count: counts[k] })
}

// Puts some of a ram's ancestors in the order in which a breadth-first search from him meets them.
fn nearest_first(pedigree: Pedigree, ram: Id, ancestors: [SharedAncestor]) -> List<SharedAncestor> {
  wanted = Map.of(ancestors, ancestor => (ancestor.id, ancestor))
  var ordered = List<SharedAncestor>(), queue: List<Id> = [ram], seen = Set<Id>(), next: Size = 0
  while ordered.size < ancestors.size {
    id = queue[next]
    next += 1
    if wanted.get(id) is some(ancestor) { ordered.push(ancestor) }
    for parent in [pedigree.parents[id].sire, pedigree.parents[id].dam] {
      if parent is some(known) and seen.add(known) { queue.push(known) }
    }
  }

  ordered
}

// Ties go to the later generation, and then to the one who is nearer to the ram.
fn Meetings.break_ties(edit self, pedigree: Pedigree, ram: Id, most: Size) {
  if @closest.chunks_by(it => it.product()).size < @closest.size {
    @closest = nearest_first(pedigree, ram, @closest)
    @closest.sort_by(it => (-it.product(), -Int(pedigree.generations[it.id])))
  }

  @closest.truncate(most)
}

// Each pair is a ram and an ewe. If `most` is none, all of their shared ancestors are listed.
pub fn of_pairs(pedigree: Pedigree, pairs: [(Id, Id)], most: Size?) -> List<Meetings> {
  animals = List.filled_by(2 * pairs.size, at => if at % 2 == 0 {
    pairs[at / 2].0
  } else {
    pairs[at / 2].1
  })

  if most is some(few) and animals.all(id => pedigree.generations[id] <= max_exact_generations) {
    return in_batches(pedigree, animals, few)
  }

  parallel.map(pairs, ((ram, ewe)) => {
    all = ancestry.shared_ancestors(pedigree, ram, ewe)
    Meetings { closest: all.first_items(most else all.size), count: all.size }
  })
}

fn in_batches(pedigree: Pedigree, animals: [Id], most: Size) -> List<Meetings> {
  require most > 0

  rows = Lineup(pedigree, animals)
  var spaces =
    List.filled_by(panel.at_once, _ => Workspace { walk: Walk(), places: Places(rows.size()) })
  workers
    .share_out(edit spaces, animals.size.ceil_div(2 * width), (batch, edit space) => {
      var found = space.climb(rows, rows.animals.chunk_up_to(batch, 2 * width), most)
      for at, edit pair in found {
        pair.break_ties(pedigree, animals[2 * (batch * width + at)], most)
      }

      found
    })
    .flatten()
}
