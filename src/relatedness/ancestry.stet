// Questions about the ancestors of one animal or one pair. These walk up the pedigree, and so only
// touch the animals that they're about.
import graph
import ./pedigree { Id, Parents, Pedigree }

// These animals and all of their ancestors, however far back.
pub fn with_ancestors(pedigree: Pedigree, animals: [Id]) -> Set<Id> {
  claim every animal in animals { result.has(animal) }
  claim every id in result {
    (if pedigree.parents.get(id)?.sire is some(sire) { result.has(sire) })
      and (if pedigree.parents.get(id)?.dam is some(dam) { result.has(dam) })
  }

  graph.reachable<Id>(animals, id => pedigree.parents[id].known())
}

// The share that `animal` inherits from itself, which is 1, and from each of its known ancestors.
// An ancestor that's reached by several lines gets the sum. Children come before their parents.
pub fn shares(pedigree: Pedigree, animal: Id) -> Map<Id, F64> {
  claim every _, share in result { 0.0 <= share <= 1.0 }

  lineage =
    with_ancestors(pedigree, [animal]).keys().sorted_by(id => -Int(pedigree.generations[id]))

  var inherited = Map.of(lineage, id => (id, if id == animal { 1.0 } else { 0.0 }))
  for id in lineage {
    half = inherited[id] / 2.0
    for parent in pedigree.parents[id].known() {
      // No true share is over 1, but rounding can take a sum of many lines past it.
      sum = inherited[parent] + half
      inherited[parent] = if sum > 1.0 { 1.0 } else { sum }
    }
  }

  inherited
}

pub data SharedAncestor { id: Id, ram_share: F64, ewe_share: F64 }

pub fn SharedAncestor.product(self) -> F64 { @ram_share * @ewe_share }

// The ancestors at which a line from the ram meets a line from the ewe, with the largest product of
// shares first. One of the pair may be the other's ancestor. This leaves out an ancestor who only
// reaches the pair through one child, since that child is shared too, and tells the same story.
pub fn shared_ancestors(pedigree: Pedigree, ram: Id, ewe: Id) -> List<SharedAncestor> {
  ram_shares = shares(pedigree, ram)
  ewe_shares = shares(pedigree, ewe)

  var child_counts = Map<Id, Int>()
  for id in ram_shares.keys() + ewe_shares.keys().filter(id => not ram_shares.has(id)) {
    for parent in pedigree.parents[id].known() { child_counts.increment(parent) }
  }

  var shared = List<SharedAncestor>()
  for id, ram_share in ram_shares {
    ewe_share = ewe_shares.get(id) else continue
    if id == ram or id == ewe or child_counts[id] > 1 {
      shared.push(SharedAncestor { id, ram_share, ewe_share })
    }
  }

  shared.sorted_by(ancestor => -ancestor.product())
}

// This animal has a row, and so do both of its parents, and theirs, and so on for so many
// generations. The first `row_count` animals are those that have one.
pub spec fn has_full_records(
  parents: [Parents],
  row_count: Int,
  animal: Int,
  generations: Int,
) -> Bool {
  decreases max(generations, 0)

  if animal >= row_count { return false }
  if generations <= 0 { return true }
  own = parents.get(animal) else return false
  own.sire is some(sire)
    and own.dam is some(dam)
    and has_full_records(parents, row_count, sire, generations - 1)
    and has_full_records(parents, row_count, dam, generations - 1)
}

// The animals that have a row are numbered first.
pub inline fn has_row(row_count: Size, animal: Id) -> Bool { animal < row_count }

// The animals who leave a hole in the last `generations` of this pedigree, since they lack a row, a
// sire or a dam. The nearest are first. With 2, there are none if both parents and all four
// grandparents have rows.
pub fn gaps(pedigree: Pedigree, row_count: Size, animal: Id, generations: Int) -> List<Id> {
  require generations >= 1
  claim result.is_empty() == has_full_records(pedigree.parents, row_count, animal, generations)

  var found = List<Id>(), queue = List<Id>(), seen = Set<Id>(), next: Size = 0
  queue.reserve(short_queue)
  queue.push(animal)

  // How many generations have to be known behind each animal of the queue.
  spec var wanted: List<Int> = [generations]
  spec is_full = has_full_records(pedigree.parents, row_count, animal, generations)
  for levels_left in reverse 0..generations {
    invariant queue[0] == animal and wanted[0] == generations
    invariant levels_left > 0 or every at in next..queue.size { queue[at] >= row_count }
    invariant if found.is_empty() {
      are_followed(pedigree.parents, row_count, queue, wanted, next)
    }

    if next == queue.size { break }

    level_end = queue.size
    while next < level_end {
      invariant next <= level_end <= queue.size and wanted.size == queue.size
      invariant levels_left > 0 or every at in level_end..queue.size { queue[at] >= row_count }

      // So an animal that's met again needs no more than it did the first time.
      invariant every at in 0..queue.size { wanted[at] >= levels_left }
      invariant every at in next..queue.size { wanted[at] == levels_left + Int(at < level_end) }
      invariant if is_full {
        found.is_empty() and are_full(pedigree.parents, row_count, queue, wanted)
      }

      invariant if found.is_empty() {
        are_followed(pedigree.parents, row_count, queue, wanted, next)
      }

      Parents { sire, dam } = pedigree.parents[queue[next]]
      if not has_row(row_count, queue[next]) or sire is none or dam is none {
        found.push(queue[next])
      }

      next += 1

      // The oldest generation only needs rows, so just those who lack one are queued.
      if sire is some(id) and (levels_left > 0 or not has_row(row_count, id)) {
        enqueue_once(id, edit queue, edit seen)
      }

      spec wanted = if wanted.size < queue.size { wanted + [levels_left] } else { wanted }
      if dam is some(id) and (levels_left > 0 or not has_row(row_count, id)) {
        enqueue_once(id, edit queue, edit seen)
      }

      spec wanted = if wanted.size < queue.size { wanted + [levels_left] } else { wanted }
    }
  }

  found.extend(queue[next..])
  proof if found.is_empty() {
    followed_are_full(pedigree.parents, row_count, queue, wanted, generations)
  }

  found
}

// It's quicker to look through this many than to keep them in a set.
const short_queue = 16

inline fn enqueue_once(id: Id, edit queue: List<Id>, edit later: Set<Id>) {
  proved require every other in later { queue.has(other) }
  claim every other in later { queue.has(other) }
  claim queue.has(id) and (queue == old queue or queue == old queue + [id])

  if not queue.first_items(short_queue).has(id) and (queue.size < short_queue or later.add(id)) {
    queue.push(id)
  }
}

spec fn are_full(parents: [Parents], row_count: Int, queue: [Id], wanted: [Int]) -> Bool {
  wanted.size == queue.size
    and every at in 0..queue.size { has_full_records(parents, row_count, queue[at], wanted[at]) }
}

// The animal is in the queue, unless a row is all that's wanted of it, and it has one.
spec fn is_covered(row_count: Int, queue: [Id], wanted: [Int], id: Id, generations: Int) -> Bool {
  generations <= 0 and id < row_count
    or wanted.size == queue.size
      and any at in 0..queue.size { queue[at] == id and wanted[at] >= generations }
}

// Each of the first `count` has a row and both parents, who are covered.
spec fn are_followed(
  parents: [Parents],
  row_count: Int,
  queue: [Id],
  wanted: [Int],
  count: Int,
) -> Bool {
  count <= queue.size and wanted.size == queue.size and every at in 0..count {
    queue[at] < row_count
      and parents.get(queue[at]) is some(own)
      and own.sire is some(sire)
      and own.dam is some(dam)
      and is_covered(row_count, queue, wanted, sire, wanted[at] - 1)
      and is_covered(row_count, queue, wanted, dam, wanted[at] - 1)
  }
}

proof fn followed_are_full(
  parents: [Parents],
  row_count: Int,
  queue: [Id],
  wanted: [Int],
  generations: Int,
) {
  require are_followed(parents, row_count, queue, wanted, queue.size)
  decreases max(generations, 0)
  claim every at in 0..queue.size {
    if generations <= wanted[at] { has_full_records(parents, row_count, queue[at], generations) }
  }

  if generations > 0 {
    followed_are_full(parents, row_count, queue, wanted, generations - 1)
  }
}
