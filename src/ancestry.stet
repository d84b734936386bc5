// Questions about the ancestors of one animal or one pair. These walk up the pedigree, and so only
// touch the animals that they're about.
import graph
import ./pedigree { Id, Parents, Pedigree }

// The share that `animal` inherits from itself, which is 1, and from each of its known ancestors.
// An ancestor that's reached by several lines gets the sum. Children come before their parents.
pub fn shares(pedigree: Pedigree, animal: Id) -> Map<Id, F64> {
  lineage = graph.reachable<Id>([animal], id => pedigree.parents[id].known())
    .keys()
    .sorted_by(id => -Int(pedigree.generations[id]))

  var inherited = Map.of(lineage, id => (id, if id == animal { 1.0 } else { 0.0 }))
  for id in lineage {
    half = inherited[id] / 2.0
    for parent in pedigree.parents[id].known() { inherited[parent] += half }
  }

  inherited
}

pub data SharedAncestor { id: Id, ram_share: F64, ewe_share: F64 }

pub fn SharedAncestor.product(self) -> F64 { @ram_share * @ewe_share }

// The ancestors at which a line from the ram meets a line from the ewe, with the largest product of
// shares first. One of the pair may be the other's ancestor. This leaves out an ancestor who only
// reaches the pair through one child, since that child is shared too, and tells the same story.
pub fn shared_ancestors(pedigree: Pedigree, ram: Id, ewe: Id) -> List<SharedAncestor> {
  ram_shares = shares(pedigree, ram)
  ewe_shares = shares(pedigree, ewe)

  var child_counts = Map<Id, Int>()
  for id in ram_shares.keys() + ewe_shares.keys().filter(id => not ram_shares.has(id)) {
    for parent in pedigree.parents[id].known() { child_counts.increment(parent) }
  }

  var shared = List<SharedAncestor>()
  for id, ram_share in ram_shares {
    ewe_share = ewe_shares.get(id) else continue
    if id == ram or id == ewe or child_counts[id] > 1 {
      shared.push(SharedAncestor { id, ram_share, ewe_share })
    }
  }

  shared.sorted_by(ancestor => -ancestor.product())
}

// The animals whose unknown sire or dam leaves a hole in the last `generations` of this pedigree,
// nearest first. With 2, there are none if both parents and all four grandparents are known.
pub fn gaps(pedigree: Pedigree, animal: Id, generations: Int) -> List<Id> {
  var found = List<Id>(), queue = List<Id>(), seen = Set<Id>(), next: Size = 0
  queue.reserve(short_queue)
  queue.push(animal)
  for levels_left in reverse 0..generations {
    if next == queue.size { break }

    for _ in next..queue.size {
      Parents { sire, dam } = pedigree.parents[queue[next]]
      if sire is none or dam is none { found.push(queue[next]) }
      next += 1
      if levels_left == 0 { continue }

      if sire is some(id) { enqueue_once(id, edit queue, edit seen) }
      if dam is some(id) { enqueue_once(id, edit queue, edit seen) }
    }
  }

  found
}

// It's quicker to look through this many than to keep them in a set.
const short_queue = 16

inline fn enqueue_once(id: Id, edit queue: List<Id>, edit later: Set<Id>) {
  if not queue.first_items(short_queue).has(id) and (queue.size < short_queue or later.add(id)) {
    queue.push(id)
  }
}
