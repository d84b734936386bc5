// Questions about the ancestors of one animal or one pair. These walk up the pedigree, and so only
// touch the animals that they're about.
import graph
import ./pedigree { Id, Pedigree }

// The share that `animal` inherits from itself, which is 1, and from each of its known ancestors.
// An ancestor that's reached by several lines gets the sum. Children come before their parents.
pub fn shares(pedigree: Pedigree, animal: Id) -> Map<Id, F64> {
  lineage = graph.reachable<Id>([animal], id => pedigree.parents[id].known())
    .keys()
    .sorted_by(id => -pedigree.generations[id])

  var inherited = Map.of(lineage, id => (id, if id == animal { 1.0 } else { 0.0 }))
  for id in lineage {
    half = inherited[id] / 2.0
    for parent in pedigree.parents[id].known() { inherited[parent] += half }
  }

  inherited
}
