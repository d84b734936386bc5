// Who descends from whom. An animal is a number here, and its name is kept elsewhere.

// The last u32 is left over, so that an optional id takes no more room.
pub type Id = u32 where it < 0xffff_ffff

// A parent is none if nobody remembers it.
pub data Parents { sire: Id? = none, dam: Id? = none }

pub fn Parents.known(self) -> List<Id> { [@sire, @dam].filter_map(parent => parent) }

// Each animal in `line` is a child of the next, and the last is the first again.
pub data OwnAncestor { line: List<Id> }

pub type Pedigree {
  pub readonly parents: List<Parents>,
  pub readonly generations: List<u32>,  // The length of each animal's longest known line.
}
  claim is_layered(@parents, @generations)

spec fn is_parent(parents: [Parents], child: Int, parent: Int) -> Bool {
  0 <= child < parents.size
    and (parents[child].sire is some(sire) and sire == parent
      or parents[child].dam is some(dam) and dam == parent)
}

spec fn is_earlier(parent: Id?, generation: u32, generations: [u32]) -> Bool {
  if parent is some(id) { id < generations.size and generations[id] < generation } else { true }
}

// Every animal is of a later generation than its parents.
spec fn is_layered(parents: [Parents], generations: [u32]) -> Bool {
  generations.size == parents.size and every id in 0..parents.size {
    is_earlier(parents[id].sire, generations[id], generations)
      and is_earlier(parents[id].dam, generations[id], generations)
  }
}

type Visit = waiting | on_line | done

spec fn is_done(parent: Id?, visits: [Visit]) -> Bool {
  if parent is some(id) { id < visits.size and visits[id] is :done } else { true }
}

// Every animal that's done has parents who are done, and who are of an earlier generation.
spec fn is_layered_so_far(parents: [Parents], generations: [u32], visits: [Visit]) -> Bool {
  generations.size == parents.size and visits.size == parents.size and every id in 0..parents.size {
    if visits[id] is :done {
      is_done(parents[id].sire, visits)
        and is_done(parents[id].dam, visits)
        and is_earlier(parents[id].sire, generations[id], generations)
        and is_earlier(parents[id].dam, generations[id], generations)
    }
  }
}

fn unfinished(parent: Id?, visits: [Visit]) -> Id? {
  id = try parent
  if visits[id] is :done { none } else { id }
}

fn generation_after(parent: Id?, generations: [u32]) -> u32 {
  if parent is some(id) { generations[id] + 1 } else { 0 }
}

// Every animal has an id, and every parent is one of them.
fn is_closed(parents: [Parents]) -> Bool {
  parents.size <= 0xffff_ffff
    and parents.all(own => (own.sire else 0) < parents.size and (own.dam else 0) < parents.size)
}

// Fails if an animal is its own ancestor. The walk keeps its own stack, so any depth will do.
pub fn Pedigree.new(take parents: List<Parents>) -> Pedigree {
  require is_closed(parents)
  claim if succeeds { result.parents == old parents }

  // It only fails with a loop that's really there, so a sound pedigree is always accepted.
  claim if fails OwnAncestor(found) { is_loop(old parents, found.line) }
  claim never panics
  claim terminates

  var generations = List<u32>.filled(parents.size, 0)
  var visits = List.filled(parents.size, Visit.waiting)
  for start in 0..parents.size {
    invariant is_layered_so_far(parents, generations, visits)
    invariant every id in 0..start { visits[id] is :done }
    invariant every id in 0..parents.size { visits[id] is not :on_line }
    invariant every id in 0..parents.size {
      if visits[id] is :done { generations[id] < visits.count(it => it is :done) }
    }

    if visits[start] is :done { continue }

    // Most animals are listed after their parents, and need no walk.
    own = parents[start]
    if unfinished(own.sire, visits) is none and unfinished(own.dam, visits) is none {
      generations[start] =
        max(generation_after(own.sire, generations), generation_after(own.dam, generations))
      visits[start] = :done
      continue
    }

    var line: List<Id> = [Id(start)]
    while visits[start] is not :done {
      invariant is_layered_so_far(parents, generations, visits)
      invariant every id in 0..start { visits[id] is :done }
      invariant every id in 0..parents.size {
        if visits[id] is :done { generations[id] < visits.count(it => it is :done) }
      }

      invariant is_line(parents, line)
      invariant if line.is_empty() { visits[start] is :done } else { line[0] == start }
      invariant every at in 0..line.size {
        line[at] < parents.size and visits[line[at]] is not :done
      }

      invariant every at in 0..line.size - 1 { visits[line[at]] is :on_line }
      invariant every id in 0..parents.size {
        if visits[id] is :on_line { line.has(Id(id)) }
      }

      invariant every at in 0..line.size {
        every before in 0..at { line[before] != line[at] }
      }

      invariant line.size <= parents.size
      decreases (visits.count(it => it is not :done), parents.size - line.size)

      child = line.last() else panic("`start` stays on the line until it's done")
      visits[child] = :on_line
      Parents { sire, dam } = parents[child]
      if (unfinished(sire, visits) else unfinished(dam, visits)) is some(parent) {
        line.push(parent)
        if visits[parent] is :on_line { fail loop_at_end(line) }
        proof pigeonhole_in_range(line, id => id, 0, parents.size)
      } else {
        generations[child] =
          max(generation_after(sire, generations), generation_after(dam, generations))
        visits[child] = :done
        _ = line.pop()
      }
    }
  }

  Pedigree { parents, generations }
}

fn loop_at_end(line: [Id]) -> OwnAncestor {
  first = line.find(line[line.size - 1]) else panic("the last animal is on the line")
  OwnAncestor { line: line[first..] }
}

pub fn Pedigree.size(self) -> Size { @parents.size }

// Each animal in `line` is a child of the next.
spec fn is_line(parents: [Parents], line: [Id]) -> Bool {
  every at in 1..line.size { is_parent(parents, line[at - 1], line[at]) }
}

// The line leads from an animal, through its ancestors, back to itself.
pub spec fn is_loop(parents: [Parents], line: [Id]) -> Bool {
  line.size >= 2 and is_line(parents, line) and line[line.size - 1] == line[0]
}

// However long a line of ancestors is, it never comes back to the animal that it started from.
pub proof fn nobody_is_their_own_ancestor(pedigree: Pedigree, line: [Id]) {
  require line.size >= 2, is_line(pedigree.parents, line)
  claim line[line.size - 1] != line[0]

  // Each step leads to an earlier generation, so the last can't be the first.
  lines_lead_back(pedigree, line, line.size - 1)
}

proof fn lines_lead_back(pedigree: Pedigree, line: [Id], steps: Int) {
  require 1 <= steps < line.size, is_line(pedigree.parents, line)
  claim line[0] < pedigree.parents.size and line[steps] < pedigree.parents.size
  claim pedigree.generations[line[steps]] < pedigree.generations[line[0]]

  if steps > 1 { lines_lead_back(pedigree, line, steps - 1) }
}
