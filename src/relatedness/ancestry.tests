import random
import ../models { PlainKinship, is_complete, random_parents }
import ./meetings
import ./pedigree { Parents }

// 2 is a daughter of 0 and 1, and 3 is her lamb by her own sire. 4 is no relation.
fn inbred() -> Pedigree {
  Pedigree([
    Parents {},
    Parents {},
    Parents { sire: 0, dam: 1 },
    Parents { sire: 0, dam: 2 },
    Parents {},
  ])
}

test "an ancestor's share is the sum over every line that leads to it" {
  expect shares(inbred(), 3) == Map.of_pairs([(3, 1.0), (2, 0.5), (0, 0.75), (1, 0.25)])
  expect shares(inbred(), 4) == Map.of_pairs([(4, 1.0)])
}

// What each animal inherits from one ancestor, for a list that has parents before children.
fn plain_shares_from(ancestor: Id, parents: [Parents]) -> List<F64> {
  var found = List<F64>()
  for id, own in parents {
    found.push(if id == ancestor { 1.0 } else { own.known().sum(parent => found[parent]) / 2.0 })
  }

  found
}

fn expect_share(share: F64, plain: F64) {
  expect 0.0 <= share <= 1.0 and (share - plain).abs() <= 1e-12 * plain
}

test "shares are right and at most the whole, however often a line goes back to one ram" (
  seed: Int,
) {
  var rng = random.new(seed)
  size = 2 * rng.between(10, 200)
  var parents = List.filled(size, Parents {})
  for id in 2..size {
    sire = Id(id / 2 * 2 - 2)
    parents[id] = Parents { sire: if rng.chance(0.6) { 0 } else { sire }, dam: sire + 1 }
  }

  (pedigree, ram, ewe) = (Pedigree(parents), Id(size - 2), Id(size - 1))
  for id, share in shares(pedigree, ewe) {
    if id % 25 == 0 { expect_share(share, plain_shares_from(id, parents)[ewe]) }
  }

  for ancestor in meetings.of_pairs(pedigree, [(ram, ewe)], 3)[0].closest {
    plain = plain_shares_from(ancestor.id, parents)
    expect_share(ancestor.ram_share, plain[ram])
    expect_share(ancestor.ewe_share, plain[ewe])
  }
}

test "half-siblings are explained by their sire, and not by his parents too" {
  pedigree = Pedigree([
    Parents {},
    Parents {},
    Parents { sire: 0, dam: 1 },
    Parents { sire: 2 },
    Parents { sire: 2 },
  ])
  expect shared_ancestors(pedigree, 3, 4)
    == [SharedAncestor { id: 2, ram_share: 0.5, ewe_share: 0.5 }]
}

test "a dam is her son's shared ancestor, and so is a sire whom they both have" {
  expect shared_ancestors(inbred(), 3, 2) == [
    SharedAncestor { id: 2, ram_share: 0.5, ewe_share: 1.0 },
    SharedAncestor { id: 0, ram_share: 0.75, ewe_share: 0.5 },
  ]
}

test "just the pairs that are kin have a shared ancestor to show" (seed: Int) {
  parents = random_parents(seed, 24, 6)
  pedigree = Pedigree(parents)
  var plain = PlainKinship(parents)
  for ram in 0..24 by 2 {
    for ewe in 1..24 by 2 {
      expect shared_ancestors(pedigree, Id(ram), Id(ewe)).is_empty()
        == (plain.between(Id(ram), Id(ewe)) == 0.0)
    }
  }
}

test "gaps are found as far back as we ask" {
  expect gaps(inbred(), 5, 3, 1).is_empty()
  expect gaps(inbred(), 5, 3, 2) == [0]
  expect gaps(inbred(), 5, 3, each(3, 1 << 50)) == [0, 1]
  expect gaps(inbred(), 5, 4, 1) == [4]
}

test "an animal has no gaps just when every recent ancestor is known" (seed: Int) {
  parents = random_parents(seed, 30, 3)
  pedigree = Pedigree(parents)
  for id in 0..30 {
    for generations in 1..5 {
      expect gaps(pedigree, 30, Id(id), generations).is_empty()
        == is_complete(parents, Id(id), generations)
    }
  }
}

fn plain_gaps(pedigree: Pedigree, row_count: Size, animal: Id, generations: Int) -> List<Id> {
  var found = List<Id>(), seen = Set<Id>(), level: List<Id> = [animal]
  for depth in 0..=generations {
    if level.is_empty() { break }

    var above = List<Id>()
    for id in level {
      parents = pedigree.parents[id].known()
      if id >= row_count or depth < generations and parents.size < 2 { found.push(id) }
      for parent in parents {
        if seen.add(parent) { above.push(parent) }
      }
    }

    level = above
  }

  found
}

// Numbers the animals from the youngest, and leaves those who have no row without parents.
fn with_oldest_last(parents: [Parents], row_count: Size) -> Pedigree {
  last = parents.size - 1
  Pedigree(List.filled_by(parents.size, id => {
    own = if id < row_count { parents[last - id] } else { Parents {} }
    Parents { sire: own.sire.map(sire => Id(last - sire)), dam: own.dam.map(dam => Id(last - dam)) }
  }))
}

test "each gap is listed once, nearest first, however many ancestors there are" (seed: Int) {
  for row_count in [120, 60, 20, 0] {
    pedigree = with_oldest_last(random_parents(seed, 120, 10), row_count)
    for generations in 1..12 {
      expect gaps(pedigree, row_count, 0, generations)
        == plain_gaps(pedigree, row_count, 0, generations)
    }
  }
}
