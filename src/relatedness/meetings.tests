import random
import ../models { random_parents }

type Few = Int where 1 <= it <= 4

test "a batch gives what each pair would by itself, ties and all" (seed: Int, most: Few) {
  var rng = random.new(seed)
  size = rng.between(1, 70)
  pedigree = Pedigree(random_parents(seed, 2 * size, rng.between(1, 12)))
  count = rng.below(80)
  pairs = List.filled_by(count, _ => (Id(2 * rng.below(size)), Id(2 * rng.below(size) + 1)))
  expect_plain_meetings(pedigree, pairs, most)
}

test "a workspace can be used for one batch after another" {
  pairs = List.filled_by(400, at => (Id(40 + at / 20 * 2), Id(41 + at % 20 * 2)))
  expect_plain_meetings(Pedigree(random_parents(1, 80, 6)), pairs, 3)
}

fn expect_plain_meetings(pedigree: Pedigree, pairs: [(Id, Id)], most: Size) {
  expect of_pairs(pedigree, pairs, most) == pairs.map(((ram, ewe)) => {
    all = ancestry.shared_ancestors(pedigree, ram, ewe)
    Meetings { closest: all.first_items(most), count: all.size }
  })
}
