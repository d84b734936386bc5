import random
import ../models { PlainKinship, random_parents }
import ./pedigree { Parents }

fn kinship(parents: [Parents], ram: Id, ewe: Id) -> Percent {
  between(Pedigree(parents), List.filled(parents.size, u32(0)), ram, ewe)
}

test "the textbook's relationships" {
  family = [
    Parents {},
    Parents {},
    Parents { sire: 0, dam: 1 },
    Parents { sire: 0, dam: 1 },
    Parents { sire: 0 },
    Parents { sire: 2 },
    Parents { dam: 3 },
    Parents { sire: 2, dam: 3 },
    Parents { sire: 7 },
  ]

  expect kinship(family, 0, 1) == 0      // strangers
  expect kinship(family, 0, 3) == 25     // sire and daughter
  expect kinship(family, 2, 3) == 25     // brother and sister
  expect kinship(family, 4, 3) == 12.5   // half-brother and half-sister
  expect kinship(family, 2, 6) == 12.5   // uncle and niece
  expect kinship(family, 5, 6) == 6.25   // first cousins
  expect kinship(family, 7, 8) == 31.25  // an inbred sire and his daughter
}

// The product gets the animals in a shuffled order, as it may from the notes.
fn expect_plain_answers(parents: [Parents], rams: [Id], ewes: [Id]) {
  var rng = random.new(1), places = List<Id>.filled_by(parents.size, id => Id(id))
  rng.shuffle(edit places)
  var shuffled = List.filled(parents.size, Parents {})
  for id, Parents { sire, dam } in parents {
    shuffled[places[id]] = Parents {
      sire: sire.map(it => places[it]),
      dam: dam.map(it => places[it]),
    }
  }

  var run_starts: List<Size> = [0]
  for end in 1..=ewes.size {
    if end == ewes.size or rng.chance(0.2) { run_starts.push(end) }
  }

  pairings = Pairings {
    rams: rams.map(id => places[id]),
    ewes: ewes.map(id => places[id]),
    run_starts,
  }

  flocks = List.filled_by(parents.size, _ => u32(rng.below(3)))
  var panels = List.filled(panel.at_once, Panel()), plain = PlainKinship(parents)
  product = Product(Pedigree(shuffled), flocks, pairings, edit panels)
  var space = Workspace { shares: panels[0] }, pair_count = 0
  for some_rams in List<Size>.filled_by(rams.size, at => at).chunks(width) {
    product.each_run(some_rams, edit space, (run, ready) => {
      for lane, r in some_rams {
        for at, kinships in ready.block.kinships {
          e = run_starts[run] + at
          expected = plain.between(rams[r], ewes[e])
          is_shallow = product.generations[r] + product.generations[rams.size + e] <= 52.0
          expect (ready.places[product.sweep.ewe_places[e]][lane] - expected).abs()
            <= if is_shallow { 0.0 } else { 1e-12 * expected }

          shown = F64(percent.of_millionths(kinships[lane]))
          expect 100.0 * expected <= shown < 100.0 * expected + 0.000101
          pair_count += 1
        }
      }
    })
  }

  expect pair_count == rams.size * ewes.size
}

// The youngest `count` animals whose number is even (0) or odd (1).
fn youngest(size: Size, parity: Int, count: Size) -> List<Id> {
  copy List<Id>.filled_by(size, id => Id(id)).filter(id => id % 2 == parity).last_items(count)
}

type Reach = Int where 1 <= it <= 30

test "random pedigrees match the plain recursion" (
  seed: Int,
  size: u8,
  reach: Reach,
  rams: u8,
  ewes: u8,
) {
  expect_plain_answers(
    random_parents(seed, size, reach),
    youngest(size, 0, rams % 20),
    youngest(size, 1, ewes % 20),
  )
}

test "pedigrees of many panels and runs match it, shallow or deep" {
  expect_plain_answers(
    random_parents(7, 700, each(2, 8, 40)),
    youngest(700, 0, 43),
    youngest(700, 1, 203),
  )
}

test "300 generations of brother with sister match it, and stay within 100%" {
  parents = List.filled_by(600, id => if id < 2 {
    Parents {}
  } else {
    Parents { sire: Id(id / 2 * 2 - 2), dam: Id(id / 2 * 2 - 1) }
  })

  expect_plain_answers(parents, [598, 100, 0], [599, 101, 1])
}

test "a kinship too slightly over 6.25% for a float to show still counts as over" {
  // The last two are first cousins, whose grandsire 71 is also descended from their granddam 0.
  line = [Parents {}, Parents { dam: 0 }] + List.filled_by(70, id => Parents { sire: Id(id + 1) })
  parents = line + [
    Parents { sire: 71, dam: 0 },
    Parents { sire: 71, dam: 0 },
    Parents { sire: 72 },
    Parents { dam: 73 },
  ]
  expect kinship(parents, 74, 75) == 6.2501
}

test "an ancestor too remote for a float still counts against a limit of 0" {
  parents = [Parents {}] + List.filled_by(1200, id => Parents { sire: Id(id) })
  expect kinship(parents, 0, each(999, 1200)) == 0.0001
}
