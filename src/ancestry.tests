import ./pedigree { Parents }

// 2 is a daughter of 0 and 1, and 3 is her lamb by her own sire. 4 is no relation.
fn inbred() -> Pedigree {
  Pedigree([
    Parents {},
    Parents {},
    Parents { sire: 0, dam: 1 },
    Parents { sire: 0, dam: 2 },
    Parents {},
  ])
}

test "an ancestor's share is the sum over every line that leads to it" {
  expect shares(inbred(), 3) == Map.of_pairs([(3, 1.0), (2, 0.5), (0, 0.75), (1, 0.25)])
  expect shares(inbred(), 4) == Map.of_pairs([(4, 1.0)])
}
