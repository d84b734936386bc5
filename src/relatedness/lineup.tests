test "parents come before their children, and bystanders get no row" {
  // The ram 0 and the ewe 1 have the sire 3. Her dam is 2, and 4 is another of his lambs.
  pedigree = Pedigree([
    Parents { sire: 3 },
    Parents { sire: 3, dam: 2 },
    Parents {},
    Parents {},
    Parents { sire: 3 },
  ])
  expect Lineup(pedigree, [0, 1]) == Lineup {
    parents: [(0, 0), (0, 0), (0, 0), (2, 0), (2, 1)],
    ids: [5, 2, 3, 0, 1],
    generation_starts: [1, 3, 5],
    animals: [3, 4],
  }
}
