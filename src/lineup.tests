import ./pedigree { Parents }

test "only shared ancestors get a column, and bystanders get no row" {
  // The ram 0 and the ewe 1 have the sire 3. Her dam is 2, and 4 is another of his lambs.
  pedigree = Pedigree([
    Parents { sire: 3 },
    Parents { sire: 3, dam: 2 },
    Parents {},
    Parents {},
    Parents { sire: 3 },
  ])
  expect Lineup(pedigree, [0], [1])
    == Lineup { parents: [(4, 4), (4, 4), (0, 4), (0, 1)], column_count: 1, rams: [2], ewes: [3] }
}
