test "a tile gives back its kinships, at the edge of each size" {
  var run = List<Kinships>.filled(2, [0; width]), row = List<u32>()
  run[1][5] = Millionths(each(0, 1, 255, 256, 65_535, 65_536, 1_000_000))
  Matrix { strips: [Strip { rams: [], tiles: [Tile(run)] }], columns: [] }.read_row(1, edit row)
  expect row == run[1]
}
