// Ram 0 suits every ewe, ram 1 the even ones, and ram 2 every third.
fn by_remainders(group: RosterGroup) -> Suits {
  Suits(group, 3, (ewe, ram) => ewe % (ram + 1) == 0)
}

test "a bunch is counted for each ram, however many words it takes" {
  group = RosterGroup { start: 6, end: 6 + each(1, 63, 64, 65, 200) }
  suits = by_remainders(group)
  for owner, bunch in suits.bunches(List<Size>.filled_by(group.end, ewe => ewe % 5)) {
    ewes = group.ewes().filter(ewe => ewe % 5 == owner)
    expect suits.members(bunch).sorted() == ewes and bunch.size == ewes.size

    var counts = [u32(9); 3]
    suits.count_each(bunch, edit counts)
    for ram, count in counts {
      expect count == ewes.count(ewe => ewe % (ram + 1) == 0) and count == suits.count(bunch, ram)
    }
  }
}

test "a ram takes the ewes who have the fewest other rams" {
  suits = by_remainders(RosterGroup { start: 0, end: 9 })
  var from = copy suits.bunches(List<Size>.filled(9, 0))[0], to = suits.empty_bunch()
  suits.transfer(edit from, edit to, 1, 3)
  expect suits.members(to) == [2, 4, 8] and suits.members(from).sorted() == [0, 1, 3, 5, 6, 7]

  to.add_all(from)
  expect to.size == 9 and suits.count(to, 0) == 9
}

test "ewes are dealt to the cheaper of two rams, as far as he has room" {
  suits = by_remainders(RosterGroup { start: 0, end: 7 })
  bunches = suits.bunches([1, 0, 1, 0, 1, 0, 0])
  var first = copy bunches[0], second = copy bunches[1]
  (room, expected) = each<(Int, List<Size>)>((0, [2, 4, 6]), (1, [4, 6]), (9, [4, 6]))
  suits.redeal(edit first, edit second, (0, 1), (room, 9), ewe => ewe - 3)
  expect suits.members(second).sorted() == expected and second.size == expected.size
  expect suits.members(first).size == first.size == 7 - second.size
}
