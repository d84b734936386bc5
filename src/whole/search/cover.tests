fn may_cover(budget: Int, max_tries: Int) -> Bool {
  var options: List<Option> = [
    Option { items: 0b011, cost: 0 },
    Option { items: 0b110, cost: 1 },
    Option { items: 0b001, cost: 3 },
  ]
  may_exist(edit options, 0b111, budget, max_tries)
}

test "a cover can't use an item twice, and has to cost less than the budget" {
  expect may_cover(5, 100) and not may_cover(4, 100)
}

test "a search that gives up rules nothing out" { expect may_cover(4, 1) }
