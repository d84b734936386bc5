// A small exact cover problem: choose options so that every item is in just one, within a budget.

// It has a bit for each of its items. No cost is negative.
pub data Option { items: u64, cost: Int }

// The lowest of the items that are in the fewest options, or 0 if one is in none.
inline fn scarcest(items: u64, options: [Option]) -> u64 {
  var once: u64 = 0, twice: u64 = 0, thrice: u64 = 0
  for option in options {
    thrice |= twice & option.items
    twice |= once & option.items
    once |= option.items
  }

  if once != items { return 0 }
  scarce = if twice != items {
    items & ~twice
  } else if thrice != items {
    items & ~thrice
  } else {
    items
  }

  scarce & ~(scarce - 1)
}

fn search(
  edit options: List<Option>,
  start: Size,
  items: u64,
  budget: Int,
  edit tries: Int,
) -> Bool {
  tries -= 1
  if items == 0 or tries < 0 { return true }

  item = scarcest(items, options[start..])
  if item == 0 { return false }

  end = options.size
  for at in start..end {
    chosen = options[at]
    if (chosen.items & item) == 0 { continue }

    left = budget - chosen.cost
    options.grow_to(2 * end - start, chosen)
    var kept = end
    for other in start..end {
      option = options[other]
      options[kept] = option
      kept += Int(((option.items & chosen.items) == 0) & (option.cost < left))
    }

    options.truncate(kept)
    if search(edit options, end, items & ~chosen.items, left, edit tries) { return true }
  }

  false
}

// False only if no cover costs less than `budget`. It gives up, and is true, after `max_tries`.
// Each option has to be within `items` and under the budget. The list is left as scratch space.
pub fn may_exist(edit options: List<Option>, items: u64, budget: Int, max_tries: Int) -> Bool {
  var tries = max_tries
  search(edit options, 0, items, budget, edit tries)
}
