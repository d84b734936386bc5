// Lowers the kinship within the pens that are open, and weighs up a round's changes.
part of yard

fn Yard.redeal_pair(edit self, group: Size, first: Size, second: Size) {
  roster = @roster
  edit pens = @folds[group].pens
  (one, other, size_before) = (pens[first].ram, pens[second].ram, pens[first].ewes.size)
  suits = @suits[group]
  rooms = (Int(@rooms[one]), Int(@rooms[other]))
  @steps += charges.redeal_pair(size_before + pens[second].ewes.size, pens[first].ewes.word_count())
  pens.edit_two(first, second, (a, b) => {
    suits.redeal(edit a.ewes, edit b.ewes, (one, other), rooms, ewe => {
      kinship(roster, ewe, one) - kinship(roster, ewe, other)
    })
  })

  gain = pens[first].ewes.size - size_before
  (@rooms[one], @rooms[other]) = (u32(rooms.0 - gain), u32(rooms.1 + gain))
}

inline fn kinship(roster: Roster, ewe: Size, ram: Size) -> Int {
  if ram < roster.rams.size { roster.rams[ram].kinships[ewe] } else { 0 }
}

// Deals out the ewes of each two of a group's pens again, until the steps reach `max_steps`.
pub fn Yard.redeal(edit self, group: Size, max_steps: Int) {
  @save(group)
  for second in 0..@folds[group].pens.size {
    if @steps >= max_steps { break }
    for first in 0..second { @redeal_pair(group, first, second) }
  }

  @close_empty(group)
}

pub fn Yard.changed_groups(self) -> List<Size> { @saved.map(((group, _)) => group) }

fn Yard.cost_of(self, group: Size, fold: Fold) -> Cost {
  var cost = Cost {}
  for pen in fold.pens {
    ewes = @suits[group].members(pen.ewes)
    cost = cost.plus(Cost.of_pen(@roster, @roster.groups[group], @mate(pen), ewes))
  }

  cost
}

// Whether the changes that could be undone have raised the plan's cost. No ewe may be loose.
pub fn Yard.is_worse(edit self) -> Bool {
  var before = Cost {}, after = Cost {}
  for (group, fold) in @saved {
    before = before.plus(@cost_of(group, fold))
    after = after.plus(@cost_of(group, @folds[group]))
    @steps += charges.compare_costs(
      @roster.groups[group].size(),
      fold.pens.size,
      fold.loose.word_count(),
    )
  }

  after > before
}
