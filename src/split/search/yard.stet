// A split plan that's being worked on. Pens can be closed and opened, and the changes undone.
//
// Going without counts as one more ram, the last, who is allowed just as many ewes as have to go
// without. So whenever no ewe is loose, the yard serves as many as can be served.
part redealing, settling

import ../chains
import ../rosters { Mates, Roster }
import ./bunches { Bunch, Suits }
import ./charges
import ./split_cost { Cost }

pub data YardPen { ram: Size, ewes: Bunch }

// A group's pens, and its ewes who are in none of them for now.
pub data Fold { pens: List<YardPen>, loose: Bunch }

inline fn Fold.pen_of(self, ram: Size) -> Size {
  @pens.find_where(pen => pen.ram == ram) else panic("the group has a pen with this ram")
}

pub type Yard {
  roster: read Roster,
  pub readonly suits: [Suits],             // For each group.
  pub readonly folds: List<Fold>,          // For each group.
  pub readonly allowances: List<u32>,      // For each ram.
  pub readonly rooms: List<u32>,           // How many more ewes each ram could take.
  pub readonly holders: List<List<Size>>,  // The groups that have a pen with each ram.
  pub readonly pen_count: Size = 0,
  pub steps: Int = 0,              // The work so far. A step takes under a nanosecond.
  saved: List<(Size, Fold)> = [],  // Each group that has changed, as it was before.
  links: List<Link> = [],
  is_linked: List<Bool>,  // For each ram.
}

// Who suits whom in a plan that serves as many ewes as these mates do, which has to be the most.
// The rams whom an unserved ewe's chains reach are all needed for the ewes that those chains reach,
// so they suit no others, and no others can go without.
pub fn suits_of(roster: Roster, mates: [Size?]) -> List<Suits> {
  without_ram = roster.rams.size
  is_scarce = chains.depths_of(roster, mates).map(depth => depth is not none) + [true]
  is_at_risk = mates.map(mate => is_scarce[mate else without_ram])
  roster.groups.map(group => Suits(group, without_ram + 1, (ewe, ram) => {
    is_scarce[ram] == is_at_risk[ewe] and (ram == without_ram or roster.allows(ewe, ram))
  }))
}

pub fn Yard.new(roster: Roster, suits: [Suits], mates: [Size?]) -> Yard {
  rams: List<Size> = mates.map(mate => mate else roster.rams.size)
  allowances = roster.rams.map(ram => u32(min(ram.max_ewes, roster.ewe_count)))
    + [u32(mates.count(mate => mate is none))]
  var yard = Yard {
    roster,
    suits,
    folds: suits.map(own => Fold {
      pens: own.bunches(rams).map((ram, ewes) => YardPen { ram, ewes }),
      loose: own.empty_bunch(),
    }),
    allowances,
    rooms: allowances,
    holders: List.filled(allowances.size, List<Size>()),
    is_linked: List.filled(allowances.size, false),
  }

  for group in 0..suits.size { yard.enter(group) }
  yard
}

fn Yard.enter(edit self, group: Size) {
  for pen in @folds[group].pens {
    @rooms[pen.ram] -= u32(pen.ewes.size)
    @holders[pen.ram].push(group)
    @pen_count += 1
  }
}

fn Yard.release(edit self, group: Size, pen: YardPen) {
  edit holders = @holders[pen.ram]
  at = holders.find_last_where(other => other == group) else panic("a pen's group holds its ram")
  @steps += charges.release(holders.size - at)
  _ = holders.swap_remove(at)
  @rooms[pen.ram] += u32(pen.ewes.size)
  @pen_count -= 1
}

fn Yard.save(edit self, group: Size) {
  @steps += charges.find_saved(@saved.size)
  if @saved.any(((other, _)) => other == group) { return }

  fold = @folds[group]
  @steps += charges.save(fold.pens.size, fold.loose.word_count())
  @saved.push((group, fold))
}

// Makes the changes so far permanent.
pub fn Yard.keep(edit self) { @saved.clear() }

pub fn Yard.undo(edit self) {
  saved = replace(edit @saved, [])
  for (group, _) in saved {
    for pen in replace(edit @folds[group].pens, []) { @release(group, pen) }
  }

  for (group, fold) in take saved {
    @folds[group] = fold
    @enter(group)
  }
}

// Lets a pen's ewes loose.
pub fn Yard.close(edit self, group: Size, ram: Size) {
  @save(group)
  edit fold = @folds[group]
  pen = fold.pens.swap_remove(fold.pen_of(ram))
  fold.loose.add_all(pen.ewes)
  @release(group, pen)
}

// Adds an empty pen, for `settle` to fill. The group mustn't have one with this ram already.
pub fn Yard.open(edit self, group: Size, ram: Size) {
  @save(group)
  @folds[group].pens.push(YardPen { ram, ewes: @suits[group].empty_bunch() })
  @holders[ram].push(group)
  @pen_count += 1
}

fn Yard.mate(self, pen: YardPen) -> Size? {
  if pen.ram < @roster.rams.size { pen.ram } else { none }
}

// A loose ewe has none.
pub fn Yard.mates(self) -> Mates {
  var mates = Mates.filled(@roster.ewe_count, none)
  for group, fold in @folds {
    for pen in fold.pens {
      for ewe in @suits[group].members(pen.ewes) { mates[ewe] = @mate(pen) }
    }
  }

  mates
}
