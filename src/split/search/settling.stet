// Finds places for loose ewes in the pens that are open. If a ram is full, a split group can make
// room by moving some of his ewes to another of its pens, and so on.
part of yard

// Up to `count` ewes can reach this ram, by a move between two of the group's pens. `before` is the
// link that brings others to take their places. If there's none, these are the loose ewes.
type Link { ram: Size, count: Size, group: Size, to_pen: Size, before: Size? }

// Long chains seldom pay for the time that it takes to find them. This can change the plan.
const max_pens_tried = 300

// Links each new ram who suits some of the ewes that the group could move. It stops and returns
// true at one who has room.
inline fn Yard.add_links(edit self, group: Size, before: Size?) -> Bool {
  fold = @folds[group]
  ewes = if before is some(at) { fold.pens[fold.pen_of(@links[at].ram)].ewes } else { fold.loose }
  most = if before is some(at) { @links[at].count } else { ewes.size }
  @steps += charges.add_links(fold.pens.size)
  for to_pen, pen in reverse fold.pens {
    if @is_linked[pen.ram] { continue }

    @steps += charges.try_pen(ewes.word_count())
    count = min(most, @suits[group].count(ewes, pen.ram))
    if count == 0 { continue }

    @is_linked[pen.ram] = true
    @links.push(Link { ram: pen.ram, count, group, to_pen, before })
    if @rooms[pen.ram] > 0 { return true }
  }

  false
}

// If this returns true, the last link ends a chain from the group's loose ewes to a ram with room.
simd fn Yard.find_chain(edit self, group: Size) -> Bool {
  for link in @links { @is_linked[link.ram] = false }
  @links.clear()
  if @add_links(group, none) { return true }

  var next: Size = 0, tried = 0
  while next < @links.size {
    ram = @links[next].ram
    for at in reverse 0..@holders[ram].size {
      other = @holders[ram][at]
      if @folds[other].pens.size > 1 and @add_links(other, next) { return true }

      @steps += charges.pass_holder
      tried += @folds[other].pens.size
      if tried > max_pens_tried { return false }
    }

    next += 1
  }

  false
}

// Moves as many ewes as it can along the chain that was found.
fn Yard.follow_chain(edit self) {
  var link = @links[@links.size - 1]
  count = min(link.count, Int(@rooms[link.ram]))
  @rooms[link.ram] -= u32(count)
  loop {
    @save(link.group)
    edit fold = @folds[link.group]
    suits = @suits[link.group]
    @steps += charges.follow_link(fold.loose.word_count())
    before = link.before else {
      suits.transfer(edit fold.loose, edit fold.pens[link.to_pen].ewes, link.ram, count)
      return
    }

    fold.pens.edit_two(fold.pen_of(@links[before].ram), link.to_pen, (from, to) => {
      suits.transfer(edit from.ewes, edit to.ewes, link.ram, count)
    })

    link = @links[before]
  }
}

// Pens as many of the group's loose ewes as it can, and closes any pens that are left empty.
pub fn Yard.settle(edit self, group: Size) {
  while @folds[group].loose.size > 0 and @find_chain(group) { @follow_chain() }
  for at in 0..@saved.size { @close_empty(@saved[at].0) }
}

fn Yard.close_empty(edit self, group: Size) {
  @steps += charges.close_empty(@folds[group].pens.size)
  while @folds[group].pens.find_where(pen => pen.ewes.size == 0) is some(at) {
    @close(group, @folds[group].pens[at].ram)
  }
}
