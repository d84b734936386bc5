// Looks for a split plan with fewer pens. Each round closes a few pens, and then opens others for
// the loose ewes, perhaps turning more groups out to make room. A round is undone if it ends with
// more pens. One that ends with as many is kept, since that's how a later round gets its chance.
import random
import cpu/simd512
import ./yard { Yard }

const max_pens_closed = 8   // Of one group at a time.
const max_rams_cleared = 2  // In one round.

// `counts` and `scores` are scratch space, with a number for each ram.
pub type Repenning { pub yard: Yard, rng: random.Rng, counts: List<u32>, scores: List<u32> }

pub fn Repenning.new(take yard: Yard, seed: Int) -> Repenning {
  zeros = List.filled(yard.rooms.size, u32(0))
  Repenning { yard, rng: random.new(seed), counts: zeros, scores: zeros }
}

// A ram scores 1 for each loose ewe that he could take, and more by these weights.
data Taste {
  luck: F32,      // How much a score may be raised at random, as a fraction of itself.
  snugness: F32,  // For taking them all with little room to spare.
}

// A number from 0 up to 1 that looks random.
inline fn scrambled(number: u32) -> F32 {
  mixed = number *% 0x9e37_79b1
  F32(((mixed ^ (mixed >> 15)) *% 0x85eb_ca6b) >> 16) / 65_536.0
}

// The ram with the best score, if any could take an ewe. One who takes them all comes first.
simd fn Repenning.best_ram(edit self, loose: u32, ignores_holders: Bool, taste: Taste) -> Size? {
  simd512.enable()
  salt = u32.wrap(@rng.next())
  edit scores = @scores[..]
  counts = @counts[..scores.size]
  rooms = if ignores_holders { @yard.allowances[..scores.size] } else { @yard.rooms[..scores.size] }
  var best = u32(0)
  for ram in 0..scores.size {
    taken = min(counts[ram], rooms[ram])
    bonus = F32(loose) * taste.luck + taste.snugness / (F32(rooms[ram] - taken) + 1.0)
    score = F32(taken) * (1.0 + taste.luck * scrambled(u32.wrap(ram) +% salt))
      + if taken == loose { bonus } else { 0.0 }

    // Positive floats are in the order of their bits, whose highest a vector can find.
    scores[ram] = if taken == 0 { 0 } else { score.bits() }
    best = max(best, scores[ram])
  }

  if best == 0 { none } else { scores.find(best) }
}

// A ram for another of this group's pens.
fn Repenning.choose(edit self, group: Size, ignores_holders: Bool, taste: Taste) -> Size? {
  fold = @yard.folds[group]
  loose = fold.loose.size
  @yard.suits[group].count_each(fold.loose, edit @counts)
  for pen in fold.pens { @counts[pen.ram] = 0 }
  @yard.steps += 100 + @counts.size * (2 + min(loose, fold.loose.word_count())) / 2
  @best_ram(u32(loose), ignores_holders, taste)
}

fn Repenning.close_some(edit self, group: Size, count: Size) {
  for _ in 0..min(count, @yard.folds[group].pens.size) {
    pens = @yard.folds[group].pens
    @yard.close(group, pens[@rng.below(pens.size)].ram)
  }
}

// Pens each split group again from nothing, largest first. That's a quick way out of a plan that
// has far too many pens, but it may leave some ewes loose.
pub fn Repenning.start_afresh(edit self, max_steps: Int) {
  var split = List<Size>.filled_by(@yard.folds.size, group => group)
  split.retain(group => @yard.folds[group].pens.size > 1)
  for group in split {
    @close_some(group, @yard.folds[group].pens.size)
    @yard.keep()
  }

  for group in split.sorted_by(group => -@yard.folds[group].loose.size) {
    while @yard.steps < max_steps {
      ram = @choose(group, false, Taste { luck: 0.0, snugness: 1.0 }) else break
      @yard.open(group, ram)
      @yard.settle(group)
    }

    @yard.keep()
  }
}

// Split groups are likelier, since they have pens to lose.
fn Repenning.pick_group(edit self) -> Size {
  var group = @rng.below(@yard.folds.size)
  for _ in 0..4 {
    if @yard.folds[group].pens.size == 1 { group = @rng.below(@yard.folds.size) }
  }

  group
}

// Closes pens until this ram has room for so many ewes, and adds their groups to `waiting`.
fn Repenning.clear_room(edit self, ram: Size, wanted: u32, edit waiting: List<Size>) {
  while @yard.rooms[ram] < wanted and @rng.choice(@yard.holders[ram]) is some(holder) {
    @yard.close(holder, ram)
    @close_some(holder, @rng.between(1, max_pens_closed))
    waiting.push_unique(holder)
  }
}

fn Repenning.draw_taste(edit self) -> Taste {
  Taste { luck: 0.005 + F32(@rng.below(4)) / 10.0, snugness: F32(@rng.below(2)) }
}

// Returns false if it gave up, and left ewes loose, because they would take more pens than before.
fn Repenning.try_round(edit self) -> Bool {
  (max_pens, first) = (@yard.pen_count, @pick_group())
  @close_some(first, @rng.between(1, max_pens_closed))

  var waiting: List<Size> = [first], clearings_left = @rng.between(0, max_rams_cleared)
  while @rng.choice(waiting) is some(group) {
    if @yard.pen_count >= max_pens { return false }

    clears = clearings_left > 0 and @rng.chance(0.6)
    ram = @choose(group, clears, @draw_taste()) else return false
    if clears {
      clearings_left -= 1
      @clear_room(ram, @counts[ram], edit waiting)
    }

    @yard.open(group, ram)
    @yard.settle(group)
    for other in waiting {
      if other != group { @yard.settle(other) }
    }

    waiting.retain(other => @yard.folds[other].loose.size > 0)
  }

  true
}

pub fn Repenning.cut_pens(edit self, max_steps: Int) {
  while @yard.steps < max_steps and @yard.pen_count > @yard.folds.size {
    if @try_round() { @yard.keep() } else { @yard.undo() }
  }
}
