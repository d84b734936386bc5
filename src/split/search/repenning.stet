// Looks for a split plan with fewer pens. Each round closes a few pens, and then opens others for
// the loose ewes, perhaps turning more groups out to make room. A round is undone if it ends with
// more pens. One that ends with as many is kept, since that's how a later round gets its chance.
import random
import cpu/simd512
import ../rosters { Roster, RosterGroup }
import ./charges
import ./yard { Yard }

// Every number in this file steers the rounds, and so can change the plan that's printed. No rule
// depends on them. These two keep a round small, so that it's cheap to undo.
const max_pens_closed = 8   // Of one group at a time.
const max_rams_cleared = 2  // In one round.

// How often a new pen may turn other groups out, while the round has rams left to clear. It's less
// than 1 so that it isn't always the round's first pens that do.
const clearing_chance = 0.6

// How many more times a group is drawn, in the hope of a split one.
const group_redraws = 4

// Each choice gets one of a few levels of luck. The lowest does little more than break ties, and
// each of the others adds a tenth.
const least_luck: F32 = 0.005
const luck_levels = 4

// While kinship is being cut, an unrelated ram scores this much more than the closest. It's about
// the most that luck can add, so how many ewes he could take still counts for more.
const distance_favor: F32 = 0.3

// How distant each ram is on average from the group's ewes that he may have. It's 0 for the closest
// ram, and 1 for no kinship or no ram.
pub fn distances_of(roster: Roster, group: RosterGroup) -> List<F32> {
  averages = roster.rams.map(ram => {
    var total = 0, count = 0
    for kinship in ram.kinships[group.start..group.end] {
      if kinship <= roster.limit.units { (total, count) = (total + kinship, count + 1) }
    }

    if count == 0 { 0 } else { total / count }
  })

  highest = averages.max() else panic("some ram is on offer")
  averages.map(average => 1.0 - F32(average) / F32(highest + 1)) + [1.0]
}

pub type Repenning {
  pub yard: Yard,
  distances: [List<F32>],  // For each group.
  rng: random.Rng,
  counts: List<u32>,  // How many of the loose ewes each ram suits, as of the last choice.
  scores: List<u32>,  // Scratch space.
}

pub fn Repenning.new(take yard: Yard, distances: [List<F32>], seed: Int) -> Repenning {
  zeros = List.filled(yard.rooms.size, u32(0))
  Repenning { yard, distances, rng: random.new(seed), counts: zeros, scores: zeros }
}

// A ram scores 1 for each loose ewe that he could take, and more by these weights.
data Taste {
  luck: F32,            // How much a score may be raised at random, as a fraction of itself.
  snugness: F32,        // For taking them all with little room to spare.
  distance: F32 = 0.0,  // How much it's raised for having no kinship, as a fraction too.
}

// A number from 0 up to 1 that looks random. The multipliers are usual ones for a hash.
inline fn scrambled(number: u32) -> F32 {
  mixed = number *% 0x9e37_79b1
  F32(((mixed ^ (mixed >> 15)) *% 0x85eb_ca6b) >> 16) / 65_536.0
}

// The ram with the best score, if any could take an ewe. One who takes them all comes first.
simd fn Repenning.best_ram(edit self, group: Size, ignores_holders: Bool, taste: Taste) -> Size? {
  simd512.enable()
  (loose, salt) = (u32(@yard.folds[group].loose.size), u32.wrap(@rng.next()))
  edit scores = @scores[..]
  (counts, distances) = (@counts[..scores.size], @distances[group][..scores.size])
  rooms = if ignores_holders { @yard.allowances[..scores.size] } else { @yard.rooms[..scores.size] }
  var best = u32(0)
  for ram in 0..scores.size {
    taken = min(counts[ram], rooms[ram])
    bonus =
      F32(loose) * (taste.luck + taste.distance) + taste.snugness / (F32(rooms[ram] - taken) + 1.0)
    favor = taste.luck * scrambled(u32.wrap(ram) +% salt) + taste.distance * distances[ram]
    score = F32(taken) * (1.0 + favor) + if taken == loose { bonus } else { 0.0 }

    // Positive floats are in the order of their bits, whose highest a vector can find.
    scores[ram] = if taken == 0 { 0 } else { score.bits() }
    best = max(best, scores[ram])
  }

  if best == 0 { none } else { scores.find(best) }
}

// A ram for another of this group's pens.
fn Repenning.choose(edit self, group: Size, ignores_holders: Bool, taste: Taste) -> Size? {
  fold = @yard.folds[group]
  @yard.suits[group].count_each(fold.loose, edit @counts)
  for pen in fold.pens { @counts[pen.ram] = 0 }
  @yard.steps += charges.choose_ram(@counts.size, fold.loose.size, fold.loose.word_count())
  @best_ram(group, ignores_holders, taste)
}

fn Repenning.close_some(edit self, group: Size, count: Size) {
  for _ in 0..min(count, @yard.folds[group].pens.size) {
    pens = @yard.folds[group].pens
    @yard.close(group, pens[@rng.below(pens.size)].ram)
  }
}

// Pens each split group again from nothing, largest first. That's a quick way out of a plan that
// has far too many pens, but it may leave some ewes loose.
pub fn Repenning.start_afresh(edit self, max_steps: Int) {
  var split = List<Size>.filled_by(@yard.folds.size, group => group)
  split.retain(group => @yard.folds[group].pens.size > 1)
  for group in split {
    @close_some(group, @yard.folds[group].pens.size)
    @yard.keep()
  }

  for group in split.sorted_by(group => -@yard.folds[group].loose.size) {
    while @yard.steps < max_steps {
      ram = @choose(group, false, Taste { luck: 0.0, snugness: 1.0 }) else break
      @yard.open(group, ram)
      @yard.settle(group)
    }

    @yard.keep()
  }
}

// Split groups are likelier, since they have pens to lose.
fn Repenning.pick_group(edit self) -> Size {
  var group = @rng.below(@yard.folds.size)
  for _ in 0..group_redraws {
    if @yard.folds[group].pens.size == 1 { group = @rng.below(@yard.folds.size) }
  }

  group
}

// Closes pens until this ram has room for so many ewes, and adds their groups to `waiting`.
fn Repenning.clear_room(edit self, ram: Size, wanted: u32, edit waiting: List<Size>) {
  while @yard.rooms[ram] < wanted and @rng.choice(@yard.holders[ram]) is some(holder) {
    @yard.close(holder, ram)
    @close_some(holder, @rng.between(1, max_pens_closed))
    waiting.push_unique(holder)
  }
}

fn Repenning.draw_taste(edit self, distance: F32) -> Taste {
  Taste {
    luck: least_luck + F32(@rng.below(luck_levels)) / 10.0,
    snugness: F32(@rng.below(2)),
    distance,
  }
}

// Returns false if it gave up, and left ewes loose, because they would take more pens than before.
fn Repenning.try_round(edit self, first: Size, distance: F32) -> Bool {
  max_pens = @yard.pen_count
  @close_some(first, @rng.between(1, max_pens_closed))

  var waiting: List<Size> = [first], clearings_left = @rng.between(0, max_rams_cleared)
  while @rng.choice(waiting) is some(group) {
    if @yard.pen_count >= max_pens { return false }

    clears = clearings_left > 0 and @rng.chance(clearing_chance)
    ram = @choose(group, clears, @draw_taste(distance)) else return false
    if clears {
      clearings_left -= 1
      @clear_room(ram, @counts[ram], edit waiting)
    }

    @yard.open(group, ram)
    @yard.settle(group)
    for other in waiting {
      if other != group { @yard.settle(other) }
    }

    waiting.retain(other => @yard.folds[other].loose.size > 0)
  }

  true
}

pub fn Repenning.cut_pens(edit self, max_steps: Int) {
  while @yard.steps < max_steps and @yard.pen_count > @yard.folds.size {
    if @try_round(@pick_group(), distance: 0.0) { @yard.keep() } else { @yard.undo() }
  }
}

// These rounds favor distant rams, and are only kept if the plan is no worse in its whole ranking.
pub fn Repenning.cut_kinship(edit self, max_steps: Int) {
  for group in 0..@yard.folds.size {
    @yard.redeal(group, max_steps)
    @yard.keep()
  }

  while @yard.steps < max_steps {
    is_penned = @try_round(@rng.below(@yard.folds.size), distance: distance_favor)
    if is_penned {
      for group in @yard.changed_groups() { @yard.redeal(group, max_steps) }
    }

    if is_penned and not @yard.is_worse() { @yard.keep() } else { @yard.undo() }
  }
}
