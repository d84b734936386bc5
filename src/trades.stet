// Shows that most rounds can't improve the draft, in far less time than it takes to play them.
//
// A *bundle* is a set of groups that one ram could take, and its *shortfall* is how much less it
// earns him than his best pick would. Plans differ in cost just as the sums of their shortfalls do.
// So a better plan only has bundles whose shortfall is small, and those are few enough to list.
import masks
import cpu/simd512
import ./cover { Option }
import ./draft { Draft }
import ./market { Bid, Knapsack, Market }

// A bit for each group. A season with more has every round played.
type Groups { low: u64 = 0, high: u64 = 0 }
const max_groups = 128

inline fn Groups.of(group: Size) -> Groups {
  bit = u64(1) << (group % 64)
  Groups { low: bit * u64(group < 64), high: bit * u64(group >= 64) }
}

inline fn Groups.plus(self, other: Groups) -> Groups {
  Groups { low: @low | other.low, high: @high | other.high }
}

inline fn Groups.meets(self, other: Groups) -> Bool {
  ((@low & other.low) | (@high & other.high)) != 0
}

inline fn each_bit(word: u64, visit: fn(Size)) {
  var rest = word
  while rest != 0 {
    visit(masks.first_set_bit(rest))
    rest = masks.clear_first_set_bit(rest)
  }
}

inline fn Groups.within(self, other: Groups) -> Groups {
  Groups { low: @low & other.low, high: @high & other.high }
}

inline fn Groups.differing(self, other: Groups) -> Groups {
  Groups { low: @low ^ other.low, high: @high ^ other.high }
}

inline fn Groups.each(self, visit: fn(Size)) {
  each_bit(@low, visit)
  each_bit(@high, group => visit(64 + group))
}

type Bundle { groups: Groups, ram: Size, shortfall: Int }

const max_bundles = 8192

// Lists one ram's bundles whose shortfall is under `limit`, and stops if there are too many.
type Lister { market: read Market, knapsack: read Knapsack, ram: Size, limit: Int }

// Adds `bundle`, and each that can be made from it with some of `bids`.
fn Lister.list(self, bundle: Bundle, room: Size, bids: [Bid], edit bundles: List<Bundle>) {
  if bundle.shortfall < @limit { bundles.push(bundle) }

  var gainful: Size = 0
  for at, bid in bids {
    if bid.ewe_count > room or bundles.size > max_bundles { return }

    gain = @market.gain(bid)
    shortfall = bundle.shortfall - gain
    if shortfall - @knapsack.most(gainful, room - bid.ewe_count) < @limit {
      larger = Bundle { groups: bundle.groups.plus(Groups.of(bid.group)), ram: @ram, shortfall }
      @list(larger, room - bid.ewe_count, bids[..at], edit bundles)
    }

    gainful += Int(gain > 0)
  }
}

fn bundles_under(market: Market, limit: Int) -> List<Bundle>? {
  var bundles = List<Bundle>(), knapsack = Knapsack()
  for ram, bids in market.bids {
    room = market.allowances[ram]
    idle = Bundle { groups: Groups {}, ram, shortfall: knapsack.pack(bids, market.prices, room) }
    Lister { market, knapsack, ram, limit }.list(idle, room, bids, edit bundles)
    if bundles.size > max_bundles { return none }
  }

  bundles.sort_by_int(bundle => bundle.shortfall)
  bundles
}

// A bit for each bundle in a block of the list.
type Bits = [u64; 8]
const block_size = 512

pub type Trades {
  pub readonly market: Market,
  all: Groups,
  best_earnings: List<Int>,
  held: List<Bundle>,  // What each ram has in the draft.
  limit: Int = 0,
  bundles: List<Bundle> = [],     // All whose shortfall is under the limit, least first.
  of_ram: List<List<Bits>> = [],  // For each block and ram, his bundles.
  // For each block and group, those that would change its ram.
  moving: List<[Bits; max_groups]> = [],
}

pub fn Trades.of(best: Draft) -> Trades? {
  if best.needs.size > max_groups { return none }

  priced = try Market.of(best)
  var knapsack = Knapsack()
  best_earnings = List.filled_by(priced.bids.size, ram => {
    knapsack.pack(priced.bids[ram], priced.prices, priced.allowances[ram])
  })

  var all = Groups {}
  for group in 0..best.needs.size { all = all.plus(Groups.of(group)) }
  var trades = Trades { market: priced, all, best_earnings, held: [] }
  trades.held = List.filled_by(trades.best_earnings.size, ram => trades.bundle_in(best, ram))
  trades.list_bundles()
  trades
}

fn Trades.bundle_in(self, best: Draft, ram: Size) -> Bundle {
  var bundle = Bundle { groups: Groups {}, ram, shortfall: @best_earnings[ram] }
  for group in best.holders[ram] {
    bundle.groups = bundle.groups.plus(Groups.of(group))
    bundle.shortfall -= @market.prices[group] - Int(best.cost_of(group))
  }

  bundle
}

fn Trades.list_bundles(edit self) {
  @limit = @held.sum(bundle => bundle.shortfall)
  loop {
    if bundles_under(@market, @limit) is some(bundles) {
      @bundles = bundles
      break
    }

    @limit = @limit * 2 / 3
  }

  for block in @bundles.chunks(block_size) {
    var of_ram = List.filled(@held.size, [u64(0); 8]), moving = [[u64(0); 8]; max_groups]
    for at, bundle in block {
      bit = u64(1) << (at % 64)
      held = @held[bundle.ram].groups
      of_ram[bundle.ram][at / 64] |= bit
      bundle.groups.differing(held).each(group => { moving[group][at / 64] |= bit })
    }

    @of_ram.push(of_ram)
    @moving.push(moving)
  }
}

// Call this whenever the draft has been improved.
pub fn Trades.follow(edit self, best: Draft) {
  for ram in 0..@held.size {
    (before, now) = (@held[ram].groups, @bundle_in(best, ram))
    @held[ram] = now
    before.differing(now.groups).each(group => @toggle(ram, group))
  }
}

fn Trades.toggle(edit self, ram: Size, group: Size) {
  for block, edit moving in @moving {
    for k in 0..8 { moving[group][k] ^= @of_ram[block][ram][k] }
  }
}

// What one ram could do in a round: his least shortfall, and his item in the cover, if he has one.
type Chance { least: Int, item: u64 }

pub type Scratch {
  possible: List<u32> = [],
  chances: List<Chance> = [],
  options: List<Option> = [],
  items: [u64; max_groups] = [0; max_groups],
}

pub fn Scratch.new() -> Scratch { Scratch {} }

// Lists the bundles that move none of the `fixed` groups, and whose shortfall is under `limit`.
simd fn Trades.list_possible(self, fixed: Groups, limit: Int, edit possible: List<u32>) {
  simd512.enable()
  possible.clear()
  for block, moving in @moving {
    var ruled_out = [u64(0); 8]
    fixed.each(group => {
      for k in 0..8 { ruled_out[k] |= moving[group][k] }
    })

    for word in 0..8 {
      var rest = ~ruled_out[word]
      while rest != 0 {
        at = block * block_size + word * 64 + masks.first_set_bit(rest)
        if at >= @bundles.size or @bundles[at].shortfall >= limit { return }
        possible.push(u32(at))
        rest = masks.clear_first_set_bit(rest)
      }
    }
  }
}

// Beyond this, it's quicker to play the round.
const max_tries = 400

// False only if no other choice of rams for these groups is better than the draft's.
pub simd fn Trades.may_improve(self, best: Draft, groups: [u32], edit scratch: Scratch) -> Bool {
  var freed = Groups {}, smallest = Int.max_value()
  for at, group in groups {
    freed = freed.plus(Groups.of(group))
    smallest = min(smallest, best.needs[group].ewe_count)
    scratch.items[group] = u64(1) << at
  }

  // The shortfall of all the rams whose bundles could change.
  var shortfall = 0
  scratch.chances.grow_to(@held.size, Chance { least: 0, item: 0 })
  for ram, held in @held {
    shortfall += held.shortfall * Int(held.groups.meets(freed) | (best.rooms[ram] >= smallest))
    scratch.chances[ram] = Chance { least: held.shortfall, item: 0 }
  }

  if shortfall > @limit { return true }
  @list_possible(@all.differing(freed), shortfall, edit scratch.possible)

  // The most that could be saved, if each ram got the best bundle that's possible.
  var budget = 0
  for at in scratch.possible {
    bundle = @bundles[at]
    edit least = scratch.chances[bundle.ram].least
    budget += max(least - bundle.shortfall, 0)
    least = min(least, bundle.shortfall)
  }

  if budget == 0 { return false }

  // Each group needs one bundle, and so does each ram who has a part in the round.
  var item_count = groups.size
  scratch.possible.retain(
    at => @bundles[at].shortfall - scratch.chances[@bundles[at].ram].least < budget
  )
  for at in scratch.possible {
    bundle = @bundles[at]
    if item_count == 63 { return true }
    edit item = scratch.chances[bundle.ram].item
    is_new = (item == 0) & (bundle.groups.meets(freed))
    item |= u64(is_new) << item_count
    item_count += Int(is_new)
  }

  scratch.options.clear()
  for at in scratch.possible {
    bundle = @bundles[at]
    Chance { least, item } = scratch.chances[bundle.ram]
    if item == 0 { continue }
    var items = item
    bundle.groups.within(freed).each(group => { items |= scratch.items[group] })
    scratch.options.push(Option { items, cost: bundle.shortfall - least })
  }

  cover.may_exist(edit scratch.options, (u64(1) << item_count) - 1, budget, max_tries)
}
