// Shows that most rounds can't improve the draft, in far less time than it takes to play them.
//
// In a *trade*, one ram gives up some of his groups and takes others. Its *saving* is how much more
// he'd then earn, at the market's prices. Any other plan is the draft and some trades that fit
// together, and it's cheaper by the sum of their savings. With good prices few trades save
// anything, and those save little, so the ones that could be part of a better plan are few enough
// to list.
//
// The numbers here only affect the speed, since a round that isn't ruled out is simply played.
import masks
import cpu/simd512
import ./cover { Option }
import ./draft { Draft }
import ./group_set { GroupSet, max_groups }
import ./market { Bid, Knapsack, Market }

type Trade { takes: GroupSet, gives: GroupSet, ram: Size, saving: Int }

// Each round looks through the list, so it has to be short.
const max_trades = 4096

// How many reaches are tried, each a third less than the last, before doing without the list.
const reaches_tried = 8

// Lists one ram's trades that lose less than `reach`, and stops if there are too many.
type Lister { market: read Market, knapsack: read Knapsack, ram: Size, held: GroupSet, reach: Int }

// Adds the trade that leaves him with `groups`, and those that give him some of `bids` as well.
fn Lister.list(
  self,
  groups: GroupSet,
  saving: Int,
  room: Size,
  bids: [Bid],
  edit found: List<Trade>,
) {
  if saving > -@reach and groups != @held {
    found.push(Trade { takes: groups.minus(@held), gives: @held.minus(groups), ram: @ram, saving })
  }

  var gainful: Size = 0
  for at, bid in bids {
    if bid.ewe_count > room or found.size > max_trades { return }

    gain = @market.gain(bid)
    left = room - bid.ewe_count
    if saving + gain + @knapsack.most(gainful, left) > -@reach {
      @list(groups.plus(GroupSet.only(bid.group)), saving + gain, left, bids[..at], edit found)
    }

    gainful += Int(gain > 0)
  }
}

fn trades_within(best: Draft, market: Market, reach: Int) -> List<Trade>? {
  var found = List<Trade>(), knapsack = Knapsack()
  for ram, bids in market.bids {
    room = market.allowances[ram]
    _ = knapsack.pack(bids, market.prices, room)
    earned = best.holders[ram].sum(group => market.prices[group] - Int(best.cost_of(group)))
    lister = Lister { market, knapsack, ram, held: GroupSet.of(best.holders[ram]), reach }
    lister.list(GroupSet(), -earned, room, bids, edit found)
    if found.size > max_trades { return none }
  }

  found.sort_by_int(trade => -trade.saving)
  found
}

// A bit for each trade in a block of the list.
type Bits = [u64; 8]
const block_size = 512

// It only holds for the draft that it was made from.
pub type Trades {
  reach: Int,
  list: List<Trade>,                 // All that lose less than `reach`, best first.
  moving: List<[Bits; max_groups]>,  // For each block and group, the trades that take or give it.
  all_groups: GroupSet,
}

// Lists the trades as far toward `max_reach` as it can, or returns none if too many save something.
pub fn Trades.of(best: Draft, market: Market, max_reach: Int) -> Trades? {
  require best.needs.size <= max_groups

  var reach = max_reach
  for _ in 0..reaches_tried {
    if trades_within(best, market, reach) is some(list) {
      moving = list.chunks(block_size).map(block => moving_each_group(block))
      return Trades { reach, list, moving, all_groups: GroupSet.of(best.all_groups()) }
    }

    reach = reach * 2 / 3
  }

  none
}

// A reach to try for the next draft. If the list has room to spare, one of those cuts is undone.
pub fn Trades.next_reach(self) -> Int {
  if @list.size < max_trades / 2 { @reach * 3 / 2 + 1 } else { @reach }
}

fn moving_each_group(block: [Trade]) -> [Bits; max_groups] {
  var moving = [[u64(0); 8]; max_groups]
  for at, trade in block {
    trade.takes.plus(trade.gives).each(group => { moving[group][at / 64] |= u64(1) << (at % 64) })
  }

  moving
}

// Whether a ram has a better trade than this one, among some that are in order.
inline fn is_outdone(trade: Trade, earlier: [Trade]) -> Bool {
  earlier.count(other => other.ram == trade.ram) > 0
}

// Lists the trades that move none of the `fixed` groups, and lose less than all the others can
// save. Returns the most that they can save.
simd fn Trades.list_possible(self, fixed: GroupSet, edit possible: List<Trade>) -> Int {
  simd512.enable()
  var budget = 0
  for block, moving in @moving {
    if @list[block * block_size].saving <= -budget { break }

    var ruled_out = [u64(0); 8]
    fixed.each(group => {
      for k in 0..8 { ruled_out[k] |= moving[group][k] }
    })

    for word in 0..8 {
      var rest = ~ruled_out[word]
      while rest != 0 {
        trade =
          @list.get(block * block_size + word * 64 + masks.first_set_bit(rest)) else return budget
        if trade.saving <= -budget { return budget }
        if trade.saving > 0 and not is_outdone(trade, possible) { budget += trade.saving }
        possible.push(trade)
        rest = masks.clear_first_set_bit(rest)
      }
    }
  }

  budget
}

// Drops the trades that take a group which none gives, or the other way round, and then any that
// lose too much for what's left. Returns the most that those can save.
inline fn drop_loose_ends(edit possible: List<Trade>, first_budget: Int) -> Int {
  var budget = first_budget
  while budget > 0 {
    var taken = GroupSet(), given = GroupSet(), kept: Size = 0
    for trade in possible {
      (taken, given) = (taken.plus(trade.takes), given.plus(trade.gives))
    }

    loose = taken.minus(given).plus(given.minus(taken))
    for at in 0..possible.size {
      trade = possible[at]
      possible[kept] = trade
      kept += Int((trade.saving > -budget) & (not trade.takes.plus(trade.gives).meets(loose)))
    }

    if kept == possible.size { break }

    possible.truncate(kept)
    budget = 0
    for at, trade in possible {
      if trade.saving <= 0 { break }
      if not is_outdone(trade, possible[..at]) { budget += trade.saving }
    }
  }

  budget
}

pub type Scratch {
  possible: List<Trade> = [],
  leaders: List<Trade> = [],
  options: List<Option> = [],
  items: [u64; max_groups] = [0; max_groups],
}

pub fn Scratch.new() -> Scratch { Scratch {} }

// Beyond this, it's quicker to play the round.
const max_tries = 200

// Each ram who could trade has to end up with one set of groups, and each of their groups with one
// ram. A set's cost is how much less it saves than his best.
simd fn Scratch.may_fit(edit self, best: Draft, groups: [u32], budget: Int) -> Bool {
  @leaders.clear()
  @options.clear()
  for at, group in groups { @items[group] = u64(1) << at }

  // First there's an option for each ram to keep what he has.
  var all_items: u64 = 0
  for trade in @possible {
    if is_outdone(trade, @leaders) { continue }
    if groups.size + @leaders.size == 64 { return true }

    var items = u64(1) << (groups.size + @leaders.size)
    for at, group in groups { items |= u64(best.rams[group] == trade.ram) << at }
    all_items |= items
    @leaders.push(trade)
    @options.push(Option { items, cost: max(trade.saving, 0) })
  }

  for trade in @possible {
    keeping =
      @options[@leaders.find_where(it => it.ram == trade.ram) else panic("he has a best trade")]
    var items = keeping.items
    trade.takes.plus(trade.gives).each(group => { items ^= @items[group] })
    @options.push(Option { items, cost: keeping.cost - trade.saving })
  }

  @options.retain(option => option.cost < budget)
  cover.may_exist(edit @options, all_items, budget, max_tries)
}

// False only if no other choice of rams for these groups is better than the draft's.
pub simd fn Trades.may_improve(self, best: Draft, groups: [u32], edit scratch: Scratch) -> Bool {
  scratch.possible.clear()
  most = @list_possible(@all_groups.minus(GroupSet.of(groups)), edit scratch.possible)
  if most > @reach { return true }

  budget = drop_loose_ends(edit scratch.possible, most)
  budget > 0 and scratch.may_fit(best, groups, budget)
}
