// Puts a price on each group, to show how cheap a plan could possibly be (a Lagrangian relaxation).
//
// Say that a ram earns a group's price less its cost. A plan that serves every group then costs all
// of the prices, less what its rams earn. No ram can earn more than he would with his pick of the
// groups, so that gives a lower bound. It holds for any prices, and good ones make it close.
//
// So the numbers here only affect the speed. With worse prices, less is skipped, and the plan is
// the same.
import cpu/simd512
import ./branching { Placing }
import ./draft { Draft }

// A group that a ram could take.
pub data Bid { group: u32, ewe_count: u32, cost: Int }

// A group that no ram can take has no bids, and a price of 0.
pub type Market {
  pub readonly bids: List<List<Bid>>,  // For each ram, smallest group first.
  pub readonly allowances: List<Size>,
  pub readonly prices: List<Int>,
  bound: Int = Int.min_value(),  // The lower bound that those prices give.
}

pub inline fn Market.gain(self, bid: Bid) -> Int { @prices[bid.group] - bid.cost }

// The most that one ram can earn from the first so many of his bids, for each amount of room.
pub type Knapsack { width: Size = 0, bids: List<Bid> = [], table: List<Int> = [] }

pub fn Knapsack.new() -> Knapsack { Knapsack {} }

// A spare row comes first, so that `pack` can read before the start of any other.
pub inline fn Knapsack.most(self, bid_count: Size, room: Size) -> Int {
  @table[(bid_count + 1) * @width + room]
}

// Fills the table from the bids that would gain something, and returns the most that they can earn.
pub simd fn Knapsack.pack(edit self, bids: [Bid], prices: [Int], room: Size) -> Int {
  simd512.enable()
  @bids.grow_to(bids.size, Bid { group: 0, ewe_count: 0, cost: 0 })
  var count: Size = 0
  for bid in bids {
    @bids[count] = bid
    count += Int((prices[bid.group] > bid.cost) & (bid.ewe_count <= room))
  }

  @bids.truncate(count)
  width = (room + 1).round_up(8)  // A vector holds eight Ints.
  @width = width
  @table.grow_to((count + 2) * width, 0)
  @table[..2 * width].fill(0)
  for row, bid in @bids {
    start = (row + 1) * width
    @table.edit_split(start + width, (edit before, edit after) => {
      add_row(
        before[start..],
        before[start - bid.ewe_count..][..width],
        bid.ewe_count,
        prices[bid.group] - bid.cost,
        edit after[..width],
      )
    })
  }

  @most(count, room)
}

// `shifted` is `last` with less room by `ewe_count`.
inline fn add_row(last: [Int], shifted: [Int], ewe_count: Int, gain: Int, edit row: [Int]) {
  require last.size == row.size, shifted.size == row.size

  for room in 0..row.size {
    taking = shifted[room] + gain
    row[room] = max(last[room], if room >= ewe_count { taking } else { 0 })
  }
}

// Calls `visit` with each group of the ram's best pick.
fn Knapsack.each_picked(self, room: Size, visit: fn(u32)) {
  var left = room
  for at, bid in reverse @bids {
    if @most(at + 1, left) == @most(at, left) { continue }
    visit(bid.group)
    left -= bid.ewe_count
  }
}

// Beyond this, a knapsack takes longer than the market saves.
const max_allowance = 256

// Returns none unless the draft serves every group that some ram could take, as any better plan
// then does too.
pub fn Market.of(best: Draft) -> Market? {
  var bids = List.filled(best.rooms.size - 1, List<Bid>()), rooms = copy best.rooms
  for group in best.all_groups().sorted_by(group => best.needs[group].ewe_count) {
    need = best.needs[group]
    if need.offer_count() == 1 { continue }

    rooms[try best.ram_of(group)] += need.ewe_count
    for offer in 0..need.going_without() {
      cost = Int(need.cost(offer))
      bids[need.rams[offer]].push(Bid { group, ewe_count: u32(need.ewe_count), cost })
    }
  }

  allowances = List<Size>.filled_by(bids.size, ram => rooms[ram])
  if allowances.any(allowance => allowance > max_allowance) { return none }

  var market = Market { bids, allowances, prices: List.filled(best.needs.size, 0) }
  market.haggle(best)
  market
}

fn served(best: Draft) -> List<u32> {
  best.all_groups().filter(group => best.ram_of(group) is not none)
}

// A group's first price is its cheapest offer, and this many times its ewes' share of what the
// draft pays above the cheapest offers.
const first_markup = 2

// The first step, as a fraction of what the average group pays above its cheapest offer.
const first_step = 0.25

// Each step is this fraction of the one before, so that the last is about 0.5% of the first.
const step_decay = 0.974
const haggles = 200

// How much of a price's last move is carried into the next, which keeps it from zigzagging.
const momentum = 0.5

// Raises the price of each group that no ram picks, and lowers it if several do, by smaller and
// smaller steps. What the draft pays above the cheapest offers sets the scale.
fn Market.haggle(edit self, best: Draft) {
  groups = served(best)
  if groups.is_empty() { return }

  ewe_total = groups.sum(group => best.needs[group].ewe_count)
  excess = groups.sum(group => Int(best.cost_of(group) - best.needs[group].cost(0)))
  var prices = copy @prices
  for group in groups {
    need = best.needs[group]
    prices[group] = Int(need.cost(0)) + first_markup * excess / ewe_total * need.ewe_count
  }

  var knapsack = Knapsack(), trends = List.filled(prices.size, 0.0)
  var step = first_step * F64(excess) / F64(groups.size)
  for _ in 0..haggles {
    var bound = prices.sum()
    for edit trend in trends { trend = momentum * trend + 1.0 }
    for ram, bids in @bids {
      bound -= knapsack.pack(bids, prices, @allowances[ram])
      knapsack.each_picked(@allowances[ram], group => { trends[group] -= 1.0 })
    }

    if bound > @bound {
      @bound = bound
      @prices.copy_from(prices)
    }

    for group in groups {
      prices[group] += (step * trends[group]).to_int() else panic("a step is small")
    }

    step *= step_decay
  }
}

// True only if no plan with these placings is better than the draft.
pub fn Market.rules_out(self, best: Draft, placings: [Placing]) -> Bool {
  var prices = copy @prices, rooms = copy @allowances, bound = 0
  for Placing { group, offer } in placings {
    need = best.needs[group]
    if need.offer_count() == 1 { continue }
    if offer == need.going_without() { return true }

    prices[group] = 0  // Nobody else will pick it.
    rooms[need.rams[offer]] -= need.ewe_count
    bound += Int(need.cost(offer))
  }

  var knapsack = Knapsack()
  bound += prices.sum()
  for ram, bids in @bids { bound -= knapsack.pack(bids, prices, rooms[ram]) }
  bound >= served_cost(best)
}

fn served_cost(best: Draft) -> Int { served(best).sum(group => Int(best.cost_of(group))) }

// No plan is cheaper than the draft by more than this.
pub fn Market.gap(self, best: Draft) -> Int { served_cost(best) - @bound }
