// A branch-and-bound search over some of the groups.
import parallel
import ./offers { Cost, Need }

pub data Placing { group: u32, offer: Size }

// A group's two cheapest offers that have room, and what it would lose by missing the first.
type Prospect {
  cost: Cost,
  regret: Cost,
  group: u32,
  ewe_count: u32,
  first: u32,
  second: u32,
  first_ram: u32,
  second_ram: u32,
}

// Its second offer is the next with room from `start` on.
inline fn Prospect.new(need: Need, group: u32, rooms: [Int], first: Size, start: Size) -> Prospect {
  second = need.next_with_room(rooms, start)
  fallback = min(second, need.going_without())
  cost = need.cost(first)
  Prospect {
    cost,
    regret: need.cost(fallback) - cost,
    group,
    ewe_count: u32(need.ewe_count),
    first: u32(first),
    second: u32(second),
    first_ram: need.rams[first],
    second_ram: need.rams[fallback],
  }
}

// Rooms only shrink as the search goes deeper, so an offer that was passed over isn't tried again.
inline fn Prospect.moved_on(self, need: Need, rooms: [Int]) -> Prospect {
  first = if rooms[@first_ram] >= @ewe_count {
    Size(@first)
  } else {
    need.next_with_room(rooms, @second)
  }

  Prospect(need, @group, rooms, first, max(first, @second) + 1)
}

// No plan from here can beat `bound`, in which each open group gets its cheapest offer with room.
// The `next` to be decided is the one that would lose most by missing that offer.
type Outlook { bound: Cost, next: Size, steps: Int }

// A member is a position in `prospects`, `chosen` and `best`. At each depth, the members before it
// in `order` are decided, and the rest are open.
pub type Branching {
  rooms: List<Int>,
  prospects: List<Prospect>,
  order: List<u32>,
  replaced: List<(u32, Prospect)> = [],  // What to put back on the way up.
  chosen: List<Placing>,
  pub readonly best: List<Placing>,
  best_cost: Cost,
  steps_left: Int,
}

// Takes these groups from their rams. `rooms` is how many more ewes each could take before that.
pub fn Branching.new(
  needs: [Need],
  take rooms: List<Int>,
  placings: [Placing],
  max_steps: Int,
) -> Branching {
  for Placing { group, offer } in placings {
    rooms[needs[group].rams[offer]] += needs[group].ewe_count
  }

  prospects = placings.map(placing => {
    need = needs[placing.group]
    first = need.next_with_room(rooms, 0)
    Prospect(need, placing.group, rooms, first, first + 1)
  })

  Branching {
    rooms,
    prospects,
    order: List.filled_by(placings.size, member => u32(member)),
    chosen: placings,
    best: placings,
    best_cost: placings.sum(placing => needs[placing.group].cost(placing.offer)),
    steps_left: max_steps,
  }
}

// Brings the open members' prospects up to date. Each takes a step for every offer before its
// second, whether or not we had to look at them.
inline fn Branching.look_ahead(edit self, needs: [Need], depth: Size, spent: Cost) -> Outlook {
  var bound = spent, next = depth, steps = 0, most_regret = Cost(-1)
  for at in depth..@order.size {
    member = @order[at]
    edit prospect = @prospects[member]
    if min(@rooms[prospect.first_ram], @rooms[prospect.second_ram]) < prospect.ewe_count {
      @replaced.push((member, prospect))
      prospect = prospect.moved_on(needs[prospect.group], @rooms)
    }

    steps += prospect.second
    bound += prospect.cost
    if prospect.regret > most_regret { (next, most_regret) = (at, prospect.regret) }
  }

  Outlook { bound, next, steps }
}

inline fn Branching.put_back(edit self, replaced_count: Size) {
  for (member, prospect) in @replaced[replaced_count..] { @prospects[member] = prospect }
  @replaced.truncate(replaced_count)
}

fn Branching.explore(edit self, needs: [Need], depth: Size, spent: Cost) {
  Outlook { bound, next, steps } = @look_ahead(needs, depth, spent)
  @steps_left -= steps
  if bound >= @best_cost { return }
  if depth == @order.size {
    @best.copy_from(@chosen)
    @best_cost = bound
    return
  }

  @order.swap(depth, next)
  member = @order[depth]
  Prospect { group, first, cost: least, .. } = @prospects[member]
  need = needs[group]
  replaced_count = @replaced.size
  for offer in Size(first)..need.offer_count() {
    ram = need.rams[offer]
    if @rooms[ram] < need.ewe_count { continue }
    cost = need.cost(offer)
    if bound - least + cost >= @best_cost or @steps_left < 0 { return }

    @chosen[member].offer = offer
    @rooms[ram] -= need.ewe_count
    @explore(needs, depth + 1, spent + cost)
    @put_back(replaced_count)
    @rooms[ram] += need.ewe_count
  }
}

// Improves `best` if it can. Returns true if it ruled out every other choice within its steps.
pub fn Branching.run(edit self, needs: [Need]) -> Bool {
  @explore(needs, 0, 0)
  @steps_left >= 0
}

// Takes from `steps` some of those that `explore` would take below here, if it found no better
// plan. It looks `levels` deep, and counts each branch beyond at no more steps than that must take.
fn Branching.count_down(
  edit self,
  needs: [Need],
  depth: Size,
  spent: Cost,
  levels: Int,
  edit steps: Int,
) {
  outlook = @look_ahead(needs, depth, spent)
  steps -= outlook.steps
  if outlook.bound >= @best_cost or depth == @order.size { return }

  // Which of two equal groups comes next depends on all that was explored before.
  Prospect { group, first, second, cost: least, regret, .. } = @prospects[@order[outlook.next]]
  if @order[depth..].count(member => @prospects[member].regret == regret) > 1 { return }

  @order.swap(depth, outlook.next)
  need = needs[group]
  replaced_count = @replaced.size
  for offer in Size(first)..need.offer_count() {
    ram = need.rams[offer]
    if @rooms[ram] < need.ewe_count { continue }
    if outlook.bound - least + need.cost(offer) >= @best_cost or steps < 0 { return }
    if levels == 0 {
      steps -= outlook.steps - second
      continue
    }

    @rooms[ram] -= need.ewe_count
    @count_down(needs, depth + 1, spent + need.cost(offer), levels - 1, edit steps)
    @put_back(replaced_count)
    @rooms[ram] += need.ewe_count
  }
}

// Whether `explore` would take more than `max_steps` here. It looks deeper for as long as that
// keeps doubling the count.
fn Branching.would_exceed(
  edit self,
  needs: [Need],
  depth: Size,
  spent: Cost,
  max_steps: Int,
) -> Bool {
  var counted = 0
  for levels in 0..@order.size {
    var steps = max_steps
    @count_down(needs, depth, spent, levels, edit steps)
    if steps < 0 { return true }
    if max_steps - steps <= 2 * counted { return false }
    counted = max_steps - steps
  }

  false
}

// One for each of four cores. It only affects the speed, since a futile search changes nothing.
const branches_counted = 4

// Whether each of the first few branches from here would take more than its share of the steps.
fn Branching.would_run_out(
  self,
  needs: [Need],
  depth: Size,
  spent: Cost,
  outlook: Outlook,
) -> Bool {
  Prospect { group, first, cost: least, .. } = @prospects[@order[depth]]
  need = needs[group]
  var branches = List<Size>(), offer = Size(first)
  while branches.size < branches_counted
      and offer < need.offer_count()
      and outlook.bound - least + need.cost(offer) < @best_cost {
    branches.push(offer)
    offer = need.next_with_room(@rooms, offer + 1)
  }

  share = @steps_left / branches.size
  parallel
    .map(branches, taken => {
      var branch = copy self
      branch.rooms[need.rams[taken]] -= need.ewe_count
      branch.would_exceed(needs, depth + 1, spent + need.cost(taken), share)
    })
    .all(exceeds => exceeds)
}

// True only if `run` would use up its steps and find nothing. A large search often does, since it
// never gets back to its first few choices. `rules_out` says if no better plan has those placings.
pub fn Branching.is_futile(take self, needs: [Need], rules_out: fn([Placing]) -> Bool) -> Bool {
  var placings = List<Placing>(), spent = Cost(0)
  for depth in 0..@order.size {
    outlook = @look_ahead(needs, depth, spent)
    if outlook.bound >= @best_cost { return false }

    @order.swap(depth, outlook.next)
    if rules_out(placings) { return @would_run_out(needs, depth, spent, outlook) }

    Prospect { group, first, first_ram, ewe_count, cost, .. } = @prospects[@order[depth]]
    placings.push(Placing { group, offer: first })
    @rooms[first_ram] -= ewe_count
    spent += cost
  }

  false
}
