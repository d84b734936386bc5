// The search as it was before it was tuned. The real one has to find the very same plans.
import random
import ../seasons { Choices, Season }
import ../whole_plan { Plan }
import ./search { Effort, Recommendation }

type Cost = i128

// Going without is an offer too, from an extra ram after the last, who has room for every ewe.
type Offer { ram: Size, cost: Cost }

type Need { ewe_count: Size, offers: List<Offer> }  // The cheapest offer is first.

// One number ranks plans by the ewes left without a ram, then total kinship, then rams with thin
// records, then borrowings. Each weight is more than all of the later terms can add up to.
fn needs_of(season: Season) -> List<Need> {
  thin_weight = Cost(season.groups.size + 1)
  kinship_weight = thin_weight * thin_weight
  ewe_weight = kinship_weight * (Cost(ewe_total(season)) * season.limit.units + 1)

  List.filled_by(season.groups.size, at => {
    group = season.groups[at]
    var offers = List<Offer>()
    for ram, candidate in season.rams {
      if group.ewe_count > candidate.max_ewes or not season.allows(at, ram) { continue }
      cost = kinship_weight * candidate.totals[at]
        + thin_weight * Int(candidate.has_thin_records)
        + Int(season.is_borrowed(at, ram))
      offers.push(Offer { ram, cost })
    }

    offers.push(Offer { ram: season.rams.size, cost: ewe_weight * group.ewe_count })
    Need { ewe_count: group.ewe_count, offers: offers.sorted_by(offer => offer.cost) }
  })
}

fn ewe_total(season: Season) -> Size { season.groups.sum(group => group.ewe_count) }

// The best plan so far. `rooms` is how many more ewes each ram could take.
type Draft { taken: List<Offer>, rooms: List<Int> }

fn Draft.empty(season: Season, needs: [Need]) -> Draft {
  Draft {
    taken: needs.map(need => need.offers[need.offers.size - 1]),
    rooms: season.rams.map(ram => Int(ram.max_ewes)) + [0],
  }
}

fn Draft.without_ram(self) -> Size { @rooms.size - 1 }

// Gives each group that has no ram the cheapest one with room, largest group first.
fn Draft.fill(edit self, needs: [Need]) {
  for group in all_groups(needs).sorted_by(group => -needs[group].ewe_count) {
    if @taken[group].ram != @without_ram() { continue }
    Need { ewe_count, offers } = needs[group]
    @rooms[@without_ram()] += ewe_count
    @taken[group] = offers[next_with_room(needs[group], @rooms, 0)]
    @rooms[@taken[group].ram] -= ewe_count
  }
}

fn all_groups(needs: [Need]) -> List<Size> { List<Size>.filled_by(needs.size, group => group) }

// The position of the first offer from `start` on that has room, or else the number of offers.
fn next_with_room(need: Need, rooms: [Int], start: Size) -> Size {
  for at in start..need.offers.size {
    if rooms[need.offers[at].ram] >= need.ewe_count { return at }
  }

  need.offers.size
}

type Placing { group: Size, offer: Offer }

// A branch-and-bound search over some of the groups. At each depth, the placings before it are
// decided, and the rest are open.
type Branching { placings: List<Placing>, best: List<Placing>, best_cost: Cost, steps_left: Int }

fn Branching.explore(edit self, needs: [Need], edit rooms: [Int], depth: Size, spent: Cost) {
  // No plan from here can beat one in which each open group gets its cheapest offer with room.
  // The next to be decided is the one that would lose most by missing that offer.
  var bound = spent, next = depth, most_regret = Cost(-1)
  for at in depth..@placings.size {
    need = needs[@placings[at].group]
    first = next_with_room(need, rooms, 0)
    second = next_with_room(need, rooms, first + 1)
    @steps_left -= second
    bound += need.offers[first].cost
    regret = if second < need.offers.size {
      need.offers[second].cost - need.offers[first].cost
    } else {
      0
    }

    if regret > most_regret { (next, most_regret) = (at, regret) }
  }

  if bound >= @best_cost { return }
  if depth == @placings.size {
    @best.copy_from(@placings)
    @best_cost = bound
    return
  }

  @placings.swap(depth, next)
  need = needs[@placings[depth].group]
  others = bound - need.offers[next_with_room(need, rooms, 0)].cost
  for offer in need.offers {
    if others + offer.cost >= @best_cost or @steps_left < 0 { return }
    if rooms[offer.ram] < need.ewe_count { continue }

    @placings[depth].offer = offer
    rooms[offer.ram] -= need.ewe_count
    @explore(needs, edit rooms, depth + 1, spent + offer.cost)
    rooms[offer.ram] += need.ewe_count
  }
}

// Chooses again for these groups, leaving the rest as they are, and keeps the result if it's
// better. Returns true if it ruled out every other choice for them within `max_steps`.
fn Draft.replan(edit self, needs: [Need], groups: [Size], max_steps: Int) -> Bool {
  placings = groups.map(group => Placing { group, offer: @taken[group] })
  var branching = Branching {
    placings,
    best: placings,
    best_cost: placings.sum(placing => placing.offer.cost),
    steps_left: max_steps,
  }

  for Placing { group, offer } in placings { @rooms[offer.ram] += needs[group].ewe_count }
  branching.explore(needs, edit @rooms, 0, 0)
  for Placing { group, offer } in branching.best {
    @taken[group] = offer
    @rooms[offer.ram] -= needs[group].ewe_count
  }

  branching.steps_left >= 0
}

const groups_in_round = 16
const steps_in_round = 20_000

// Picks groups that are in each other's way: one, then those that have a ram whom it wants, and so
// on.
fn Draft.rivals(self, needs: [Need], edit rng: random.Rng) -> List<Size> {
  var groups: List<Size> = [rng.below(needs.size)]
  for _ in 0..2 * groups_in_round {
    if groups.size >= groups_in_round { break }

    offers = needs[groups[groups.size - 1 - rng.below(rng.below(groups.size) + 1)]].offers
    wanted = offers[rng.below(rng.below(offers.size) + 1)].ram  // Cheaper ones are likelier.
    var holders = all_groups(needs).filter(group => @taken[group].ram == wanted)
    rng.shuffle(edit holders)
    for group in holders.first_items(groups_in_round / 2) { _ = groups.push_unique(group) }
  }

  groups
}

pub fn recommend(take season: Season, effort: Effort = Effort {}) -> Recommendation {
  needs = needs_of(season)
  var draft = Draft.empty(season, needs), rng = random.new(0)
  draft.fill(needs)

  var is_best = draft.replan(needs, all_groups(needs), effort.full_steps / 100)
  if not is_best {
    for _ in 0..min(effort.rounds_per_group * needs.size, effort.max_rounds) {
      _ = draft.replan(needs, draft.rivals(needs, edit rng), steps_in_round)
    }

    is_best = draft.replan(needs, all_groups(needs), effort.full_steps)
    draft.fill(needs)  // A late move may have made room.
  }

  choices: Choices =
    draft.taken.map(offer => if offer.ram == draft.without_ram() { none } else { offer.ram })
  plan =
    Plan.approve(season, choices) else panic("the search only proposes plans that keep the rules")
  Recommendation { plan, is_best }
}
