// The best plan so far.
import ../seasons { Choices, Season }
import ./branching { Branching, Placing }
import ./offers { Cost, Need }

pub type Draft {
  pub readonly needs: List<Need>,
  pub readonly taken: List<Size>,           // Each group's offer.
  pub readonly rams: List<u32>,             // The ram who made that offer.
  pub readonly cheaper_counts: List<Size>,  // How many of its offers cost less.
  pub readonly rooms: List<Int>,            // How many more ewes each ram could take.
  pub readonly holders: List<List<u32>>,    // Each ram's groups, in order.
}

// A draft in which every group goes without.
pub fn Draft.new(season: Season) -> Draft {
  needs = offers.needs_of(season)
  Draft {
    taken: needs.map(need => need.going_without()),
    rams: List.filled(needs.size, u32(season.rams.size)),
    cheaper_counts: needs.map(need => need.going_without()),
    rooms: season.rams.map(ram => Int(ram.max_ewes)) + [season.ewe_total()],
    holders: List.filled(season.rams.size, List<u32>())
      + [List.filled_by(needs.size, group => u32(group))],
    needs,
  }
}

pub fn Draft.all_groups(self) -> List<u32> { List.filled_by(@needs.size, group => u32(group)) }

pub fn Draft.ram_of(self, group: Size) -> Size? {
  need = @needs[group]
  if @taken[group] == need.going_without() { none } else { @rams[group] }
}

pub fn Draft.cost_of(self, group: Size) -> Cost { @needs[group].cost(@taken[group]) }

pub fn Draft.choices(self) -> Choices { List.filled_by(@needs.size, group => @ram_of(group)) }

pub fn Draft.place(edit self, placing: Placing) {
  Placing { group, offer } = placing
  if offer == @taken[group] { return }

  need = @needs[group]
  (from, to) = (@rams[group], need.rams[offer])
  (@taken[group], @rams[group], @cheaper_counts[group]) = (offer, to, need.cheaper_count(offer))
  @rooms[from] += need.ewe_count
  @rooms[to] -= need.ewe_count
  @holders[from].remove(@holders[from].partition_point(other => other < group))
  @holders[to].insert(@holders[to].partition_point(other => other < group), group)
}

// Gives each group that has no ram the cheapest one with room, largest group first.
pub fn Draft.fill(edit self) {
  for group in @all_groups().sorted_by(group => -@needs[group].ewe_count) {
    if @ram_of(group) is none {
      @place(Placing { group, offer: @needs[group].next_with_room(@rooms, 0) })
    }
  }
}

// A search that chooses again for these groups, and leaves the rest as they are.
pub fn Draft.branching(self, groups: [u32], max_steps: Int) -> Branching {
  Branching(@needs, @rooms, groups.map(group => Placing { group, offer: @taken[group] }), max_steps)
}

// What that search finds, if it's better than the draft.
pub fn Draft.better_placings(self, groups: [u32], max_steps: Int) -> List<Placing>? {
  var search = @branching(groups, max_steps)
  _ = search.run(@needs)
  if search.best.all(placing => placing.offer == @taken[placing.group]) {
    none
  } else {
    search.best
  }
}
