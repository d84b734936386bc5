// Plays one round. It makes just the choices that `Branching` would, in the same steps, but a round
// is small enough to keep each group's offers as the bits of a word, and its costs in an Int.
// So no number here changes the plan. A round that's over these limits is left to `Branching`.
import masks { clear_first_set_bit, first_set_bit }
import cpu/simd
import cpu/simd512
import ./branching { Placing }
import ./draft { Draft }

// A member is a position in the round's groups. There's room for the most that `rounds` picks.
pub const max_members = 24
type Member = u8 where it < max_members
type Depth = Int where 0 <= it <= max_members

// These weights put a round's plans and regrets in the same order as `offers.Cost` does. For that,
// `thin_weight` has to be more than `max_members`.
const thin_weight = 32
const kinship_weight = thin_weight * thin_weight
const max_ewes = 4096
const ewe_weight = kinship_weight * (max_ewes * 1_000_000 + 1)
type Cost = Int where 0 <= it <= ewe_weight * max_ewes

// An offer that had room at the start. Entries are only listed as they're needed. After going
// without comes a copy of it, with the next number, to be its second.
type Entry { cost: Cost = 0, offer: u32 = 0, ram: u32 = 0 }
const max_entries = 64  // The bits of a word.

// For each member, a bit for some of its entries.
type Bits = [u64; max_members]

// A ram who has been given a group on the way to this depth, and the room that it left him.
type Move { ram: u32 = 0, room: Int = 0 }

// The round has too many ewes or entries for a playout.
pub data TooLarge {}

// It's used for one round after another.
pub type Playout {
  size: Depth = 0,
  groups: [u32; max_members] = [0; max_members],
  ewe_counts: [Int; max_members] = [0; max_members],
  entries: [[Entry; max_entries + 1]; max_members] = [[Entry {}; max_entries + 1]; max_members],
  entry_counts: [Size; max_members] = [0; max_members],
  offers_seen: [Size; max_members] = [0; max_members],
  first_rooms: List<Int> = [],
  rooms: List<Int> = [],
  ram_slots: List<u32> = [],  // Where each ram's entries are in `of_ram`, or 0 if he has none.
  of_ram: List<Bits> = [],
  with_room: [Bits; max_members + 1] = [[0; max_members]; max_members + 1],  // At each depth.
  moves: [Move; max_members + 1] = [Move {}; max_members + 1],
  order: [Member; max_members] = [0; max_members],
  chosen: [u32; max_members] = [0; max_members],
  best: [u32; max_members] = [0; max_members],
  best_cost: Int = 0,
  steps_left: Int = 0,
}

pub fn Playout.new() -> Playout { Playout {} }

inline fn cost_of(draft: Draft, group: u32, offer: Size) -> Cost {
  need = draft.needs[group]
  if offer == need.going_without() { return ewe_weight * need.ewe_count }

  terms = need.terms(offer)
  kinship_weight * terms.kinship + thin_weight * Int(terms.is_thin) + Int(terms.is_borrowed)
}

inline fn Playout.add_entry(edit self, member: Member, entry: Entry, depth: Depth) {
  if @entry_counts[member] >= max_entries { fail TooLarge {} }

  bit = u64(1) << @entry_counts[member]
  @entries[member][@entry_counts[member]] = entry
  @entry_counts[member] += 1
  if @ram_slots[entry.ram] == 0 {
    @ram_slots[entry.ram] = u32(@of_ram.size)
    @of_ram.push([0; max_members])
  }

  @of_ram[@ram_slots[entry.ram]][member] |= bit
  for above in 0..=depth {
    @with_room[above][member] |= bit
    if (@moves[above].ram == entry.ram) & (@moves[above].room < @ewe_counts[member]) { break }
  }
}

// Lists some more of a member's entries. Returns false if there are no more.
simd fn Playout.list_more(edit self, draft: Draft, member: Member, depth: Depth) -> Bool {
  simd512.enable()
  simd.enable_gathers()
  group = @groups[member]
  rams = draft.needs[group].rams[..]
  (rooms, ewe_count) = (@first_rooms[..], @ewe_counts[member])
  for start in @offers_seen[member]..rams.size by 16 {
    draft.needs[group].prefetch_terms(start)
    var found = u64(with_room_for(ewe_count, rams[start..], rooms))
    if found == 0 { continue }

    for _ in 0..min(found.count_ones(), entries_at_once) {
      offer = start + first_set_bit(found)
      found = clear_first_set_bit(found)
      entry = Entry { cost: cost_of(draft, group, offer), offer: u32(offer), ram: rams[offer] }
      @add_entry(member, entry, depth)
      if offer + 1 == rams.size {
        @add_entry(member, Entry { ..entry, offer: u32(rams.size) }, depth)
      }
    }

    @offers_seen[member] = start + min(first_set_bit(found), 16)
    return true
  }

  false
}

// Looking ahead needs two, and most of the later ones are never tried.
const entries_at_once = 3

// A bit for each of the first 16 of these rams who has room.
inline fn with_room_for(ewe_count: Int, rams: [u32], rooms: [Int]) -> u16 {
  if rams.size >= 16 { return masks.bitmask_x16(k => rooms[rams[k]] >= ewe_count) }

  var found: u16 = 0
  for at, ram in rams { found |= u16(rooms[ram] >= ewe_count) << at }
  found
}

// An *urgency* packs a regret and a position in `order` into one Int, so that `max` finds both. The
// position counts down, so that the first wins a tie, as it does in `Branching`.
const position_count = 32  // A power of two that's at least `max_members`.
const last_position = position_count - 1

inline fn urgency_of(regret: Int, at: Int) -> Int { regret * position_count + (last_position - at) }

inline fn position_in(urgency: Int) -> Int { last_position - (urgency & last_position) }

// As in `Branching`, but with the greatest urgency in place of `next`.
type Outlook { bound: Int = 0, urgency: Int = 0, steps: Int = 0 }

// Returns none if some open member has fewer than two entries with room.
inline fn Playout.look_ahead(self, depth: Depth) -> Outlook? {
  var bound = 0, urgency = 0, steps = 0, seconds = 0
  for at in depth..@size {
    member = @order[at]
    bits = @with_room[depth][member]
    second_at = first_set_bit(clear_first_set_bit(bits))
    (first, second) = (@entries[member][first_set_bit(bits)], @entries[member][second_at])
    seconds |= second_at
    steps += second.offer
    bound += first.cost
    urgency = max(urgency, urgency_of(second.cost - first.cost, at))
  }

  if seconds >= max_entries { none } else { Outlook { bound, urgency, steps } }
}

simd fn Playout.list_and_look_ahead(edit self, draft: Draft, depth: Depth) -> Outlook {
  for at in depth..@size {
    member = @order[at]
    while @with_room[depth][member].count_ones() < 2 and @list_more(draft, member, depth) {}
  }

  @look_ahead(depth) else panic("there's always room to go without")
}

// Tries each offer for the most urgent member. `outlook` is this depth's, and can beat the best.
simd fn Playout.branch(edit self, draft: Draft, depth: Depth, spent: Int, outlook: Outlook)
    fails TooLarge {
  simd512.enable()
  if depth >= @size {
    (@best, @best_cost) = (@chosen, spent)
    return
  }

  @order.swap(depth, position_in(outlook.urgency))
  member = @order[depth]
  others = spent + outlook.bound - @entries[member][first_set_bit(@with_room[depth][member])].cost
  offer_count = draft.needs[@groups[member]].offer_count()
  var tried: u64 = 0
  while @steps_left >= 0 {
    untried = @with_room[depth][member] & ~tried
    if untried == 0 {
      if @list_more(draft, member, depth) { continue }
      return
    }

    tried |= untried ^ clear_first_set_bit(untried)
    Entry { cost, offer, ram } = @entries[member][first_set_bit(untried)]
    if others + cost >= @best_cost or offer == offer_count { return }

    room = @rooms[ram] - @ewe_counts[member]
    @moves[depth] = Move { ram, room }
    var bits = copy @with_room[depth]
    his = @of_ram[@ram_slots[ram]]
    for k in 0..max_members {
      bits[k] &= ~(if @ewe_counts[k] > room { his[k] } else { 0 })
    }

    @with_room[depth + 1] = bits

    below = @look_ahead(depth + 1) else @list_and_look_ahead(draft, depth + 1)
    @steps_left -= below.steps
    if spent + cost + below.bound >= @best_cost { continue }

    @chosen[member] = offer
    @rooms[ram] = room
    @branch(draft, depth + 1, spent + cost, below)
    @rooms[ram] = room + @ewe_counts[member]
  }
}

// Takes the groups from their rams. Returns whether any of them could then have a cheaper offer.
inline fn Playout.release(edit self, draft: Draft, groups: [u32]) -> Bool {
  @first_rooms.clear()
  @first_rooms.extend(draft.rooms)
  for group in groups {
    @first_rooms[draft.rams[group]] += draft.needs[group].ewe_count
  }

  groups.any(group => {
    need = draft.needs[group]
    need.rams[..draft.cheaper_counts[group]].any(ram => @first_rooms[ram] >= need.ewe_count)
  })
}

// Returns better offers for these groups, if it finds any within `max_steps`.
pub simd fn Playout.run(edit self, draft: Draft, groups: [u32], max_steps: Int) -> List<Placing>? {
  if groups.all(group => draft.cheaper_counts[group] == 0) or not @release(draft, groups) {
    return none
  }

  if groups.sum(group => draft.needs[group].ewe_count) > max_ewes { fail TooLarge {} }

  @size = groups.size
  for member, group in groups {
    (@groups[member], @ewe_counts[member]) = (group, draft.needs[group].ewe_count)
    (@entry_counts[member], @offers_seen[member], @with_room[0][member]) = (0, 0, 0)
    @order[member] = Member(member)
    draft.needs[group].rams.prefetch(0)
    draft.needs[group].prefetch_terms(0)
  }

  @rooms.clear()
  @rooms.extend(@first_rooms)
  @ram_slots.clear()
  @ram_slots.grow_to(@rooms.size, 0)
  @of_ram.clear()
  @of_ram.push([0; max_members])

  draft_cost = groups.sum(group => Int(cost_of(draft, group, draft.taken[group])))
  outlook = @list_and_look_ahead(draft, 0)
  (@best_cost, @steps_left) = (draft_cost, max_steps - outlook.steps)
  @branch(draft, 0, 0, outlook)
  if @best_cost == draft_cost { return none }

  List.filled_by(@size, member => Placing { group: groups[member], offer: @best[member] })
}
