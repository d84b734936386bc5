// The rams who could take each group, and what each would cost the plan.
import parallel
import sorted/numbers
import ../seasons { Season }

// One number ranks plans by the ewes left without a ram, then total kinship, then rams with thin
// records, then borrowings. Each weight is more than all of the later terms can add up to.
pub type Cost = i128

// What an offer costs. It's kept as a *rank*, which has these parts in order from its top bit.
pub data Terms { kinship: Int, is_thin: Bool, is_borrowed: Bool }

// The cheapest offer is first. The last is to go without, which is an offer from an extra ram who
// has room for every ewe. Other modules name an offer by its position.
pub type Need {
  pub readonly ewe_count: Size,
  pub readonly rams: List<u32>,
  ranks: List<u64>,  // For all but the last.
  thin_weight: u32,
  cost_without: Cost,
}

pub fn needs_of(season: Season) -> List<Need> {
  without_ram = u32(season.rams.size)
  ram_bits = without_ram.bit_width()
  thin_weight = u32(season.groups.size + 1)
  ewe_weight = Cost(thin_weight) * thin_weight * (Cost(season.ewe_total()) * season.limit.units + 1)

  parallel.filled_by(season.groups.size, at => {
    group = season.groups[at]
    var ranks = List<u64>()
    ranks.reserve_exact(season.rams.size)
    for ram, candidate in season.rams {
      if group.ewe_count > candidate.max_ewes or not season.allows(at, ram) { continue }
      rank = 4 * candidate.totals[at]
        + 2 * Int(candidate.has_thin_records)
        + Int(season.is_borrowed(at, ram))
      ranks.push((u64(rank) << ram_bits) | u64(ram))  // Each is sorted with its ram attached.
    }

    numbers.sort_u64s(edit ranks)
    var rams = List.filled(ranks.size + 1, without_ram)
    for offer, edit rank in ranks {
      rams[offer] = u32(rank & ((u64(1) << ram_bits) - 1))
      rank >>= ram_bits
    }

    Need {
      ewe_count: group.ewe_count,
      rams,
      ranks,
      thin_weight,
      cost_without: ewe_weight * group.ewe_count,
    }
  })
}

pub inline fn Need.offer_count(self) -> Size { @rams.size }

pub inline fn Need.going_without(self) -> Size { @ranks.size }

pub inline fn Need.terms(self, offer: Size) -> Terms {
  rank = @ranks[offer]
  Terms { kinship: Int(rank >> 2), is_thin: (rank & 2) != 0, is_borrowed: (rank & 1) != 0 }
}

// Starts to fetch the terms of the 16 offers from `start` on.
pub inline fn Need.prefetch_terms(self, start: Size) {
  @ranks.prefetch(start)
  @ranks.prefetch(start + 8)
}

pub inline fn Need.cost(self, offer: Size) -> Cost {
  if offer == @going_without() { return @cost_without }

  Terms { kinship, is_thin, is_borrowed } = @terms(offer)
  Cost(u64(@thin_weight) * @thin_weight) * kinship
    + Cost(Int(is_thin) * @thin_weight + Int(is_borrowed))
}

// How many offers cost less than this one.
pub fn Need.cheaper_count(self, offer: Size) -> Size {
  rank = @ranks.get(offer) else return @ranks.size
  @ranks.partition_point(other => other < rank)
}

// The first offer from `start` on that has room, or else the number of offers.
pub inline fn Need.next_with_room(self, rooms: [Int], start: Size) -> Size {
  for offer in start..@rams.size {
    if rooms[@rams[offer]] >= @ewe_count { return offer }
  }

  @rams.size
}
