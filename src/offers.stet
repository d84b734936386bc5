// The rams who could take each group, and what each would cost the plan.
import parallel
import sorted/numbers
import ./mating { Season }

// One number ranks plans by the ewes left without a ram, then total kinship, then rams with thin
// records, then borrowings. Each weight is more than all of the later terms can add up to.
pub type Cost = i128

// An offer is packed so that it sorts by cost, and then by ram. From the top, its bits are the
// total kinship, whether the ram's records are thin, whether he's borrowed, and his number.
type Offer = u64

// The cheapest offer is first. The last is to go without, which is an offer from an extra ram who
// has room for every ewe. Other modules name an offer by its position.
pub type Need {
  pub readonly ewe_count: Size,
  offers: List<Offer>,
  ram_bits: Int where 0 <= it < 56,
  thin_weight: u32,
  cost_without: Cost,
}

pub fn needs_of(season: Season) -> List<Need> {
  without_ram = Offer(season.rams.size)
  ram_bits = without_ram.bit_width()
  thin_weight = u32(season.groups.size + 1)
  ewe_weight = Cost(thin_weight) * thin_weight * (Cost(season.ewe_total()) * season.limit.units + 1)

  parallel.filled_by(season.groups.size, at => {
    group = season.groups[at]
    var offers = List<Offer>()
    offers.reserve_exact(season.rams.size + 1)
    for ram, candidate in season.rams {
      if group.ewe_count > candidate.max_ewes or not season.allows(at, ram) { continue }
      rank = 4 * candidate.totals[at]
        + 2 * Int(candidate.has_thin_records)
        + Int(season.is_borrowed(at, ram))
      offers.push((Offer(rank) << ram_bits) | Offer(ram))
    }

    numbers.sort_u64s(edit offers)
    offers.push(without_ram)
    Need {
      ewe_count: group.ewe_count,
      offers,
      ram_bits,
      thin_weight,
      cost_without: ewe_weight * group.ewe_count,
    }
  })
}

pub inline fn Need.offer_count(self) -> Size { @offers.size }

pub inline fn Need.going_without(self) -> Size { @offers.size - 1 }

pub inline fn Need.ram(self, offer: Size) -> Size {
  Size(@offers[offer] & ((Offer(1) << @ram_bits) - 1))
}

pub inline fn Need.cost(self, offer: Size) -> Cost {
  if offer == @going_without() { return @cost_without }

  rank = @offers[offer] >> @ram_bits
  kinship_weight = u64(@thin_weight) * @thin_weight
  Cost(kinship_weight) * Cost(rank >> 2) + Cost(((rank >> 1) & 1) * @thin_weight + (rank & 1))
}

// The first offer from `start` on that has room, or else the number of offers.
pub inline fn Need.next_with_room(self, rooms: [Int], start: Size) -> Size {
  for offer in start..@offers.size {
    if rooms[@ram(offer)] >= @ewe_count { return offer }
  }

  @offers.size
}
