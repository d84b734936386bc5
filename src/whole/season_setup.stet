// Turns a herd into the numbers that a plan is chosen by.
import ../mistakes { Mistake }
import ../percent { Percent }
import ../promises { Promise, are_filed }
import ../reading/notes { Herd }
import ./seasons { Season, SeasonGroup }
import ./tally { PoorPairing, is_ram_of }

// The season has the herd's groups and rams, in the same order.
pub spec fn is_season_of(herd: Herd, generations: Int, season: Season) -> Bool {
  season.groups.size == herd.groups.size
    and season.rams.size == herd.rams.size
    and (every at, group in season.groups { group.ewe_count == herd.groups[at].ewes.size })
    and every number, ram in season.rams {
      is_ram_of(herd, generations, number, herd.groups.size, ram)
    }
}

// Each group's poor pairings come with the season, in no order.
pub fn season_of(
  herd: Herd,
  limit: Percent,
  generations: Int,
  agreed: [Promise] = [],
) -> (Season, List<List<PoorPairing>>) {
  claim if herd.groups.is_empty() or herd.rams.is_empty() {
    fails
  } else {
    succeeds or not agreed.is_empty()
  }

  claim if succeeds {
    are_filed(agreed, result.0.promised) and seasons.can_keep_promises(result.0)
  }

  claim if succeeds {
    result.0.limit == limit and is_season_of(herd, generations, result.0)
  }

  if herd.groups.is_empty() {
    fail Mistake { message: "no ewe has a group, so there's nothing to plan" }
  }

  if herd.rams.is_empty() {
    fail Mistake { message: "no ram has max_ewes, so none is on offer" }
  }

  groups = herd.groups.map(group => SeasonGroup {
    ewe_count: group.ewes.size,
    flock: herd.flocks[group.ewes[0]],
  })

  promised = promises.by_group(herd, agreed)
  (rams, poor) = tally.rams_of(herd, limit, generations)
  season = Season { limit, groups, rams, promised }
  promises.check(herd, season, poor, agreed)
  (season, poor)
}
