// The family's rules in the terms of the notes: about each ewe, and not the season's figures for
// her group. Groups and rams are positions in the herd's lists of them.
import ../percent { Millionths, Percent }
import ../promises { Promise }
import ../reading/notes { Herd }
import ./season_setup { is_season_of }
import ./seasons
import ./whole_plan { Plan }

// What the product gave for this very ram with each of this group's ewes, if the plan has that.
spec fn kinships(herd: Herd, plan: Plan, ram: Int, group: Int) -> [Millionths]? {
  offered = herd.rams.get(ram) else return none
  members = herd.groups.get(group) else return none
  figures = plan.season.rams.get(ram) else return none
  column = figures.columns.get(group) else return none
  is_theirs = column.ram == offered.id and column.ewes == members.ewes
  if is_theirs and column.kinships.size == members.ewes.size { column.kinships } else { none }
}

// No ewe is put to a ram who is closer kin to her than the limit.
pub spec fn keeps_limit(herd: Herd, limit: Percent, plan: Plan) -> Bool {
  plan.choices.size == herd.groups.size and every group, choice in plan.choices {
    if choice is some(ram) {
      kinships(herd, plan, ram, group) is some(ewes)
        and every kinship in ewes { kinship <= limit.units }
    }
  }
}

// How many ewes the first `count` groups bring to this ram.
spec fn ewes_put_to(herd: Herd, plan: Plan, ram: Int, count: Int) -> Int {
  range_list(0, count).sum(group => {
    if plan.choices.get(group) is some(some(chosen))
        and chosen == ram
        and herd.groups.get(group) is some(members) {
      members.ewes.size
    } else {
      0
    }
  })
}

// No ram gets more ewes than the notes allow him.
pub spec fn spares_rams(herd: Herd, plan: Plan) -> Bool {
  every ram, offered in herd.rams {
    ewes_put_to(herd, plan, ram, herd.groups.size) <= offered.max_ewes
  }
}

// If a group goes without, then each ram lacks room for it or is over the limit for one of its
// ewes.
pub spec fn wastes_no_ram(herd: Herd, limit: Percent, plan: Plan) -> Bool {
  plan.choices.size == herd.groups.size and every group, members in herd.groups {
    if plan.choices[group] is none {
      every ram, offered in herd.rams {
        ewes_put_to(herd, plan, ram, herd.groups.size) + members.ewes.size > offered.max_ewes
          or kinships(herd, plan, ram, group) is some(ewes)
            and any kinship in ewes { kinship > limit.units }
      }
    }
  }
}

// Each promised group has its promised ram.
pub spec fn keeps_promises(agreed: [Promise], plan: Plan) -> Bool {
  every promise in agreed {
    promise.group < plan.choices.size and plan.choices[promise.group] == promise.ram
  }
}

// Neither the ram nor any of the group's ewes has a gap in the last `generations`.
pub spec fn can_be_judged(herd: Herd, generations: Int, ram: Int, group: Int) -> Bool {
  offered = herd.rams.get(ram) else return false
  members = herd.groups.get(group) else return false
  herd.has_full_records(offered.id, generations)
    and every ewe in members.ewes { herd.has_full_records(ewe, generations) }
}

// Any plan for the herd's season keeps the rules for each ewe.
pub proof fn plan_keeps_rules(herd: Herd, generations: Int, plan: Plan) {
  require is_season_of(herd, generations, plan.season)
  claim keeps_limit(herd, plan.season.limit, plan)
  claim spares_rams(herd, plan)
  claim wastes_no_ram(herd, plan.season.limit, plan)

  prove every ram in 0..herd.rams.size {
    ewes_put_to(herd, plan, ram, herd.groups.size)
      == seasons.ewes_given(plan.season.groups, plan.choices, ram, herd.groups.size)
  }
}
