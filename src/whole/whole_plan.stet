// A plan that keeps each group whole. A `Plan` can only be made here, so whatever the search
// proposes, nothing is recommended unless it keeps the family's rules.
import ./seasons {
  Choices, Season, is_complete, keeps_limit, keeps_promises, spares_rams, wastes_no_ram,
}

pub type Plan { pub readonly season: Season, pub readonly choices: Choices }
  claim is_complete(@season, @choices)
  claim keeps_limit(@season, @choices)
  claim spares_rams(@season, @choices)
  claim wastes_no_ram(@season, @choices)
  claim keeps_promises(@season, @choices)

pub fn Plan.approve(take season: Season, take choices: Choices) -> Plan? {
  claim (result is not none)
    == (is_complete(old season, old choices)
      and keeps_limit(old season, old choices)
      and spares_rams(old season, old choices)
      and wastes_no_ram(old season, old choices)
      and keeps_promises(old season, old choices))
  claim if result is some(plan) { plan.season == old season and plan.choices == old choices }
  claim never panics

  ram_count = season.rams.size
  if choices.size != season.groups.size { return none }
  if choices.any(choice => choice is some(ram) and ram >= ram_count) { return none }

  loads = season.loads(choices)
  for ram in 0..ram_count {
    if loads[ram] > season.rams[ram].max_ewes { return none }
  }

  for group, choice in choices {
    if season.promised[group] is some(promised) and choice != promised { return none }

    if choice is some(ram) {
      if not season.allows(group, ram) { return none }
    } else {
      for ram in 0..ram_count {
        has_room = season.groups[group].ewe_count <= season.rams[ram].max_ewes - loads[ram]
        if has_room and season.allows(group, ram) { return none }
      }
    }
  }

  Plan { season, choices }
}
