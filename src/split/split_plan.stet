// A plan that gives each ewe her own ram. A `SplitPlan` can only be made here, so whatever the
// search proposes, nothing is recommended unless it keeps the family's rules.
import ./chains
import ./pens
import ./rosters { Mates, Roster, ewes_given }

pub type SplitPlan { pub readonly roster: Roster, pub readonly mates: Mates }
  claim @roster.permits(@mates)
  claim @roster.serves_most(@mates)

// Starts from the promises, and adds each other ewe's pairing unless it's over the limit or its ram
// has no room.
fn within_rules(roster: Roster, proposed: [Size?]) -> Mates {
  claim roster.permits(result)

  var mates = copy roster.promised, rooms = roster.rooms(roster.promised)
  for ewe in 0..roster.ewe_count {
    invariant every ram, room in rooms {
      room == roster.rams[ram].max_ewes - ewes_given(mates, ram)
    }

    if mates[ewe] is none
        and proposed.get(ewe) is some(some(ram))
        and ram < rooms.size
        and rooms[ram] > 0
        and roster.allows(ewe, ram) {
      mates[ewe] = ram
      rooms[ram] -= 1
    }
  }

  mates
}

// Makes any mates keep the rules, serve as many ewes as can be served, and have no pens to join.
pub fn mended(roster: Roster, proposed: [Size?]) -> Mates {
  claim roster.permits(result) and roster.serves_most(result)

  var mates = within_rules(roster, proposed)
  loop {
    better = chains.serving_more(roster, mates) else pens.joined(roster, mates) else return mates
    mates = within_rules(roster, better)
  }
}

pub fn SplitPlan.new(take roster: Roster, proposed: [Size?]) -> SplitPlan {
  claim result.roster == old roster

  mates = mended(roster, proposed)
  SplitPlan { roster, mates }
}
