// A plan that gives each ewe her own ram. A `SplitPlan` can only be made here, so whatever the
// search proposes, nothing is recommended unless it keeps the family's rules.
import ./chains
import ./pens
import ./rosters { Mates, Roster, ewes_given }

pub type SplitPlan { pub readonly roster: Roster, pub readonly mates: Mates }
  claim @roster.permits(@mates)
  claim @roster.serves_most(@mates)

// Drops each pairing that's over the limit, or that its ram has no room for.
fn within_rules(roster: Roster, proposed: [Size?]) -> Mates {
  claim roster.permits(result)

  var mates = Mates(), rooms = roster.rams.map(ram => ram.max_ewes)
  for ewe in 0..roster.ewe_count {
    invariant every ram, room in rooms {
      room == roster.rams[ram].max_ewes - ewes_given(mates, ram)
    }

    if proposed.get(ewe) is some(some(ram))
        and ram < rooms.size
        and rooms[ram] > 0
        and roster.allows(ewe, ram) {
      mates.push(ram)
      rooms[ram] -= 1
    } else {
      mates.push(none)
    }
  }

  mates
}

// Makes any mates keep the rules, serve as many ewes as can be served, and have no pens to join.
pub fn mended(roster: Roster, proposed: [Size?]) -> Mates {
  claim roster.permits(result) and roster.serves_most(result)

  var mates = within_rules(roster, proposed)
  loop {
    better = chains.serving_more(roster, mates) else pens.joined(roster, mates) else return mates
    mates = within_rules(roster, better)
  }
}

pub fn SplitPlan.new(take roster: Roster, proposed: [Size?]) -> SplitPlan {
  claim result.roster == old roster

  mates = mended(roster, proposed)
  SplitPlan { roster, mates }
}
