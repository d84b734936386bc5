// The part of the report that explains why rams are too close. It doesn't depend on the plan.
import parallel
import ../percent
import ../reading/notes { Herd }
import ../relatedness/meetings { Meetings }
import ../relatedness/pedigree { Id }
import ../whole/seasons { Season }
import ../whole/tally { PoorPairing }
import ./wording { more }

// Long lists are cut to these lengths, unless the user asks for all.
const rams_listed = 3
const ancestors_listed = 3

fn closest_ewe(herd: Herd, pairing: PoorPairing) -> Id {
  herd.groups[pairing.group].ewes[pairing.closest]
}

// Says how many of the group's ewes the ram is too close to, and explains the closest.
fn explain(herd: Herd, season: Season, pairing: PoorPairing, shared: Meetings, edit text: Text) {
  PoorPairing { group, ram, too_close, .. } = pairing
  ewes = season.groups[group].ewe_count.with_noun("ewe")
  highest = percent.show(season.highest(group, ram))
  text.add("    {herd.ram_name(ram)} is too close to {too_close} of {ewes}.")
  text.add(" The closest is {herd.name(closest_ewe(herd, pairing))}, at {highest}\n")
  for ancestor in shared.closest {
    his = percent.show_share(ancestor.ram_share)
    hers = percent.show_share(ancestor.ewe_share)
    text.add("      through {herd.name(ancestor.id)}: {his} of him, {hers} of her\n")
  }

  if shared.count > shared.closest.size {
    text.add("      {more(shared.count - shared.closest.size, "ancestor")}\n")
  }
}

// `poor` has a list for each group. A flock's own rams come first, since they're the ones that it
// would otherwise have used.
pub fn describe(herd: Herd, season: Season, poor: [List<PoorPairing>], lists_all: Bool) -> Text {
  listed = parallel.map(poor, pairings => {
    var ranked = pairings.sorted_by(
      it => (season.is_borrowed(it.group, it.ram), -season.highest(it.group, it.ram).units, it.ram)
    )
    if not lists_all { ranked.truncate(rams_listed) }
    ranked
  })

  var pairs = List<(Id, Id)>(), first_pairs = List<Size>()
  for pairings in listed {
    first_pairs.push(pairs.size)
    for pairing in pairings {
      pairs.push((herd.rams[pairing.ram].id, closest_ewe(herd, pairing)))
    }
  }

  if pairs.is_empty() { return "" }

  shared = meetings.of_pairs(herd.pedigree, pairs, if lists_all { none } else { ancestors_listed })
  entries = parallel.filled_by(poor.size, group => {
    var text = if poor[group].is_empty() { "" } else { "  {herd.group_name(group)}\n" }
    for at, pairing in listed[group] {
      explain(herd, season, pairing, shared[first_pairs[group] + at], edit text)
    }

    left_out = poor[group].size - listed[group].size
    if left_out > 0 { text.add("    {more(left_out, "ram")}\n") }
    text
  })

  "\nPoor pairings, which the plan avoids\n{entries.join("")}"
}
