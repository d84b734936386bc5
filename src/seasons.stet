// Turns a herd into the numbers that a plan is chosen by.
import ./ancestry
import ./matrix { Matrix }
import ./mating { Candidate, Group, Season }
import ./notes { Herd }
import ./percent { Percent }
import ./sheet { Mistake }

// The season has the herd's rams, groups and ewes in the same order as the herd does.
pub fn season_of(herd: Herd, limit: Percent, generations: Int) -> Season {
  if herd.groups.is_empty() {
    fail Mistake { message: "no ewe has a group, so there's nothing to plan" }
  }

  if herd.rams.is_empty() {
    fail Mistake { message: "no ram has max_ewes, so none is on offer" }
  }

  kinships = Matrix(herd, herd.rams_on_offer(), herd.ewes_to_breed())
  is_thin = herd.rams.map(ram => not ancestry.gaps(herd.pedigree, ram.id, generations).is_empty())

  var groups = List<Group>(), first_ewe = 0
  for group in herd.groups {
    var rows = List.filled(group.ewes.size, List<percent.Millionths>())
    for ewe, edit row in rows { kinships.read_row(first_ewe + ewe, edit row) }
    candidates = List.filled_by(herd.rams.size, ram => Candidate {
      kinships: rows.map(row => percent.of_millionths(row[kinships.columns[ram]])),
      has_thin_records: is_thin[ram],
      is_borrowed: herd.flock(herd.rams[ram].id) != group.flock,
    })

    groups.push(Group { ewe_count: group.ewes.size, candidates })
    first_ewe += group.ewes.size
  }

  Season { limit, max_ewes: herd.rams.map(ram => ram.max_ewes), groups }
}
