// Asks about names that may hide kinship, for `plan` and `why`. A misspelled parent looks like a
// stranger, and a dam with no row is taken for any neighbor's ewe of that name.
import ../reading/notes { Herd }
import ../relatedness/pedigree { Id }
import ./wording { name_list }

const spelling_question = "the spelling of parents who have no row"
const namesake_question = "whether a dam in another flock is only a namesake, for these ewes"

// A line for each of the two doubts that any of these animals raises.
pub fn among(herd: Herd, animals: [Id], lists_all: Bool) -> List<Text> {
  strangers = animals.filter(id => not herd.has_row(id))
  ewes = animals.filter(id => herd.has_dam_elsewhere(id))
  name_list(herd, spelling_question, strangers, lists_all)
    + name_list(herd, namesake_question, ewes, lists_all)
}

pub fn in_herd(herd: Herd, lists_all: Bool) -> List<Text> {
  among(herd, List.filled_by(herd.pedigree.size(), id => Id(id)), lists_all)
}
