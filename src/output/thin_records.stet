// The part of the report that says where the records are too thin. It doesn't depend on the plan.
import ../reading/notes { Herd }
import ../relatedness/pedigree { Id }
import ./wording { listing, name_list, section }

pub data ThinRecords {
  thin_counts: List<Size>,  // How many of each group's ewes have thin records.
  text: Text,
  questions: List<Text>,  // A line for each gap that's worth asking about.
}

// How many of these animals have a gap in their last `generations`.
pub spec fn thin_count(herd: Herd, animals: [Id], generations: Int) -> Int {
  animals.count(animal => not herd.has_full_records(animal, generations))
}

// For each gap, `in_doubt` counts this season's animals who have it.
type Survey { herd: read Herd, generations: Int, lists_all: Bool, in_doubt: Map<Id, Int> = Map() }

// Counts these animals' gaps, and returns the animals that have any.
fn Survey.count_gaps(edit self, animals: [Id]) -> List<Id> {
  claim result == animals.filter(animal => not @herd.has_full_records(animal, @generations))

  var thin = List<Id>()
  for animal in animals {
    gaps = @herd.gaps(animal, @generations)
    for gap in gaps { @in_doubt.increment(gap) }
    if not gaps.is_empty() { thin.push(animal) }
  }

  thin
}

// The gaps, starting with those that leave the most of this season's animals in doubt.
fn Survey.questions(self) -> List<Text> {
  gaps = @in_doubt.entry_list().sorted_by(entry => -entry.value)
  listing(gaps, "gap", @lists_all, entry => {
    "{@herd.describe_gap(entry.key)}, for {entry.value} of this season's animals"
  })
}

pub fn describe(herd: Herd, generations: Int, lists_all: Bool) -> ThinRecords {
  claim result.thin_counts.size == herd.groups.size
  claim every at, group in herd.groups {
    result.thin_counts[at] == thin_count(herd, group.ewes, generations)
  }

  var survey = Survey { herd, generations, lists_all }, thin_counts = List<Size>()
  thin_rams = survey.count_gaps(herd.rams_on_offer())
  var lines = name_list(herd, "Rams", thin_rams, lists_all)
  for group in herd.groups {
    thin_ewes = survey.count_gaps(group.ewes)
    thin_counts.push(thin_ewes.size)
    lines.append(name_list(herd, group.full_name(), thin_ewes, lists_all))
  }

  title = "Too thin to judge: with a gap in the last {generations.with_noun("generation")},"
    + " these may be closer kin than is shown"
  ThinRecords { thin_counts, text: section(title, lines), questions: survey.questions() }
}
