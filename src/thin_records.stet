// The part of the report that says where the records are too thin. It doesn't depend on the plan.
import ./notes { Herd }
import ./pedigree { Id }
import ./wording { more, section }

// `thin_counts` is how many of each group's ewes have thin records.
pub data ThinRecords { thin_counts: List<Size>, text: Text }

// How many of these animals have a gap in their last `generations`.
pub spec fn thin_count(herd: Herd, animals: [Id], generations: Int) -> Int {
  animals.count(animal => not herd.has_full_records(animal, generations))
}

// Long lists are cut to this length, unless the user asks for all.
const animals_listed = 10

const questions_title = "Worth asking about"
const spelling_question = "the spelling of parents who have no row"
const namesake_question = "whether a dam in another flock is only a namesake, for these ewes"

// Words the first few items, and then says how many `noun`s were left out.
fn listing<T>(items: [T], noun: Str, lists_all: Bool, word: fn(T) -> Text) -> List<Text> {
  shown = if lists_all { items } else { items.first_items(animals_listed) }
  var texts = shown.map(word)
  if shown.size < items.size { texts.push(more(items.size - shown.size, noun)) }
  texts
}

// One line that names these animals, or none if there aren't any.
fn name_list(herd: Herd, label: Str, animals: [Id], lists_all: Bool) -> List<Text> {
  if animals.is_empty() { return [] }
  ["{label}: {listing(animals, "name", lists_all, id => herd.name(id)).join(", ")}"]
}

// For each gap, `in_doubt` counts this season's animals who have it.
type Survey { herd: read Herd, generations: Int, lists_all: Bool, in_doubt: Map<Id, Int> = Map() }

// Counts these animals' gaps, and returns the animals that have any.
fn Survey.count_gaps(edit self, animals: [Id]) -> List<Id> {
  claim result == animals.filter(animal => not @herd.has_full_records(animal, @generations))

  var thin = List<Id>()
  for animal in animals {
    gaps = @herd.gaps(animal, @generations)
    for gap in gaps { @in_doubt.increment(gap) }
    if not gaps.is_empty() { thin.push(animal) }
  }

  thin
}

// The gaps, starting with those that leave the most of this season's animals in doubt.
fn Survey.questions(self) -> List<Text> {
  gaps = @in_doubt.entry_list().sorted_by(entry => -entry.value)
  questions = listing(gaps, "gap", @lists_all, entry => {
    "{@herd.describe_gap(entry.key)}, for {entry.value} of this season's animals"
  })

  questions + doubtful_names(@herd, List.filled_by(@herd.pedigree.size(), id => Id(id)), @lists_all)
}

// A misspelled parent looks like a stranger, and a dam with no row is taken for any neighbor's ewe
// of that name. Either can hide kinship.
fn doubtful_names(herd: Herd, animals: [Id], lists_all: Bool) -> List<Text> {
  strangers = animals.filter(id => not herd.has_row(id))
  ewes = animals.filter(id => herd.has_dam_elsewhere(id))
  name_list(herd, spelling_question, strangers, lists_all)
    + name_list(herd, namesake_question, ewes, lists_all)
}

// That section for just these animals' names, in full. It's empty if none is in doubt.
pub fn ask_about(herd: Herd, animals: [Id]) -> Text {
  section(questions_title, doubtful_names(herd, animals, lists_all: true))
}

pub fn describe(herd: Herd, generations: Int, lists_all: Bool) -> ThinRecords {
  claim result.thin_counts.size == herd.groups.size
  claim every at, group in herd.groups {
    result.thin_counts[at] == thin_count(herd, group.ewes, generations)
  }

  var survey = Survey { herd, generations, lists_all }, thin_counts = List<Size>()
  thin_rams = survey.count_gaps(herd.rams_on_offer())
  var lines = name_list(herd, "Rams", thin_rams, lists_all)
  for group in herd.groups {
    thin_ewes = survey.count_gaps(group.ewes)
    thin_counts.push(thin_ewes.size)
    lines.append(name_list(herd, group.full_name(), thin_ewes, lists_all))
  }

  title = "Too thin to judge: with a gap in the last {generations.with_noun("generation")},"
    + " these may be closer kin than is shown"
  ThinRecords {
    thin_counts,
    text: section(title, lines) + section(questions_title, survey.questions()),
  }
}
