// The part of the report that says where the records are too thin. It doesn't depend on the plan.
import ./notes { Herd }
import ./pedigree { Id }
import ./wording { more, section }

// `thin_counts` is how many of each group's ewes have thin records.
pub data ThinRecords { thin_counts: List<Size>, text: Text }

// How many of these animals have a gap in their last `generations`.
pub spec fn thin_count(herd: Herd, animals: [Id], generations: Int) -> Int {
  animals.count(animal => not herd.has_full_records(animal, generations))
}

// Long lists are cut to this length, unless the user asks for all.
const animals_listed = 10

// For each gap, `in_doubt` counts this season's animals who have it.
type Survey { herd: read Herd, generations: Int, lists_all: Bool, in_doubt: Map<Id, Int> = Map() }

// Words the first few items, and then says how many `noun`s were left out.
fn Survey.listing<T>(self, items: [T], noun: Str, word: fn(T) -> Text) -> List<Text> {
  shown = if @lists_all { items } else { items.first_items(animals_listed) }
  var texts = shown.map(word)
  if shown.size < items.size { texts.push(more(items.size - shown.size, noun)) }
  texts
}

// One line that names these animals, or none if there aren't any.
fn Survey.name_list(self, label: Str, animals: [Id]) -> List<Text> {
  if animals.is_empty() { return [] }
  ["{label}: {@listing(animals, "name", id => @herd.name(id)).join(", ")}"]
}

// Counts these animals' gaps, and returns the animals that have any.
fn Survey.count_gaps(edit self, animals: [Id]) -> List<Id> {
  claim result == animals.filter(animal => not @herd.has_full_records(animal, @generations))

  var thin = List<Id>()
  for animal in animals {
    gaps = @herd.gaps(animal, @generations)
    for gap in gaps { @in_doubt.increment(gap) }
    if not gaps.is_empty() { thin.push(animal) }
  }

  thin
}

// The gaps, starting with those that leave the most of this season's animals in doubt.
fn Survey.questions(self) -> List<Text> {
  questions = @listing(@in_doubt.entry_list().sorted_by(entry => -entry.value), "gap", entry => {
    "{@herd.describe_gap(entry.key)}, for {entry.value} of this season's animals"
  })

  questions + @doubtful_names(List.filled_by(@herd.pedigree.size(), id => Id(id)))
}

// A misspelled parent looks like a stranger, and a dam with no row is taken for any neighbor's ewe
// of that name. Either can hide kinship.
fn Survey.doubtful_names(self, animals: [Id]) -> List<Text> {
  strangers = animals.filter(id => id >= @herd.row_count)
  ewes = animals.filter(id => @herd.has_dam_elsewhere(id))
  @name_list("the spelling of parents who have no row", strangers)
    + @name_list("whether a dam in another flock is only a namesake, for these ewes", ewes)
}

pub fn describe(herd: Herd, generations: Int, lists_all: Bool) -> ThinRecords {
  claim result.thin_counts.size == herd.groups.size
  claim every at, group in herd.groups {
    result.thin_counts[at] == thin_count(herd, group.ewes, generations)
  }

  var survey = Survey { herd, generations, lists_all }, thin_counts = List<Size>()
  thin_rams = survey.count_gaps(herd.rams_on_offer())
  var lines = survey.name_list("Rams", thin_rams)
  for group in herd.groups {
    thin_ewes = survey.count_gaps(group.ewes)
    thin_counts.push(thin_ewes.size)
    lines.append(survey.name_list(group.full_name(), thin_ewes))
  }

  title = "Too thin to judge: with a gap in the last {generations.with_noun("generation")},"
    + " these may be closer kin than is shown"
  ThinRecords {
    thin_counts,
    text: section(title, lines) + section("Worth asking about", survey.questions()),
  }
}
