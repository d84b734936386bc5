// Words a plan for the families.
import unicode
import ./ancestry
import ./mating { Plan }
import ./notes { Herd }
import ./pedigree { Id }
import ./percent { Percent }
import ./search { Recommendation }
import ./wording { more, section }

// Long lists are cut to this length, unless the user asks for all.
const animals_listed = 10

// Groups and rams are positions in the herd's lists of them, which are also the season's.
type Report { herd: read Herd, plan: read Plan, generations: Int, lists_all: Bool }

// Words the first few items, and then says how many `noun`s were left out.
fn Report.listing<T>(self, items: [T], noun: Str, word: fn(T) -> Text) -> List<Text> {
  shown = if @lists_all { items } else { items.first_items(animals_listed) }
  var texts = shown.map(word)
  if shown.size < items.size { texts.push(more(items.size - shown.size, noun)) }

  texts
}

fn Report.group_name(self, group: Size) -> Text { @herd.groups[group].full_name() }

fn Report.ram_name(self, ram: Size) -> Str { @herd.name(@herd.rams[ram].id) }

fn Report.owner(self, ram: Size) -> Str { @herd.flock(@herd.rams[ram].id) }

fn Report.average(self, group: Size, ram: Size) -> Percent {
  percent.FourPlaces.units(@plan.season.rams[ram].totals[group])
    .div(@herd.groups[group].ewes.size, :up)
}

fn Report.gaps(self, animal: Id) -> List<Id> { ancestry.gaps(@herd.pedigree, animal, @generations) }

fn Report.thin_among(self, animals: [Id]) -> List<Id> {
  animals.filter(id => not @gaps(id).is_empty())
}

// A pairing can only be judged if the records of both the ram and the ewe are full enough.
fn Report.records(self, group: Size, ram: Size) -> Text {
  if @plan.season.rams[ram].has_thin_records { return "too thin for the ram" }
  thin = @thin_among(@herd.groups[group].ewes).size
  if thin == 0 { "enough" } else { "too thin for {thin.with_noun("ewe")}" }
}

fn Report.choices(self) -> Text {
  var rows: List<List<Text>> = [["Group", "Ewes", "Ram", "From", "Average", "Highest", "Records"]]
  for group, choice in @plan.choices {
    var row: List<Text> = [@group_name(group), "{@herd.groups[group].ewes.size}"]
    if choice is some(ram) {
      row.extend([
        @ram_name(ram),
        @owner(ram),
        percent.show(@average(group, ram)),
        percent.show(@plan.season.highest(group, ram)),
        @records(group, ram),
      ])
    } else {
      row.push("(none)")
    }

    rows.push(row)
  }

  unicode.format_table(rows, [:left, :right, :left, :left, :right, :right])
}

fn Report.exchanges(self) -> List<Text> {
  var borrowed = Map<(Text, Size), Int>()
  for at, group in @herd.groups {
    if @plan.choices[at] is some(ram) and @plan.season.is_borrowed(at, ram) {
      borrowed.get_or_insert((group.flock, ram), 0) += group.ewes.size
    }
  }

  loads = @plan.season.loads(@plan.choices)
  borrowed.map(((flock, ram), ewe_count) => {
    "{flock} borrows {@ram_name(ram)} from {@owner(ram)} for {ewe_count.with_noun("ewe")}."
      + " In all he gets {loads[ram]} of the {@herd.rams[ram].max_ewes} allowed."
  })
}

fn Report.why_no_ram(self, group: Size) -> Text {
  var most = 0
  for ram, offered in @plan.season.rams {
    if @plan.season.allows(group, ram) { most = max(most, offered.max_ewes) }
  }

  if most == 0 {
    "every ram is too close to at least one of its ewes. Regroup them, or look farther away."
  } else if most < @herd.groups[group].ewes.size {
    "no ram within the limit may take more than {most.with_noun("ewe")}. Split it."
  } else {
    "the rams who could take it are needed for other groups."
  }
}

fn Report.groups_without_ram(self) -> List<Text> {
  var lines = List<Text>()
  for group, choice in @plan.choices {
    if choice is none { lines.push("{@group_name(group)}: {@why_no_ram(group)}") }
  }

  lines
}

// One entry that names these animals, or none if there aren't any.
fn Report.name_list(self, label: Str, animals: [Id]) -> List<Text> {
  if animals.is_empty() { return [] }
  ["{label}: {@listing(animals, "name", id => @herd.name(id)).join(", ")}"]
}

fn Report.thin_records(self) -> List<Text> {
  var entries = @name_list("Rams", @thin_among(@herd.rams_on_offer()))
  for at, group in @herd.groups {
    entries.append(@name_list(@group_name(at), @thin_among(group.ewes)))
  }

  entries
}

// The missing parents, starting with those that leave the most of this season's animals in doubt.
fn Report.questions(self) -> List<Text> {
  var in_doubt = Map<Id, Int>()
  for animal in @herd.rams_on_offer() + @herd.ewes_to_breed() {
    for gap in @gaps(animal) { in_doubt.increment(gap) }
  }

  questions = @listing(in_doubt.entry_list().sorted_by(entry => -entry.value), "gap", entry => {
    "{@herd.missing_parents(entry.key)}, for {entry.value} of this season's animals"
  })

  // A misspelled parent looks like a stranger, and so hides kinship.
  questions + @name_list("the spelling of parents who have no row", @herd.without_row())
}

// `poor_pairings` is that section of the report.
pub fn describe(
  herd: Herd,
  found: Recommendation,
  poor_pairings: Str,
  generations: Int,
  lists_all: Bool,
) -> Text {
  report = Report { herd, plan: found.plan, generations, lists_all }
  var text =
    "Rams for a kinship limit of {percent.show(found.plan.season.limit)}, on the known records\n\n"
  text.add(report.choices())
  if not found.is_best {
    text.add("\nThere were too many plans to try them all. This is the best that was found.\n")
  }

  text.add(section("Exchanges", report.exchanges()))
  text.add(section("Groups without a ram", report.groups_without_ram()))
  text.add(poor_pairings)

  thin_title = "Too thin to judge: with a gap in the last {generations.with_noun("generation")},"
    + " these may be closer kin than is shown"
  text.add(section(thin_title, report.thin_records()))
  text.add(section("Worth asking about", report.questions()))
  text
}
