// The layout and the words that the reports share.
import unicode
import ./notes { Herd }
import ./pedigree { Id }
import ./percent { Percent }

// Says how many `noun`s were left out of a list.
pub fn more(count: Size, noun: Str) -> Text { "and {count.with_noun("more {noun}")} (see --all)" }

// Long lists are cut to this length, unless the user asks for all.
const animals_listed = 10

// Words the first few items, and then says how many `noun`s were left out.
pub fn listing<T>(items: [T], noun: Str, lists_all: Bool, word: fn(T) -> Text) -> List<Text> {
  shown = if lists_all { items } else { items.first_items(animals_listed) }
  var texts = shown.map(word)
  if shown.size < items.size { texts.push(more(items.size - shown.size, noun)) }
  texts
}

// One line that names these animals, or none if there aren't any.
pub fn name_list(herd: Herd, label: Str, animals: [Id], lists_all: Bool) -> List<Text> {
  if animals.is_empty() { return [] }
  ["{label}: {listing(animals, "name", lists_all, id => herd.name(id)).join(", ")}"]
}

pub fn section(title: Str, lines: [Text]) -> Text {
  if lines.is_empty() { return "" }

  var text = "\n{title}\n"
  for line in lines { text.add("  {line}\n") }
  text
}

pub fn worth_asking(questions: [Text]) -> Text { section("Worth asking about", questions) }

// How the report begins. There's a row for each group or pen.
pub fn opening(limit: Percent, rows: [List<Text>]) -> Text {
  var table: List<List<Text>> = [["Group", "Ewes", "Ram", "From", "Average", "Highest", "Records"]]
  table.extend(rows)
  "Rams for a kinship limit of {percent.show(limit)}, on the known records\n\n"
    + unicode.format_table(table, [:left, :right, :left, :left, :right, :right])
}

// A pairing can only be judged if the records of both the ram and the ewe are full enough.
pub fn records(is_ram_thin: Bool, thin_ewes: Size) -> Text {
  claim (result == "enough") == (not is_ram_thin and thin_ewes == 0)

  if is_ram_thin { return "too thin for the ram" }
  if thin_ewes == 0 { "enough" } else { "too thin for {thin_ewes.with_noun("ewe")}" }
}

pub fn caveat(is_best: Bool, was_mended: Bool) -> Text {
  if was_mended {
    "\nThe search went wrong, which is a bug. This plan keeps the rules, but may not be the best.\n"
  } else if not is_best {
    "\nThere were too many plans to try them all. This is the best that was found.\n"
  } else {
    ""
  }
}

// A row of the table that has a ram. He and the group are positions in the herd's lists of them.
pub data Mating { group: Size, ram: Size, ewe_count: Size }

pub fn exchanges(herd: Herd, matings: [Mating]) -> Text {
  var borrowed = Map<(Text, Size), Int>(), loads = List.filled(herd.rams.size, 0)
  for Mating { group, ram, ewe_count } in matings {
    flock = herd.groups[group].flock
    loads[ram] += ewe_count
    if flock != herd.flock(herd.rams[ram].id) {
      borrowed.get_or_insert((flock, ram), 0) += ewe_count
    }
  }

  lines = borrowed.map(((flock, ram), ewe_count) => {
    (id, allowed) = (herd.rams[ram].id, herd.rams[ram].max_ewes)
    "{flock} borrows {herd.name(id)} from {herd.flock(id)} for {ewe_count.with_noun("ewe")}."
      + " In all he gets {loads[ram]} of the {allowed} allowed."
  })

  section("Exchanges", lines)
}
