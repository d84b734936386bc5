// The layout and the words that the reports share.
import ../reading/notes { Herd }
import ../relatedness/pedigree { Id }

// Says how many `noun`s were left out of a list.
pub fn more(count: Size, noun: Str) -> Text { "and {count.with_noun("more {noun}")} (see --all)" }

// Long lists are cut to this length, unless the user asks for all.
const animals_listed = 10

// Words the first few items, and then says how many `noun`s were left out.
pub fn listing<T>(items: [T], noun: Str, lists_all: Bool, word: fn(T) -> Text) -> List<Text> {
  shown = if lists_all { items } else { items.first_items(animals_listed) }
  var texts = shown.map(word)
  if shown.size < items.size { texts.push(more(items.size - shown.size, noun)) }
  texts
}

// One line that names these animals, or none if there aren't any.
pub fn name_list(herd: Herd, label: Str, animals: [Id], lists_all: Bool) -> List<Text> {
  if animals.is_empty() { return [] }
  ["{label}: {listing(animals, "name", lists_all, id => herd.name(id)).join(", ")}"]
}

pub fn section(title: Str, lines: [Text]) -> Text {
  if lines.is_empty() { return "" }

  var text = "\n{title}\n"
  for line in lines { text.add("  {line}\n") }
  text
}

pub fn worth_asking(questions: [Text]) -> Text { section("Worth asking about", questions) }

pub fn caveat(is_best: Bool, was_mended: Bool) -> Text {
  if was_mended {
    "\nThe search went wrong, which is a bug. This plan keeps the rules, but may not be the best.\n"
  } else if not is_best {
    "\nThere were too many plans to try them all. This is the best that was found.\n"
  } else {
    ""
  }
}

// A row of the table that has a ram. He and the group are positions in the herd's lists of them.
pub data Mating { group: Size, ram: Size, ewe_count: Size }

pub fn exchanges(herd: Herd, matings: [Mating]) -> Text {
  var borrowed = Map<(Text, Size), Int>(), loads = List.filled(herd.rams.size, 0)
  for Mating { group, ram, ewe_count } in matings {
    flock = herd.groups[group].flock
    loads[ram] += ewe_count
    if flock != herd.ram_flock(ram) { borrowed.get_or_insert((flock, ram), 0) += ewe_count }
  }

  lines = borrowed.map(((flock, ram), ewe_count) => {
    (id, allowed) = (herd.rams[ram].id, herd.rams[ram].max_ewes)
    "{flock} borrows {herd.name(id)} from {herd.flock(id)} for {ewe_count.with_noun("ewe")}."
      + " In all he gets {loads[ram]} of the {allowed} allowed."
  })

  section("Exchanges", lines)
}
