// How the plan's report lays out its lists.

// Says how many `noun`s were left out of a list.
pub fn more(count: Size, noun: Str) -> Text { "and {count.with_noun("more {noun}")} (see --all)" }

pub fn section(title: Str, lines: [Text]) -> Text {
  if lines.is_empty() { return "" }

  var text = "\n{title}\n"
  for line in lines { text.add("  {line}\n") }
  text
}
