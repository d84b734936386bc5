// Spells the same notes with other spaces, which are meant to match.
import random

// `spaces` are the kinds that may be used, and `hidden` is how often to add a zero-width one.
pub type Speller { rng: random.Rng, spaces: List<Text>, hidden: F64 }

// Some stay within ASCII, which the reader has its own paths for.
pub fn Speller.new(seed: Int) -> Speller {
  var rng = random.new(seed)
  spaces: List<Text> = if rng.chance(0.5) { [" "] } else { [" ", "\u{a0}"] }
  hidden = [0.0, 0.05, 0.5][rng.below(3)]
  Speller { rng, spaces, hidden }
}

fn Speller.nothing(edit self) -> Text {
  if @rng.chance(@hidden) { "\u{200b}" } else { "" }
}

fn Speller.run(edit self, least: Size) -> Text {
  var text = @nothing()
  for _ in 0..@rng.between(least, 2) {
    kind = @rng.below(@spaces.size)
    text.add(@spaces[kind])
    text.add(@nothing())
  }

  text
}

pub fn Speller.name(edit self, name: Str) -> Text {
  var text = @run(0)
  for char in name.chars {
    text.add(if char == ' ' { @run(1) } else { "{char}{@nothing()}" })
  }

  text + @run(0)
}

// Respells all but the sex and max_ewes.
pub fn Speller.row(edit self, row: Str) -> Text {
  var cells = row.split(',').map(cell => "{cell}")
  for at in [0, 2, 3, 4, 5] { cells[at] = @name(cells[at]) }
  cells.join(",")
}

// Gives a drawn row names that have spaces, and writes `forgotten` for a parent who is.
pub fn with_spaces(row: Str, prefix: Str, forgotten: Str) -> Text {
  var cells = row.split(',').map(cell => "{cell}")
  for at in [0, 2, 3, 4, 5] {
    if cells[at] != "" {
      cells[at] = "{prefix} {cells[at]}"
    } else if at is 2 | 3 {
      cells[at] = forgotten
    }
  }

  cells.join(",")
}

// The quotes that CSV puts around a name for its spaces go too.
pub fn without_spaces(text: Str) -> Text {
  text.replace(" ", "").replace("\u{a0}", "").replace("\u{200b}", "").replace("\"", "")
}
