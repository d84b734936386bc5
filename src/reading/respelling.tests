// Spells the same notes with other spaces, which are meant to match.
import random

pub const odd_spaces = "\u{a0}\u{1680}\u{2000}\u{2001}\u{2002}\u{2003}\u{2004}\u{2005}"
  + "\u{2006}\u{2007}\u{2008}\u{2009}\u{200a}\u{202f}\u{205f}\u{3000}"

// These count as nothing.
pub const invisibles = "\u{ad}\u{180b}\u{180c}\u{180d}\u{180e}\u{180f}\u{200b}\u{200c}"
  + "\u{200d}\u{2060}\u{2061}\u{2062}\u{2063}\u{2064}\u{feff}"

// `spaces` are the kinds that may be used, and `hidden` is how often to add one of `nothings`.
pub type Speller { rng: random.Rng, spaces: List<Char>, nothings: List<Char>, hidden: F64 }

// The reader has its own paths for ASCII, and for text that lacks certain bytes. So each speller
// uses only a few kinds.
pub fn Speller.new(seed: Int) -> Speller {
  var rng = random.new(seed)
  spaces = rng.sample(odd_spaces.char_list(), rng.below(3)) + [' ']
  nothings = rng.sample(invisibles.char_list(), rng.between(1, 2))
  hidden = [0.0, 0.05, 0.5][rng.below(3)]
  Speller { rng, spaces, nothings, hidden }
}

fn Speller.nothing(edit self) -> Text {
  if @rng.chance(@hidden) { "{@rng.sample(@nothings, 1)[0]}" } else { "" }
}

fn Speller.run(edit self, least: Size) -> Text {
  var text = @nothing()
  for _ in 0..@rng.between(least, 2) {
    kind = @rng.below(@spaces.size)
    text.push_char(@spaces[kind])
    text.add(@nothing())
  }

  text
}

pub fn Speller.name(edit self, name: Str) -> Text {
  var text = @run(0)
  for char in name.chars {
    text.add(if char == ' ' { @run(1) } else { "{char}{@nothing()}" })
  }

  text + @run(0)
}

// Respells all but the sex and max_ewes.
pub fn Speller.row(edit self, row: Str) -> Text {
  var cells = row.split(',').map(cell => "{cell}")
  for at in [0, 2, 3, 4, 5] { cells[at] = @name(cells[at]) }
  cells.join(",")
}

// Gives a drawn row names that have spaces, and writes `forgotten` for a parent who is.
pub fn with_spaces(row: Str, prefix: Str, forgotten: Str) -> Text {
  var cells = row.split(',').map(cell => "{cell}")
  for at in [0, 2, 3, 4, 5] {
    if cells[at] != "" {
      cells[at] = "{prefix} {cells[at]}"
    } else if at is 2 | 3 {
      cells[at] = forgotten
    }
  }

  cells.join(",")
}

// The quotes that CSV puts around a name for its spaces go too.
pub fn without_spaces(text: Str) -> Text {
  var rest: Text = text
  for char in " \"{odd_spaces}{invisibles}".chars { rest = rest.replace("{char}", "") }
  rest
}
