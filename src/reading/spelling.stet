// The rules of spelling: names match whatever their case, their spacing and any characters in them
// that can't be seen.
import unicode

// These count as nothing.
inline fn is_invisible(char: Char) -> Bool {
  char is '\u{ad}' | '\u{180b}'..='\u{180f}' | '\u{200b}'..='\u{200d}' | '\u{2060}'..='\u{2064}'
    | '\u{feff}'
}

// These count as an ordinary space.
inline fn is_odd_space(char: Char) -> Bool {
  char is '\u{a0}' | '\u{1680}' | '\u{2000}'..='\u{200a}' | '\u{202f}' | '\u{205f}' | '\u{3000}'
}

// Drops what's invisible, and then makes each run of spaces a single one, or nothing at either end.
pub fn with_plain_spaces(name: Str) -> Text {
  var plain = ""
  for char in name.chars {
    if char == ' ' or is_odd_space(char) {
      if not plain.ends_with(" ") { plain.push(' ') }
    } else if not is_invisible(char) {
      plain.push_char(char)
    }
  }

  unicode.trim(plain)
}

pub fn has_invisibles(text: Str) -> Bool { text.chars.any(is_invisible) }

pub fn looks_blank(text: Str) -> Bool {
  text.chars.all(char => char.is_space() or is_invisible(char))
}

// Each odd space and invisible character starts with one of these bytes.
inline fn may_start_odd_char(byte: u8) -> Bool { byte is 0xc2 | 0xe1..=0xe3 | 0xef }

// A quick test of a long text.
pub simd fn may_have_invisibles(text: [u8]) -> Bool {
  var found: u8 = 0
  for byte in text { found |= u8(may_start_odd_char(byte)) }
  found != 0
}

// A quick test that spares most names a copy.
inline fn may_have_odd_spaces(name: [u8]) -> Bool {
  for at in 1..name.size {
    if may_start_odd_char(name[at - 1]) or (name[at - 1] == ' ') & (name[at] == ' ') { return true }
  }

  false
}

// Animals' names, flocks and groups match if they have the same key.
pub fn matching_key(name: Str) -> Text {
  if may_have_odd_spaces(name) {
    unicode.name_key(with_plain_spaces(name))
  } else {
    unicode.name_key(name)
  }
}
