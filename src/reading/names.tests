// The proofs about links stop at this: a name is only found by another that has the same hash.
fn expect_same_hash(one: Str, other: Str) {
  var names = Names()
  names.push(one)
  names.push(other)
  expect names.matches(0, names, 1) and names.hash(0) == names.hash(1)
  expect names.hash(0) == hash_of_key(one)
}

test "ASCII names hash as their keys do, whatever their size and case" {
  for size in 1..=34 {
    for byte in u8('!')..='~' {
      middle = if size > 2 { " ".repeat(size - 2) + "x" } else { "x".repeat(size - 1) }
      for name in [
        "{Char(byte)}{middle}",
        "{middle.trim()}{Char(byte)}",
        "{Char(byte)}".repeat(size),
      ] {
        expect_same_hash(name.lower_ascii(), name.upper_ascii())
      }
    }
  }
}

test "so do names in other letters, even if they match one in ASCII" {
  (one, other) =
    each(("Хар", "хАР"), ("kar", "\u{212a}ar"), ("a;", "A\u{37e}"), ("Öd", "o\u{308}d"))
  for size in 0..20 {
    expect_same_hash(one + "a".repeat(size), other + "A".repeat(size))
  }
}

test "so do names that differ in their spaces, wherever those fall in a word" {
  spaces = each("  ", "   ", "\u{a0}", " \u{200b} ", "\u{200b}\u{a0} ")
  for before in 1..20 {
    for after in 1..20 {
      (start, end) = ("a".repeat(before), "!".repeat(after))
      expect_same_hash("{start}{spaces}{end}", "{start} {end}")
    }
  }
}
