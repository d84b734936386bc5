import ./helpers { herd_of, verdict }

fn promised(texts: List<Text>) -> List<Size?> {
  herd = herd_of("""
    Resting,ram,Old,,Bat,,0
    Их Хар,ram,,,Bat,,5
    24/7,ram,,,Dorj,,5
    A,ewe,,,Bat,river,
    B,ewe,,,Dorj,river,
    C,ewe,,,Bat,up/down=2,
    """)
  by_group(herd, parse(herd, texts))
}

test "a promise names a group of one flock, whatever the case or spacing" {
  expect promised([]) == [none, none, none]
  expect promised([each("Dorj/river=Их Хар", " dorj / RI\u{200b}VER = их\u{a0} хар ")])
    == [none, 0, none]
}

test "the flock ends at the first slash, and the ram starts after the last equals sign" {
  expect promised(["Bat/up/down=2=24/7"]) == [none, none, 1]
}

test "a ram may be promised twice, but a group can't have a second one" {
  expect promised(["Bat/river=24/7", "Dorj/river=24/7", "bat/river=24/7"]) == [1, 1, none]
  expect verdict(() => promised(["Bat/river=24/7", "Dorj/river=24/7", "bat/RIVER=Их Хар"]))
    == `--promise "Bat/river=24/7" and --promise "bat/RIVER=Их Хар": `
      + "Bat/river can't be promised a second ram"
}

test "a bad promise is quoted, with what's wrong" {
  (text, reason) = each(
    ("", "it has no =. Write FLOCK/GROUP=RAM"),
    ("Bat/river", "it has no =. Write FLOCK/GROUP=RAM"),
    ("river=24/7", "it has no / before the =. Write FLOCK/GROUP=RAM"),
    ("/=", `the notes have no group named "/"`),
    ("Tuya/river=24/7", `the notes have no group named "Tuya/river"`),
    ("Dorj/up/down=2=24/7", `the notes have no group named "Dorj/up/down=2"`),
  )
  expect verdict(() => promised([text])) == "--promise \"{text}\": {reason}"
}

test "only a ram on offer can be promised" {
  ram = each("", "Nobody", "Resting", "Old", "B")
  expect verdict(() => promised(["Bat/river={ram}"]))
    == "--promise \"Bat/river={ram}\": no ram named \"{ram}\" is on offer"
}
