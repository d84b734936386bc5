fn skim_text(text: [u8], block_size: Size) -> List<Sheet>? {
  skim_blocks(block_size, (at, edit block) => {
    part = text[at..].first_items(block.size)
    block[..part.size].copy_from(part)
    part.size
  })
}

fn long_notes(last_line: Str) -> Text {
  rows = List.filled_by(100, at => "Бор{at};ewe;;;;;\r\n").join("")
  "name;sex;sire;dam;flock;group;max_ewes\r\n{rows}{last_line}"
}

test "a file gives every row and line, wherever its blocks end" {
  text = long_notes(each("", "\n", ";;;;;;"))
  for block_size in text.size / 2 - 30..text.size + 2 by 7 {
    sheets = skim_text(text, block_size) else panic("these notes can be skimmed")
    found =
      sheets.flat_map(sheet => List<Text>.filled_by(sheet.size(), row => sheet.names.get(row)))
    expect found == List.filled_by(100, at => "Бор{at}")
    expect sheets.sum(sheet => sheet.line_count()) == text.lines().size
  }

  expect skim_text(text, text.size) is not none
}

test "a file isn't skimmed if a later block has a quote, a mistake or bad UTF-8" {
  expect skim_text(long_notes(each("\"A\";ram;;;;;", "A;goat;;;;;")), 1000) is none
  expect skim_text(long_notes("A;ram;;;").into_bytes() + [0xff, ';', ';'], 1000) is none
}
