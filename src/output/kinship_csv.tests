import ../helpers { herd_of }
import ../models { random_parents }
import ../relatedness/kinship

test "a cell is the number as it's shown elsewhere" {
  var out = [u8(0); max_cell_size]
  for units in [0, 99_999, 100_000, 125_000, 999_999, 1_000_000].list()
      + List.filled_by(10_000, at => 99 * at) {
    size = write_cells([Millionths(units)], [0], edit out)
    expect out[..size] == ",{percent.number(percent.FourPlaces.units(units))}".bytes
  }
}

// Some of these need quotes, or a mark to stop a spreadsheet from running them.
fn name_of(id: Id?) -> Text {
  known = id else return ""
  "{["a", "Бор", "=", "a@", "-", "a;", "ID"][known % 7]}{known}"
}

test "the table is what a CSV writer makes of each pair's kinship, on pages of any size" {
  var rows = ""
  for id, parents in random_parents(1, 140, each(4, 25)) {
    sex = if id % 2 == 0 { "ram" } else { "ewe" }
    rows.add("{name_of(Id(id))},{sex},{name_of(parents.sire)},{name_of(parents.dam)},F{id % 3},,\n")
  }

  herd = herd_of(rows)
  (rams, ewes) = (herd.all_of(:ram)[..20].list(), herd.all_of(:ewe))
  var writer = csv.Writer.for_people(',', line_ending: :lf)
  writer.write_cell("ewe")
  for ram in rams { writer.write_cell(herd.name(ram)) }
  var expected = writer.take_text()
  for ewe in ewes {
    writer.write_cell(herd.name(ewe))
    for ram in rams {
      writer.write_cell(percent.number(kinship.between(herd.pedigree, herd.flocks, ram, ewe)))
    }

    expected.add(writer.take_text())
  }

  for cells_in_page in [1, 50, 100_000] {
    var written = List<u8>()
    write(herd, rams, ewes, bytes => written.extend(bytes), () => {}, cells_in_page)
    expect written == expected.bytes
  }
}
