// What the commands that look something up print.
import csv
import unicode
import ./ancestry
import ./kinship { Kinships }
import ./notes { Herd }
import ./pedigree { Id }
import ./percent

fn share_text(share: F64) -> Text { percent.show(percent.rounded_up(share)) }

pub fn shares(herd: Herd, animal: Id) -> Text {
  var rows: List<List<Text>> = [["Ancestor", "Flock", "Share"]]
  for entry in ancestry.shares(herd.pedigree, animal)
      .entry_list()
      .sorted_by(entry => -entry.value) {
    if entry.key == animal { continue }
    ancestor = herd.animals[entry.key]
    rows.push([ancestor.name, ancestor.flock, share_text(entry.value)])
  }

  if rows.size == 1 { return "No ancestor of {herd.name(animal)} is known.\n" }
  "What {herd.name(animal)} inherits:\n{unicode.format_table(rows, [:left, :left, :right])}"
}

// Writes CSV in percent, with a column for each ram and a row for each ewe, a row at a time.
pub fn write_kinships<E>(herd: Herd, rams: [Id], ewes: [Id], add: fn([u8]) fails E) {
  kinships = Kinships(herd.pedigree, rams, ewes)
  var writer = csv.Writer.for_people(',', line_ending: :lf)
  writer.write_cell("ewe")
  for ram in rams { writer.write_cell(herd.name(ram)) }
  add(writer.take_text())

  for row, ewe in ewes {
    writer.write_cell(herd.name(ewe))
    for column in 0..rams.size {
      writer.write_cell(percent.number(kinships.percent(column, row)))
    }

    add(writer.take_text())
  }
}
