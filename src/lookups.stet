// What the commands that look something up print.
import unicode
import ./ancestry
import ./notes { Herd }
import ./pedigree { Id }
import ./percent

fn share_text(share: F64) -> Text { percent.show(percent.rounded_up(share)) }

pub fn shares(herd: Herd, animal: Id) -> Text {
  var rows: List<List<Text>> = [["Ancestor", "Flock", "Share"]]
  for entry in ancestry.shares(herd.pedigree, animal)
      .entry_list()
      .sorted_by(entry => -entry.value) {
    if entry.key == animal { continue }
    ancestor = herd.animals[entry.key]
    rows.push([ancestor.name, ancestor.flock, share_text(entry.value)])
  }

  if rows.size == 1 { return "No ancestor of {herd.name(animal)} is known.\n" }
  "What {herd.name(animal)} inherits:\n{unicode.format_table(rows, [:left, :left, :right])}"
}
