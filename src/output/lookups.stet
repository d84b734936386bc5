// What the commands that look something up print.
import unicode
import ../percent
import ../reading/notes { Herd }
import ../relatedness/ancestry
import ../relatedness/kinship
import ../relatedness/pedigree { Id }
import ./doubtful_names
import ./wording { worth_asking }

pub fn shares(herd: Herd, animal: Id) -> Text {
  var rows: List<List<Text>> = [["Ancestor", "Flock", "Share"]]
  for entry in ancestry.shares(herd.pedigree, animal)
      .entry_list()
      .sorted_by(entry => -entry.value) {
    if entry.key == animal { continue }
    rows.push([herd.name(entry.key), herd.flock(entry.key), percent.show_share(entry.value)])
  }

  if rows.size == 1 { return "No ancestor of {herd.name(animal)} is known.\n" }
  "What {herd.name(animal)} inherits:\n{unicode.format_table(rows, [:left, :left, :right])}"
}

const thin_warning =
  "\nThe records are too thin to judge, and they may be closer. The notes lack:\n"

spec fn can_be_judged(herd: Herd, ram: Id, ewe: Id, generations: Int) -> Bool {
  herd.has_full_records(ram, generations) and herd.has_full_records(ewe, generations)
}

// The gaps in the ram's last `generations`, and then those in the ewe's.
fn gaps_of(herd: Herd, ram: Id, ewe: Id, generations: Int) -> Set<Id> {
  claim result.is_empty() == can_be_judged(herd, ram, ewe, generations)

  Set.of(herd.gaps(ram, generations) + herd.gaps(ewe, generations))
}

fn warning(herd: Herd, gaps: Set<Id>) -> Text {
  claim if gaps.is_empty() { result == "" } else { result.starts_with(thin_warning) }

  if gaps.is_empty() { return "" }

  var text: Text = thin_warning
  for id in gaps { text.add("  {herd.describe_gap(id)}\n") }
  text
}

// Asks about the names of a pair and all of their ancestors, but not for a row that `warning` does.
fn questions(herd: Herd, ram: Id, ewe: Id, gaps: Set<Id>) -> Text {
  lineage = ancestry.with_ancestors(herd.pedigree, [ram, ewe]).keys().sorted()
  unasked = lineage.filter(id => herd.has_row(id) or not gaps.has(id))
  worth_asking(doubtful_names.among(herd, unasked, lists_all: true))
}

// One pair's kinship, the ancestors behind it, what isn't known about their last `generations`, and
// which names may hide more kinship.
pub fn why(herd: Herd, ram: Id, ewe: Id, generations: Int) -> Text {
  claim can_be_judged(herd, ram, ewe, generations) or result.contains(thin_warning)

  closeness = kinship.between(herd.pedigree, herd.flocks, ram, ewe)
  var text = "{herd.name(ram)} and {herd.name(ewe)} have a kinship of {percent.show(closeness)}"
    + " on the known records.\n"

  var rows: List<List<Text>> = [["Shared ancestor", "Flock", "His share", "Her share"]]
  for shared in ancestry.shared_ancestors(herd.pedigree, ram, ewe) {
    rows.push([
      herd.name(shared.id),
      herd.flock(shared.id),
      percent.show_share(shared.ram_share),
      percent.show_share(shared.ewe_share),
    ])
  }

  if rows.size > 1 {
    text.add("\n{unicode.format_table(rows, [:left, :left, :right, :right])}")
  }

  gaps = gaps_of(herd, ram, ewe, generations)
  text + warning(herd, gaps) + questions(herd, ram, ewe, gaps)
}
