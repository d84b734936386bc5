// The table that a plan's report begins with. It has a row for each group, or for each pen.
import unicode
import ../percent { Millionths, Percent }
import ../reading/notes { Herd }

// A ram's figures for the ewes of one row. He is a position in the herd's list of rams.
pub data Figures {
  ram: Size,
  total: Int,  // His kinships with them all, in millionths.
  highest: Millionths,
  is_ram_thin: Bool,
  thin_ewes: Size,
}

table Column | heading: Str | align: unicode.Align {
  group      | "Group"      | :left
  ewes       | "Ewes"       | :right
  ram        | "Ram"        | :left
  from       | "From"       | :left
  average    | "Average"    | :right
  highest    | "Highest"    | :right
  records    | "Records"    | :left
}

// A pairing can only be judged if the records of both the ram and the ewe are full enough.
fn records(is_ram_thin: Bool, thin_ewes: Size) -> Text {
  claim (result == "enough") == (not is_ram_thin and thin_ewes == 0)

  if is_ram_thin { return "too thin for the ram" }
  if thin_ewes == 0 { "enough" } else { "too thin for {thin_ewes.with_noun("ewe")}" }
}

// Ewes who have no ram have no figures, and no cells after "(none)".
fn cell(column: Column, herd: Herd, group: Size, ewe_count: Size, figures: Figures?) -> Text? {
  match column {
    :group => herd.group_name(group)
    :ewes => "{ewe_count}"
    :ram => if figures is some(his) { herd.ram_name(his.ram) } else { "(none)" }
    :from => herd.ram_flock((try figures).ram)
    :average => percent.show(percent.FourPlaces.units((try figures).total).div(ewe_count, :up))
    :highest => percent.show(percent.of_millionths((try figures).highest))
    :records => records((try figures).is_ram_thin, (try figures).thin_ewes)
  }
}

// The row for so many of this group's ewes.
pub fn row(herd: Herd, group: Size, ewe_count: Size, figures: Figures?) -> List<Text> {
  claim result.size == if figures is none { 3 } else { 7 }
  claim herd.groups.get(group) is some(members) and result[0] == "{members.flock}/{members.name}"
  claim result[1] == "{ewe_count}"
  claim if figures is some(his) {
    herd.rams.get(his.ram) is some(offered)
      and herd.names.spellings.get(offered.id) == result[2].bytes
      and (result[6] == "enough") == (not his.is_ram_thin and his.thin_ewes == 0)
  } else {
    result[2] == "(none)"
  }

  Column.all.filter_map(column => cell(column, herd, group, ewe_count, figures))
}

// How the report begins.
pub fn opening(limit: Percent, rows: [List<Text>]) -> Text {
  var table: List<List<Text>> = [Column.all.map(column => "{column.heading}")]
  table.extend(rows)
  "Rams for a kinship limit of {percent.show(limit)}, on the known records\n\n"
    + unicode.format_table(table, Column.all.map(column => column.align))
}
