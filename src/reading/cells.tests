// What the program makes of this cell, in a row that's otherwise sound.
fn reading(column: Column, cell: Str) -> Text {
  var cells: Cells = ["A", if column is :max_ewes { "ram" } else { "ewe" }, "", "", "F", "", ""]
  cells[Int(column)] = cell
  row = Row.read(cells, Quirks {}) catch _ { return "refused" }
  match column {
    :name => row.name
    :sex => row.sex.name
    :sire => row.sire
    :dam => row.dam
    :flock => row.flock
    :group => row.group
    :max_ewes => "{row.max_ewes}"
  }
}

fn in_each_column(cell: Str) -> Text { Column.all.map(column => reading(column, cell)).join(",") }

test in_each_column {
  ""              => "refused,refused,,,,,0"
  " - "           => "refused,refused,,,,,0"
  "\u{200b}-"     => "refused,refused,,,,,0"
  "\u{200b}"      => "refused,refused,,,,,refused"
  "?"             => "refused,refused,,,,refused,refused"
  "Un\u{ad}known" => "refused,refused,,,,refused,refused"
  " 0 "           => "0,refused,0,0,0,0,0"
  "n/a"           => "n/a,refused,n/a,n/a,n/a,n/a,refused"
}
