// `shares` and `kinship`.
import server/scenarios { run_command }
import ../main { printed, valley, with_tool, write_notes }

test "shares lists the ancestors, largest share first" with scenarios {
  with_tool(() => {
    expect run_command("shares tsetseg {valley}") == printed("""
      What Tsetseg inherits:
      Ancestor  Flock  Share
      Khar      Bat      50%
      Alag      Bat      50%
      Buural    Bat      50%
      Saaral    Bat      25%
      Tolbot    Bat      25%
      """)
    expect run_command("shares Zochin {valley}") == printed("No ancestor of Zochin is known.")
  })
}

test "a share that's all but the whole is shown as 100%" with scenarios {
  with_tool(() => {
    var rows: List<Text> = ["r0,ram,,,F,,1", "e120,ewe,r0,e119,F,g,"]
    for year in 1..120 {
      rows.push("r{year},ram,r0,e{year - 1},,,")
      rows.push("e{year},ewe,r{if year % 4 == 0 { 0 } else { year - 1 }},e{year - 1},,,")
    }

    write_notes(rows.join("\n"))
    expect run_command("shares e120 n.csv").stdout.lines()[2].words().list() == ["r0", "F", "100%"]
    expect run_command("why r0 e120 n.csv").stdout.lines()[3].words().list()
      == ["r0", "F", "100%", "100%"]
    expect run_command("plan n.csv").stdout.contains("through r0: 100% of him, 100% of her")
  })
}

test "kinship covers this season's animals, or all of them" with scenarios {
  with_tool(() => {
    write_notes("Son,ram,Old,,F,,5\nOther,ram,,,G,,5\n\"Bor, big\",ewe,Old,Eej,F,hill,")
    expect run_command("kinship n.csv") == printed("ewe,Son,Other\n\"Bor, big\",12.5,0")
    expect run_command("kinship n.csv --all")
      == printed("ewe,Son,Other,Old\n\"Bor, big\",12.5,0,25\nEej,0,0,0")

    write_notes("")
    expect run_command("kinship n.csv") == printed("ewe")
  })
}
