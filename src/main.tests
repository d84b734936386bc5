// These tests run the real main on a simulated machine.
import server/scenarios { CommandResult, run_command, write_file }

const demo = embed "../demo/"
const valley = "bat.csv dorj.csv tuya.csv"

// Runs a test's commands on a machine that has the demo's notes.
fn with_tool(scene: fn()) {
  scenarios.run(main, autostart: false, () => {
    for (name, bytes) in demo { write_file(name, bytes) }
    scene()
  })
}

fn write_notes(rows: Str) {
  write_file("n.csv", "name,sex,sire,dam,flock,group,max_ewes\n{rows}\n")
}

fn printed(text: Str, exit_code: u8 = 0) -> CommandResult {
  CommandResult { exit_code, stdout: "{text}\n" }
}

fn refused(message: Str) -> CommandResult {
  CommandResult { exit_code: 2, stderr: "which-ram: {message}\n" }
}

test "shares lists the ancestors, largest share first" with scenarios {
  with_tool(() => {
    expect run_command("shares tsetseg {valley}") == printed("""
      What Tsetseg inherits:
      Ancestor  Flock  Share
      Khar      Bat      50%
      Alag      Bat      50%
      Buural    Bat      50%
      Saaral    Bat      25%
      Tolbot    Bat      25%
      """)
    expect run_command("shares Zochin {valley}") == printed("No ancestor of Zochin is known.")
  })
}

test "kinship covers this season's animals, or all of them" with scenarios {
  with_tool(() => {
    write_notes("Son,ram,Old,,F,,5\nOther,ram,,,G,,5\n\"Bor, big\",ewe,Old,Eej,F,hill,")
    expect run_command("kinship n.csv") == printed("ewe,Son,Other\n\"Bor, big\",12.5,0")
    expect run_command("kinship n.csv --all")
      == printed("ewe,Son,Other,Old\n\"Bor, big\",12.5,0,25\nEej,0,0,0")

    write_notes("")
    expect run_command("kinship n.csv") == printed("ewe")
  })
}

test "why shows a pair's shared ancestors, and the gaps in its records" with scenarios {
  with_tool(() => {
    expect run_command("why Chono Tsetseg {valley}") == printed("""
      Chono and Tsetseg have a kinship of 18.75% on the known records.

      Shared ancestor  Flock  His share  Her share
      Khar             Bat          50%        50%
      Buural           Bat          25%        50%
      Tolbot           Bat          25%        25%
      """)
    expect run_command("why Zochin Oyu {valley}") == printed("""
      Zochin and Oyu have a kinship of 0% on the known records.

      The records are too thin to judge, and they may be closer. The notes lack:
        the parents of Zochin
        the dam of Oyu
      """)
    expect run_command("why Chono Tsetseg {valley} --generations 3").stdout.contains("too thin")
    expect run_command("why Oyu Zochin {valley}") == refused("Oyu isn't a ram")
  })
}

test "bad notes, names and files are refused" with scenarios {
  with_tool(() => {
    write_notes("A,ram,,B,,,\nB,ewe,A,,,,")
    expect run_command("shares A n.csv")
      == refused("n.csv:2: A is listed as its own ancestor: A, child of B, child of A")
    expect run_command("shares Nobody {valley}") == refused("the notes have no animal named Nobody")
    expect run_command("shares A x") == refused("\"x\": no such file or folder")
    expect run_command("shares A").exit_code == 2
  })
}
