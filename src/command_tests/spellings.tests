// Names that are spelled differently but match, in every command.
import random
import server/scenarios { run_command, write_file }
import ../main { printed, refused, with_tool, write_notes }
import ../reading/respelling { Speller, with_spaces, without_spaces }
import ./drawn_notes { Drawing, Shape }
import ./sample_notes { two_families, write_with_grandsire }

// What each command says about these notes, apart from its spaces.
fn answers(rows: [Text], ram: Str, ewe: Str) -> List<(Text, Int)> {
  write_notes(rows.join("\n"))
  commands: List<Text> = [
    "plan --all",
    "plan --split",
    "kinship --all",
    "why '{ram}' '{ewe}'",
    "shares '{ewe}'",
  ]
  commands.map(command => {
    result = run_command("{command} n.csv")
    expect result.stderr == ""
    (without_spaces(result.stdout), result.exit_code)
  })
}

test "spaces that can't be seen don't hide a grandsire" with scenarios {
  with_tool(() => {
    write_with_grandsire(each("ikh  khar", "Ikh\u{a0}Khar\u{200b}"))
    expect run_command("plan n.csv") == printed(
      """
        Rams for a kinship limit of 6.25%, on the known records

        Group      Ewes  Ram     From  Average  Highest  Records
        Bat/river     1  (none)

        Groups without a ram
          Bat/river: every ram is too close to at least one of its ewes. Regroup them, or look farther away.

        Poor pairings, which the plan avoids
          Bat/river
            Ikh Khar is too close to 1 of 1 ewe. The closest is Suvd, at 12.5%
              through Ikh Khar: 100% of him, 25% of her
        """,
      1,
    )
    expect run_command("why 'Ikh  Khar' Suvd n.csv") == printed("""
      Ikh Khar and Suvd have a kinship of 12.5% on the known records.

      Shared ancestor  Flock  His share  Her share
      Ikh Khar         Dorj        100%        25%
      """)
  })
}

test "other characters that can't be seen don't hide a sire, or make a group" with scenarios {
  with_tool(() => {
    write_file(
      "n.csv",
      """
        name,sex,sire,dam,flock,group,max_ewes,remarks
        Ikh Khar,ram,,,Bat,,5,"lame in May, June, July,
        then fat, calm, sound, and horned"
        Suvd,ewe,Ikh\u{202f}Khar,,Bat,river,,\"\"\"\"
        Oyu,ewe,\u{feff}Ikh\u{3000}\u{2007}Khar\u{2009},,Bat,river,,
        Tsas,ewe,Ikh Kh\u{ad}a\u{180b}r\u{200d},,Bat,river,,
        Uul,ewe,Ikh\u{2060}Khar,,Bat,river,,
        Alag,ewe,Ikh Khar,,Bat,\u{180e}\u{202f},,
        """,
    )
    expect run_command("kinship n.csv") == printed("ewe,Ikh Khar\nSuvd,25\nOyu,25\nTsas,25\nUul,0")
  })
}

test "a second row is refused if only its spaces differ" with scenarios {
  with_tool(() => {
    write_notes("{two_families}\nIkh  Khar,ram,,,Bat,,")
    expect run_command("plan n.csv")
      == refused("n.csv:15: Ikh  Khar already has a row, at n.csv:11")
  })
}

test "spaces that still match never change an answer" (seed: Int, has_quotes: Bool) with scenarios {
  var rng = random.new(seed), speller = Speller(seed)
  prefix = rng.sample(["Ikh", "Их Хар", "A b c d", "The Old Gray One of"], 1)[0]
  forgotten = rng.sample(["", "?", "-", "Unknown"], 1)[0]
  shape = Shape { size: 40, ram_count: 5, ewe_count: 10, flock_count: 2, group_names: 2 }
  rows = Drawing(seed, shape).rows.map(row => with_spaces(row, prefix, forgotten))
  var respelled = rows.map(row => speller.row(row))
  if has_quotes { respelled.push("\"\",,,,,,") }  // Such a file can't be skimmed.

  (ram, ewe) = ("{prefix} a38", "{prefix} a39")
  with_tool(() => {
    expect answers(respelled, speller.name(ram), speller.name(ewe)) == answers(rows, ram, ewe)
  })
}
