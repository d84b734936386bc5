// `why`: a pair's shared ancestors, its gaps and its doubtful names.
import random
import server/scenarios { run_command }
import ../main { Few, printed, refused, valley, with_tool, write_notes }
import ./drawn_notes { Drawing, Shape }
import ./plain_doubts { namesake_label, with_careless_flocks }
import ./sample_notes { two_families }

test "why shows a pair's shared ancestors, and the gaps in its records" with scenarios {
  with_tool(() => {
    expect run_command("why Chono Tsetseg {valley}") == printed("""
      Chono and Tsetseg have a kinship of 18.75% on the known records.

      Shared ancestor  Flock  His share  Her share
      Khar             Bat          50%        50%
      Buural           Bat          25%        50%
      Tolbot           Bat          25%        25%
      """)
    expect run_command("why Zochin Oyu {valley}") == printed("""
      Zochin and Oyu have a kinship of 0% on the known records.

      The records are too thin to judge, and they may be closer. The notes lack:
        the parents of Zochin
        the dam of Oyu
      """)
    expect run_command("why Chono Tsetseg {valley} --generations 3").stdout.contains("too thin")
    expect run_command("why Oyu Zochin {valley}") == refused("Oyu isn't a ram")
  })
}

test "the lambs of a sire with no row are half-siblings, and he is one gap" with scenarios {
  with_tool(() => {
    write_notes(two_families.replace("ram,Tomor", "ram,Khuren").replace("ewe,Baatar", "ewe,Khuren"))
    expect run_command("why 'Ikh Khar' Suvd n.csv") == printed("""
      Ikh Khar and Suvd have a kinship of 12.5% on the known records.

      Shared ancestor  Flock  His share  Her share
      Khuren                        50%        50%

      The records are too thin to judge, and they may be closer. The notes lack:
        a row for Khuren
      """)
    expect run_command("why Khuren Suvd n.csv").stdout.ends_with("lack:\n  a row for Khuren\n")
  })
}

test "why asks about a misspelling that's farther back than we ask" with scenarios {
  with_tool(() => {
    write_notes("""
      Buural,ram,,,Bat,,
      Saaral,ewe,,,Bat,,
      Arslan,ram,,,Bat,,
      Ulaan,ewe,,,Bat,,
      Tomor,ram,Buural,Saaral,Bat,,
      Zeerd,ewe,Arslan,Ulaan,Bat,,
      Ikh Khar,ram,Tomor,Zeerd,Bat,,5
      Bukha,ram,Ih Khar,,Bat,,
      Chono,ram,Ih Khar,,Bat,,
      Borlog,ewe,,,Bat,,
      Shar,ewe,,,Bat,,
      Baatar,ram,Bukha,Borlog,Bat,,
      Alag,ewe,Chono,Shar,Bat,,
      Suvd,ewe,Baatar,Alag,Bat,river,
      Oyu,ewe,Khuren,Shar,Dorj,spring,
      """)
    expect run_command("why 'Ikh Khar' Suvd n.csv") == printed("""
      Ikh Khar and Suvd have a kinship of 0% on the known records.

      Worth asking about
        the spelling of parents who have no row: Ih Khar
      """)
  })
}

test "why asks about namesakes too, but not twice about a row that the notes lack" with scenarios {
  with_tool(() => {
    write_notes("""
      Tomor,ram,Buural,,Tuya,,
      Ulaan,ewe,,,Tuya,,
      Salkhi,ram,Tomor,Ulaan,Tuya,,5
      Zeerd,ewe,Arslan,,Dorj,,
      Alag,ewe,,Zeerd,Gombo,,
      Oyu,ewe,Khuren,Alag,Gombo,west,
      """)
    expect run_command("why Salkhi Oyu n.csv --generations 1") == printed("""
      Salkhi and Oyu have a kinship of 0% on the known records.

      The records are too thin to judge, and they may be closer. The notes lack:
        a row for Khuren

      Worth asking about
        the spelling of parents who have no row: Buural, Arslan
        whether a dam in another flock is only a namesake, for these ewes: Alag
      """)
  })
}

test "why names each ancestor who has no row, and asks about nobody else's" (
  seed: Int,
  flock_count: Few,
  generations: Few,
) with scenarios {
  var rng = random.new(seed)
  shape = Shape {
    size: 2 * rng.between(5, 100),
    ram_count: 5,
    ewe_count: 5,
    flock_count,
    group_names: 1,
  }

  rows = with_careless_flocks(Drawing(seed, shape).rows, seed)
  (ram, ewe) = ("a{shape.size - 10}", "a{shape.size - 1}")
  lineage = plain_doubts.with_ancestors(rows, [ram, ewe])
  strangers = plain_doubts.without_row(rows).filter(name => lineage.has(name))
  ewes = plain_doubts.with_dam_elsewhere(rows).filter(name => lineage.has(name))
  with_tool(() => {
    write_notes(rows.join("\n"))
    result = run_command("why {ram} {ewe} n.csv --generations {generations}")
    (before, asked) = result.stdout.cut_text("\nWorth asking about\n")
    spellings = strangers.filter(name => not before.contains("  a row for {name}\n"))
    var lines = ""
    if not spellings.is_empty() {
      lines.add("  the spelling of parents who have no row: {spellings.join(", ")}\n")
    }

    if not ewes.is_empty() { lines.add("  {namesake_label}: {ewes.join(", ")}\n") }
    expect result.exit_code == 0 and (asked else "") == lines and (asked is none) == (lines == "")
  })
}
