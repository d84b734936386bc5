// What `plan` says about thin records and doubtful names.
import server/scenarios { run_command }
import ../main { Few, printed, with_tool, write_notes }
import ./drawn_notes { Drawing, Shape }
import ./plain_doubts { namesake_label, with_careless_flocks }
import ./sample_notes { two_families, write_with_grandsire }

const founders = "A,ram,,,,,\nB,ewe,,,,,\nC,ram,,,,,\nD,ewe,,,,,"

test "a pairing is only judged if both pedigrees go back far enough" with scenarios {
  with_tool(() => {
    ram_is_known = each(true, false)
    ewe_is_known = each(true, false)
    write_notes(
      "R,ram,A,{if ram_is_known { "B" } else { "" }},F,,1\nE,ewe,C,{if ewe_is_known { "D" } else { "" }},F,g,"
        + "\n{founders}"
    )

    report = run_command("plan n.csv --generations 1").stdout
    expect report.contains("enough") == (ram_is_known and ewe_is_known)
    expect report.contains("Too thin to judge") != (ram_is_known and ewe_is_known)
    expect report.contains("the dam of R") != ram_is_known
    expect report.contains("the dam of E") != ewe_is_known
    expect not run_command("plan n.csv").stdout.contains("enough")
  })
}

test "of two equal rams, the one with full records is chosen, even from a neighbor" with scenarios {
  with_tool(() => {
    own_parents = each(",", "A,Stranger")
    write_notes("Own,ram,{own_parents},F,,1\nKnown,ram,A,B,G,,1\nE,ewe,C,D,F,g,\n{founders}")
    expect run_command("plan n.csv --generations 1").stdout.contains("F borrows Known from G")
    expect not run_command("plan n.csv").stdout.contains("borrows")
  })
}

test "a misspelled grandsire is a gap in the records" with scenarios {
  with_tool(() => {
    write_with_grandsire("Ih Khar")
    expect run_command("plan n.csv") == printed("""
      Rams for a kinship limit of 6.25%, on the known records

      Group      Ewes  Ram       From  Average  Highest  Records
      Bat/river     1  Ikh Khar  Dorj       0%       0%  too thin for 1 ewe

      Exchanges
        Bat borrows Ikh Khar from Dorj for 1 ewe. In all he gets 1 of the 5 allowed.

      Too thin to judge: with a gap in the last 2 generations, these may be closer kin than is shown
        Bat/river: Suvd

      Worth asking about
        a row for Ih Khar, for 1 of this season's animals
        the spelling of parents who have no row: Ih Khar
      """)
    expect run_command("why 'Ikh Khar' Suvd n.csv") == printed("""
      Ikh Khar and Suvd have a kinship of 0% on the known records.

      The records are too thin to judge, and they may be closer. The notes lack:
        a row for Ih Khar
      """)
  })
}

test "an ancestor with no row isn't a gap if he's farther back than we ask" with scenarios {
  with_tool(() => {
    write_with_grandsire("Ih Khar")
    expect run_command("plan n.csv --generations 1") == printed("""
      Rams for a kinship limit of 6.25%, on the known records

      Group      Ewes  Ram       From  Average  Highest  Records
      Bat/river     1  Ikh Khar  Dorj       0%       0%  enough

      Exchanges
        Bat borrows Ikh Khar from Dorj for 1 ewe. In all he gets 1 of the 5 allowed.

      Worth asking about
        the spelling of parents who have no row: Ih Khar
      """)
  })
}

test "n/a is a name like any other, and needs a row" with scenarios {
  with_tool(() => {
    write_notes("{two_families}\nSarnai,ewe,n/a,Ulaan,Bat,,\nChono,ram,Tomor,Sarnai,Bat,,5")
    expect run_command("plan n.csv") == printed("""
      Rams for a kinship limit of 6.25%, on the known records

      Group      Ewes  Ram       From  Average  Highest  Records
      Bat/river     1  Ikh Khar  Dorj       0%       0%  enough

      Exchanges
        Bat borrows Ikh Khar from Dorj for 1 ewe. In all he gets 1 of the 5 allowed.

      Too thin to judge: with a gap in the last 2 generations, these may be closer kin than is shown
        Rams: Chono

      Worth asking about
        a row for n/a, for 1 of this season's animals
        the spelling of parents who have no row: n/a
        whether a dam in another flock is only a namesake, for these ewes: Sarnai
      """)
  })
}

test "missing rows are counted and ordered along with forgotten parents" with scenarios {
  with_tool(() => {
    write_notes(
      "R,ram,S,Near,F,,2\nS,ram,Far,,,,\nD,ewe,Far,Near,,,\nE,ewe,S,D,F,g,\nG,ewe,Far,,F,g,"
    )
    expect run_command("why R E n.csv").stdout
      .ends_with("lack:\n  the dam of S\n  a row for Near\n  a row for Far\n")
    expect run_command("plan n.csv").stdout.contains("""
      Worth asking about
        a row for Far, for 3 of this season's animals
        the dam of S, for 2 of this season's animals
        a row for Near, for 2 of this season's animals
        the dam of G, for 1 of this season's animals
        the spelling of parents who have no row: Near, Far
      """)
  })
}

test "plan asks about ewes whose dam is in another flock" with scenarios {
  with_tool(() => {
    write_notes("""
      Tomor,ram,,,Tuya,,
      Ulaan,ewe,,,Dorj,,
      Salkhi,ram,Tomor,Ulaan,Gombo,,5
      Khar,ram,,,Bat,,
      Zeerd,ewe,,,Dorj,,
      Shar,ewe,,,,,
      Bor,ewe,Khar,Zeerd,Gombo,west,
      Alag,ewe,Khar,Zeerd,GOMBO,,
      Oyu,ewe,Khar,Alag,Gombo,west,
      Tsas,ewe,Khar,Shar,Gombo,west,
      """)
    expect run_command("plan n.csv --generations 1") == printed("""
      Rams for a kinship limit of 6.25%, on the known records

      Group       Ewes  Ram     From   Average  Highest  Records
      Gombo/west     3  Salkhi  Gombo       0%       0%  enough

      Worth asking about
        whether a dam in another flock is only a namesake, for these ewes: Bor, Alag
      """)
  })
}

test "any plan ends with just the ewes whose dam is in another flock" (
  seed: Int,
  flock_count: Few,
  splits: Bool,
  lists_all: Bool,
) with scenarios {
  shape = Shape { size: 90, ram_count: 3, ewe_count: 8, flock_count, group_names: 2 }
  rows = with_careless_flocks(Drawing(seed, shape).rows, seed)
  var names = plain_doubts.with_dam_elsewhere(rows)
  if names.size > 10 and not lists_all {
    names = names[..10] + ["and {(names.size - 10).with_noun("more name")} (see --all)"]
  }

  options = "{if splits { "--split" } else { "" }} {if lists_all { "--all" } else { "" }}"
  with_tool(() => {
    write_notes(rows.join("\n"))
    result = run_command("plan n.csv {options}")
    expect result.stderr == "" and result.stdout.count("namesake") == Int(not names.is_empty())
    expect names.is_empty() or result.stdout.ends_with("\n  {namesake_label}: {names.join(", ")}\n")
  })
}
