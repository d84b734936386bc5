// `plan --split`.
import random
import server/scenarios { run_command }
import ../main { Few, printed, valley, with_tool, write_notes }
import ./drawn_notes { Drawing, Shape }

fn expect_split(options: Str, exit_code: u8, rows: Str, report: Str) {
  with_tool(() => {
    write_notes(rows)
    expect run_command("plan n.csv --split {options}") == printed(report, exit_code)
  })
}

test "a group is split between the rams that each ewe may have" with scenarios {
  rows = """
    Khar,ram,Baatar,Sarnai,Bat,,4
    Bor,ram,Tomor,Od,Dorj,,4
    Suvd,ewe,Khar,Naran,Bat,river,
    Oyu,ewe,Bor,Naran,Bat,river,
    Tsas,ewe,Khar,,Bat,river,
    Ganga,ewe,Bor,Saran,Bat,river,
    Baatar,ram,,,,,
    Tomor,ram,,,,,
    Sarnai,ewe,,,,,
    Od,ewe,,,,,
    Naran,ewe,,,,,
    Saran,ewe,,,,,
    """
  expect_split("--generations 1", 0, rows, """
    Rams for a kinship limit of 6.25%, on the known records

    Group      Ewes  Ram   From  Average  Highest  Records
    Bat/river     2  Khar  Bat        0%       0%  enough
    Bat/river     2  Bor   Dorj       0%       0%  too thin for 1 ewe

    Exchanges
      Bat borrows Bor from Dorj for 2 ewes. In all he gets 2 of the 4 allowed.

    Sorting the split groups
      Bat/river, with Khar: Oyu, Ganga
      Bat/river, with Bor: Suvd, Tsas

    Poor pairings, which the plan avoids
      Bat/river
        Khar is too close to 2 of 4 ewes. The closest is Suvd, at 25%
          through Khar: 100% of him, 50% of her
        Bor is too close to 2 of 4 ewes. The closest is Oyu, at 25%
          through Bor: 100% of him, 50% of her

    Too thin to judge: with a gap in the last 1 generation, these may be closer kin than is shown
      Bat/river: Tsas

    Worth asking about
      the dam of Tsas, for 1 of this season's animals
    """)
}

test "each ewe without a ram is told why" with scenarios {
  rows = """
    Khar,ram,Baatar,Sarnai,Bat,,1
    Bor,ram,Baatar,Od,Dorj,,1
    Buural,ram,,,Tuya,,0
    Arslan,ram,Tomor,Sarnai,,,
    Bukha,ram,Tomor,Od,,,
    Suvd,ewe,Khar,Naran,Bat,river,
    Oyu,ewe,Baatar,Naran,Bat,river,
    Tsas,ewe,Arslan,Saran,Bat,river,
    Ganga,ewe,Bukha,Saran,Bat,river,
    Baatar,ram,,,,,
    Tomor,ram,,,,,
    Sarnai,ewe,,,,,
    Od,ewe,,,,,
    Naran,ewe,,,,,
    Saran,ewe,,,,,
    """
  expect_split("--generations 1", 1, rows, """
    Rams for a kinship limit of 6.25%, on the known records

    Group      Ewes  Ram     From  Average  Highest  Records
    Bat/river     1  Khar    Bat        0%       0%  enough
    Bat/river     1  Bor     Dorj       0%       0%  enough
    Bat/river     2  (none)

    Exchanges
      Bat borrows Bor from Dorj for 1 ewe. In all he gets 1 of the 1 allowed.

    Sorting the split groups
      Bat/river, with Khar: Ganga
      Bat/river, with Bor: Tsas
      Bat/river, with no ram: Suvd, Oyu

    Ewes without a ram
      Bat/river, Suvd: the rams who could take her are needed for other ewes.
      Bat/river, Oyu: every ram is too close. The least related is Khar, at 12.5%.

    Poor pairings, which the plan avoids
      Bat/river
        Khar is too close to 2 of 4 ewes. The closest is Suvd, at 25%
          through Khar: 100% of him, 50% of her
        Bor is too close to 1 of 4 ewes. The closest is Oyu, at 12.5%
          through Baatar: 50% of him, 50% of her
    """)
}

test "a plan that serves every group isn't changed by --split" with scenarios {
  rows = """
    Khar,ram,Baatar,Sarnai,Bat,,3
    Bor,ram,Tomor,Od,Dorj,,3
    Arslan,ram,Baatar,Khaliun,,,
    Bukha,ram,Tomor,Mongon,,,
    Suvd,ewe,Arslan,Naran,Bat,river,
    Oyu,ewe,Bukha,Naran,Bat,river,
    Tsas,ewe,Arslan,Saran,Bat,river,
    Baatar,ram,,,,,
    Tomor,ram,,,,,
    Sarnai,ewe,,,,,
    Od,ewe,,,,,
    Naran,ewe,,,,,
    Saran,ewe,,,,,
    Khaliun,ewe,,,,,
    Mongon,ewe,,,,,
    """
  expect_split("--generations 1", 0, rows, """
    Rams for a kinship limit of 6.25%, on the known records

    Group      Ewes  Ram  From  Average  Highest  Records
    Bat/river     3  Bor  Dorj  2.0834%    6.25%  enough

    Exchanges
      Bat borrows Bor from Dorj for 3 ewes. In all he gets 3 of the 3 allowed.
    """)
}

test "a group that's too large for any ram is split where kinship is lowest" with scenarios {
  rows = """
    Khar,ram,Baatar,Sarnai,Dorj,,3
    Bor,ram,Tomor,Od,Tuya,,3
    Arslan,ram,Baatar,Khaliun,,,
    Bukha,ram,Tomor,Mongon,,,
    Suvd,ewe,Arslan,Naran,Bat,river,
    Oyu,ewe,Bukha,Naran,Bat,river,
    Tsas,ewe,Arslan,Saran,Bat,river,
    Ganga,ewe,Arslan,Saran,Bat,river,
    Solongo,ewe,Buural,Suvd,Bat,river,
    Baatar,ram,,,,,
    Tomor,ram,,,,,
    Buural,ram,,,,,
    Sarnai,ewe,,,,,
    Od,ewe,,,,,
    Naran,ewe,,,,,
    Saran,ewe,,,,,
    Khaliun,ewe,,,,,
    Mongon,ewe,,,,,
    """
  expect_split("--generations 1", 0, rows, """
    Rams for a kinship limit of 6.25%, on the known records

    Group      Ewes  Ram   From  Average  Highest  Records
    Bat/river     2  Khar  Dorj  1.5625%   3.125%  enough
    Bat/river     3  Bor   Tuya       0%       0%  enough

    Exchanges
      Bat borrows Khar from Dorj for 2 ewes. In all he gets 2 of the 3 allowed.
      Bat borrows Bor from Tuya for 3 ewes. In all he gets 3 of the 3 allowed.

    Sorting the split groups
      Bat/river, with Khar: Oyu, Solongo
      Bat/river, with Bor: Suvd, Tsas, Ganga
    """)
}

test "a group isn't split for lower kinship, even if another has to be" with scenarios {
  rows = """
    Khar,ram,Baatar,Sarnai,Bat,,9
    Bor,ram,Tomor,Od,Dorj,,9
    Arslan,ram,Baatar,Khaliun,,,
    Bukha,ram,Tomor,Mongon,,,
    Suvd,ewe,Arslan,Naran,Bat,river,
    Oyu,ewe,Bukha,Naran,Bat,river,
    Tsas,ewe,Arslan,Saran,Bat,river,
    Ganga,ewe,Khar,Saran,Bat,hill,
    Solongo,ewe,Bor,Saran,Bat,hill,
    Baatar,ram,,,,,
    Tomor,ram,,,,,
    Sarnai,ewe,,,,,
    Od,ewe,,,,,
    Naran,ewe,,,,,
    Saran,ewe,,,,,
    Khaliun,ewe,,,,,
    Mongon,ewe,,,,,
    """
  expect_split("--generations 1", 0, rows, """
    Rams for a kinship limit of 6.25%, on the known records

    Group      Ewes  Ram   From  Average  Highest  Records
    Bat/river     3  Bor   Dorj  2.0834%    6.25%  enough
    Bat/hill      1  Khar  Bat        0%       0%  enough
    Bat/hill      1  Bor   Dorj       0%       0%  enough

    Exchanges
      Bat borrows Bor from Dorj for 4 ewes. In all he gets 4 of the 9 allowed.

    Sorting the split groups
      Bat/hill, with Khar: Solongo
      Bat/hill, with Bor: Ganga

    Poor pairings, which the plan avoids
      Bat/hill
        Khar is too close to 1 of 2 ewes. The closest is Ganga, at 25%
          through Khar: 100% of him, 50% of her
        Bor is too close to 1 of 2 ewes. The closest is Solongo, at 25%
          through Bor: 100% of him, 50% of her
    """)
}

test "a ram's pens share his allowance, whichever flock they're in" with scenarios {
  rows = """
    Khar,ram,Baatar,Sarnai,Bat,,3
    Bor,ram,Tomor,Od,Dorj,,2
    Suvd,ewe,Buural,Naran,Bat,river,
    Oyu,ewe,Bor,Naran,Bat,river,
    Tsas,ewe,Buural,Naran,Bat,river,
    Ganga,ewe,Bor,Saran,Dorj,river,
    Solongo,ewe,Bor,Saran,Dorj,river,
    Baatar,ram,,,,,
    Tomor,ram,,,,,
    Buural,ram,,,,,
    Sarnai,ewe,,,,,
    Od,ewe,,,,,
    Naran,ewe,,,,,
    Saran,ewe,,,,,
    """
  expect_split("", 0, rows, """
    Rams for a kinship limit of 6.25%, on the known records

    Group       Ewes  Ram   From  Average  Highest  Records
    Bat/river      1  Khar  Bat        0%       0%  too thin for the ram
    Bat/river      2  Bor   Dorj       0%       0%  too thin for the ram
    Dorj/river     2  Khar  Bat        0%       0%  too thin for the ram

    Exchanges
      Bat borrows Bor from Dorj for 2 ewes. In all he gets 2 of the 2 allowed.
      Dorj borrows Khar from Bat for 2 ewes. In all he gets 3 of the 3 allowed.

    Sorting the split groups
      Bat/river, with Khar: Oyu
      Bat/river, with Bor: Suvd, Tsas

    Poor pairings, which the plan avoids
      Bat/river
        Bor is too close to 1 of 3 ewes. The closest is Oyu, at 25%
          through Bor: 100% of him, 50% of her
      Dorj/river
        Bor is too close to 2 of 2 ewes. The closest is Ganga, at 25%
          through Bor: 100% of him, 50% of her

    Too thin to judge: with a gap in the last 2 generations, these may be closer kin than is shown
      Rams: Khar, Bor
      Bat/river: Suvd, Oyu, Tsas
      Dorj/river: Ganga, Solongo

    Worth asking about
      the parents of Naran, for 3 of this season's animals
      the parents of Buural, for 2 of this season's animals
      the parents of Saran, for 2 of this season's animals
      the parents of Baatar, for 1 of this season's animals
      the parents of Sarnai, for 1 of this season's animals
      the parents of Tomor, for 1 of this season's animals
      the parents of Od, for 1 of this season's animals
    """)
}

test "the ewes who go without count as a pen" with scenarios {
  rows = """
    Khar,ram,Baatar,Sarnai,Dorj,,2
    Arslan,ram,Baatar,Khaliun,,,
    Suvd,ewe,Buural,Naran,Bat,river,
    Oyu,ewe,Buural,Naran,Bat,river,
    Tsas,ewe,Buural,Naran,Bat,river,
    Ganga,ewe,Arslan,Saran,Bat,hill,
    Solongo,ewe,Arslan,Saran,Bat,hill,
    Baatar,ram,,,,,
    Buural,ram,,,,,
    Sarnai,ewe,,,,,
    Naran,ewe,,,,,
    Saran,ewe,,,,,
    Khaliun,ewe,,,,,
    """
  expect_split("--generations 1", 1, rows, """
    Rams for a kinship limit of 6.25%, on the known records

    Group      Ewes  Ram     From  Average  Highest  Records
    Bat/river     3  (none)
    Bat/hill      2  Khar    Dorj    6.25%    6.25%  enough

    Exchanges
      Bat borrows Khar from Dorj for 2 ewes. In all he gets 2 of the 2 allowed.

    Ewes without a ram
      Bat/river, Suvd: the rams who could take her are needed for other ewes.
      Bat/river, Oyu: the rams who could take her are needed for other ewes.
      Bat/river, Tsas: the rams who could take her are needed for other ewes.
    """)
}

test "ties go to full records and then to our own ram, and a pen's list is never cut short"
    with scenarios {
  rows = """
    Zochin,ram,,,Bat,,1
    Salkhi,ram,Buural,Saran,Tuya,,1
    Bor,ram,Tomor,Od,Bat,,1
    Khar,ram,Baatar,Sarnai,Dorj,,12
    Suvd,ewe,Khar,Naran,Bat,river,
    E1,ewe,Baatar,Naran,Bat,river,
    E2,ewe,Baatar,Naran,Bat,river,
    E3,ewe,Baatar,Naran,Bat,river,
    E4,ewe,Baatar,Naran,Bat,river,
    E5,ewe,Baatar,Naran,Bat,river,
    E6,ewe,Baatar,Naran,Bat,river,
    E7,ewe,Baatar,Naran,Bat,river,
    E8,ewe,Baatar,Naran,Bat,river,
    E9,ewe,Baatar,Naran,Bat,river,
    E10,ewe,Baatar,Naran,Bat,river,
    E11,ewe,Baatar,Naran,Bat,river,
    Baatar,ram,,,,,
    Tomor,ram,,,,,
    Buural,ram,,,,,
    Sarnai,ewe,,,,,
    Od,ewe,,,,,
    Naran,ewe,,,,,
    Saran,ewe,,,,,
    """
  expect_split("--limit 12.5 --generations 1", 0, rows, """
    Rams for a kinship limit of 12.5%, on the known records

    Group      Ewes  Ram   From  Average  Highest  Records
    Bat/river     1  Bor   Bat        0%       0%  enough
    Bat/river    11  Khar  Dorj    12.5%    12.5%  enough

    Exchanges
      Bat borrows Khar from Dorj for 11 ewes. In all he gets 11 of the 12 allowed.

    Sorting the split groups
      Bat/river, with Bor: Suvd
      Bat/river, with Khar: E1, E2, E3, E4, E5, E6, E7, E8, E9, E10, E11

    Poor pairings, which the plan avoids
      Bat/river
        Khar is too close to 1 of 12 ewes. The closest is Suvd, at 25%
          through Khar: 100% of him, 50% of her

    Too thin to judge: with a gap in the last 1 generation, these may be closer kin than is shown
      Rams: Zochin

    Worth asking about
      the parents of Zochin, for 1 of this season's animals
    """)
}

test "a printed split plan keeps the rules, and has each ewe in one pen" (
  seed: Int,
  eighths: u8,
  generations: Few,
) with scenarios {
  var rng = random.new(seed)
  (ram_count, ewe_count) = (rng.between(1, 20), rng.between(1, 40))
  var drawing =
    Drawing(seed, Shape { size: 100, ram_count, ewe_count, flock_count: 2, group_names: 2 })
  limit = F64(eighths % 100) / 8.0
  command = "plan n.csv --limit {limit} --generations {generations}"
  with_tool(() => {
    write_notes(drawing.rows.join("\n"))
    (whole, split) = (run_command(command), run_command("{command} --split"))
    serves_every_ewe = drawing.expect_right_pens(split.stdout, limit, generations)
    expect split.exit_code == u8(not serves_every_ewe)
    if whole.exit_code == 0 { expect split == whole }
  })
}

test "--split is in the help, and changes no refusal" with scenarios {
  with_tool(() => {
    expect run_command("plan --help").stdout.contains("--split")
    write_notes(each("R,ram,,,F,,2", "R,ram,,,F,,0\nE,ewe,,,F,g,", "A,ram,A,,F,,1"))
    result = run_command("plan n.csv --split")
    expect result.exit_code == 2 and result == run_command("plan n.csv")
  })
}

test "README.md's split plan runs as shown" with scenarios {
  with_tool(() => {
    expect run_command("plan {valley} --limit 3").stdout.contains("Dorj/spring     3  (none)")
    result = run_command("plan {valley} --limit 3 --split")
    expect result.exit_code == 0 and result.stdout.starts_with("""
      Rams for a kinship limit of 3%, on the known records

      Group        Ewes  Ram     From  Average  Highest  Records
      Bat/river       4  Salkhi  Tuya       0%       0%  enough
      Bat/hill        1  Burged  Dorj       0%       0%  enough
      Bat/hill        1  Zochin  Tuya       0%       0%  too thin for the ram
      Dorj/spring     2  Chono   Bat        0%       0%  too thin for 1 ewe
      Dorj/spring     1  Zochin  Tuya       0%       0%  too thin for the ram
      Tuya/ridge      3  Chono   Bat        0%       0%  enough

      Exchanges
        Bat borrows Salkhi from Tuya for 4 ewes. In all he gets 4 of the 4 allowed.
        Bat borrows Burged from Dorj for 1 ewe. In all he gets 1 of the 6 allowed.
        Bat borrows Zochin from Tuya for 1 ewe. In all he gets 2 of the 2 allowed.
        Dorj borrows Chono from Bat for 2 ewes. In all he gets 5 of the 6 allowed.
        Dorj borrows Zochin from Tuya for 1 ewe. In all he gets 2 of the 2 allowed.
        Tuya borrows Chono from Bat for 3 ewes. In all he gets 5 of the 6 allowed.

      Sorting the split groups
        Bat/hill, with Burged: Tsas
        Bat/hill, with Zochin: Ganga
        Dorj/spring, with Chono: Altan, Oyu
        Dorj/spring, with Zochin: Mongon
      """)
  })
}
