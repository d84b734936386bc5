// `plan` for whole groups: its table, its reasons and its poor pairings.
import server/scenarios { run_command }
import ../main { Few, printed, refused, valley, with_tool, write_notes }
import ./drawn_notes { Drawing, Shape }
import ./sample_notes { buurals_lambs }

// Draws some notes, and checks the plan that's printed for them.
fn expect_right_plan(seed: Int, shape: Shape, limit: F64, generations: Int) {
  var drawing = Drawing(seed, shape)
  with_tool(() => {
    write_notes(drawing.rows.join("\n"))
    result = run_command("plan n.csv --limit {limit} --generations {generations}")
    serves_every_group = drawing.expect_right_table(result.stdout, limit, generations)
    expect result.exit_code == u8(not serves_every_group)
  })
}

test "plan recommends a ram for each group, and lists the exchanges" with scenarios {
  with_tool(() => {
    expect run_command("plan {valley}") == printed("""
      Rams for a kinship limit of 6.25%, on the known records

      Group        Ewes  Ram     From  Average  Highest  Records
      Bat/river       4  Salkhi  Tuya       0%       0%  enough
      Bat/hill        2  Zochin  Tuya       0%       0%  too thin for the ram
      Dorj/spring     3  Chono   Bat   1.0417%   3.125%  too thin for 1 ewe
      Tuya/ridge      3  Chono   Bat        0%       0%  enough

      Exchanges
        Bat borrows Salkhi from Tuya for 4 ewes. In all he gets 4 of the 4 allowed.
        Bat borrows Zochin from Tuya for 2 ewes. In all he gets 2 of the 2 allowed.
        Dorj borrows Chono from Bat for 3 ewes. In all he gets 6 of the 6 allowed.
        Tuya borrows Chono from Bat for 3 ewes. In all he gets 6 of the 6 allowed.

      Poor pairings, which the plan avoids
        Bat/river
          Chono is too close to 4 of 4 ewes. The closest is Tsagaan, at 25%
            through Khar: 50% of him, 50% of her
            through Khaliun: 50% of him, 50% of her
        Bat/hill
          Chono is too close to 1 of 2 ewes. The closest is Tsas, at 12.5%
            through Khaliun: 50% of him, 50% of her
          Salkhi is too close to 2 of 2 ewes. The closest is Ganga, at 15.625%
            through Tomor: 50% of him, 50% of her
            through Bukha: 50% of him, 25% of her
        Dorj/spring
          Burged is too close to 3 of 3 ewes. The closest is Mongon, at 25%
            through Baatar: 50% of him, 50% of her
            through Sarnai: 50% of him, 50% of her
        Tuya/ridge
          Salkhi is too close to 3 of 3 ewes. The closest is Solongo, at 31.25%
            through Tomor: 50% of him, 50% of her
            through Od: 50% of him, 50% of her
            through Bukha: 50% of him, 50% of her

      Too thin to judge: with a gap in the last 2 generations, these may be closer kin than is shown
        Rams: Zochin
        Dorj/spring: Oyu

      Worth asking about
        the parents of Zochin, for 1 of this season's animals
        the dam of Oyu, for 1 of this season's animals
      """)
  })
}

test "a pairing at the limit is allowed, and one over it isn't" with scenarios {
  with_tool(() => {
    write_notes("R,ram,Old,,F,,1\nE,ewe,Old,,F,g,")
    expect run_command("plan n.csv --limit 12.5").exit_code == 0

    over = run_command("plan n.csv --limit 12.4999")
    expect over.exit_code == 1 and over.stdout.contains("F/g: every ram is too close")
    expect run_command("plan n.csv --limit {each("101", "-1", "nan")}").exit_code == 2
  })
}

test "plan says when a group is too large, or its ram is taken" with scenarios {
  with_tool(() => {
    write_notes(
      "R,ram,,,F,,2\nA,ewe,,,F,x,\nB,ewe,,,F,x,\nC,ewe,,,F,x,\nD,ewe,,,F,y,\nE,ewe,,,F,z,\nG,ewe,,,F,z,"
    )
    result = run_command("plan n.csv")
    expect result.exit_code == 1 and not result.stdout.contains("Exchanges")
    expect result.stdout.contains("""
      Groups without a ram
        F/x: no ram within the limit may take more than 2 ewes. Split it.
        F/y: the rams who could take it are needed for other groups.
      """)
  })
}

test "a group isn't told that its rams are needed, if another plan may serve it" with scenarios {
  set_time_limit(120s)
  var rows = List<Text>()
  for ram, max_ewes in [31, 42, 46, 49, 51, 52, 59, 72] { rows.push("r{ram},ram,,,F,,{max_ewes}") }
  for group, size in [12, 13, 14, 16, 18, 22, 24, 25, 25, 28, 30, 34, 34, 35, 35, 37] {
    for _ in 0..size { rows.push("e{rows.size},ewe,,,F,g{group},") }
  }

  with_tool(() => {
    write_notes(rows.join("\n"))
    result = run_command("plan n.csv")
    expect result.exit_code == 1 and result.stdout.contains("""
      Groups without a ram
        F/g0: the rams who could take it have too little room left. Another plan may serve it.
      """)
  })
}

test "plan needs a group and a ram" with scenarios {
  with_tool(() => {
    write_notes("R,ram,,,F,,2")
    expect run_command("plan n.csv") == refused("no ewe has a group, so there's nothing to plan")
    write_notes("R,ram,,,F,,0\nE,ewe,,,F,g,")
    expect run_command("plan n.csv") == refused("no ram has max_ewes, so none is on offer")
  })
}

test "a group's own ram is explained first, and long lists are cut unless we ask" with scenarios {
  with_tool(() => {
    write_notes(
      "A,ram,Old,Eej,G,,1\nB,ram,Old,Eej,G,,1\nOld,ram,,,G,,1\nOwn,ram,Old,,F,,1\nE,ewe,Old,Eej,F,g,"
    )
    short = run_command("plan n.csv").stdout
    expect short.contains("  F/g\n    Own is too close to 1 of 1 ewe. The closest is E, at 12.5%\n")
    expect short.count("is too close to 1") == 3 and short.contains("and 1 more ram (see --all)")

    full = run_command("plan n.csv --all").stdout
    expect full.contains("through Old: 100% of him, 50% of her") and not full.contains("see --all")
  })
}

test "the neighbors' closest rams are explained next, and --all adds the rest" with scenarios {
  (option, ending) = each(
    ("", "and 1 more ram (see --all)"),
    (
      "--all",
      """
        Bor is too close to 2 of 2 ewes. The closest is Suvd, at 12.5%
              through Buural: 50% of him, 50% of her
        """,
    ),
  )
  report = """
    Rams for a kinship limit of 6.25%, on the known records

    Group      Ewes  Ram     From  Average  Highest  Records
    Bat/river     2  (none)

    Groups without a ram
      Bat/river: no ram within the limit may take more than 1 ewe. Split it.

    Poor pairings, which the plan avoids
      Bat/river
        Burged is too close to 2 of 2 ewes. The closest is Suvd, at 12.5%
          through Buural: 50% of him, 50% of her
        Khar is too close to 2 of 2 ewes. The closest is Suvd, at 25%
          through Buural: 50% of him, 50% of her
          through Saaral: 50% of him, 50% of her
        Chono is too close to 2 of 2 ewes. The closest is Oyu, at 25%
          through Buural: 50% of him, 50% of her
          through Tolbot: 50% of him, 50% of her
        {ending}
    """
  with_tool(() => {
    write_notes(buurals_lambs)
    expect run_command("plan n.csv --generations 1 {option}") == printed(report, 1)
  })
}

test "the printed plan keeps the limit and the rams' allowances" (seed: Int, eighths: u8)
    with scenarios {
  shape = Shape { size: 80, ram_count: 10, ewe_count: 20, flock_count: 1, group_names: 7 }
  expect_right_plan(seed, shape, F64(eighths % 100) / 8.0, 2)
}

// A flock's rams share panels, so here they're out of their order. There are five panels, so one
// workspace is used twice, and the last isn't full.
test "it does so for several flocks and many rams" (seed: Int, eighths: u8, generations: Few)
    with scenarios {
  shape = Shape { size: 200, ram_count: 70, ewe_count: 24, flock_count: 3, group_names: 2 }
  expect_right_plan(seed, shape, F64(eighths % 100) / 8.0, generations)
}
