// `plan --promise`.
import random
import server/scenarios { CommandResult, read_file, run_command, write_file }
import ../main { refused, valley, with_tool, write_notes }
import ../reading/respelling { Speller }
import ./drawn_notes { Drawing, Shape }
import ./sample_notes { buurals_lambs }

// Checks the report as far as the poor pairings. The rest has to be as it is with no promises.
fn expect_promised(command: Str, promise_options: Str, exit_code: u8, opening: Str) {
  title = "\n\nPoor pairings"
  rest = run_command(command).stdout.cut_text(title).1 else panic("the demo has poor pairings")
  expect run_command("{command} {promise_options}")
    == CommandResult { exit_code, stdout: "{opening}{title}{rest}" }
}

test "a promised group gets its ram, and the loan is among the exchanges" with scenarios {
  opening = """
    Rams for a kinship limit of 6.25%, on the known records

    Group        Ewes  Ram     From  Average  Highest  Records
    Bat/river       4  Salkhi  Tuya       0%       0%  enough
    Bat/hill        2  Burged  Dorj  1.5625%   3.125%  enough
    Dorj/spring     3  Chono   Bat   1.0417%   3.125%  too thin for 1 ewe
    Tuya/ridge      3  Chono   Bat        0%       0%  enough

    Exchanges
      Bat borrows Salkhi from Tuya for 4 ewes. In all he gets 4 of the 4 allowed.
      Bat borrows Burged from Dorj for 2 ewes. In all he gets 2 of the 6 allowed.
      Dorj borrows Chono from Bat for 3 ewes. In all he gets 6 of the 6 allowed.
      Tuya borrows Chono from Bat for 3 ewes. In all he gets 6 of the 6 allowed.
    """
  with_tool(() => {
    expect_promised("plan {valley}", "--promise Bat/hill=Burged", 0, opening)
  })
}

test "a ram is promised to two groups, and a repeated promise counts once" with scenarios {
  opening = """
    Rams for a kinship limit of 6.25%, on the known records

    Group        Ewes  Ram     From  Average  Highest  Records
    Bat/river       4  Salkhi  Tuya       0%       0%  enough
    Bat/hill        2  Burged  Dorj  1.5625%   3.125%  enough
    Dorj/spring     3  Chono   Bat   1.0417%   3.125%  too thin for 1 ewe
    Tuya/ridge      3  Burged  Dorj  2.0834%   3.125%  enough

    Exchanges
      Bat borrows Salkhi from Tuya for 4 ewes. In all he gets 4 of the 4 allowed.
      Bat borrows Burged from Dorj for 2 ewes. In all he gets 5 of the 6 allowed.
      Dorj borrows Chono from Bat for 3 ewes. In all he gets 3 of the 6 allowed.
      Tuya borrows Burged from Dorj for 3 ewes. In all he gets 5 of the 6 allowed.
    """
  with_tool(() => {
    expect_promised(
      "plan {valley}",
      "--promise 'tuya / RIDGE = burged' --promise Bat/hill=Burged --promise Tuya/ridge=Burged",
      0,
      opening,
    )
  })
}

test "a ram who is promised to his own flock has less room for the others" with scenarios {
  opening = """
    Rams for a kinship limit of 13%, on the known records

    Group        Ewes  Ram     From  Average  Highest  Records
    Bat/river       4  Salkhi  Tuya       0%       0%  enough
    Bat/hill        2  Chono   Bat    9.375%    12.5%  enough
    Dorj/spring     3  Chono   Bat   1.0417%   3.125%  too thin for 1 ewe
    Tuya/ridge      3  Burged  Dorj  2.0834%   3.125%  enough

    Exchanges
      Bat borrows Salkhi from Tuya for 4 ewes. In all he gets 4 of the 4 allowed.
      Dorj borrows Chono from Bat for 3 ewes. In all he gets 5 of the 6 allowed.
      Tuya borrows Burged from Dorj for 3 ewes. In all he gets 3 of the 6 allowed.
    """
  with_tool(() => {
    expect_promised("plan {valley} --limit 13", "--promise Bat/hill=Chono", 0, opening)
  })
}

test "a promise stands even if a larger group then goes without" with scenarios {
  opening = """
    Rams for a kinship limit of 5%, on the known records

    Group        Ewes  Ram     From  Average  Highest  Records
    Bat/river       4  (none)
    Bat/hill        2  Zochin  Tuya       0%       0%  too thin for the ram
    Dorj/spring     3  Salkhi  Tuya       0%       0%  too thin for 1 ewe
    Tuya/ridge      3  Chono   Bat        0%       0%  enough

    Exchanges
      Bat borrows Zochin from Tuya for 2 ewes. In all he gets 2 of the 2 allowed.
      Dorj borrows Salkhi from Tuya for 3 ewes. In all he gets 3 of the 4 allowed.
      Tuya borrows Chono from Bat for 3 ewes. In all he gets 3 of the 6 allowed.

    Groups without a ram
      Bat/river: the rams who could take it are needed for other groups.
    """
  with_tool(() => {
    expect_promised("plan {valley} --limit 5", "--promise Dorj/spring=Salkhi", 1, opening)
  })
}

test "other groups are split around a promise" with scenarios {
  opening = """
    Rams for a kinship limit of 5%, on the known records

    Group        Ewes  Ram     From  Average  Highest  Records
    Bat/river       2  Burged  Dorj   3.125%   3.125%  enough
    Bat/river       2  Zochin  Tuya       0%       0%  too thin for the ram
    Bat/hill        2  Burged  Dorj  1.5625%   3.125%  enough
    Dorj/spring     3  Salkhi  Tuya       0%       0%  too thin for 1 ewe
    Tuya/ridge      3  Chono   Bat        0%       0%  enough

    Exchanges
      Bat borrows Burged from Dorj for 4 ewes. In all he gets 4 of the 6 allowed.
      Bat borrows Zochin from Tuya for 2 ewes. In all he gets 2 of the 2 allowed.
      Dorj borrows Salkhi from Tuya for 3 ewes. In all he gets 3 of the 4 allowed.
      Tuya borrows Chono from Bat for 3 ewes. In all he gets 3 of the 6 allowed.

    Sorting the split groups
      Bat/river, with Burged: Tsagaan, Uul
      Bat/river, with Zochin: Tsetseg, Suvd
    """
  with_tool(() => {
    expect_promised("plan {valley} --limit 5 --split", "--promise Dorj/spring=Salkhi", 0, opening)
  })
}

test "an ewe whose only ram is all promised is told that he's needed" with scenarios {
  opening = """
    Rams for a kinship limit of 5%, on the known records

    Group        Ewes  Ram     From  Average  Highest  Records
    Bat/river       2  Burged  Dorj   3.125%   3.125%  enough
    Bat/river       2  (none)
    Bat/hill        2  Burged  Dorj  1.5625%   3.125%  enough
    Dorj/spring     3  Salkhi  Tuya       0%       0%  too thin for 1 ewe
    Tuya/ridge      3  Chono   Bat        0%       0%  enough

    Exchanges
      Bat borrows Burged from Dorj for 4 ewes. In all he gets 4 of the 6 allowed.
      Dorj borrows Salkhi from Tuya for 3 ewes. In all he gets 3 of the 3 allowed.
      Tuya borrows Chono from Bat for 3 ewes. In all he gets 3 of the 6 allowed.

    Sorting the split groups
      Bat/river, with Burged: Tsagaan, Uul
      Bat/river, with no ram: Tsetseg, Suvd

    Ewes without a ram
      Bat/river, Tsetseg: the rams who could take her are needed for other ewes.
      Bat/river, Suvd: the rams who could take her are needed for other ewes.
    """
  with_tool(() => {
    tuya = read_file("tuya.csv") else panic("it's in the demo")
    write_file(
      "tuya.csv",
      tuya.replace("Tuya,,4", "Tuya,,3").replace("Zochin,ram,?,?,Tuya,,2\n", ""),
    )
    expect_promised("plan {valley} --limit 5 --split", "--promise Dorj/spring=Salkhi", 1, opening)
  })
}

test "--promise is in the help, and a bad one gets no plan" with scenarios {
  with_tool(() => {
    expect run_command("plan --help").stdout.contains("--promise FLOCK/GROUP=RAM")
    expect run_command("plan {valley} --promise Dorj/river=Salkhi")
      == refused(`--promise "Dorj/river=Salkhi": the notes have no group named "Dorj/river"`)
    expect run_command("plan {valley} --promise Bat/hill=Burged --promise Bat/hill=Zochin")
      == refused(
        `--promise "Bat/hill=Burged" and --promise "Bat/hill=Zochin": `
          + "Bat/hill can't be promised a second ram"
      )
  })
}

test "a promise at the limit is kept, and one over it for any ewe is refused" with scenarios {
  command = "plan {valley} --promise Bat/hill=Chono {each("", "--split")}"
  with_tool(() => {
    expect run_command("{command} --limit 12.5").stdout.contains("Bat/hill        2  Chono")
    expect run_command("{command} --limit 12.4999") == refused(
      `--promise "Bat/hill=Chono": Chono is too close to Tsas, at 12.5%. The limit is 12.4999%`
    )
  })
}

test "promises may fill a ram's allowance, but are refused if they pass it" with scenarios {
  command = "plan {valley} {each("", "--split")}"
  filling = "--promise Bat/river=Burged --promise Bat/hill=Burged --promise bat/hill=burged"
  with_tool(() => {
    expect run_command("{command} {filling}").stdout
      .contains("Bat borrows Burged from Dorj for 6 ewes. In all he gets 6 of the 6 allowed.")
    expect run_command("{command} {filling} --promise Tuya/ridge=Burged") == refused(
      `--promise "Bat/river=Burged" and --promise "Bat/hill=Burged" and `
        + `--promise "Tuya/ridge=Burged": Burged would get 9 ewes, but is allowed 6`
    )
    expect run_command("{command} {filling} --promise Tuya/ridge=Zochin")
      == refused(`--promise "Tuya/ridge=Zochin": Zochin would get 3 ewes, but is allowed 2`)
  })
}

test "a refused promise names the closest ewe, and --split can't make room for one" with scenarios {
  with_tool(() => {
    write_notes(buurals_lambs)
    expect run_command("plan n.csv --limit 12.5 --promise Bat/river=Chono") == refused(
      `--promise "Bat/river=Chono": Chono is too close to Oyu, at 25%. The limit is 12.5%`
    )
    expect run_command("plan n.csv --split --promise Bat/river=Salkhi")
      == refused(`--promise "Bat/river=Salkhi": Salkhi would get 2 ewes, but is allowed 1`)
  })
}

test "drawn promises are refused just if they break a rule, and otherwise kept" (
  seed: Int,
  splits: Bool,
) with scenarios {
  var rng = random.new(seed), speller = Speller(seed)
  (ram_count, ewe_count, limit) = (rng.between(1, 10), rng.between(1, 24), F64(rng.below(25)))
  var drawing =
    Drawing(seed, Shape { size: 60, ram_count, ewe_count, flock_count: 2, group_names: 4 })
  promised = drawing.draw_promises(edit rng)
  var command = "plan n.csv --limit {limit} {if splits { "--split" } else { "" }}"
  for group, ram in promised {
    command.add(" --promise '{speller.name("{group} = {ram}")}'")
  }

  with_tool(() => {
    write_notes(drawing.rows.join("\n"))
    result = run_command(command)
    if not drawing.can_keep(promised, limit) {
      expect result.exit_code == 2 and result.stdout == "" and result.stderr.contains("--promise")
      return
    }

    serves_every_ewe = if splits {
      drawing.expect_right_pens(result.stdout, limit, 2)
    } else {
      drawing.expect_right_table(result.stdout, limit, 2)
    }

    expect result.exit_code == u8(not serves_every_ewe)
    for group, ram in promised {
      rows = result.stdout.lines().filter(line => line.starts_with("{group} "))
      expect rows.size == 1 and rows[0].words().list()[2] == ram
    }
  })
}
