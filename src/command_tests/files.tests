// Reading the files: neighbors' layouts, marks for a blank, ditto marks and other refusals.
import server/scenarios { CommandResult, run_command, write_file }
import ../main { printed, refused, valley, with_tool, write_notes }

// Writes bat.csv and dorj.csv, which are laid out differently and name each other's animals.
fn write_neighbors(saarals_dam: Str = "") {
  write_file(
    "bat.csv",
    """
      name,sex,sire,dam,flock,group,max_ewes
      Buural,ram,,,Bat,,
      Saaral,ewe,,{saarals_dam},Bat,,
      Khar,ram,Buural,Saaral,Bat,,5\n
      """,
  )
  write_file(
    "dorj.csv",
    """
      Flock;Name;Sex;Dam;Sire;Color;Group;Max_ewes
      Dorj;Alag;ewe;Tolbot;Buural;pied;;
      Dorj;Suvd;ewe;Alag;Khar;white;spring;\n
      """,
  )
}

fn refused_for_ditto(place: Str) -> CommandResult {
  refused(
    "{place}: a quoted cell runs on into what looks like another row."
      + " If the \" is a ditto mark, write out what it stands for"
  )
}

test "a pedigree runs through neighbors' files, however each is laid out" with scenarios {
  with_tool(() => {
    write_neighbors()
    expect run_command("shares suvd bat.csv dorj.csv") == printed("""
      What Suvd inherits:
      Ancestor  Flock  Share
      Khar      Bat      50%
      Alag      Dorj     50%
      Buural    Bat      50%
      Saaral    Bat      25%
      Tolbot             25%
      """)
    expect run_command("kinship bat.csv dorj.csv --all") == printed("""
      ewe,Buural,Khar
      Saaral,0,25
      Alag,25,12.5
      Suvd,25,31.25
      Tolbot,0,0
      """)
  })
}

test "an animal is refused as its own ancestor through a neighbor's file" with scenarios {
  with_tool(() => {
    write_neighbors(saarals_dam: "Suvd")
    expect run_command("plan bat.csv dorj.csv") == refused(
      "bat.csv:3: Saaral is listed as its own ancestor:"
        + " Saaral, child of Suvd, child of Khar, child of Saaral"
    )
  })
}

test "bad notes, names and files are refused" with scenarios {
  with_tool(() => {
    write_notes("A,ram,,B,,,\nB,ewe,A,,,,")
    expect run_command("shares A n.csv")
      == refused("n.csv:2: A is listed as its own ancestor: A, child of B, child of A")
    expect run_command("shares Nobody {valley}") == refused("the notes have no animal named Nobody")
    expect run_command("shares A x") == refused("\"x\": no such file or folder")
    expect run_command("shares A").exit_code == 2
  })
}

test "a dash isn't a group, a flock or an allowance" with scenarios {
  with_tool(() => {
    write_notes("""
      Tomor,ram,-,-,-,-,-
      Ulaan,ewe,-,-,Unknown,-,-
      Bukha,ram,-,-,Bat,-,-
      Shar,ewe,-,-,?,-,-
      Khar,ram,Tomor,Ulaan,Bat,-,2
      Oyu,ewe,Bukha,Ulaan,Bat,-,-
      Tsas,ewe,Bukha,Shar,Bat, - ,-
      Suvd,ewe,Bukha,Shar,Bat,river,-
      """)
    expect run_command("plan n.csv --generations 1") == printed("""
      Rams for a kinship limit of 6.25%, on the known records

      Group      Ewes  Ram   From  Average  Highest  Records
      Bat/river     1  Khar  Bat        0%       0%  enough
      """)
  })
}

test "an ewe whose group isn't known is refused" with scenarios {
  with_tool(() => {
    write_notes("Khar,ram,,,Bat,,5\nOyu,ewe,,,Bat,river,\nSuvd,ewe,Khar,,Bat,?,")
    expect run_command("plan n.csv") == refused(
      "n.csv:4: Suvd may be running with a ram. Name her group, or leave it blank if she has none"
    )
  })
}

test "ditto marks on neighboring rows are refused" with scenarios {
  with_tool(() => {
    write_file(
      "n.csv",
      """
        name,sex,born,sire,dam,flock,group,max_ewes
        Khar,ram,2020,,,Bat,,5
        Tsas,ewe,2023,,,Bat,river,
        Suvd,ewe,",Khar,,Bat,river,
        Oyu,ewe,",,,Bat,river,
        """,
    )
    expect run_command("plan n.csv") == refused_for_ditto("n.csv:4")

    write_file(
      "n.csv",
      """
        name;sex;sire;dam;flock;group;max_ewes;remarks
        Khar;ram;;;Bat;;5;healthy
        Oyu;ewe;;;Bat;river;;"
        Suvd;ewe;Khar;;Bat;river;;"
        """,
    )
    expect run_command("kinship n.csv") == refused_for_ditto("n.csv:3")
  })
}

test "ditto marks are refused if they spread a row over several cells" with scenarios {
  with_tool(() => {
    write_file(
      "n.csv",
      """
        name,sex,sire,dam,flock,group,max_ewes,born,color,marks
        Khar,ram,,,Bat,,5,2020,black,horned
        Oyu,ewe,,,Bat,river,,",","
        Suvd,ewe,Khar,,Bat,river,,2023,",horned\n
        """,
    )
    expect run_command("kinship n.csv") == refused_for_ditto("n.csv:3")
  })
}
