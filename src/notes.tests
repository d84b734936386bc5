const header = "name,sex,sire,dam,flock,group,max_ewes\n"

fn herd_of(rows: Str) -> Herd {
  read_herd([NotesFile { name: "a.csv", text: "{header}{rows}" }])
}

fn refusal(rows: Str) -> Text {
  _ = herd_of(rows) catch mistake { return mistake.message }
  "accepted"
}

test "neighbors' files make one herd, however names are capitalized and columns are laid out" {
  herd = read_herd([
    NotesFile {
      name: "a",
      text: "{header}Алаг,ewe, хар ,?,Bat,river,\n,,,,,,\nBor,EWE,-,Алаг,BAT,River,\n",
    },
    NotesFile {
      name: "b",
      text: "Flock;Name;Color;Sex;Dam;Sire;Group;Max_ewes\r\nDorj;Хар;black;ram;Unknown;Old;;30\r\nDorj;Sul;;ewe;;;river;\r\n",
    },
  ])

  expect herd.pedigree.parents
    == [Parents { sire: 2 }, Parents { dam: 0 }, Parents { sire: 4 }, Parents {}, Parents {}]
  expect herd.animals[4] == Animal { name: "Old", sex: :ram, has_row: false }
  expect herd.rams == [Ram { id: 2, max_ewes: 30 }]
  expect herd.groups == [
    Group { flock: "Bat", name: "river", ewes: [0, 1] },
    Group { flock: "Dorj", name: "river", ewes: [3] },
  ]
  expect herd.find("ХАР") == 2
  expect herd.find("Nobody") fails Mistake { .. }
}

test "an animal listed as its own ancestor is rejected" {
  expect refusal("A,ram,a,,,,") == "a.csv:2: A is listed as its own ancestor: A, child of A"
  expect refusal("L,ewe,A,,,,\nA,ram,,B,,,\nB,ewe,C,,,,\nC,ram,A,,,,")
    == "a.csv:3: A is listed as its own ancestor: A, child of B, child of C, child of A"
}

test "notes that contradict themselves are rejected" {
  expect refusal("A,ram,,,,,\na,ram,,,,,") == "a.csv:3: a already has a row, at a.csv:2"
  expect refusal("A,ewe,,,,,\nB,ewe,A,,,,")
    == "a.csv:3: the sire of B is A, who is an ewe elsewhere"
  expect refusal("B,ewe,X,x,,,") == "a.csv:2: the dam of B is X, who is a ram elsewhere"
}

test "a row that makes no sense is rejected" {
  expect refusal("?,ram,,,,,") == "a.csv:2: the animal needs a name"
  expect refusal("A,goat,,,,,") == "a.csv:2: the sex of A must be ram or ewe"
  expect refusal("A,ram,,,F,hill,") == "a.csv:2: A is a ram, but has a group"
  expect refusal("A,ewe,,,F,,3") == "a.csv:2: A is an ewe, but has max_ewes"
  expect refusal("A,ram,,,F,,{each("-1", "2.5", "99999999999999999999")}")
    == "a.csv:2: max_ewes for A must be a count, such as 40"
  expect refusal(each("A,ram,,,,,3", "A,ewe,,,,hill,"))
    == "a.csv:2: A is to be bred, and so needs a flock"
  expect refusal("A,ram,\u{1b}[2J,,,,") == "a.csv:2: the sire column has a control character in it"
  expect refusal("A,ram,,,,,\nB,ram").starts_with("a.csv:3: ")
}

test "a missing column is rejected" {
  expect read_herd([NotesFile { name: "a", text: "name,sex,father,dam\n" }]) fails Mistake {
    message: "a: the first line has no sire column",
  }

  expect read_herd([NotesFile { name: "a", text: "" }]) fails Mistake { .. }
}
