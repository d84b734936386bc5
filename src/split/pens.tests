import ./rosters { RosterRam }

expect of_group(RosterGroup { start: 1, end: 6 }, [1, none, 2, 0, none, 2, 3])
  == [Pen { ram: 0, ewes: [3] }, Pen { ram: 2, ewes: [2, 5] }, Pen { ram: none, ewes: [1, 4] }]

test "two pens are joined just if a ram has room for both, and is within the limit" {
  (max_ewes, kinship) = (each(1, 2), each(u32(62_500), u32(62_501)))
  roster = Roster {
    limit: 6.25,
    ewe_count: 2,
    groups: [RosterGroup { start: 0, end: 2 }],
    rams: [
      RosterRam { max_ewes: 1, kinships: [0, 0] },
      RosterRam { max_ewes, kinships: [kinship, 0] },
    ],
    promised: [none, none],
  }

  if max_ewes == 2 and kinship == 62_500 {
    expect joined(roster, [0, 1]) is some(mates) and mates == [1, 1]
  } else {
    expect joined(roster, [0, 1]) is none
  }
}
