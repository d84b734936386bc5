import ../helpers { herd_of }

test "a roster numbers the ewes by group, and keeps the rams in the notes' order" {
  herd = herd_of("""
    A,ram,,,F,,1
    B,ram,A,X,G,,2
    C,ram,,,F,,3
    X,ewe,,,G,hill,
    Y,ewe,C,,F,river,
    Z,ewe,A,,G,hill,
    """)
  (f, g) = (herd.flocks[0], herd.flocks[1])
  expect Roster(herd, 6.25, 1, [2, none]) == Roster {
    limit: 6.25,
    ewe_count: 3,
    groups: [
      RosterGroup { start: 0, end: 2, flock: g },
      RosterGroup { start: 2, end: 3, flock: f },
    ],
    rams: [
      RosterRam { max_ewes: 1, flock: f, has_thin_records: true, kinships: [0, 250_000, 0] },
      RosterRam { max_ewes: 2, flock: g, kinships: [250_000, 125_000, 0] },
      RosterRam { max_ewes: 3, flock: f, has_thin_records: true, kinships: [0, 0, 250_000] },
    ],
    promised: [2, 2, none],
  }
}
