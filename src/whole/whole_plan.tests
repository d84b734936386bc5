import ./seasons { SeasonGroup, SeasonRam }

// Two groups of two ewes. Ram 0 is exactly at the limit, and ram 1 is just over it for one ewe.
fn season(max_ewes: List<Size>) -> Season {
  Season {
    limit: 6.25,
    groups: [SeasonGroup { ewe_count: 2 }, SeasonGroup { ewe_count: 2 }],
    rams: [
      SeasonRam { max_ewes: max_ewes[0], highest: [62_500, 62_500], totals: [125_000, 125_000] },
      SeasonRam { max_ewes: max_ewes[1], highest: [62_501, 0], totals: [62_501, 0] },
    ],
    promised: [none, none],
  }
}

fn is_approved(max_ewes: List<Size>, choices: Choices) -> Bool {
  Plan.approve(season(max_ewes), choices) is not none
}

test "one ewe over the limit rules a ram out, however low the group's average" {
  expect is_approved([2, 2], [0, 1])
  expect not is_approved([2, 2], [1, 0])
}

test "a ram's groups count together" {
  expect is_approved([4, 2], [0, 0])
  expect not is_approved([3, 2], [0, 0])
}

test "a group may only go without if no ram could take it" {
  expect is_approved([3, 2], [none, 0])
  expect not is_approved([3, 2], [0, none])
}

test "a plan needs an answer for each group, and real rams" {
  expect not is_approved([4, 4], [0])
  expect not is_approved([4, 4], [0, 2])
}

test "a promised group has to have its promised ram" {
  promising = Season { ..season([2, 2]), promised: [none, 0] }
  expect Plan.approve(promising, [none, 0]) is not none
  expect Plan.approve(promising, [0, 1]) is none
  expect Plan.approve(Season { ..season([2, 1]), promised: [none, 0] }, [0, none]) is none
}
