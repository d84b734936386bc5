import ../helpers { herd_of }

test "a split plan that had to be mended says so" {
  herd = herd_of("R,ram,,,F,,1\nE,ewe,,,F,g,\n")
  proposal = Proposal { mates: [none], is_best: true }
  plan = SplitPlan(Roster(herd, 6.25, 2, [none]), proposal.mates)
  expect Report(herd, 2, plan).remarks(proposal)
    == "\nThe search went wrong, which is a bug. This plan keeps the rules, but may not be the best.\n"
}
