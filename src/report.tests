import ./notes
import ./search { Proposal }
import ./sheet { NotesFile }

test "a plan that had to be mended says so" {
  text = "name,sex,sire,dam,flock,group,max_ewes\nR,ram,,,F,,1\nE,ewe,,,F,g,\n"
  herd = notes.read_herd([:whole(NotesFile { name: "a", text })])
  found = Proposal { choices: [none], is_best: true }.approved(seasons.season_of(herd, 6.25, 2).0)
  expect Report { herd, plan: found.plan, thin_counts: [1] }.remarks(
    found.is_best, found.was_mended,
  )
    == "\nThe search went wrong, which is a bug. This plan keeps the rules, but may not be the best.\n"
}
