import random
import ../helpers { herd_of }
import ../whole/search/search { Proposal }
import ../whole/seasons { Choices }

test "a plan that had to be mended says so" {
  herd = herd_of("R,ram,,,F,,1\nE,ewe,,,F,g,\n")
  found =
    Proposal { choices: [none], is_best: true }.approved(season_setup.season_of(herd, 6.25, 2).0)
  expect Report { herd, plan: found.plan, thin_counts: [1] }.remarks(
    found.is_best, found.was_mended,
  )
    == "\nThe search went wrong, which is a bug. This plan keeps the rules, but may not be the best.\n"
}

// A few rams and groups. A ram is only too close to a group that has a daughter of his.
type Flock { allowances: List<Int>, sires: List<List<Int>> }

fn Flock.draw(edit rng: random.Rng) -> Flock {
  Flock {
    allowances: List.filled_by(rng.between(1, 3), _ => rng.between(2, 7)),
    sires: List.filled_by(5, _ => List.filled_by(rng.between(1, 4), _ => Int(rng.below(15)))),
  }
}

fn Flock.herd(self) -> Herd {
  var rows = List<Text>()
  for ram, max_ewes in @allowances { rows.push("r{ram},ram,,,F,,{max_ewes}") }
  for group, sires in @sires {
    for sire in sires { rows.push("e{rows.size},ewe,r{sire},,F,g{group},") }
  }

  herd_of(rows.join("\n"))
}

// Tries every way to give all of these groups a ram.
fn Flock.can_serve(self, groups: [Int], rooms: [Int]) -> Bool {
  group = groups.first() else return true
  for ram in 0..rooms.size {
    var left = copy rooms
    left[ram] -= @sires[group].size
    if left[ram] >= 0 and not @sires[group].has(ram) and @can_serve(groups[1..], left) {
      return true
    }
  }

  false
}

fn Flock.expect_true_reason(self, remarks: Str, group: Int, served: [Int], is_best: Bool) {
  most = List
    .filled_by(@allowances.size, ram => Int(ram))
    .filter(ram => not @sires[group].has(ram))
    .map(ram => @allowances[ram])
    .max()
  reason = remarks.cut_text("F/g{group}: ").1 else panic("each group without a ram has a reason")
  match reason.lines()[0] {
    "the rams who could take it are needed for other groups." => {
      expect not @can_serve(served + [group], @allowances)
      expect @can_serve([group], @allowances) and is_best
    }
    "the rams who could take it have too little room left. Another plan may serve it." => {
      expect @can_serve([group], @allowances) and not is_best
    }
    "every ram is too close to at least one of its ewes. Regroup them, or look farther away." => {
      expect most is none
    }
    other => {
      count = most else panic("some ram is within the limit")
      expect other == "no ram within the limit may take more than {count} ewes. Split it."
      expect count < @sires[group].size
    }
  }
}

test "a group's reason is true, whether the plan is the best, just sound or mended" (seed: Int) {
  var rng = random.new(seed)
  flock = Flock.draw(edit rng)
  herd = flock.herd()
  season = season_setup.season_of(herd, 6.25, 2).0
  guess = Choices.filled_by(herd.groups.size, _ => rng.below(herd.rams.size))
  for proposal in [
    search.propose(season),
    Proposal { choices: season.mended(guess), is_best: false },
    Proposal { choices: [], is_best: true },
  ] {
    Recommendation { plan, is_best, was_mended } = proposal.approved(season)
    remarks = Report { herd, plan, thin_counts: [] }.remarks(is_best, was_mended)
    groups = List.filled_by(herd.groups.size, group => Int(group))
    served = groups.filter(group => plan.choices[group] is not none)
    for group in groups {
      if not served.has(group) { flock.expect_true_reason(remarks, group, served, is_best) }
    }
  }
}
