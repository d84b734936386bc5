// Words a split plan for the families.
import ../percent
import ../reading/notes { Herd }
import ../relatedness/pedigree { Id }
import ../split/pens { Pen, are_pens_of }
import ../split/rosters { Roster }
import ../split/search/split_search { Proposal }
import ../split/split_plan { SplitPlan }
import ../whole/whole_plan { Plan }
import ./plan_table { Figures, opening }
import ./wording { Mating, caveat, exchanges, section }

// `pens` has a list for each group.
type Report { herd: read Herd, generations: Int, plan: read SplitPlan, pens: List<List<Pen>> }

fn Report.new(herd: Herd, generations: Int, plan: SplitPlan) -> Report {
  by_group = plan.roster.groups.map(group => pens.of_group(group, plan.mates))
  Report { herd, generations, plan, pens: by_group }
}

fn Report.ewe_id(self, group: Size, ewe: Size) -> Id {
  @herd.groups[group].ewes[ewe - @plan.roster.groups[group].start]
}

fn Report.ewe_name(self, group: Size, ewe: Size) -> Str { @herd.name(@ewe_id(group, ewe)) }

fn Report.figures(self, group: Size, pen: Pen, ram: Size) -> Figures {
  chosen = @plan.roster.rams[ram]
  kinships = pen.ewes.map(ewe => chosen.kinships[ewe])
  Figures {
    ram,
    total: kinships.sum(kinship => Int(kinship)),
    highest: kinships.max() else panic("a pen has an ewe"),
    is_ram_thin: chosen.has_thin_records,
    thin_ewes: pen.ewes.count(ewe => @herd.has_thin_records(@ewe_id(group, ewe), @generations)),
  }
}

// The row has this pen's group, size and ram. It says that the records are enough just when neither
// he nor any of the pen's ewes has a gap.
spec fn is_row_for(
  herd: Herd,
  generations: Int,
  roster: Roster,
  group: Int,
  pen: Pen,
  row: [Text],
) -> Bool {
  members = herd.groups.get(group) else return false
  numbered = roster.groups.get(group) else return false
  if row.size < 3 or row[0] != "{members.flock}/{members.name}" or row[1] != "{pen.ewes.size}" {
    return false
  }

  ram = pen.ram else return row.size == 3 and row[2] == "(none)"
  offered = herd.rams.get(ram) else return false
  can_be_judged = herd.has_full_records(offered.id, generations) and every ewe in pen.ewes {
    members.ewes.get(ewe - numbered.start) is some(id) and herd.has_full_records(id, generations)
  }

  row.size == 7
    and herd.names.spellings.get(offered.id) == row[2].bytes
    and (row[6] == "enough") == can_be_judged
}

fn Report.row(self, group: Size, pen: Pen) -> List<Text> {
  claim if @plan.roster.is_of_herd(@herd, @generations) {
    is_row_for(@herd, @generations, @plan.roster, group, pen, result)
  }

  plan_table.row(@herd, group, pen.ewes.size, pen.ram.map(ram => @figures(group, pen, ram)))
}

fn Report.matings(self) -> List<Mating> {
  var matings = List<Mating>()
  for group, own in @pens {
    for pen in own {
      if pen.ram is some(ram) {
        matings.push(Mating { group, ram, ewe_count: pen.ewes.size })
      }
    }
  }

  matings
}

fn Report.sorting(self) -> List<Text> {
  var lines = List<Text>()
  for group, own in @pens {
    if own.size == 1 { continue }

    for pen in own {
      ram = if pen.ram is some(number) { @herd.ram_name(number) } else { "no ram" }
      names = pen.ewes.map(ewe => @ewe_name(group, ewe))
      lines.push("{@herd.group_name(group)}, with {ram}: {names.join(", ")}")
    }
  }

  lines
}

fn Report.why_no_ram(self, ewe: Size) -> Text {
  roster = @plan.roster
  least = roster.rams.find_min_by(ram => ram.kinships[ewe]) else panic("some ram is on offer")
  if roster.allows(ewe, least) {
    return "the rams who could take her are needed for other ewes."
  }

  kinship = percent.show(percent.of_millionths(roster.rams[least].kinships[ewe]))
  "every ram is too close. The least related is {@herd.ram_name(least)}, at {kinship}."
}

fn Report.ewes_without_ram(self) -> List<Text> {
  var lines = List<Text>()
  for group, own in @pens {
    left_out = own.first_where(pen => pen.ram is none) else continue
    for ewe in left_out.ewes {
      lines.push("{@herd.group_name(group)}, {@ewe_name(group, ewe)}: {@why_no_ram(ewe)}")
    }
  }

  lines
}

// What follows the table. The plan only differs from the proposal if the search has a bug.
fn Report.remarks(self, proposal: Proposal) -> Text {
  caveat(proposal.is_best, @plan.mates != proposal.mates)
    + exchanges(@herd, @matings())
    + section("Sorting the split groups", @sorting())
    + section("Ewes without a ram", @ewes_without_ram())
}

// `pens` and `rows` have a list for each group.
pub data Advice {
  text: Text,
  serves_every_ewe: Bool,
  plan: ProofOnly<SplitPlan>,
  pens: ProofOnly<List<List<Pen>>>,
  rows: ProofOnly<List<List<List<Text>>>>,
}

// `whole` is the plan that splits no group.
pub fn advise(herd: Herd, generations: Int, whole: Plan, is_whole_best: Bool) -> Advice {
  // Any `SplitPlan` keeps the rules for its roster, and serves the most ewes.
  claim result.plan.roster.limit == whole.season.limit
  claim result.plan.roster.is_of_herd(herd, generations)
  claim rosters.are_unsplit(
    result.plan.roster.groups, whole.season.promised, result.plan.roster.promised,
  )
  claim result.serves_every_ewe == every mate in result.plan.mates { mate is not none }
  claim result.pens.size == herd.groups.size and every at, group in result.plan.roster.groups {
    are_pens_of(group, result.plan.mates, result.pens[at])
  }

  // No ewe of a promised group is in a pen with another ram, or with none.
  claim every group, own in result.pens {
    if whole.season.promised.get(group) is some(some(ram)) {
      every pen in own { pen.ram == ram }
    }
  }

  // The table that's printed has a row for each of those pens.
  claim result.text.starts_with(opening(whole.season.limit, result.rows.flat_map(own => own)))
  claim result.rows.size == result.pens.size and every group, own in result.pens {
    result.rows[group].size == own.size and every at, pen in own {
      is_row_for(herd, generations, result.plan.roster, group, pen, result.rows[group][at])
    }
  }

  roster = Roster(herd, whole.season.limit, generations, whole.season.promised)
  proposal = split_search.propose(roster, whole.choices, is_whole_best)
  plan = SplitPlan(roster, proposal.mates)
  report = Report(herd, generations, plan)
  rows =
    List.filled_by(report.pens.size, group => report.pens[group].map(pen => report.row(group, pen)))
  Advice {
    text: opening(plan.roster.limit, rows.flat_map(own => own)) + report.remarks(proposal),
    serves_every_ewe: not plan.mates.has(none),
    plan: proof_only(plan),
    pens: proof_only(report.pens),
    rows: proof_only(rows),
  }
}
