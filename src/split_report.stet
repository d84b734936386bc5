// Words a split plan for the families.
import ./mating { Plan }
import ./notes { Herd }
import ./pedigree { Id }
import ./pens { Pen }
import ./percent
import ./rosters { Roster }
import ./split_search { Proposal }
import ./splitting { SplitPlan }
import ./wording { Mating, caveat, exchanges, opening, records, section }

// `pens` has a list for each group.
type Report { herd: read Herd, generations: Int, plan: read SplitPlan, pens: List<List<Pen>> }

fn Report.new(herd: Herd, generations: Int, plan: SplitPlan) -> Report {
  by_group = plan.roster.groups.map(group => pens.of_group(group, plan.mates))
  Report { herd, generations, plan, pens: by_group }
}

fn Report.group_name(self, group: Size) -> Text { @herd.groups[group].full_name() }

fn Report.ram_name(self, ram: Size) -> Str { @herd.name(@herd.rams[ram].id) }

fn Report.ewe_id(self, group: Size, ewe: Size) -> Id {
  @herd.groups[group].ewes[ewe - @plan.roster.groups[group].start]
}

fn Report.ewe_name(self, group: Size, ewe: Size) -> Str { @herd.name(@ewe_id(group, ewe)) }

fn Report.thin_count(self, group: Size, pen: Pen) -> Size {
  pen.ewes.count(ewe => not @herd.gaps(@ewe_id(group, ewe), @generations).is_empty())
}

fn Report.row(self, group: Size, pen: Pen) -> List<Text> {
  (name, ewe_count) = (@group_name(group), "{pen.ewes.size}")
  ram = pen.ram else return [name, ewe_count, "(none)"]
  figures = @plan.roster.rams[ram]
  kinships = pen.ewes.map(ewe => figures.kinships[ewe])
  total = percent.FourPlaces.units(kinships.sum(kinship => Int(kinship)))
  [
    name,
    ewe_count,
    @ram_name(ram),
    @herd.flock(@herd.rams[ram].id),
    percent.show(total.div(kinships.size, :up)),
    percent.show(percent.of_millionths(kinships.max() else panic("a pen has an ewe"))),
    records(figures.has_thin_records, @thin_count(group, pen)),
  ]
}

fn Report.rows(self) -> List<List<Text>> {
  var rows = List<List<Text>>()
  for group, own in @pens {
    for pen in own { rows.push(@row(group, pen)) }
  }

  rows
}

fn Report.matings(self) -> List<Mating> {
  var matings = List<Mating>()
  for group, own in @pens {
    for pen in own {
      if pen.ram is some(ram) {
        matings.push(Mating { group, ram, ewe_count: pen.ewes.size })
      }
    }
  }

  matings
}

fn Report.sorting(self) -> List<Text> {
  var lines = List<Text>()
  for group, own in @pens {
    if own.size == 1 { continue }

    for pen in own {
      ram = if pen.ram is some(number) { @ram_name(number) } else { "no ram" }
      names = pen.ewes.map(ewe => @ewe_name(group, ewe))
      lines.push("{@group_name(group)}, with {ram}: {names.join(", ")}")
    }
  }

  lines
}

fn Report.why_no_ram(self, ewe: Size) -> Text {
  roster = @plan.roster
  least = roster.rams.find_min_by(ram => ram.kinships[ewe]) else panic("some ram is on offer")
  if roster.allows(ewe, least) {
    return "the rams who could take her are needed for other ewes."
  }

  kinship = percent.show(percent.of_millionths(roster.rams[least].kinships[ewe]))
  "every ram is too close. The least related is {@ram_name(least)}, at {kinship}."
}

fn Report.ewes_without_ram(self) -> List<Text> {
  var lines = List<Text>()
  for group, own in @pens {
    left_out = own.first_where(pen => pen.ram is none) else continue
    for ewe in left_out.ewes {
      lines.push("{@group_name(group)}, {@ewe_name(group, ewe)}: {@why_no_ram(ewe)}")
    }
  }

  lines
}

// What follows the table. The plan only differs from the proposal if the search has a bug.
fn Report.remarks(self, proposal: Proposal) -> Text {
  caveat(proposal.is_best, @plan.mates != proposal.mates)
    + exchanges(@herd, @matings())
    + section("Sorting the split groups", @sorting())
    + section("Ewes without a ram", @ewes_without_ram())
}

pub data Advice { text: Text, serves_every_ewe: Bool }

// `whole` is the plan that splits no group.
pub fn advise(herd: Herd, generations: Int, whole: Plan, is_whole_best: Bool) -> Advice {
  roster = Roster(herd, whole.season.limit, generations)
  proposal = split_search.propose(roster, whole.choices, is_whole_best)
  plan = SplitPlan(roster, proposal.mates)
  report = Report(herd, generations, plan)
  Advice {
    text: opening(plan.roster.limit, report.rows()) + report.remarks(proposal),
    serves_every_ewe: not plan.mates.has(none),
  }
}
