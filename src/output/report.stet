// Words a plan for the families.
import parallel
import ../percent { Percent }
import ../promises { Promise }
import ../reading/notes { Herd }
import ../whole/rules
import ../whole/search/search { Recommendation }
import ../whole/season_setup
import ../whole/whole_plan { Plan }
import ./doubtful_names
import ./plan_table { Figures, opening }
import ./poor_pairings
import ./thin_records
import ./wording { Mating, caveat, exchanges, section, worth_asking }

// Groups and rams are positions in the herd's lists of them, which are also the season's.
type Report { herd: read Herd, plan: read Plan, thin_counts: [Size] }

fn Report.figures(self, group: Size, ram: Size) -> Figures {
  chosen = @plan.season.rams[ram]
  Figures {
    ram,
    total: chosen.totals[group],
    highest: chosen.highest[group],
    is_ram_thin: chosen.has_thin_records,
    thin_ewes: @thin_counts[group],
  }
}

// The row names this group and the ram that the plan gives it. It says that their records are
// enough just when the pairing can be judged.
spec fn is_row_for(herd: Herd, generations: Int, plan: Plan, group: Int, row: [Text]) -> Bool {
  members = herd.groups.get(group) else return false
  choice = plan.choices.get(group) else return false
  if row.size < 3 or row[0] != "{members.flock}/{members.name}" or row[1] != "{members.ewes.size}" {
    return false
  }

  ram = choice else return row.size == 3 and row[2] == "(none)"
  offered = herd.rams.get(ram) else return false
  row.size == 7
    and herd.names.spellings.get(offered.id) == row[2].bytes
    and (row[6] == "enough") == rules.can_be_judged(herd, generations, ram, group)
}

// The season and the counts of thin ewes were both made from the herd.
spec fn Report.is_of_herd(self, generations: Int) -> Bool {
  season_setup.is_season_of(@herd, generations, @plan.season)
    and @thin_counts.size == @herd.groups.size
    and every at, group in @herd.groups {
      @thin_counts[at] == thin_records.thin_count(@herd, group.ewes, generations)
    }
}

fn Report.row(self, group: Size) -> List<Text> {
  claim every generations: Int {
    if @is_of_herd(generations) { is_row_for(@herd, generations, @plan, group, result) }
  }

  figures = @plan.choices[group].map(ram => @figures(group, ram))
  plan_table.row(@herd, group, @herd.groups[group].ewes.size, figures)
}

fn Report.matings(self) -> List<Mating> {
  var matings = List<Mating>()
  for group, choice in @plan.choices {
    if choice is some(ram) {
      matings.push(Mating { group, ram, ewe_count: @herd.groups[group].ewes.size })
    }
  }

  matings
}

fn Report.why_no_ram(self, group: Size, is_best: Bool) -> Text {
  var most = 0
  for ram, offered in @plan.season.rams {
    if @plan.season.allows(group, ram) { most = max(most, offered.max_ewes) }
  }

  if most == 0 {
    "every ram is too close to at least one of its ewes. Regroup them, or look farther away."
  } else if most < @herd.groups[group].ewes.size {
    "no ram within the limit may take more than {most.with_noun("ewe")}. Split it."
  } else if is_best {
    "the rams who could take it are needed for other groups."
  } else {
    "the rams who could take it have too little room left. Another plan may serve it."
  }
}

fn Report.groups_without_ram(self, is_best: Bool) -> List<Text> {
  var lines = List<Text>()
  for group, choice in @plan.choices {
    if choice is none {
      lines.push("{@herd.group_name(group)}: {@why_no_ram(group, is_best)}")
    }
  }

  lines
}

// What follows the table.
fn Report.remarks(self, is_best: Bool, was_mended: Bool) -> Text {
  caveat(is_best, was_mended)
    + exchanges(@herd, @matings())
    + section("Groups without a ram", @groups_without_ram(is_best))
}

pub data Advice {
  text: Text,
  appendix: Text,  // The rest of the report, which is the same whatever the plan.
  serves_every_group: Bool,
  plan: Plan,
  is_best: Bool,
  rows: ProofOnly<List<List<Text>>>,
}

// The parts that don't depend on the plan are written while it's being searched for.
pub fn advise(
  herd: Herd,
  limit: Percent,
  generations: Int,
  lists_all: Bool,
  agreed: [Promise],
) -> Advice {
  claim if herd.groups.is_empty() or herd.rams.is_empty() {
    fails
  } else {
    succeeds or not agreed.is_empty()
  }

  claim if succeeds { result.plan.season.limit == limit }
  claim if succeeds { rules.keeps_limit(herd, limit, result.plan) }
  claim if succeeds { rules.spares_rams(herd, result.plan) }
  claim if succeeds { rules.wastes_no_ram(herd, limit, result.plan) }
  claim if succeeds { rules.keeps_promises(agreed, result.plan) }
  claim if succeeds { promises.are_filed(agreed, result.plan.season.promised) }
  claim if succeeds {
    result.serves_every_group == every choice in result.plan.choices { choice is not none }
  }

  // The table that's printed is of that plan.
  claim if succeeds { result.text.starts_with(opening(limit, result.rows)) }
  claim if succeeds {
    result.rows.size == herd.groups.size
      and every group, row in result.rows { is_row_for(herd, generations, result.plan, group, row) }
  }

  (season, poor) = season_setup.season_of(herd, limit, generations, agreed)
  (proposal, (explained, thin, doubts)) = parallel.both_complete(
    () => search.propose(season),
    () => (
      poor_pairings.describe(herd, season, poor, lists_all),
      thin_records.describe(herd, generations, lists_all),
      doubtful_names.in_herd(herd, lists_all),
    ),
  )

  Recommendation { plan, is_best, was_mended } = proposal.approved(season)
  proof rules.plan_keeps_rules(herd, generations, plan)
  report = Report { herd, plan, thin_counts: thin.thin_counts }

  // Each row's claim rests on this.
  prove report.is_of_herd(generations)
  rows = List.filled_by(herd.groups.size, group => report.row(group))
  Advice {
    text: opening(limit, rows) + report.remarks(is_best, was_mended),
    appendix: explained + thin.text + worth_asking(thin.questions + doubts),
    serves_every_group: not plan.choices.has(none),
    plan,
    is_best,
    rows: proof_only(rows),
  }
}
