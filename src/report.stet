// Words a plan for the families.
import parallel
import unicode
import ./mating { Plan }
import ./notes { Herd }
import ./percent { Percent }
import ./poor_pairings
import ./rules
import ./search { Recommendation }
import ./seasons
import ./thin_records
import ./wording { more, section }

// Groups and rams are positions in the herd's lists of them, which are also the season's.
type Report { herd: read Herd, plan: read Plan, thin_counts: [Size] }

fn Report.group_name(self, group: Size) -> Text { @herd.groups[group].full_name() }

fn Report.ram_name(self, ram: Size) -> Str { @herd.name(@herd.rams[ram].id) }

fn Report.owner(self, ram: Size) -> Str { @herd.flock(@herd.rams[ram].id) }

fn Report.average(self, group: Size, ram: Size) -> Percent {
  percent.FourPlaces.units(@plan.season.rams[ram].totals[group])
    .div(@herd.groups[group].ewes.size, :up)
}

// A pairing can only be judged if the records of both the ram and the ewe are full enough.
fn Report.records(self, group: Size, ram: Size) -> Text {
  if @plan.season.rams[ram].has_thin_records { return "too thin for the ram" }
  thin = @thin_counts[group]
  if thin == 0 { "enough" } else { "too thin for {thin.with_noun("ewe")}" }
}

fn Report.choices(self) -> Text {
  var rows: List<List<Text>> = [["Group", "Ewes", "Ram", "From", "Average", "Highest", "Records"]]
  for group, choice in @plan.choices {
    var row: List<Text> = [@group_name(group), "{@herd.groups[group].ewes.size}"]
    if choice is some(ram) {
      row.extend([
        @ram_name(ram),
        @owner(ram),
        percent.show(@average(group, ram)),
        percent.show(@plan.season.highest(group, ram)),
        @records(group, ram),
      ])
    } else {
      row.push("(none)")
    }

    rows.push(row)
  }

  unicode.format_table(rows, [:left, :right, :left, :left, :right, :right])
}

fn Report.exchanges(self) -> List<Text> {
  var borrowed = Map<(Text, Size), Int>()
  for at, group in @herd.groups {
    if @plan.choices[at] is some(ram) and @plan.season.is_borrowed(at, ram) {
      borrowed.get_or_insert((group.flock, ram), 0) += group.ewes.size
    }
  }

  loads = @plan.season.loads(@plan.choices)
  borrowed.map(((flock, ram), ewe_count) => {
    "{flock} borrows {@ram_name(ram)} from {@owner(ram)} for {ewe_count.with_noun("ewe")}."
      + " In all he gets {loads[ram]} of the {@herd.rams[ram].max_ewes} allowed."
  })
}

fn Report.why_no_ram(self, group: Size) -> Text {
  var most = 0
  for ram, offered in @plan.season.rams {
    if @plan.season.allows(group, ram) { most = max(most, offered.max_ewes) }
  }

  if most == 0 {
    "every ram is too close to at least one of its ewes. Regroup them, or look farther away."
  } else if most < @herd.groups[group].ewes.size {
    "no ram within the limit may take more than {most.with_noun("ewe")}. Split it."
  } else {
    "the rams who could take it are needed for other groups."
  }
}

fn Report.groups_without_ram(self) -> List<Text> {
  var lines = List<Text>()
  for group, choice in @plan.choices {
    if choice is none { lines.push("{@group_name(group)}: {@why_no_ram(group)}") }
  }

  lines
}

fn Report.text(self, is_best: Bool) -> Text {
  var text =
    "Rams for a kinship limit of {percent.show(@plan.season.limit)}, on the known records\n\n"
  text.add(@choices())
  if not is_best {
    text.add("\nThere were too many plans to try them all. This is the best that was found.\n")
  }

  text.add(section("Exchanges", @exchanges()))
  text.add(section("Groups without a ram", @groups_without_ram()))
  text
}

pub data Advice { text: Text, serves_every_group: Bool, plan: ProofOnly<Plan> }

// The parts that don't depend on the plan are written while it's being searched for.
pub fn advise(herd: Herd, limit: Percent, generations: Int, lists_all: Bool) -> Advice {
  claim fails == (herd.groups.is_empty() or herd.rams.is_empty())
  claim if succeeds { rules.keeps_limit(herd, limit, result.plan) }
  claim if succeeds { rules.spares_rams(herd, result.plan) }
  claim if succeeds { rules.wastes_no_ram(herd, limit, result.plan) }
  claim if succeeds {
    result.serves_every_group == every choice in result.plan.choices { choice is not none }
  }

  (season, poor) = seasons.season_of(herd, limit, generations)
  (proposal, (explained, thin)) = parallel.both_complete(
    () => search.propose(season),
    () => (
      poor_pairings.describe(herd, season, poor, lists_all),
      thin_records.describe(herd, generations, lists_all),
    ),
  )

  Recommendation { plan, is_best } = proposal.approved(season)
  proof rules.plan_keeps_rules(herd, generations, plan)
  report = Report { herd, plan, thin_counts: thin.thin_counts }
  Advice {
    text: report.text(is_best) + explained + thin.text,
    serves_every_group: not plan.choices.has(none),
    plan: proof_only(plan),
  }
}
