// Lays out a plan's summary as JSON, for another program to read.
import format { Flat }
import json { Json }
import ./plan { Percent, Plan }
import ./summary { CaseSummary, Comparison, Summary, TeamSummary }

// The figures as described come first, and the rest are left out if there are no what-ifs.
data WrittenSummary {
  plan: Plan,
  team: Flat<TeamSummary>,
  what_ifs: List<WrittenCase>? = none,
  expected_profit: F64? = none,
  worst_profit: F64? = none,
}

data WrittenCase { name: Text, chance_percent: Percent, plan: Plan?, team: Flat<TeamSummary> }
data WrittenComparison { starting: WrittenSummary, best: WrittenSummary }

WrittenSummary is Json
WrittenComparison is Json

pub fn describe(summary: Summary) -> Text {
  claim result == json_text(written(summary))

  json_text(written(summary))
}

pub fn compare(plans: Comparison) -> Text {
  spec both = WrittenComparison { starting: written(plans.starting), best: written(plans.best) }
  claim result == json_text(both)

  json_text(WrittenComparison { starting: written(plans.starting), best: written(plans.best) })
}

fn json_text<T: Json>(value: T) -> Text { json.pretty(json.encode(value)) + "\n" }

fn written(summary: Summary) -> WrittenSummary {
  claim result.has_figures_of(summary)

  alone = WrittenSummary { plan: summary.plan, team: Flat(summary.described()) }
  if not summary.has_what_ifs() { return alone }

  WrittenSummary {
    ..alone,
    what_ifs: summary.cases[1..].map(written_case),
    expected_profit: summary.outlook.expected,
    worst_profit: summary.outlook.worst,
  }
}

fn written_case(case: CaseSummary) -> WrittenCase {
  WrittenCase {
    name: case.name,
    chance_percent: case.chance,
    plan: case.plan,
    team: Flat(case.team),
  }
}

spec fn WrittenSummary.has_figures_of(self, summary: Summary) -> Bool {
  if not (@plan == summary.plan and identical(@team.value, summary.cases[0].team)) { return false }

  match (@what_ifs, @expected_profit, @worst_profit) {
    (none, none, none) => summary.cases.size == 1
    (some(rows), some(expected), some(worst)) => identical(
      (expected, worst),
      (summary.outlook.expected, summary.outlook.worst),
    )
      and rows.size == summary.cases.size - 1
      and rows.size > 0
      and every i, row in rows { row.has_figures_of(summary.cases[i + 1]) }
    else => false
  }
}

spec fn WrittenCase.has_figures_of(self, case: CaseSummary) -> Bool {
  (@name, @chance_percent, @plan) == (case.name, case.chance, case.plan)
    and identical(@team.value, case.team)
}
