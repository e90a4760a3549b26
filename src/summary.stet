// All that's reported about one plan, with amounts rounded to cents.
import ./forecast {
  Response, Verdict, forecast, forecast_team, in_percent, leaves, sales_at_best_effort,
  those_who_stay,
}
import ./outcomes { Curve }
import ./outlook { Outlook, Prospect, outlook }
import ./plan { Percent, Plan }
import ./relief { relieved }
import ./scenario { Case, Scenario }
import ./seller { Seller }
import ./spread { Group, Spread, pay_spread }

// The amounts are for one person.
pub data TypeSummary {
  name: Text,
  headcount: Int,
  verdict: Verdict,
  effort_percent: F64,
  mean_sales: F64,
  mean_pay: F64,
  pay_spread: Spread?,
  best_worth: F64,
  outside_offer: Int,
}

// How one team does under one plan.
pub data TeamSummary {
  profit: F64,
  sales: F64,
  pay: F64,
  pay_spread: Spread?,  // Among those who stay.
  types: List<TypeSummary>,
}

pub data CaseSummary {
  name: Text,
  chance: Percent,
  plan: Plan?,  // The plan with its thresholds lowered, if the case has relief.
  team: TeamSummary,
}

pub data Summary {
  plan: Plan,
  margin: Percent,
  cases: List<CaseSummary>,  // The team as described, and then each what-if.
  outlook: Outlook,
} where outlook.worst_index < cases.size

pub fn Summary.described(self) -> read TeamSummary { @cases[0].team }

pub fn Summary.has_what_ifs(self) -> Bool { @cases.size > 1 }

pub data Comparison { starting: Summary, best: Summary }

spec fn TypeSummary.shows(self, seller: Seller, response: Response) -> Bool {
  (@name, @headcount, @outside_offer) == (seller.name, seller.headcount, seller.outside_offer)
    and @verdict == response.verdict
    and identical(@best_worth, response.best_worth)
    and identical(@effort_percent, in_percent(response.effort))
    and identical(@mean_sales, response.sales.round_to(2))
    and identical(@mean_pay, response.pay.round_to(2))
}

spec fn group_of(seller: Seller, curve: Curve) -> Group {
  Group { people: seller.headcount, sales: sales_at_best_effort(seller, curve) }
}

spec fn groups_who_stay(sellers: [Seller], curve: Curve) -> [Group] {
  those_who_stay(sellers, curve).map(seller => group_of(seller, curve))
}

spec fn TypeSummary.counts_only_if_staying(self, seller: Seller, plan: Plan) -> Bool {
  if leaves(seller, Curve.of(plan)) {
    @verdict is :leaves and @mean_sales == 0.0 and @mean_pay == 0.0 and @pay_spread is none
  } else {
    @verdict is not :leaves and @pay_spread == pay_spread(plan, [group_of(seller, Curve.of(plan))])
  }
}

// Whether these are the figures of a scenario that has the case's types and thresholds written in.
spec fn CaseSummary.shows(self, scenario: Scenario, plan: Plan, case: Case) -> Bool {
  lowered = relieved(plan, case.relief, scenario.rules)
  (@name, @chance) == (case.name, case.chance)
    and (if case.relief > 0 { @plan == lowered } else { @plan is none })
    and scenario.rules.allows(lowered)
    and identical(@team, summarize_team(scenario.with_team(case.sellers), lowered))
}

// The worst profit is the least of any case, and the expected one is between that and the most.
spec fn Summary.sums_up_its_cases(self) -> Bool {
  (any case in @cases { identical(@outlook.worst, case.team.profit) })
    and (every case in @cases { not (case.team.profit < @outlook.worst) })
    and not (@outlook.expected < @outlook.worst)
    and any case in @cases { not (@outlook.expected > case.team.profit) }
}

pub fn summarize(scenario: Scenario, plan: Plan) -> Summary {
  // Every plan that's reported comes through here.
  proved require scenario.rules.allows(plan)

  claim terminates
  claim never panics except ["deep recursion"]

  claim result.plan == plan and result.margin == scenario.margin
  claim result.cases.size == 1 + scenario.what_ifs.size

  // What-ifs change nothing that's reported as described.
  claim identical(result.cases[0].team, summarize_team(scenario, plan))
  claim every i, case in scenario.what_ifs { result.cases[i + 1].shows(scenario, plan, case) }
  claim result.sums_up_its_cases()

  cases = scenario.cases().map(case => summarize_case(scenario, plan, case))
  prospects = cases.map(case => Prospect { chance: case.chance, profit: case.team.profit })
  Summary { plan, margin: scenario.margin, outlook: outlook(prospects), cases }
}

// Whatever is changed in the other what-ifs, such as their relief, a case's figures stay the same.
pub proof fn cases_are_independent(scenario: Scenario, other: Scenario, plan: Plan) {
  require scenario.rules.allows(plan)
  require identical(other, Scenario { ..scenario, what_ifs: other.what_ifs })

  spec before = summarize(scenario, plan)
  spec after = summarize(other, plan)
  claim after.plan == before.plan and identical(after.cases[0].team, before.cases[0].team)
  claim every i, case in scenario.what_ifs {
    if i < other.what_ifs.size and identical(case, other.what_ifs[i]) {
      identical(after.cases[i + 1], before.cases[i + 1])
    }
  }
}

fn summarize_case(scenario: Scenario, plan: Plan, case: Case) -> CaseSummary {
  proved require scenario.rules.allows(plan)

  claim result.shows(scenario, plan, case)

  lowered = relieved(plan, case.relief, scenario.rules)
  CaseSummary {
    name: case.name,
    chance: case.chance,
    plan: if case.relief > 0 { lowered } else { none },
    team: summarize_team(scenario.with_team(case.sellers), lowered),
  }
}

// Leaves out the what-ifs.
fn summarize_team(scenario: Scenario, plan: Plan) -> TeamSummary {
  proved require scenario.rules.allows(plan)

  claim terminates
  claim never panics except ["deep recursion"]

  spec expected = forecast_team(scenario, scenario.sellers, plan)
  spec curve = Curve.of(plan)
  claim result.types.size == scenario.sellers.size
  claim identical(result.sales, expected.sales.round_to(2))
  claim identical(result.pay, expected.pay.round_to(2))
  claim identical(result.profit, expected.profit.round_to(2))
  claim every i, row in result.types {
    row.shows(scenario.sellers[i], expected.responses[i])
      and row.counts_only_if_staying(scenario.sellers[i], plan)
  }

  // A type that leaves isn't part of the spread of pay.
  claim result.pay_spread == pay_spread(plan, groups_who_stay(scenario.sellers, curve))

  prove 0.0.round_to(2) == 0.0
  team = forecast(scenario, plan)
  var staying = List<Group>(), types = List<TypeSummary>()
  for i, seller in scenario.sellers {
    invariant types.size == i and every k, row in types {
      row.shows(scenario.sellers[k], team.responses[k])
        and row.counts_only_if_staying(scenario.sellers[k], plan)
    }

    invariant identical(staying[..], groups_who_stay(scenario.sellers[..i], curve))

    response = team.responses[i]
    staying.extend(groups_staying(seller, response))
    types.push(summarize_type(plan, seller, response))
  }

  TeamSummary {
    profit: team.profit.round_to(2),
    sales: team.sales.round_to(2),
    pay: team.pay.round_to(2),
    pay_spread: pay_spread(plan, staying),
    types,
  }
}

fn summarize_type(plan: Plan, seller: Seller, response: Response) -> TypeSummary {
  TypeSummary {
    name: seller.name,
    headcount: seller.headcount,
    verdict: response.verdict,
    effort_percent: in_percent(response.effort),
    mean_sales: response.sales.round_to(2),
    mean_pay: response.pay.round_to(2),
    pay_spread: pay_spread(plan, groups_staying(seller, response)),
    best_worth: response.best_worth,
    outside_offer: seller.outside_offer,
  }
}

fn groups_staying(seller: Seller, response: Response) -> List<Group> {
  if response.verdict is :leaves { return [] }
  [Group { people: seller.headcount, sales: seller.sales(response.effort) }]
}
