import ./plan { Hundredths }
import ./samples { PlanSample, SellerSample, plan_from, scenario_with, seller_from }
import ./scenario { Case }
import ./summary { summarize }

type Chance = Int where 1 <= it <= 10_000

test "a plan is judged by the figures that its report shows" (
  sample: PlanSample,
  described: SellerSample,
  likely: SellerSample,
  unlikely: SellerSample,
  chance: Chance,
) {
  scenario = Scenario {
    ..scenario_with([seller_from(described)]),
    what_ifs: [
      Case { name: "Unlikely", chance: 0, sellers: [seller_from(unlikely)] },
      Case { name: "Likely", chance: Hundredths.units(chance), sellers: [seller_from(likely)] },
    ],
  }

  plan = plan_from(sample)
  summary = summarize(scenario, plan)
  expect summary.expected_profit == Objective(scenario).judge(plan).profit
}
