import ./plan { Hundredths, Percent }
import ./samples { PlanSample, SellerSample, plan_from, scenario_with, seller_from }
import ./summary { summarize }

type Chance = Int where 1 <= it <= 10_000

test "a plan is judged by the figures that its report shows" (
  sample: PlanSample,
  described: SellerSample,
  likely: SellerSample,
  unlikely: SellerSample,
  chance: Chance,
  reliefs: (Percent, Percent),
) {
  (first, second): (Percent, Percent) = each((0, 0), reliefs)
  scenario = Scenario {
    ..scenario_with([seller_from(described)]),
    what_ifs: [
      Case { name: "Unlikely", chance: 0, sellers: [seller_from(unlikely)], relief: first },
      Case {
        name: "Likely",
        chance: Hundredths.units(chance),
        sellers: [seller_from(likely)],
        relief: second,
      },
    ],
  }

  plan = plan_from(sample)
  reported = summarize(scenario, plan).outlook
  expect reported.expected == Objective(scenario, :expected_profit).judge(plan).outlook.expected

  objective = Objective(scenario, :worst_profit)
  cautious = objective.judge(plan).outlook
  expect cautious == reported

  // One case alone rules the plan out just where its worst profit would.
  expect objective.falls_short(plan, cautious.worst_index, cautious.worst + 0.01)
  for index in 0..3 {
    expect not objective.falls_short(plan, index, cautious.worst)
  }
}
