import ./plan { Hundredths, Percent }
import ./samples { PlanSample, SellerSample, plan_from, scenario_with, seller_from }
import ./summary { summarize }

type Chance = Int where 1 <= it <= 10_000

test "a plan is judged by the figures that its report shows" (
  sample: PlanSample,
  described: SellerSample,
  likely: SellerSample,
  unlikely: SellerSample,
  chance: Chance,
  reliefs: (Percent, Percent),
) {
  (first, second): (Percent, Percent) = each((0, 0), reliefs)
  scenario = Scenario {
    ..scenario_with([seller_from(described)]),
    what_ifs: [
      Case { name: "Unlikely", chance: 0, sellers: [seller_from(unlikely)], relief: first },
      Case {
        name: "Likely",
        chance: Hundredths.units(chance),
        sellers: [seller_from(likely)],
        relief: second,
      },
    ],
  }

  plan = plan_from(sample)
  reported = summarize(scenario, plan).outlook
  expect reported.expected == Objective(scenario, :expected_profit).judge(plan).profit

  objective = Objective(scenario, :worst_profit)
  cautious = objective.judge(plan)
  expect reported.worst == cautious.worst and reported.expected == cautious.profit

  // One case alone rules the plan out just where its worst profit would.
  expect objective.falls_short(plan, cautious.worst_index, cautious.worst + 0.01)
  for index in 0..3 {
    expect not objective.falls_short(plan, index, cautious.worst)
  }
}

// Against a plan whose worst profit is 1,000,000, and whose expected profit is 2,000,000.
fn gains(worst: F64, profit: F64) -> Bool {
  plan = Plan { base_pay: 0 }
  Candidate { plan, worst, profit }.gains_on(Candidate { plan, worst: 1e6, profit: 2e6 }, 1e-4)
}

test "any step up into a tie is a gain, and within one just the expected profit counts" {
  tied = Candidate { plan: Plan { base_pay: 0 }, worst: 1e6, profit: 2e6, is_tied: true }
  short = Candidate { ..tied, worst: 999_999.99, profit: 9e6, is_tied: false }
  safer = Candidate { ..tied, worst: 1_000_100.0, profit: 1e6 }
  expect tied.gains_on(short, 1e-4) and not short.gains_on(tied, 1e-4)
  expect tied.gains_on(safer, 1e-4) and not safer.gains_on(tied, 1e-4)
}

test gains {
  1_000_100.01, 1_500_000.0 => true
  1_000_100.0, 2_000_200.0  => false
  1_000_000.0, 2_000_200.01 => true
  999_999.99, 9_000_000.0   => false
}
