import ./outlook { Outlook }
import ./plan { Tier }
import ./rules { Rules }
import ./samples { flat_rate, scenario_with, textbook_seller }
import ./scenario { Scenario }
import ./seller { Seller }

// At a flat rate of r%, this type's profit is (25 - r) * (2,000 + 800 r) - 30,000 until it gives
// full effort, at 10%.
fn flat_rates_only(seller: Seller) -> Scenario {
  rules = Rules { max_tiers: 1, threshold_step: 10_000_000 }
  Scenario { ..scenario_with([seller]), rules }
}

fn climb_from(scenario: Scenario, plan: Plan) -> Candidate {
  objective = Objective(scenario, :profit)
  climb(objective, assess(objective, sketch_of(plan)))
}

test "a rate climbs to its peak from either side" {
  top = climb_from(flat_rates_only(textbook_seller()), flat_rate(each(1, 60)))
  expect top.plan == flat_rate(10)
  expect top.outlook == Outlook { expected: 120_000.0, worst: 120_000.0, worst_index: 0 }
}

test "a rate stops at the highest that's allowed" {
  scenario = flat_rates_only(textbook_seller())
  capped = Scenario { ..scenario, rules: Rules { ..scenario.rules, max_rate: 7 } }
  expect climb_from(capped, flat_rate(1)).plan == flat_rate(7)
}

test "commission that buys no sales is dropped" {
  fixed = Seller { ..textbook_seller(), sales_at_full_effort: 200_000 }
  expect climb_from(flat_rates_only(fixed), flat_rate(5)).plan.tiers.is_empty()
}

test "a threshold rises past the sales that would come anyway" {
  scenario = scenario_with([textbook_seller()])
  top = climb_from(scenario, flat_rate(10))
  expect top.plan.tiers is [Tier { threshold, .. }] and threshold > 500_000
  expect top.outlook.expected > 179_000.0
}
