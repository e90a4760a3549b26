import ./plan { Hundredths, Tier }
import ./samples {
  PlanSample, SellerSample, flat_rate, plan_from, scenario_with, seller_from, textbook_seller,
}

fn response_to(plan: Plan, seller: Seller) -> Response {
  forecast(scenario_with([seller]), plan).responses[0]
}

test "profit is the margin on everyone's sales, less their pay" {
  team = forecast(scenario_with([Seller { ..textbook_seller(), headcount: 3 }]), flat_rate(5))
  expect team.responses
    == [Response { verdict: :works, best_worth: 50_000.0, effort: 0.5, sales: 6e5, pay: 6e4 }]
  expect (team.sales, team.pay, team.profit) == (1_800_000.0, 180_000.0, 270_000.0)
}

test "a type stays for an equal offer, and leaves for a better one" {
  expect response_to(flat_rate(5), Seller { ..textbook_seller(), outside_offer: 50_000 }).verdict
    == :works
  expect response_to(flat_rate(5), Seller { ..textbook_seller(), outside_offer: 50_001 })
    == Response { verdict: :leaves, best_worth: 50_000.0, effort: 0.0, sales: 0.0, pay: 0.0 }
}

test "risk alone can drive a type away" {
  bold = Seller { ..textbook_seller(), uncertainty: 20, outside_offer: 49_000 }
  expect response_to(flat_rate(5), bold).verdict == :works
  expect response_to(flat_rate(5), Seller { ..bold, risk_tolerance: 5000 }).verdict == :leaves
}

test "a type coasts below a quarter of full effort, unless the scenario moves that line" {
  expect response_to(flat_rate(2.5), textbook_seller()).verdict == :works
  expect response_to(flat_rate(2.49), textbook_seller()).verdict == :coasts

  strict = Scenario { ..scenario_with([textbook_seller()]), coasting_below: 60 }
  expect forecast(strict, flat_rate(5)).responses[0].verdict == :coasts
}

// The textbook type's best effort is `percent`, either at a cap or where its cost catches up.
fn plan_that_buys(percent: Int, is_capped: Bool) -> Plan {
  if not is_capped { return flat_rate(Hundredths.units(10 * percent)) }
  cap = Tier { threshold: 200_000 + 8000 * percent, rate: 0 }
  Plan { base_pay: 30_000, tiers: [Tier { threshold: 0, rate: 20 }, cap] }
}

test "an offer is met by an effort between the steps, and one that's any higher isn't" {
  is_capped = each(false, true)
  for percent in 1..100 {
    offer = if is_capped {
      70_000 + 1600 * percent - 4 * percent * percent
    } else {
      30_000 + 200 * percent + 4 * percent * percent
    }

    plan = plan_that_buys(percent, is_capped)
    expect response_to(plan, Seller { ..textbook_seller(), outside_offer: offer }).verdict
      != :leaves
    expect response_to(plan, Seller { ..textbook_seller(), outside_offer: offer + 1 }).verdict
      == :leaves
  }
}

test "an offer is met exactly at the largest amounts too" {
  seller = Seller {
    ..textbook_seller(),
    sales_at_no_effort: 200_000_000_000,
    sales_at_full_effort: 1_000_000_000_000,
    full_effort_cost: 40_000_000_000,
  }

  expect response_to(flat_rate(3), seller).best_worth == 9_600_030_000.0

  cap = Tier { threshold: 440_000_000_000, rate: 0 }
  capped = Plan { base_pay: 0, tiers: [Tier { threshold: 0, rate: 20 }, cap] }
  expect response_to(capped, seller).best_worth == 84_400_000_000.0
}

test "an effort between the steps meets the coasting line, but not one that's any higher" {
  is_capped = each(false, true)
  for percent in 1..100 {
    plan = plan_that_buys(percent, is_capped)
    on_line = Scenario { ..scenario_with([textbook_seller()]), coasting_below: Hundredths(percent) }
    expect forecast(on_line, plan).responses[0].verdict == :works

    higher = Scenario { ..on_line, coasting_below: on_line.coasting_below + 0.01 }
    expect forecast(higher, plan).responses[0].verdict == :coasts
  }
}

test "an effort that's on any line that a scenario can draw rounds to just that line" {
  for units in 0..=10_000 {
    expect in_percent(F64(units) / 10_000.0) == F64(Hundredths.units(units))
  }
}

test "nobody leaves if base pay alone matches their offer" (
  plan: PlanSample,
  sample: SellerSample,
) {
  seller = Seller { ..seller_from(sample), outside_offer: 30_000 }
  expect response_to(plan_from(plan), seller).verdict != :leaves
}

test "a type that leaves adds nothing to the totals" (
  plan: PlanSample,
  first: SellerSample,
  second: SellerSample,
) {
  leaver = Seller { ..seller_from(first), outside_offer: 10_000_000 }
  alone = forecast(scenario_with([seller_from(second)]), plan_from(plan))
  both = forecast(scenario_with([leaver, seller_from(second)]), plan_from(plan))
  expect (both.sales, both.pay, both.profit) == (alone.sales, alone.pay, alone.profit)
}
