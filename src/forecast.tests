import ./samples {
  PlanSample, SellerSample, flat_rate, plan_from, scenario_with, seller_from, textbook_seller,
}

fn response_to(plan: Plan, seller: Seller) -> Response {
  forecast(scenario_with([seller]), plan).responses[0]
}

test "profit is the margin on everyone's sales, less their pay" {
  team = forecast(scenario_with([Seller { ..textbook_seller(), headcount: 3 }]), flat_rate(5))
  expect team.responses
    == [Response { verdict: :works, best_worth: 50_000.0, effort: 0.5, sales: 6e5, pay: 6e4 }]
  expect (team.sales, team.pay, team.profit) == (1_800_000.0, 180_000.0, 270_000.0)
}

test "a type stays for an equal offer, and leaves for a better one" {
  expect response_to(flat_rate(5), Seller { ..textbook_seller(), outside_offer: 50_000 }).verdict
    == :works
  expect response_to(flat_rate(5), Seller { ..textbook_seller(), outside_offer: 50_001 })
    == Response { verdict: :leaves, best_worth: 50_000.0, effort: 0.0, sales: 0.0, pay: 0.0 }
}

test "risk alone can drive a type away" {
  bold = Seller { ..textbook_seller(), uncertainty: 20, outside_offer: 49_000 }
  expect response_to(flat_rate(5), bold).verdict == :works
  expect response_to(flat_rate(5), Seller { ..bold, risk_tolerance: 5000 }).verdict == :leaves
}

test "a type coasts below a quarter of full effort, unless the scenario moves that line" {
  expect response_to(flat_rate(2.5), textbook_seller()).verdict == :works
  expect response_to(flat_rate(2.49), textbook_seller()).verdict == :coasts

  strict = Scenario { ..scenario_with([textbook_seller()]), coasting_below: 60 }
  expect forecast(strict, flat_rate(5)).responses[0].verdict == :coasts
}

test "nobody leaves if base pay alone matches their offer" (
  plan: PlanSample,
  sample: SellerSample,
) {
  seller = Seller { ..seller_from(sample), outside_offer: 30_000 }
  expect response_to(plan_from(plan), seller).verdict != :leaves
}

test "a type that leaves adds nothing to the totals" (
  plan: PlanSample,
  first: SellerSample,
  second: SellerSample,
) {
  leaver = Seller { ..seller_from(first), outside_offer: 10_000_000 }
  alone = forecast(scenario_with([seller_from(second)]), plan_from(plan))
  both = forecast(scenario_with([leaver, seller_from(second)]), plan_from(plan))
  expect (both.sales, both.pay, both.profit) == (alone.sales, alone.pay, alone.profit)
}
