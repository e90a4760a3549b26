import ./samples { PlanSample, SellerSample, plan_from, scenario_with, seller_from }

test "a type that leaves changes nothing in the summary but its own row" (
  sample: PlanSample,
  first: SellerSample,
  second: SellerSample,
  gone: SellerSample,
) {
  plan = plan_from(sample)
  var sellers: List<Seller> = [seller_from(first), seller_from(second)]
  without = summarize(scenario_with(sellers), plan)

  position = each(0..=2)
  sellers.insert(position, Seller { ..seller_from(gone), outside_offer: 10_000_000 })

  var with_leaver = summarize(scenario_with(sellers), plan)
  row = with_leaver.cases[0].team.types.remove(position)
  expect with_leaver == without
  expect row.verdict == :leaves and row.pay_spread is none
  expect (row.effort_percent, row.mean_sales, row.mean_pay) == (0.0, 0.0, 0.0)
}

test "the totals are the sum of the rows, and the team's spread lies among theirs" (
  sample: PlanSample,
  first: SellerSample,
  second: SellerSample,
) {
  scenario = scenario_with([seller_from(first), seller_from(second)])
  summary = copy summarize(scenario, plan_from(sample)).described()

  // Up to 202 people's amounts are each rounded by half a cent.
  expect summary.sales.is_near(summary.types.sum(row => F64(row.headcount) * row.mean_sales), 1.1)
  expect summary.pay.is_near(summary.types.sum(row => F64(row.headcount) * row.mean_pay), 1.1)
  expect summary.profit.is_near(summary.sales / 4.0 - summary.pay, 0.02)

  spreads = summary.types.filter_map(row => row.pay_spread)
  expect (summary.pay_spread is none) == spreads.is_empty()
  if summary.pay_spread is some(team) {
    expect 30_000 <= team.p10 <= team.median <= team.p90
    expect spreads.any(row => row.p10 <= team.p10) and spreads.any(row => row.p10 >= team.p10)
    expect spreads.any(row => row.p90 <= team.p90) and spreads.any(row => row.p90 >= team.p90)
  }
}
