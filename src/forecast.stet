// How the whole team would respond to a plan, and what the company would earn.
import ./outcomes { Curve, Sales }
import ./plan { Percent, Plan }
import ./scenario { Scenario }
import ./seller { Seller }

pub type Verdict = works | coasts | leaves

// What one person of a type does. Sales and pay are means.
pub data Response {
  verdict: Verdict,
  best_worth: F64,  // What staying is worth at the best effort, even if the type leaves.
  effort: F64,
  sales: F64,
  pay: F64,
}

// This is as fine as a scenario can draw the coasting line. The effort that's found is only close
// to the best one, so without the rounding, someone who's right on the line could fall below it.
pub fn in_percent(effort: F64) -> F64 { (effort * 100.0).round_to(2) }

pub spec fn best_worth_in_cents(seller: Seller, curve: Curve) -> F64 {
  seller.best_choice(curve).worth().round_to(2)
}

pub spec fn leaves(seller: Seller, curve: Curve) -> Bool {
  best_worth_in_cents(seller, curve) < F64(seller.outside_offer)
}

pub spec fn those_who_stay(sellers: [Seller], curve: Curve) -> [Seller] {
  sellers.filter(seller => not leaves(seller, curve))
}

pub spec fn sales_at_best_effort(seller: Seller, curve: Curve) -> Sales {
  seller.sales(seller.best_choice(curve).effort)
}

pub spec fn Response.is_of(self, seller: Seller, curve: Curve, coasting_below: Percent) -> Bool {
  if not identical(@best_worth, best_worth_in_cents(seller, curve)) { return false }
  if leaves(seller, curve) {
    return @verdict is :leaves and identical((@effort, @sales, @pay), (0.0, 0.0, 0.0))
  }

  effort = seller.best_choice(curve).effort
  @verdict == (if in_percent(effort) < F64(coasting_below) { Verdict.coasts } else { :works })
    and identical(@effort, effort)
    and identical(@sales, sales_at_best_effort(seller, curve).mean())
    and identical(@pay, curve.mean_pay(sales_at_best_effort(seller, curve)))
}

fn respond(seller: Seller, curve: Curve, coasting_below: Percent) -> Response {
  claim result.is_of(seller, curve, coasting_below)

  best = seller.best_choice(curve)

  // This is in cents, so that a rounding error can't lose someone whose offer is exactly matched.
  best_worth = best.worth().round_to(2)
  if best_worth < F64(seller.outside_offer) {
    return Response { verdict: :leaves, best_worth, effort: 0.0, sales: 0.0, pay: 0.0 }
  }

  sales = seller.sales(best.effort)
  Response {
    verdict: if in_percent(best.effort) < F64(coasting_below) { :coasts } else { :works },
    best_worth,
    effort: best.effort,
    sales: sales.mean(),
    pay: curve.mean_pay(sales),
  }
}

pub spec fn total_sales(sellers: [Seller], curve: Curve) -> F64 {
  sellers.sum(seller => F64(seller.headcount) * sales_at_best_effort(seller, curve).mean())
}

pub spec fn total_pay(sellers: [Seller], curve: Curve) -> F64 {
  sellers.sum(seller => F64(seller.headcount) * curve.mean_pay(sales_at_best_effort(seller, curve)))
}

// There's a response for each of the team's types, in order. The amounts are the team's means.
pub data Forecast { responses: List<Response>, sales: F64, pay: F64, profit: F64 }

pub fn forecast(scenario: Scenario, plan: Plan) -> Forecast {
  forecast_team(scenario, scenario.sellers, plan)
}

// The forecast with these types in place of the scenario's own.
pub fn forecast_team(scenario: Scenario, sellers: [Seller], plan: Plan) -> Forecast {
  claim result.responses.size == sellers.size
  claim every i, response in result.responses {
    response.is_of(sellers[i], Curve.of(plan), scenario.coasting_below)
  }

  // The team's totals come from those who stay, and from nobody else.
  claim identical(
    result.sales,
    total_sales(those_who_stay(sellers, Curve.of(plan)), Curve.of(plan)),
  )
  claim identical(result.pay, total_pay(those_who_stay(sellers, Curve.of(plan)), Curve.of(plan)))
  claim identical(
    result.profit,
    result.sales * (F64(scenario.margin.units) / 10_000.0) - result.pay,
  )

  curve = Curve.of(plan)
  responses = sellers.map(seller => respond(seller, curve, scenario.coasting_below))

  var sales = 0.0, pay = 0.0
  for i, response in responses {
    invariant identical(sales, total_sales(those_who_stay(sellers[..i], curve), curve))
    invariant identical(pay, total_pay(those_who_stay(sellers[..i], curve), curve))

    if response.verdict is :leaves { continue }
    people = F64(sellers[i].headcount)
    sales += people * response.sales
    pay += people * response.pay
  }

  Forecast { responses, sales, pay, profit: sales * scenario.margin.fraction() - pay }
}
