// All that's reported about one plan, with amounts rounded to cents.
import json { Json }
import ./forecast { Response, Verdict, forecast, in_percent }
import ./plan { Plan }
import ./scenario { Scenario }
import ./seller { Seller }
import ./spread { Group, Spread, pay_spread }

// The amounts are for one person.
pub data TypeSummary {
  name: Text,
  headcount: Int,
  verdict: Verdict,
  effort_percent: F64,
  mean_sales: F64,
  mean_pay: F64,
  pay_spread: Spread?,
  best_worth: F64,
  outside_offer: Int,
}

pub data Summary {
  plan: Plan,
  profit: F64,
  sales: F64,
  pay: F64,
  pay_spread: Spread?,  // Among those who stay.
  types: List<TypeSummary>,
}

pub data Comparison { starting: Summary, best: Summary }

pub Summary is Json
pub Comparison is Json

pub fn summarize(scenario: Scenario, plan: Plan) -> Summary {
  claim terminates
  claim never panics except ["deep recursion"]

  team = forecast(scenario, plan)
  var staying = List<Group>(), types = List<TypeSummary>()
  for i, seller in scenario.sellers {
    response = team.responses[i]
    groups = groups_staying(seller, response)
    staying.extend(groups)
    types.push(TypeSummary {
      name: seller.name,
      headcount: seller.headcount,
      verdict: response.verdict,
      effort_percent: in_percent(response.effort),
      mean_sales: response.sales.round_to(2),
      mean_pay: response.pay.round_to(2),
      pay_spread: pay_spread(plan, groups),
      best_worth: response.best_worth,
      outside_offer: seller.outside_offer,
    })
  }

  Summary {
    plan,
    profit: team.profit.round_to(2),
    sales: team.sales.round_to(2),
    pay: team.pay.round_to(2),
    pay_spread: pay_spread(plan, staying),
    types,
  }
}

fn groups_staying(seller: Seller, response: Response) -> List<Group> {
  if response.verdict is :leaves { return [] }
  [Group { people: F64(seller.headcount), sales: seller.sales(response.effort) }]
}
