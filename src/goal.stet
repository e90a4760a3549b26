// Finds the types that a plan gets too little from, so that the search can aim at each of them.
//
// When a type is only just worth keeping or motivating, nearly every plan either overpays it or
// gets nothing from it. The second kind all earn the same, and more than the first, so a search for
// profit alone settles among them and never finds the few plans that earn more.
import ./forecast { Forecast, forecast }
import ./outcomes { Curve }
import ./plan { Plan, Tier }
import ./scenario { Scenario }
import ./seller { Seller }

// One of the scenario's types has to stay, and give at least this effort.
pub data Goal { seller_index: Size, least_effort: F64 }

pub fn Goal.is_met(self, team: Forecast) -> Bool {
  require @seller_index < team.responses.size

  response = team.responses[@seller_index]
  response.verdict is not :leaves and response.effort >= @least_effort
}

// Each type's goal is half of the effort that it would give for the whole margin. These are the
// goals that the plan misses and that could add to profit, starting with the one that could add
// most.
pub fn missed_goals(scenario: Scenario, plan: Plan) -> List<Goal> {
  claim every goal in result { goal.seller_index < scenario.sellers.size }

  team = forecast(scenario, plan)
  var missed = List<(Goal, F64)>()
  for i, seller in scenario.sellers {
    invariant every entry in missed { entry.0.seller_index < scenario.sellers.size }

    least_effort = seller.best_choice(whole_margin(scenario)).effort / 2.0
    goal = Goal { seller_index: i, least_effort }
    earned = team.responses[i].sales * scenario.margin.fraction() - team.responses[i].pay
    gain = profit_ceiling(scenario, seller) - earned
    if gain > 0.0 and not goal.is_met(team) { missed.push((goal, F64(seller.headcount) * gain)) }
  }

  missed.sorted_by(((_, gain)) => -gain).map(((goal, _)) => goal)
}

// Pays people all that their sales earn, so that they weigh an effort as the company would.
fn whole_margin(scenario: Scenario) -> Curve {
  Curve.of(Plan { base_pay: 0, tiers: [Tier { threshold: 0, rate: scenario.margin }] })
}

// No plan earns more than this from one person who stays. It's the most that their effort can
// create, less their offer or the base pay that they could have for no effort.
fn profit_ceiling(scenario: Scenario, seller: Seller) -> F64 {
  created = Seller { ..seller, risk_tolerance: none }.best_choice(whole_margin(scenario)).worth()
  created - F64(max(seller.outside_offer, scenario.plan.base_pay))
}
