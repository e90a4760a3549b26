// Finds the types that a plan gets too little from, so that the search can aim at each of them.
//
// When a type is only just worth keeping or motivating, nearly every plan either overpays it or
// gets nothing from it. The second kind all earn the same, and more than the first, so a search for
// profit alone settles among them and never finds the few plans that earn more.
import ./forecast { Forecast }
import ./objective { Objective }
import ./outcomes { Curve }
import ./plan { Plan, Tier }
import ./scenario { Scenario }
import ./seller { Seller }

// In one of the cases, one of the types has to stay, and give at least this effort.
pub data Goal { case_index: Size, seller_index: Size, least_effort: F64 }

pub fn Goal.is_in(self, objective: Objective) -> Bool {
  @case_index < objective.cases.size
    and @seller_index < objective.cases[@case_index].scenario.sellers.size
}

// `teams` has a forecast for each case.
pub fn Goal.is_met(self, teams: [Forecast]) -> Bool {
  require @case_index < teams.size and @seller_index < teams[@case_index].responses.size

  response = teams[@case_index].responses[@seller_index]
  response.verdict is not :leaves and response.effort >= @least_effort
}

// Each type's goal is half of the effort that it would give for the whole margin. These are the
// goals that the plan misses and that could add to profit, starting with the one that could add
// most.
pub fn missed_goals(objective: Objective, plan: Plan) -> List<Goal> {
  claim every goal in result { goal.is_in(objective) }

  teams = objective.forecasts(plan)
  var missed = List<(Goal, F64)>()
  for case_index, case in objective.cases {
    invariant every entry in missed { entry.0.is_in(objective) }

    scenario = case.scenario
    weight = if objective.measure is :worst_profit { 1.0 } else { case.chance.fraction() }
    for seller_index, seller in scenario.sellers {
      invariant every entry in missed { entry.0.is_in(objective) }

      least_effort = seller.best_choice(whole_margin(scenario)).effort / 2.0
      goal = Goal { case_index, seller_index, least_effort }
      response = teams[case_index].responses[seller_index]
      earned = response.sales * scenario.margin.fraction() - response.pay
      gain = weight * (profit_ceiling(scenario, seller) - earned)
      if gain > 0.0 and not goal.is_met(teams) { missed.push((goal, F64(seller.headcount) * gain)) }
    }
  }

  missed.sorted_by(((_, gain)) => -gain).map(((goal, _)) => goal)
}

// Pays people all that their sales earn, so that they weigh an effort as the company would.
fn whole_margin(scenario: Scenario) -> Curve {
  Curve.of(Plan { base_pay: 0, tiers: [Tier { threshold: 0, rate: scenario.margin }] })
}

// No plan earns more than this from one person who stays. It's the most that their effort can
// create, less their offer or the base pay that they could have for no effort.
fn profit_ceiling(scenario: Scenario, seller: Seller) -> F64 {
  created = Seller { ..seller, risk_tolerance: none }.best_choice(whole_margin(scenario)).worth()
  created - F64(max(seller.outside_offer, scenario.plan.base_pay))
}
