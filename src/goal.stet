// Finds the types that a plan gets too little from, so that the search can aim at each of them.
//
// When a type is only just worth keeping or motivating, nearly every plan either overpays it or
// gets nothing from it. The second kind all earn the same, and more than the first, so a search for
// profit alone settles among them and never finds the few plans that earn more.
import ./forecast { Forecast }
import ./objective { Objective }
import ./outcomes { Curve }
import ./plan { Plan, Tier }
import ./scenario { Scenario }
import ./seller { Seller }

// In one of the cases, one of the types has to stay, and give at least this effort.
pub data Goal { case_index: Size, seller_index: Size, least_effort: F64 }

pub fn Goal.is_in(self, objective: Objective) -> Bool {
  @case_index < objective.cases.size and @seller_index < objective.cases[@case_index].sellers.size
}

// `teams` has a forecast for each case.
pub fn Goal.is_met(self, teams: [Forecast]) -> Bool {
  require @case_index < teams.size and @seller_index < teams[@case_index].responses.size

  response = teams[@case_index].responses[@seller_index]
  response.verdict is not :leaves and response.effort >= @least_effort
}

// One try has to meet `needed` of these goals.
pub data Aim { goals: List<Goal> = [], needed: Size = 0 }

fn any_of(take goals: List<Goal>) -> Aim { Aim { goals, needed: 1 } }

fn all_of(take goals: List<Goal>) -> Aim { Aim { needed: goals.size, goals } }

// What to try next, given the best plan so far. Up to `limit` aims are shared out among the types
// that could add most, and each is to meet any of its share of one type's missed goals.
//
// But a plan that keeps a type in one case may lose it in another, and the worst profit only rises
// if every bad case is mended. So with several cases, half as many of those types are also to be
// kept in all of them, and then every type is.
pub fn aims(objective: Objective, plan: Plan, limit: Size) -> List<Aim> {
  claim every aim in result { are_in(aim.goals, objective) }

  // Each aim costs a try, which judges plans in every case. So if more cases meant more aims, the
  // search's time would grow with the square of their number.
  claim result.size <= 2 * limit + 1

  var goals = List<Goal>()
  for case_index in 0..objective.cases.size {
    invariant are_in(goals, objective)

    goals.append(goals_of(objective, case_index))
  }

  missed = missed_goals(objective, goals, objective.forecasts(plan))
  types = Set.of(missed.map(goal => goal.seller_index)).keys().first_items(limit)
  if types.is_empty() { return [] }

  for_each_type = limit / types.size
  var found = List<Aim>()
  for i, seller_index in types {
    invariant found.size <= i * for_each_type
    invariant every aim in found { are_in(aim.goals, objective) }

    found.append(shared_out(of_type(missed, seller_index), for_each_type))
  }

  if objective.cases.size == 1 { return found }

  worth_meeting = goals.filter(goal => goal.is_worth_meeting(objective))
  for i, seller_index in types.first_items(limit.ceil_div(2)) {
    invariant found.size <= limit + i
    invariant every aim in found { are_in(aim.goals, objective) }

    found.push_unique(all_of(of_type(worth_meeting, seller_index)))
  }

  found.push_unique(all_of(worth_meeting))
  found
}

fn of_type(goals: [Goal], seller_index: Size) -> List<Goal> {
  goals.filter(goal => goal.seller_index == seller_index)
}

// Cuts the goals into runs of about the same size, and aims at any one goal of each run.
fn shared_out(goals: [Goal], limit: Size) -> List<Aim> {
  claim result.size <= limit
  claim every aim in result { are_among(aim.goals, goals) }

  runs = min(limit, goals.size)
  var found = List<Aim>(), start = 0
  for i in 0..runs {
    end = start + (goals.size - start) / (runs - i)
    found.push(any_of(copy goals[start..end]))
    start = end
  }

  found
}

spec fn are_among(part: [Goal], goals: [Goal]) -> Bool {
  every goal in part {
    any other in goals { identical(goal, other) }
  }
}

pub spec fn are_in(goals: [Goal], objective: Objective) -> Bool {
  every goal in goals { goal.is_in(objective) }
}

// Each type's goal is half of the effort that it would give for the whole margin.
fn goals_of(objective: Objective, case_index: Size) -> List<Goal> {
  require case_index < objective.cases.size

  claim are_in(result, objective)

  sellers = objective.cases[case_index].sellers
  List.filled_by(sellers.size, seller_index => {
    effort = sellers[seller_index].best_choice(whole_margin(objective.scenario)).effort
    Goal { case_index, seller_index, least_effort: effort / 2.0 }
  })
}

// The goals that are missed and could add to profit, starting with the one that could add most.
fn missed_goals(objective: Objective, goals: [Goal], teams: [Forecast]) -> List<Goal> {
  proved require are_in(goals, objective), objective.is_forecast_by(teams)

  claim are_in(result, objective)

  scenario = objective.scenario
  var missed = List<(Goal, F64)>()
  for goal in goals {
    invariant every entry in missed { entry.0.is_in(objective) }

    response = teams[goal.case_index].responses[goal.seller_index]
    seller = objective.cases[goal.case_index].sellers[goal.seller_index]
    earned = response.sales * scenario.margin.fraction() - response.pay
    gain = profit_ceiling(scenario, seller) - earned
    if gain > 0.0 and not goal.is_met(teams) { missed.push((goal, F64(seller.headcount) * gain)) }
  }

  missed.sorted_by(((_, gain)) => -gain).map(((goal, _)) => goal)
}

// Whether the type could make a profit, or would stay under any plan.
fn Goal.is_worth_meeting(self, objective: Objective) -> Bool {
  require @is_in(objective)

  scenario = objective.scenario
  seller = objective.cases[@case_index].sellers[@seller_index]
  profit_ceiling(scenario, seller) > 0.0 or seller.outside_offer <= scenario.plan.base_pay
}

// Pays people all that their sales earn, so that they weigh an effort as the company would.
fn whole_margin(scenario: Scenario) -> Curve {
  Curve.of(Plan { base_pay: 0, tiers: [Tier { threshold: 0, rate: scenario.margin }] })
}

// No plan earns more than this from one person who stays. It's the most that their effort can
// create, less their offer or the base pay that they could have for no effort.
fn profit_ceiling(scenario: Scenario, seller: Seller) -> F64 {
  created = Seller { ..seller, risk_tolerance: none }.best_choice(whole_margin(scenario)).worth()
  created - F64(max(seller.outside_offer, scenario.plan.base_pay))
}
