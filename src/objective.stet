// What a search is looking for, and how well a plan does by that.
import ./forecast { Forecast, forecast_team }
import ./measure { Measure }
import ./outcomes { Sales }
import ./outlook { Outlook, Prospect, outlook }
import ./plan { Plan }
import ./ranking { Rank, Ranking }
import ./relief { relieved }
import ./rules { Sketch }
import ./scenario { Case, Scenario }

pub data Objective {
  scenario: Scenario,
  ranking: Ranking,
  cases: List<Case>,     // Those that count toward the measure.
  reaches: List<Sales>,  // Where thresholds can matter, for each type of every case.
} where not cases.is_empty() and not reaches.is_empty()

// Each type's sales at full effort, on the scale of the plan's own thresholds. With 50% relief a
// type reaches thresholds of twice its sales. With 100% it reaches any, so they aren't scaled.
fn reaches(case: Case) -> List<Sales> {
  share = if case.relief == 100 { 1.0 } else { 1.0 - case.relief.fraction() }
  case.sellers.map(seller => {
    sales = seller.sales(1.0)
    Sales { median: sales.median / share, deviation: sales.deviation / share }
  })
}

pub fn Objective.new(scenario: Scenario, measure: Measure) -> Objective {
  claim identical(result.scenario, scenario)
  claim (result.ranking is :by_worst) == (measure is :worst_profit)

  // The team as described counts even if the what-ifs leave it no chance.
  var cases = List<Case>()
  for i, case in scenario.cases() {
    if i == 0 or measure is :worst_profit or case.chance > 0 { cases.push(case) }
  }

  ranking: Ranking = if measure is :worst_profit { :by_worst } else { :by_expected }
  Objective { scenario, ranking, reaches: cases.flat_map(reaches), cases }
}

// If just one case counts, its profit is both the expected and the worst.
pub data Candidate { plan: Plan, outlook: Outlook }

pub fn Objective.rank(self, candidate: Candidate) -> Rank { @ranking.rank(candidate.outlook) }

// The first of any that rank the same.
pub fn Objective.best_of(self, found: [Candidate]) -> Candidate {
  require not found.is_empty()

  found.max_by(candidate => @rank(candidate)) else panic("there's at least one")
}

pub fn Objective.fit(self, sketches: [Sketch]) -> Plan {
  @scenario.rules.fit(@scenario.plan.base_pay, sketches)
}

pub fn Objective.judge(self, take plan: Plan) -> Candidate {
  Candidate { outlook: @weigh(@forecasts(plan)), plan }
}

pub fn Objective.forecasts(self, plan: Plan) -> List<Forecast> {
  claim @is_forecast_by(result)

  @cases.map(case => @forecast(case, plan))
}

fn Objective.forecast(self, case: Case, plan: Plan) -> Forecast {
  claim result.responses.size == case.sellers.size

  forecast_team(@scenario, case.sellers, relieved(plan, case.relief, @scenario.rules))
}

// Whether one case is enough to show that the plan's worst profit is below `least`.
pub fn Objective.falls_short(self, plan: Plan, case_index: Size, least: F64) -> Bool {
  case = @cases.get(case_index) else return false
  @forecast(case, plan).profit.round_to(2) < least
}

// Whether there's a response for each type of each case.
pub spec fn Objective.is_forecast_by(self, teams: [Forecast]) -> Bool {
  teams.size == @cases.size
    and every i, team in teams { team.responses.size == @cases[i].sellers.size }
}

// `teams` has the plan's forecast for each case.
pub fn Objective.weigh(self, teams: [Forecast]) -> Outlook {
  require teams.size == @cases.size

  // A single case isn't rounded to cents, so the search can follow gains of less than one.
  if teams is [team] {
    return Outlook { expected: team.profit, worst: team.profit, worst_index: 0 }
  }

  outlook(List.filled_by(teams.size, i => {
    Prospect { chance: @cases[i].chance, profit: teams[i].profit.round_to(2) }
  }))
}
