// What a search is looking for, and how well a plan does by that.
import ./forecast { Forecast, forecast_team }
import ./measure { Measure }
import ./outcomes { Sales }
import ./outlook { Prospect, outlook }
import ./plan { Plan }
import ./relief { relieved }
import ./rules { Sketch }
import ./scenario { Case, Scenario }

pub data Objective {
  measure: Measure,
  scenario: Scenario,
  cases: List<Case>,       // Those that count toward the measure.
  reaches: List<Sales>,    // Where thresholds can matter, for each type of every case.
  tied_from: F64? = none,  // Any worst profit from here up is as good as another.
} where not cases.is_empty() and not reaches.is_empty()

// Each type's sales at full effort, on the scale of the plan's own thresholds. With 50% relief a
// type reaches thresholds of twice its sales. With 100% it reaches any, so they aren't scaled.
fn reaches(case: Case) -> List<Sales> {
  share = if case.relief == 100 { 1.0 } else { 1.0 - case.relief.fraction() }
  case.sellers.map(seller => {
    sales = seller.sales(1.0)
    Sales { median: sales.median / share, deviation: sales.deviation / share }
  })
}

pub fn Objective.new(scenario: Scenario, measure: Measure) -> Objective {
  claim identical(result.scenario, scenario) and result.measure == measure

  // The team as described counts even if the what-ifs leave it no chance.
  var cases = List<Case>()
  for i, case in scenario.cases() {
    if i == 0 or measure is :worst_profit or case.chance > 0 { cases.push(case) }
  }

  Objective { measure, scenario, reaches: cases.flat_map(reaches), cases }
}

pub data Candidate {
  plan: Plan,
  profit: F64,            // If several cases count, this is the expected profit.
  worst: F64 = 0.0,       // This is 0 for every plan, unless the measure is the worst profit.
  worst_index: Size = 0,  // The case that earns the least.
  is_tied: Bool = false,
}

// What the worst profit counts for. A tie is above any worst profit that falls short of one.
pub fn Candidate.standing(self) -> F64 {
  if @is_tied { F64.max_value() } else { @worst }
}

// The better of two candidates has the higher rank.
pub fn Candidate.rank(self) -> (F64, F64) { (@standing(), @profit) }

// Whether this adds more than a cent and a `share` to the other's standing, or to its profit
// without lowering its standing.
pub fn Candidate.gains_on(self, other: Candidate, share: F64) -> Bool {
  is_a_gain(other.standing(), @standing(), share)
    or (@standing() >= other.standing() and is_a_gain(other.profit, @profit, share))
}

fn is_a_gain(before: F64, after: F64, share: F64) -> Bool {
  claim if result { before.ordered_bits() < after.ordered_bits() }

  // The first test follows from the second, but makes the claim much quicker to prove.
  after > before and after > before + max(0.01, share * before.abs())
}

pub fn Objective.fit(self, sketches: [Sketch]) -> Plan {
  @scenario.rules.fit(@scenario.plan.base_pay, sketches)
}

pub fn Objective.judge(self, take plan: Plan) -> Candidate { @weigh(@forecasts(plan), plan) }

pub fn Objective.forecasts(self, plan: Plan) -> List<Forecast> {
  claim @is_forecast_by(result)

  @cases.map(case => @forecast(case, plan))
}

fn Objective.forecast(self, case: Case, plan: Plan) -> Forecast {
  claim result.responses.size == case.sellers.size

  forecast_team(@scenario, case.sellers, relieved(plan, case.relief, @scenario.rules))
}

// Whether one case is enough to show that the plan's `worst` is below `least`.
pub fn Objective.falls_short(self, plan: Plan, case_index: Size, least: F64) -> Bool {
  case = @cases.get(case_index) else return false
  @measure is :worst_profit and @forecast(case, plan).profit.round_to(2) < least
}

// Whether there's a response for each type of each case.
pub spec fn Objective.is_forecast_by(self, teams: [Forecast]) -> Bool {
  teams.size == @cases.size
    and every i, team in teams { team.responses.size == @cases[i].sellers.size }
}

// `teams` has the plan's forecast for each case.
pub fn Objective.weigh(self, teams: [Forecast], take plan: Plan) -> Candidate {
  require teams.size == @cases.size

  if @measure is :profit { return Candidate { plan, profit: teams[0].profit } }
  overall = outlook(List.filled_by(teams.size, i => {
    Prospect { chance: @cases[i].chance, profit: teams[i].profit.round_to(2) }
  }))

  worst = if @measure is :worst_profit { overall.worst } else { 0.0 }
  is_tied = @tied_from is some(least) and worst >= least
  Candidate { plan, profit: overall.expected, worst, worst_index: overall.worst_index, is_tied }
}
