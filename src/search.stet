// Searches thresholds and rates for the most profitable plan, and says what's promised of it.
import cli
import ./climb { assess }
import ./measure { measure_for }
import ./objective { Objective }
import ./plan { Plan }
import ./rules { Sketch, sketch_of }
import ./scenario { Scenario }
import ./summary { Comparison, summarize }
import ./tie { break_tie }
import ./tries { Search, Tries }

pub data Tuning {
  seed: Int = 1,             // the same seed always finds the same plan
  tries: Tries = 8,          // separate searches for each number of tiers
  worst_case: Bool = false,  // look for the highest worst profit over the what-ifs
}

pub Tuning is cli.Cli

// The promises here don't depend on how the tiers were found.
pub fn best_plan(scenario: Scenario, tuning: Tuning) -> Plan {
  proved require scenario.rules.allows(scenario.plan)

  claim terminates
  claim never panics except ["deep recursion"]  // The search for an effort goes 50 calls deep.
  claim scenario.rules.allows(result) and result.base_pay == scenario.plan.base_pay
  claim result == scenario.plan or is_better(scenario, tuning.worst_case, result)

  measure = measure_for(scenario, tuning.worst_case)
  sketches = propose(Objective(scenario, measure), scenario.plan, tuning)
  found = scenario.rules.fit(scenario.plan.base_pay, sketches)
  plans = Comparison {
    starting: summarize(scenario, scenario.plan),
    best: summarize(scenario, found),
  }

  if measure.rise(plans) is none { scenario.plan } else { found }
}

pub proof fn worst_case_never_lowers_the_worst(scenario: Scenario, tuning: Tuning) {
  require scenario.rules.allows(scenario.plan), tuning.worst_case, not scenario.what_ifs.is_empty()

  spec found = summarize(scenario, best_plan(scenario, tuning))
  claim not (found.outlook.worst < summarize(scenario, scenario.plan).outlook.worst)
}

// Whether a plan gains 1.00 or more on the scenario's own, by the measure that was chosen.
spec fn is_better(scenario: Scenario, worst_case: Bool, plan: Plan) -> Bool {
  if not (scenario.rules.allows(plan) and scenario.rules.allows(scenario.plan)) { return false }

  (found, own) = (summarize(scenario, plan), summarize(scenario, scenario.plan))
  expects_more = exceeds(found.outlook.expected, own.outlook.expected)
  if worst_case and not scenario.what_ifs.is_empty() {
    found.outlook.worst >= own.outlook.worst
      and (exceeds(found.outlook.worst, own.outlook.worst) or expects_more)
  } else if scenario.what_ifs.any(case => case.chance > 0) {
    expects_more
  } else {
    exceeds(found.cases[0].team.profit, own.cases[0].team.profit)
  }
}

// A summary's figures are in whole cents, so this is a gain of 100 cents or more.
spec fn exceeds(figure: F64, other: F64) -> Bool { figure - other > 0.995 }

fn propose(objective: Objective, start: Plan, tuning: Tuning) -> List<Sketch> {
  var search = Search(tuning.tries, tuning.seed, objective.judge(start))
  fresh = search.add_tiers(objective, assess(objective, []), tiers_tried: 0)
  best = objective.best_of([fresh, search.improve(objective, start)])
  if objective.ranking is :by_expected { return sketch_of(best.plan) }
  sketch_of(break_tie(edit search, objective, start, best.plan))
}
