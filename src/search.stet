// Searches thresholds and rates for the most profitable plan.
import cli
import parallel
import random { Rng }
import ./climb { assess, best_without_one_tier, climb }
import ./evolve { evolve }
import ./forecast { forecast }
import ./goal { missed_goals }
import ./objective { Candidate, Measure, Objective }
import ./plan { Plan }
import ./rules { Sketch, sketch_of }
import ./scenario { Scenario }
import ./summary { summarize }

pub type Tries = Int where 1 <= it <= 1_000_000

pub data Tuning {
  seed: Int = 1,     // the same seed always finds the same plan
  tries: Tries = 8,  // separate searches for each number of tiers
}

pub Tuning is cli.Cli

// The promises here don't depend on how the tiers were found.
pub fn best_plan(scenario: Scenario, tuning: Tuning) -> Plan {
  proved require scenario.rules.allows(scenario.plan)

  claim terminates
  claim never panics except ["deep recursion"]  // The search for an effort goes 50 calls deep.
  claim scenario.rules.allows(result) and result.base_pay == scenario.plan.base_pay
  claim result == scenario.plan
    or if scenario.what_ifs.any(case => case.chance > 0) {
      exceeds(
        summarize(scenario, result).expected_profit,
        summarize(scenario, scenario.plan).expected_profit,
      )
    } else {
      forecast(scenario, result).profit > forecast(scenario, scenario.plan).profit
    }

  objective = Objective(scenario)
  found = scenario.rules.fit(scenario.plan.base_pay, propose(objective, scenario.plan, tuning))
  if beats_own_plan(scenario, objective.measure, found) { found } else { scenario.plan }
}

fn beats_own_plan(scenario: Scenario, measure: Measure, plan: Plan) -> Bool {
  proved require scenario.rules.allows(scenario.plan), scenario.rules.allows(plan)

  if measure is :profit {
    return forecast(scenario, plan).profit > forecast(scenario, scenario.plan).profit
  }

  (found, own) = (summarize(scenario, plan), summarize(scenario, scenario.plan))
  (found.expected_profit, own.expected_profit) is (some(after), some(before)) and after > before
}

spec fn exceeds(figure: F64?, other: F64?) -> Bool {
  figure is some(more) and other is some(less) and more > less
}

// Allows one more tier at a time, until two in a row add nothing worthwhile.
fn propose(objective: Objective, start: Plan, tuning: Tuning) -> List<Sketch> {
  var rng = random.new(tuning.seed), best = assess(objective, []), misses = 0
  for fewer in 0..objective.rules.max_tiers {
    found = best_of_tries(objective, fewer + 1, best.plan, tuning.tries, edit rng)
    misses = if is_worthwhile(found, best) { 0 } else { misses + 1 }
    if misses == 0 { best = found }
    if misses == 2 { break }
  }

  improved = simplify(objective, climb(objective, assess(objective, sketch_of(start))))
  sketch_of(if improved.profit > best.profit { improved.plan } else { best.plan })
}

// Under uncertain sales another tier nearly always gains something, but a plan that's harder to
// explain should earn at least 0.01% more.
fn is_worthwhile(longer: Candidate, shorter: Candidate) -> Bool {
  longer.profit > shorter.profit + max(0.01, 1e-4 * shorter.profit.abs())
}

// Drops tiers that aren't worthwhile, such as one that nobody reaches.
fn simplify(objective: Objective, take start: Candidate) -> Candidate {
  var current = start
  loop {
    decreases current.plan.tiers.size

    shorter = best_without_one_tier(objective, current.plan) else return current
    if is_worthwhile(current, shorter) { return current }
    current = shorter
  }
}

// Half of the tries build on the best plan so far, and half start afresh. If the best of them gets
// too little from some types, half as many again are shared out among those types' goals.
fn best_of_tries(
  objective: Objective,
  tier_count: Int,
  so_far: Plan,
  tries: Tries,
  edit rng: Rng,
) -> Candidate {
  require tier_count >= 1

  seed = rng.next()
  var found = parallel.filled_by(tries, index => {
    var stream = random.stream(seed, index)
    known = if index % 2 == 0 { sketch_of(so_far) } else { List<Sketch>() }
    climb(objective, evolve(objective, tier_count, known, none, edit stream))
  })

  goals = missed_goals(objective, most_profitable(found).plan)
  if not goals.is_empty() {
    found.append(parallel.filled_by(tries.ceil_div(2), index => {
      var stream = random.stream(seed, tries + index)
      goal = goals[index % goals.size]
      climb(objective, evolve(objective, tier_count, sketch_of(so_far), goal, edit stream))
    }))
  }

  simplify(objective, most_profitable(found))
}

fn most_profitable(found: [Candidate]) -> Candidate {
  require not found.is_empty()

  found.max_by(candidate => candidate.profit) else panic("there's at least one try")
}
