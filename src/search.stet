// Searches thresholds and rates for the most profitable plan.
import cli
import parallel
import random { Rng }
import ./climb { Candidate, assess, best_without_one_tier, climb }
import ./evolve { evolve }
import ./forecast { forecast }
import ./goal { missed_goals }
import ./plan { Plan }
import ./rules { Sketch, sketch_of }
import ./scenario { Scenario }

pub type Tries = Int where 1 <= it <= 1_000_000

pub data Tuning {
  seed: Int = 1,     // the same seed always finds the same plan
  tries: Tries = 8,  // separate searches for each number of tiers
}

pub Tuning is cli.Cli

// The promises here don't depend on how the tiers were found.
pub fn best_plan(scenario: Scenario, tuning: Tuning) -> Plan {
  proved require scenario.rules.allows(scenario.plan)

  claim terminates
  claim never panics except ["deep recursion"]  // The search for an effort goes 50 calls deep.
  claim scenario.rules.allows(result) and result.base_pay == scenario.plan.base_pay
  claim result == scenario.plan
    or forecast(scenario, result).profit > forecast(scenario, scenario.plan).profit

  found = scenario.rules.fit(scenario.plan.base_pay, propose(scenario, tuning))
  if forecast(scenario, found).profit > forecast(scenario, scenario.plan).profit { return found }

  scenario.plan
}

// Allows one more tier at a time, until two in a row add nothing worthwhile.
fn propose(scenario: Scenario, tuning: Tuning) -> List<Sketch> {
  var rng = random.new(tuning.seed), best = assess(scenario, []), misses = 0
  for fewer in 0..scenario.rules.max_tiers {
    found = best_of_tries(scenario, fewer + 1, best.plan, tuning.tries, edit rng)
    misses = if is_worthwhile(found, best) { 0 } else { misses + 1 }
    if misses == 0 { best = found }
    if misses == 2 { break }
  }

  improved = simplify(scenario, climb(scenario, assess(scenario, sketch_of(scenario.plan))))
  sketch_of(if improved.profit > best.profit { improved.plan } else { best.plan })
}

// Under uncertain sales another tier nearly always gains something, but a plan that's harder to
// explain should earn at least 0.01% more.
fn is_worthwhile(longer: Candidate, shorter: Candidate) -> Bool {
  longer.profit > shorter.profit + max(0.01, 1e-4 * shorter.profit.abs())
}

// Drops tiers that aren't worthwhile, such as one that nobody reaches.
fn simplify(scenario: Scenario, take start: Candidate) -> Candidate {
  var current = start
  loop {
    decreases current.plan.tiers.size

    shorter = best_without_one_tier(scenario, current.plan) else return current
    if is_worthwhile(current, shorter) { return current }
    current = shorter
  }
}

// Half of the tries build on the best plan so far, and half start afresh. If the best of them gets
// too little from some types, half as many again are shared out among those types' goals.
fn best_of_tries(
  scenario: Scenario,
  tier_count: Int,
  so_far: Plan,
  tries: Tries,
  edit rng: Rng,
) -> Candidate {
  require tier_count >= 1

  seed = rng.next()
  var found = parallel.filled_by(tries, index => {
    var stream = random.stream(seed, index)
    known = if index % 2 == 0 { sketch_of(so_far) } else { List<Sketch>() }
    climb(scenario, evolve(scenario, tier_count, known, none, edit stream))
  })

  goals = missed_goals(scenario, most_profitable(found).plan)
  if not goals.is_empty() {
    found.append(parallel.filled_by(tries.ceil_div(2), index => {
      var stream = random.stream(seed, tries + index)
      goal = goals[index % goals.size]
      climb(scenario, evolve(scenario, tier_count, sketch_of(so_far), goal, edit stream))
    }))
  }

  simplify(scenario, most_profitable(found))
}

fn most_profitable(found: [Candidate]) -> Candidate {
  require not found.is_empty()

  found.max_by(candidate => candidate.profit) else panic("there's at least one try")
}
