// Searches thresholds and rates for the most profitable plan.
import cli
import parallel
import random { Rng }
import ./climb { assess, climb, without_one_tier }
import ./evolve { evolve }
import ./goal { Aim, aims }
import ./measure { measure_for }
import ./objective { Candidate, Objective, lowest_tied }
import ./plan { Plan }
import ./rules { Sketch, sketch_of }
import ./scenario { Scenario }
import ./summary { Comparison, summarize }

pub type Tries = Int where 1 <= it <= 1_000_000

pub data Tuning {
  seed: Int = 1,             // the same seed always finds the same plan
  tries: Tries = 8,          // separate searches for each number of tiers
  worst_case: Bool = false,  // look for the highest worst profit over the what-ifs
}

pub Tuning is cli.Cli

// The promises here don't depend on how the tiers were found.
pub fn best_plan(scenario: Scenario, tuning: Tuning) -> Plan {
  proved require scenario.rules.allows(scenario.plan)

  claim terminates
  claim never panics except ["deep recursion"]  // The search for an effort goes 50 calls deep.
  claim scenario.rules.allows(result) and result.base_pay == scenario.plan.base_pay
  claim result == scenario.plan or is_better(scenario, tuning.worst_case, result)

  measure = measure_for(scenario, tuning.worst_case)
  sketches = propose(Objective(scenario, measure), scenario.plan, tuning)
  found = scenario.rules.fit(scenario.plan.base_pay, sketches)
  plans = Comparison {
    starting: summarize(scenario, scenario.plan),
    best: summarize(scenario, found),
  }

  if measure.rise(plans) is none { scenario.plan } else { found }
}

pub proof fn worst_case_never_lowers_the_worst(scenario: Scenario, tuning: Tuning) {
  require scenario.rules.allows(scenario.plan), tuning.worst_case, not scenario.what_ifs.is_empty()

  spec found = summarize(scenario, best_plan(scenario, tuning))
  claim not (found.outlook.worst < summarize(scenario, scenario.plan).outlook.worst)
}

// Whether a plan gains 1.00 or more on the scenario's own, by the measure that was chosen.
spec fn is_better(scenario: Scenario, worst_case: Bool, plan: Plan) -> Bool {
  if not (scenario.rules.allows(plan) and scenario.rules.allows(scenario.plan)) { return false }

  (found, own) = (summarize(scenario, plan), summarize(scenario, scenario.plan))
  expects_more = exceeds(found.outlook.expected, own.outlook.expected)
  if worst_case and not scenario.what_ifs.is_empty() {
    found.outlook.worst >= own.outlook.worst
      and (exceeds(found.outlook.worst, own.outlook.worst) or expects_more)
  } else if scenario.what_ifs.any(case => case.chance > 0) {
    expects_more
  } else {
    exceeds(found.cases[0].team.profit, own.cases[0].team.profit)
  }
}

// A summary's figures are in whole cents, so this is a gain of 100 cents or more.
spec fn exceeds(figure: F64, other: F64) -> Bool { figure - other > 0.995 }

// What the tries of one search share.
data Search {
  tries: Tries,
  rng: Rng,
  safest: Candidate,  // The plan with the highest worst profit so far.
}

fn Search.remember(edit self, found: Candidate) {
  if found.worst > @safest.worst { @safest = found }
}

fn propose(objective: Objective, start: Plan, tuning: Tuning) -> List<Sketch> {
  safest = objective.judge(start)
  var search = Search { tries: tuning.tries, rng: random.new(tuning.seed), safest }
  fresh = search.add_tiers(objective, assess(objective, []))
  best = best_of([fresh, search.improve(objective, start)])
  if objective.measure is not :worst_profit { return sketch_of(best.plan) }
  sketch_of(search.break_tie(objective, start, best.plan))
}

// Searches again among the plans that are tied with the safest. That may turn up a worst profit so
// much higher that the tie has to be broken anew.
fn Search.break_tie(edit self, objective: Objective, own: Plan, take so_far: Plan) -> Plan {
  var plan = so_far
  loop {
    decreases u64.max_value() - (@safest.worst + 0.0).ordered_bits()

    highest = @safest.worst
    best = @best_tied(objective, own, plan)
    plan = best.plan
    if not (@safest.worst > highest and best.worst < lowest_tied(@safest.worst)) { return plan }
  }
}

// Looks for the highest expected profit, with a worst that's tied and no lower than `own` has.
fn Search.best_tied(edit self, objective: Objective, own: Plan, so_far: Plan) -> Candidate {
  least = max(lowest_tied(@safest.worst), objective.judge(own).worst)
  tied = Objective { ..objective, tied_from: least }
  starts: List<Plan> = [so_far, @safest.plan, own]
  start = best_of(starts.map(plan => @improve(tied, plan)))
  best_of([@add_tiers(tied, start), tied.judge(own)])
}

fn Search.improve(edit self, objective: Objective, plan: Plan) -> Candidate {
  top = climb(objective, assess(objective, sketch_of(plan)))
  @remember(top)
  simplify(objective, top)
}

// Tries as many tiers as `start` has, and then allows one more at a time, until two in a row add
// nothing worthwhile.
fn Search.add_tiers(edit self, objective: Objective, take start: Candidate) -> Candidate {
  var best = start, misses = 0
  for fewer in max(best.plan.tiers.size - 1, 0)..objective.scenario.rules.max_tiers {
    found = @best_of_tries(objective, fewer + 1, best.plan)
    allows_more = fewer >= best.plan.tiers.size
    is_a_gain = if allows_more { is_worthwhile(found, best) } else { found.rank() > best.rank() }
    if is_a_gain { (best, misses) = (found, 0) } else if allows_more { misses += 1 }

    if misses == 2 { break }
  }

  best
}

// Under uncertain sales another tier nearly always gains something, but a plan that's harder to
// explain should earn at least 0.01% more.
fn is_worthwhile(longer: Candidate, shorter: Candidate) -> Bool { longer.gains_on(shorter, 1e-4) }

// Drops tiers that aren't worthwhile, such as one that nobody reaches.
fn simplify(objective: Objective, take start: Candidate) -> Candidate {
  var current = start
  loop {
    decreases current.plan.tiers.size

    var as_good = without_one_tier(objective, current.plan)
    as_good.retain(shorter => not is_worthwhile(current, shorter))
    current = as_good.max_by(shorter => shorter.rank()) else return current
  }
}

// Half of the tries build on the best plan so far, and half start afresh. If the best of them gets
// too little from some types, half as many again are shared out among those types' goals.
// With several cases there may be more aims than that, and then each gets a try.
fn Search.best_of_tries(
  edit self,
  objective: Objective,
  tier_count: Int,
  so_far: Plan,
) -> Candidate {
  require tier_count >= 1

  (seed, tries) = (@rng.next(), @tries)
  var found = parallel.filled_by(tries, index => {
    var stream = random.stream(seed, index)
    known = if index % 2 == 0 { sketch_of(so_far) } else { List<Sketch>() }
    climb(objective, evolve(objective, tier_count, known, Aim {}, edit stream))
  })

  targets = aims(objective, best_of(found).plan, tries.ceil_div(2))
  if not targets.is_empty() {
    found.append(parallel.filled_by(max(tries.ceil_div(2), targets.size), index => {
      var stream = random.stream(seed, tries + index)
      aim = targets[index % targets.size]
      climb(objective, evolve(objective, tier_count, sketch_of(so_far), aim, edit stream))
    }))
  }

  for candidate in found { @remember(candidate) }

  simplify(objective, best_of(found))
}

fn best_of(found: [Candidate]) -> Candidate {
  require not found.is_empty()

  found.max_by(candidate => candidate.rank()) else panic("there's at least one try")
}
