// Runs a search's tries for each number of tiers, and keeps the tiers that are worth having.
import parallel
import random { Rng }
import ./climb { assess, climb, without_one_tier }
import ./evolve { evolve }
import ./goal { Aim, aims }
import ./objective { Candidate, Objective }
import ./plan { Plan }
import ./rules { Sketch, sketch_of }

pub type Tries = Int where 1 <= it <= 1_000_000

// What the tries of one search share.
pub type Search {
  tries: Tries,
  rng: Rng,
  pub readonly safest: Candidate,  // The plan with the highest worst profit so far.
}

pub fn Search.new(tries: Tries, seed: Int, take start: Candidate) -> Search {
  Search { tries, rng: random.new(seed), safest: start }
}

pub fn Search.highest_worst(self) -> F64 { @safest.outlook.worst }

fn Search.remember(edit self, found: Candidate) {
  if found.outlook.worst > @highest_worst() { @safest = found }
}

pub fn Search.improve(edit self, objective: Objective, plan: Plan) -> Candidate {
  top = climb(objective, assess(objective, sketch_of(plan)))
  @remember(top)
  simplify(objective, top)
}

// Looks for a better plan with no more tiers than `start` has. That's no harder to explain, so any
// gain will do.
pub fn Search.redo_tiers(edit self, objective: Objective, take start: Candidate) -> Candidate {
  if start.plan.tiers.is_empty() { return start }
  found = @best_of_tries(objective, start.plan.tiers.size, start.plan)
  objective.best_of([start, found])
}

// Goes on from `tiers_tried`, and allows one more tier at a time, until two in a row aren't worth
// it.
pub fn Search.add_tiers(
  edit self,
  objective: Objective,
  take start: Candidate,
  tiers_tried: Size,
) -> Candidate {
  var best = start, failures_in_a_row = 0
  for tier_count in tiers_tried + 1..=objective.scenario.rules.max_tiers {
    found = @best_of_tries(objective, tier_count, best.plan)
    if earns_its_extra_tiers(objective, found, best) {
      (best, failures_in_a_row) = (found, 0)
    } else {
      failures_in_a_row += 1
    }

    if failures_in_a_row == 2 { break }
  }

  best
}

// Under uncertain sales another tier nearly always gains something, but a plan that's harder to
// explain should earn at least 0.01% more.
fn earns_its_extra_tiers(objective: Objective, longer: Candidate, shorter: Candidate) -> Bool {
  objective.ranking.outranks_by_share(longer.outlook, shorter.outlook, 1e-4)
}

// Drops tiers that don't earn their place, such as one that nobody reaches.
fn simplify(objective: Objective, take start: Candidate) -> Candidate {
  var current = start
  loop {
    decreases current.plan.tiers.size

    var as_good = without_one_tier(objective, current.plan)
    as_good.retain(shorter => not earns_its_extra_tiers(objective, current, shorter))
    current = as_good.max_by(shorter => objective.rank(shorter)) else return current
  }
}

// Half of the tries build on the best plan so far, and half start afresh. If the best of them gets
// too little from some types, half as many again are shared out among those types' goals.
// With several cases there may be more aims than that, and then each gets a try.
fn Search.best_of_tries(
  edit self,
  objective: Objective,
  tier_count: Int,
  so_far: Plan,
) -> Candidate {
  require tier_count >= 1

  (seed, tries) = (@rng.next(), @tries)
  var found = parallel.filled_by(tries, index => {
    var stream = random.stream(seed, index)
    known = if index % 2 == 0 { sketch_of(so_far) } else { List<Sketch>() }
    climb(objective, evolve(objective, tier_count, known, Aim {}, edit stream))
  })

  targets = aims(objective, objective.best_of(found).plan, tries.ceil_div(2))
  if not targets.is_empty() {
    found.append(parallel.filled_by(max(tries.ceil_div(2), targets.size), index => {
      var stream = random.stream(seed, tries + index)
      aim = targets[index % targets.size]
      climb(objective, evolve(objective, tier_count, sketch_of(so_far), aim, edit stream))
    }))
  }

  for candidate in found { @remember(candidate) }

  simplify(objective, objective.best_of(found))
}
