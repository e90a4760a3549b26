// Improves a plan by changing one thing at a time.
import ./objective { Candidate, Objective }
import ./plan { Plan }
import ./rules { Sketch, sketch_of }

pub fn assess(objective: Objective, sketches: [Sketch]) -> Candidate {
  claim result.plan.tiers.size <= sketches.size

  objective.judge(objective.fit(sketches))
}

// A threshold that nobody is likely to pass: four deviations of luck above full effort.
fn sales_ceiling(objective: Objective) -> F64 {
  var ceiling = 0.0
  for sales in objective.reaches { ceiling = max(ceiling, sales.median + 4.0 * sales.deviation) }

  ceiling
}

// Moves to the best neighbor until none gains more than a cent and a millionth of the profit.
pub fn climb(objective: Objective, take start: Candidate) -> Candidate {
  var current = start
  loop {
    // There are only so many floats. Adding 0.0 gives -0.0 the same bits as 0.0.
    decreases (
      u64.max_value() - (objective.rank(current).leading + 0.0).ordered_bits(),
      u64.max_value() - current.outlook.expected.ordered_bits(),
    )

    var nearby = neighbors(objective, current.plan).map(sketches => assess(objective, sketches))
    nearby.retain(candidate => {
      objective.ranking.outranks_by_share(candidate.outlook, current.outlook, 1e-6)
    })

    current = nearby.max_by(candidate => objective.rank(candidate)) else return current
  }
}

pub fn without_one_tier(objective: Objective, plan: Plan) -> List<Candidate> {
  claim every shorter in result { shorter.plan.tiers.size < plan.tiers.size }

  tiers = sketch_of(plan)
  List.filled_by(tiers.size, i => assess(objective, replaced(tiers, i, [])))
}

// The plans that lack one tier, or have one threshold or rate moved by 1, 2, 4 or more steps.
fn neighbors(objective: Objective, plan: Plan) -> List<List<Sketch>> {
  rules = objective.scenario.rules
  threshold_moves = moves(F64(rules.threshold_step), sales_ceiling(objective))
  rate_moves = moves(F64(rules.rate_step), F64(rules.max_rate))
  tiers = sketch_of(plan)

  var found = List<List<Sketch>>()
  for i, tier in tiers {
    found.push(replaced(tiers, i, []))
    for move in threshold_moves {
      found.push(replaced(tiers, i, [Sketch { ..tier, threshold: tier.threshold + move }]))
    }

    for move in rate_moves {
      found.push(replaced(tiers, i, [Sketch { ..tier, rate: tier.rate + move }]))
    }
  }

  found
}

fn moves(step: F64, limit: F64) -> List<F64> {
  var found = List<F64>(), distance = step
  for _ in 0..64 {  // No amount or rate is anywhere near 2^64 steps.
    if distance > limit { break }
    found.extend([-distance, distance])
    distance *= 2.0
  }

  found
}

fn replaced(tiers: [Sketch], index: Int, replacement: [Sketch]) -> List<Sketch> {
  require 0 <= index < tiers.size

  var result = copy tiers[..index]
  result.extend(replacement)
  result.extend(tiers[index + 1..])
  result
}
