const round_numbers = Rules { max_tiers: 2, max_rate: 10.3, threshold_step: 1000, rate_step: 0.5 }

fn fitted(pairs: [(F64, F64)]) -> List<(Int, Hundredths)> {
  sketches = pairs.map(((threshold, rate)) => Sketch { threshold, rate })
  round_numbers.fit(0, sketches).tiers.map(tier => (tier.threshold, tier.rate))
}

test "sketches are rounded, put in order and kept in range" {
  expect fitted([(5600.0, 7.3), (1400.0, 2.2)]) == [(1000, 2), (6000, 7.5)]
  expect fitted([(-70_000.0, 99.0), (1e30, -4.0)]) == [(0, 10), (max_amount, 0)]
}

test "a tier that changes nothing, or has no room, is left out" {
  expect fitted([(0.0, 0.1), (1000.0, 3.0), (2000.0, 3.1)]) == [(1000, 3)]
  expect fitted([(900.0, 3.0), (1100.0, 4.0)]) == [(1000, 3)]
  expect fitted([(0.0, 1.0), (1000.0, 2.0), (2000.0, 3.0)]) == [(0, 1), (1000, 2)]
}

test "a fitted plan breaks no rule, and fitting it again changes nothing" (
  rules: Rules,
  sketches: List<Sketch>,
) {
  plan = rules.fit(5, sketches)
  expect rules.breach(plan) is none
  expect rules.fit(5, sketch_of(plan)) == plan
}
