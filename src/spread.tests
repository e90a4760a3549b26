import random
import ./plan { Tier }
import ./samples { flat_rate }

fn group(people: F64, median: F64, deviation: F64) -> Group {
  Group { people, sales: Sales { median, deviation } }
}

test "one type's percentiles are 1.28155 deviations from its median" {
  expect pay_spread(flat_rate(10), [group(3.0, 500_000.0, 100_000.0)])
    == Spread { p10: 67_184.5, median: 80_000, p90: 92_815.5 }
}

test "bad luck pays no less than the base" {
  expect pay_spread(flat_rate(10), [group(1.0, 1000.0, 1000.0)])?.p10 == 30_000
}

test "types count by their headcount" {
  groups = [group(2.0, 3000.0, 0.0), group(1.0, 1000.0, 0.0), group(7.0, 2000.0, 0.0)]
  expect pay_spread(flat_rate(10), groups) == Spread { p10: 30_100, median: 30_200, p90: 30_300 }
}

test "nobody has no spread" { expect pay_spread(flat_rate(10), []) is none }

test "a mixed team's percentiles match a simulation" {
  plan = Plan {
    base_pay: 100,
    tiers: [Tier { threshold: 5000, rate: 5 }, Tier { threshold: 20_000, rate: 15 }],
  }

  var rng = random.new(1), pays = List<F64>()
  for draw in 0..200_000 {
    (median, deviation) = if draw % 4 == 0 { (30_000.0, 6000.0) } else { (10_000.0, 3000.0) }
    pays.push(F64(plan.pay((median + deviation * rng.normal()).to_int_clamped(0, max_sold))))
  }

  pays.sort_by(pay => pay)

  spread = pay_spread(plan, [group(1.0, 30_000.0, 6000.0), group(3.0, 10_000.0, 3000.0)])
    else panic("there are groups")
  expect F64(spread.p10).is_near(pays[20_000], 3.0)
  expect F64(spread.median).is_near(pays[100_000], 3.0)
  expect F64(spread.p90).is_near(pays[180_000], 20.0)
}
