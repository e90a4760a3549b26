import random
import ./plan { Tier }
import ./samples { flat_rate }

fn group(people: Int, median: F64, deviation: F64) -> Group {
  Group { people, sales: Sales { median, deviation } }
}

test "one type's percentiles are 1.28155 deviations from its median" {
  expect pay_spread(flat_rate(10), [group(3, 500_000.0, 100_000.0)])
    == Spread { p10: 67_184.5, median: 80_000, p90: 92_815.5 }
}

test "bad luck pays no less than the base" {
  expect pay_spread(flat_rate(10), [group(1, 1000.0, 1000.0)])?.p10 == 30_000
}

test "types count by their headcount" {
  groups = [group(2, 3000.0, 0.0), group(1, 1000.0, 0.0), group(7, 2000.0, 0.0)]
  expect pay_spread(flat_rate(10), groups) == Spread { p10: 30_100, median: 30_200, p90: 30_300 }
}

test "nobody has no spread" { expect pay_spread(flat_rate(10), []) is none }

test "a mixed team's percentiles match a simulation" {
  plan = Plan {
    base_pay: 100,
    tiers: [Tier { threshold: 5000, rate: 5 }, Tier { threshold: 20_000, rate: 15 }],
  }

  var rng = random.new(1), pays = List<F64>()
  for draw in 0..200_000 {
    (median, deviation) = if draw % 4 == 0 { (30_000.0, 6000.0) } else { (10_000.0, 3000.0) }
    pays.push(F64(plan.pay((median + deviation * rng.normal()).to_int_clamped(0, max_sold))))
  }

  pays.sort_by(pay => pay)

  spread = pay_spread(plan, [group(1, 30_000.0, 6000.0), group(3, 10_000.0, 3000.0)])
    else panic("there are groups")
  expect F64(spread.p10).is_near(pays[20_000], 3.0)
  expect F64(spread.median).is_near(pays[100_000], 3.0)
  expect F64(spread.p90).is_near(pays[180_000], 20.0)
}

// Under this plan, pay is the same as sales.
const all_of_sales = Plan { base_pay: 0, tiers: [Tier { threshold: 0, rate: 100 }] }

// The groups' percentile, once enough people are added far below and far above them that just
// `tenths` of the team are on the low side. So far, `low` of them are there, and `high` aren't.
fn percentile_between(take groups: List<Group>, low: Int, high: Int, tenths: Int) -> Pay {
  tenth = low + high
  groups.push(group(tenth * tenths - low, 0.0, 0.0))
  groups.push(group(tenth * (10 - tenths) - high, F64(max_sold), 0.0))

  spread = pay_spread(all_of_sales, groups) else panic("there are groups")
  match tenths {
    1 => spread.p10
    5 => spread.median
    else => spread.p90
  }
}

// Any order of magnitude is as likely as another.
fn up_to_ten_to(power: Int, edit rng: random.Rng) -> Int {
  rng.between(1, 10.pow(rng.between(0, power)))
}

test "a percentile is where as many are lucky as unlucky enough to cross it, however few" {
  tenths = each(1, 5, 9)
  var rng = random.new(each(0..200))
  sold = 1000 * up_to_ten_to(9, edit rng)

  // Each type below `sold` has a twin that's as many of its own deviations above.
  var groups = List<Group>(), side = 0
  for _ in 0..rng.between(1, 3) {
    people = up_to_ten_to(17, edit rng)
    deviations = F64(up_to_ten_to(5, edit rng)) / 10.0
    for direction in [-1.0, 1.0] {
      gap = F64(sold) * (0.01 + 0.98 * rng.float())
      groups.push(group(people, F64(sold) + direction * gap, gap / deviations))
    }

    side += people
  }

  expect percentile_between(groups, side, side, tenths) == Pay(sold)
}

test "a percentile in the gap beside a certain type is its pay, or the lower's if both are" {
  tenths = each(1, 5, 9)
  var rng = random.new(each(0..50))
  (low, high) = (up_to_ten_to(17, edit rng), up_to_ten_to(17, edit rng))
  less = up_to_ten_to(11, edit rng)
  more = less + up_to_ten_to(11, edit rng)
  luck = F64(more - less) / F64(10 * up_to_ten_to(4, edit rng))

  (low_luck, high_luck, sold) = each((luck, 0.0, more), (0.0, luck, less), (0.0, 0.0, less))
  groups = [group(low, F64(less), low_luck), group(high, F64(more), high_luck)]
  expect percentile_between(groups, low, high, tenths) == Pay(sold)
}
