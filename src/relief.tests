import ./plan { Hundredths, Pay, Sold, max_amount }
import ./samples { PlanSample, plan_from }

test lowered {
  215_000, 15, 5000             => 185_000
  250_000, 10, 10_000           => 230_000
  250_000, 10.01, 10_000        => 220_000
  200_004, 12.5, 1              => 175_004
  10, 55.01, 10                 => 0  // Rounding 4.499 twice would give 10.
  5000, 0.01, 5000              => 5000
  0, 50, 1                      => 0
  max_amount, 100, 1            => 0
  max_amount, 0.01, 1           => 999_900_000_000
  max_amount, 50, max_amount    => max_amount
  max_amount, 50.01, max_amount => 0
}

const thousands = Rules { max_tiers: 5, threshold_step: 1000 }

fn tiers_after(relief: Percent, tiers: [(Amount, Percent)]) -> List<(Amount, Percent)> {
  plan = Plan { base_pay: 7, tiers: tiers.map(((threshold, rate)) => Tier { threshold, rate }) }
  relieved(plan, relief, thousands).tiers.map(tier => (tier.threshold, tier.rate))
}

test "every tier that still has room is kept, even if it repeats a rate" {
  expect tiers_after(50, [(0, 0), (2000, 5), (4000, 5)]) == [(0, 0), (1000, 5), (2000, 5)]
  expect tiers_after(50, []) == []
}

test "of the tiers that land on one threshold, the highest is kept" {
  expect tiers_after(50, [(1000, 5), (2000, 9), (3000, 2)]) == [(1000, 9), (2000, 2)]
  expect tiers_after(50, [(0, 5), (3000, 9), (4000, 2)]) == [(0, 5), (2000, 2)]
  expect tiers_after(100, [(1000, 5), (2000, 9), (3000, 0)]) == [(0, 0)]
}

// Lowers each threshold by itself, and keeps every tier, even one that no sales can fall in.
fn model_pay(plan: Plan, relief: Percent, sold: Sold) -> Pay {
  thresholds = plan.tiers.map(tier => {
    exact = tier.threshold * (10_000 - relief.units)
    (exact / 10_000_000 + if exact % 10_000_000 >= 5_000_000 { 1 } else { 0 }) * 1000
  })

  var pay = Pay(plan.base_pay)
  for i, tier in plan.tiers {
    top = min(sold, thresholds.get(i + 1) else sold)
    pay += Pay.units(max(top - thresholds[i], 0) * tier.rate.units)
  }

  pay
}

test "a relieved plan follows the rules, and pays as if no tier were left out" (
  sample: PlanSample,
  drawn: Percent,
) {
  plan = plan_from(sample)
  for relief in [drawn, Hundredths(0), 99.5, 100] {
    after = relieved(plan, relief, thousands)
    expect thousands.breach(after) is none
    for sold in [0, 1, 1500, 30_000, 250_000, 2_000_001] {
      expect after.pay(sold) == model_pay(plan, relief, sold)
    }
  }
}
