import ./plan { Hundredths, Tier, Tiers, max_amount }
import ./samples { PlanSample, plan_from }

fn flat_curve() -> Curve {
  Curve.of(Plan { base_pay: 1000, tiers: [Tier { threshold: 0, rate: 10 }] })
}

test "a flat rate costs the textbook risk premium, half the variance over the tolerance" {
  sales = Sales { median: 1e6, deviation: 1e4 }
  expect flat_curve().mean_pay(sales).is_near(101_000.0, 1e-6)
  expect flat_curve().certainty_equivalent(sales, none).is_near(101_000.0, 1e-6)
  expect flat_curve().certainty_equivalent(sales, 5000.0).is_near(100_900.0, 1e-6)

  // Here exp(-pay / tolerance) is about 1e-3000.
  expect flat_curve().certainty_equivalent(sales, 12.5).is_near(61_000.0, 1e-6)
}

test "certain sales are worth just their pay" {
  expect flat_curve().certainty_equivalent(Sales { median: 500.0, deviation: 0.0 }, 1.0) == 1050.0
}

test "luck can't make sales negative" {
  expect Sales { median: 0.0, deviation: 1000.0 }.mean().is_near(398.9422804, 1e-6)
}

test "the series for a far tail agrees with the direct formula where they meet" {
  expect signed_tail(35.0).is_near(signed_tail(35.0 - 1e-12), 1e-13)
  expect signed_tail(-35.0) == -signed_tail(35.0)
}

// The mean of f(pay), by adding up thin slices of luck.
fn mean_by_slices(plan: Plan, median: Int, deviation: Int, f: fn(F64) -> F64) -> F64 {
  var total = 0.0, weights = 0.0
  for step in -6000..=6000 {
    weight = (-(F64(step) / 500.0).powi(2) / 2.0).exp()
    total += weight * f(F64(plan.pay(max(median + step * deviation / 500, 0))))
    weights += weight
  }

  total / weights
}

type Thousands = Int where 1 <= it <= 1000
type Deviation = Int where 1 <= it <= 200
type Tolerance = Int where 10 <= it <= 500

test "the closed forms match a sum over thin slices" (
  sample: PlanSample,
  median: Thousands,
  deviation: Deviation,
  thousands: Tolerance,
) {
  plan = plan_from(sample)
  sales = Sales { median: F64(median * 1000), deviation: F64(deviation * 1000) }
  tolerance = F64(thousands * 1000)

  mean = mean_by_slices(plan, median * 1000, deviation * 1000, pay => pay)
  expect Curve.of(plan).mean_pay(sales).is_near(mean, 0.1)

  disutility =
    mean_by_slices(plan, median * 1000, deviation * 1000, pay => (-pay / tolerance).exp())
  expect Curve.of(plan)
    .certainty_equivalent(sales, tolerance)
    .is_near(-tolerance * disutility.ln(), 0.1)
}

test "at any size, risky pay is worth between its base and its mean" (tiers: Tiers) {
  curve = Curve.of(Plan { base_pay: 0, tiers })
  for median in [1e-3, 1.0, 1e6, F64(max_amount)] {
    for uncertainty in [1e-4, 0.2, 1.0] {
      for tolerance in [1.0, 1e4, F64(max_amount)] {
        sales = Sales { median, deviation: median * uncertainty }
        expect -0.005
          <= curve.certainty_equivalent(sales, tolerance)
          <= curve.mean_pay(sales) + 0.005
      }
    }
  }
}

// Finding the best effort relies on this, as well as the rule that selling more never lowers pay.
test "at any size, better prospects never lower the mean or the worth of pay" (
  tiers: Tiers,
  amount: Amount,
) {
  curve = Curve.of(Plan { base_pay: 0, tiers })
  for median in tiers.map(tier => F64(tier.threshold)) + [F64(amount)] {
    for uncertainty in [1e-4, 0.2, 1.0] {
      for share in [0.0, 0.5, 0.9999, 1.0 - 1e-12] {
        worse = Sales { median: median * share, deviation: median * share * uncertainty }
        better = Sales { median, deviation: median * uncertainty }
        expect curve.mean_pay(worse) <= curve.mean_pay(better) + 0.005
        for tolerance in [1.0, 1e4, F64(max_amount)] {
          expect curve.certainty_equivalent(worse, tolerance)
            <= curve.certainty_equivalent(better, tolerance) + 0.005
        }
      }
    }
  }
}

test "at any size, sales with a trace of luck are worth the plan's exact pay" (
  plan: Plan,
  amount: Amount,
) {
  curve = Curve.of(plan)
  for sold in plan.tiers.map(tier => tier.threshold) + [amount] {
    sales = Sales { median: F64(sold), deviation: 0.001 }
    expect curve.mean_pay(sales).is_near(F64(plan.pay(sold)), 0.005)
    expect curve.certainty_equivalent(sales, 1000.0).is_near(F64(plan.pay(sold)), 0.005)
  }
}
