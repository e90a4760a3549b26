import random
import ./plan { Hundredths, Plan, Tier }
import ./samples { PlanSample, SellerSample, flat_rate, plan_from, seller_from, textbook_seller }

fn best_effort(seller: Seller, plan: Plan) -> F64 { seller.best_choice(Curve.of(plan)).effort }

test "effort rises until its cost grows as fast as its pay" {
  best = textbook_seller().best_choice(Curve.of(flat_rate(6.17)))
  expect best.effort.is_near(0.617, 1e-5)
  expect best.worth().is_near(30_000.0 + 2000.0 * 6.17 + 400.0 * 6.17 * 6.17, 1e-4)
  expect best_effort(textbook_seller(), flat_rate(0)) == 0.0
  expect best_effort(textbook_seller(), flat_rate(15)) == 1.0
}

test "disliking risk lowers effort" {
  // The premium is (0.08 * 0.1 * median)² / (2 * 1,000), which puts the peak at 53,760 / 120,960.
  cautious = Seller { ..textbook_seller(), uncertainty: 10, risk_tolerance: 1000 }
  expect best_effort(cautious, flat_rate(8)).is_near(53_760.0 / 120_960.0, 1e-5)
}

fn with_accelerator(threshold: Amount) -> Plan {
  Plan { base_pay: 0, tiers: [Tier { threshold: 0, rate: 1 }, Tier { threshold, rate: 30 }] }
}

test "a distant accelerator wins only if it repays the effort of reaching it" {
  // Full effort beats the nearby peak at 10% when the threshold is below 888,276.
  expect best_effort(textbook_seller(), with_accelerator(888_275)) == 1.0
  expect best_effort(textbook_seller(), with_accelerator(888_277)).is_near(0.1, 1e-5)
}

test "effort stops at a cap" {
  tiers: List<Tier> = [Tier { threshold: 0, rate: 20 }, Tier { threshold: 555_555, rate: 0 }]
  expect best_effort(textbook_seller(), Plan { base_pay: 0, tiers }).is_near(0.44444375, 1e-5)
}

test "a tie goes to less effort" {
  expect best_effort(Seller { ..textbook_seller(), cost_steepness: 1.0 }, flat_rate(5)) == 0.0
  expect best_effort(Seller { ..textbook_seller(), full_effort_cost: 0 }, flat_rate(0)) == 0.0
}

test "no step of effort beats the preferred one" (plan: PlanSample, sample: SellerSample) {
  seller = seller_from(sample)
  curve = Curve.of(plan_from(plan))
  best = seller.best_choice(curve)
  expect best == seller.choice(curve, best.effort)
  for step in 0..=512 {
    expect seller.choice(curve, F64(step) / 512.0).worth() <= best.worth() + 0.002
  }
}

// Any order of magnitude is as likely as another.
fn any_amount(edit rng: random.Rng) -> Amount { rng.between(0, 10.pow(rng.between(0, 12))) }

test "amounts of wildly different sizes still give the best effort" {
  var rng = random.new(1)
  for _ in 0..2000 {
    var thresholds = List<Amount>(), tiers = List<Tier>()
    for _ in 0..rng.below(5) { thresholds.push_unique(any_amount(edit rng)) }
    for threshold in thresholds.sorted() {
      tiers.push(Tier { threshold, rate: Hundredths.units(rng.between(0, 10.pow(rng.below(5)))) })
    }

    (one, other) = (any_amount(edit rng), any_amount(edit rng))
    seller = Seller {
      ..textbook_seller(),
      sales_at_no_effort: min(one, other),
      sales_at_full_effort: max(one, other),
      uncertainty: Hundredths.units(rng.between(0, 10.pow(rng.below(5)))),
      full_effort_cost: any_amount(edit rng),
      risk_tolerance: max(any_amount(edit rng), 1),
    }

    curve = Curve.of(Plan { base_pay: 0, tiers })
    best = seller.best_choice(curve)
    expect best.pay_worth <= curve.mean_pay(seller.sales(best.effort)) + 0.005
    for step in 0..=32 {
      choice = seller.choice(curve, F64(step) / 32.0)
      expect choice.pay_worth >= -0.005 and choice.worth() <= best.worth() + 0.005
    }
  }
}
