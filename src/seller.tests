import random
import ./plan { Hundredths, Plan, Tier }
import ./samples { PlanSample, SellerSample, flat_rate, plan_from, seller_from, textbook_seller }

fn best_effort(seller: Seller, plan: Plan) -> F64 { seller.best_choice(Curve.of(plan)).effort }

test "effort rises until its cost grows as fast as its pay" {
  best = textbook_seller().best_choice(Curve.of(flat_rate(6.17)))
  expect best.effort.is_near(0.617, 1e-5)
  expect best.worth().is_near(30_000.0 + 2000.0 * 6.17 + 400.0 * 6.17 * 6.17, 1e-4)
  expect best_effort(textbook_seller(), flat_rate(0)) == 0.0
  expect best_effort(textbook_seller(), flat_rate(15)) == 1.0
}

test "disliking risk lowers effort" {
  // The premium is (0.08 * 0.1 * median)² / (2 * 1,000), which puts the peak at 53,760 / 120,960.
  cautious = Seller { ..textbook_seller(), uncertainty: 10, risk_tolerance: 1000 }
  expect best_effort(cautious, flat_rate(8)).is_near(53_760.0 / 120_960.0, 1e-5)
}

fn with_accelerator(threshold: Amount) -> Plan {
  Plan { base_pay: 0, tiers: [Tier { threshold: 0, rate: 1 }, Tier { threshold, rate: 30 }] }
}

test "a distant accelerator wins only if it repays the effort of reaching it" {
  // Full effort beats the nearby peak at 10% when the threshold is below 888,276.
  expect best_effort(textbook_seller(), with_accelerator(888_275)) == 1.0
  expect best_effort(textbook_seller(), with_accelerator(888_277)).is_near(0.1, 1e-5)
}

test "effort stops at a cap" {
  tiers: List<Tier> = [Tier { threshold: 0, rate: 20 }, Tier { threshold: 555_555, rate: 0 }]
  expect best_effort(textbook_seller(), Plan { base_pay: 0, tiers }).is_near(0.44444375, 1e-5)
}

// Pays all of the sales between two thresholds, and nothing else.
fn bonus(from: Amount, to: Amount) -> Plan {
  Plan {
    base_pay: 0,
    tiers: [Tier { threshold: from, rate: 100 }, Tier { threshold: to, rate: 0 }],
  }
}

test "a bonus that only just repays its effort is found between the steps" {
  // Selling 680,010 takes 60.00125% effort, which costs 14,400.60.
  seller = Seller { ..textbook_seller(), uncertainty: each(0, 0.01) }
  expect best_effort(seller, bonus(665_590, 680_010)).is_near(0.6, 1e-3)
  expect best_effort(seller, bonus(665_610, 680_010)) == 0.0
}

test "a bonus is found even if it starts and ends within one step" {
  // Selling 680,511 takes an effort that costs 721.534.
  seller = Seller { ..textbook_seller(), full_effort_cost: 2000 }
  expect seller.best_choice(Curve.of(bonus(679_789, 680_511))).worth().is_near(0.466, 0.001)
}

test "a peak is found between no effort and a slight one that's worth the same" {
  // The peak is at 2^-19, and is worth that squared times the cost.
  seller = Seller {
    ..textbook_seller(),
    sales_at_no_effort: 0,
    sales_at_full_effort: 2.pow(21),
    full_effort_cost: 2.pow(39),
  }

  expect seller.best_choice(Curve.of(flat_rate(100))).worth().is_near(30_002.0, 0.001)
}

test "a tie goes to less effort" {
  expect best_effort(Seller { ..textbook_seller(), cost_steepness: 1.0 }, flat_rate(5)) == 0.0
  expect best_effort(Seller { ..textbook_seller(), full_effort_cost: 0 }, flat_rate(0)) == 0.0
}

test "no step of effort beats the preferred one" (plan: PlanSample, sample: SellerSample) {
  seller = seller_from(sample)
  curve = Curve.of(plan_from(plan))
  best = seller.best_choice(curve)
  expect best == seller.choice(curve, best.effort)
  for step in 0..=512 {
    expect seller.choice(curve, F64(step) / 512.0).worth() <= best.worth() + 0.002
  }
}

// Any order of magnitude is as likely as another.
fn any_amount(edit rng: random.Rng) -> Amount { rng.between(0, 10.pow(rng.between(0, 12))) }

fn any_percent(edit rng: random.Rng) -> Percent {
  Hundredths.units(rng.between(0, 10.pow(rng.below(5))))
}

fn any_plan(edit rng: random.Rng) -> Plan {
  var thresholds = List<Amount>(), tiers = List<Tier>()
  for _ in 0..rng.below(5) { thresholds.push_unique(any_amount(edit rng)) }
  for threshold in thresholds.sorted() {
    tiers.push(Tier { threshold, rate: any_percent(edit rng) })
  }

  Plan { base_pay: 0, tiers }
}

fn any_seller(edit rng: random.Rng) -> Seller {
  (one, other) = (any_amount(edit rng), any_amount(edit rng))
  Seller {
    ..textbook_seller(),
    sales_at_no_effort: min(one, other),
    sales_at_full_effort: max(one, other),
    uncertainty: any_percent(edit rng),
    full_effort_cost: any_amount(edit rng),
    risk_tolerance: max(any_amount(edit rng), 1),
  }
}

test "amounts of wildly different sizes still give the best effort" {
  var rng = random.new(1)
  for _ in 0..2000 {
    curve = Curve.of(any_plan(edit rng))
    seller = any_seller(edit rng)
    best = seller.best_choice(curve)
    expect best.pay_worth <= curve.mean_pay(seller.sales(best.effort)) + 0.005
    for step in 0..=32 {
      choice = seller.choice(curve, F64(step) / 32.0)
      expect choice.pay_worth >= -0.005 and choice.worth() <= best.worth() + 0.005
    }
  }
}

// The most that any effort is worth when sales are certain. It's worked out by calculus, and shares
// no code with `best_choice`. Inside a tier, worth peaks where cost grows as fast as pay.
fn best_certain_worth(seller: Seller, plan: Plan) -> F64 {
  idle = F64(seller.sales_at_no_effort)
  added = F64(seller.sales_at_full_effort) - idle
  cost = F64(seller.full_effort_cost)
  power = seller.cost_steepness

  var efforts: List<F64> = [0.0, 1.0]
  for tier in plan.tiers {
    efforts.push((F64(tier.threshold) - idle) / added)
    efforts.push((F64(tier.rate) / 100.0 * added / (cost * power)).pow(1.0 / (power - 1.0)))
  }

  var best = F64.min_value()
  for effort in efforts.filter(effort => 0.0 <= effort <= 1.0) {
    sold = idle + effort * added
    var pay = F64(plan.base_pay)
    for i, tier in plan.tiers {
      top = plan.tiers.get(i + 1).map(next => min(sold, F64(next.threshold))) else sold
      pay += F64(tier.rate) / 100.0 * max(top - F64(tier.threshold), 0.0)
    }

    best = max(best, pay - cost * effort.pow(power))
  }

  best
}

// Has bonuses of any width that roughly repay the effort of reaching them, so that several narrow
// peaks of worth compete.
fn plan_of_rival_bonuses(seller: Seller, edit rng: random.Rng) -> Plan {
  added = F64(seller.sales_at_full_effort - seller.sales_at_no_effort)
  var tiers = List<Tier>(), effort = rng.float() * 0.9, paid = 0
  for _ in 0..rng.between(1, 6) {
    effort += rng.float() * (1.0 - effort) * 0.1.powi(rng.below(4))
    to = seller.sales_at_no_effort + (effort * added).to_int_clamped()
    cost = F64(seller.full_effort_cost) * effort.pow(seller.cost_steepness)
    from = to - (cost * (1.0 + rng.normal() * 0.1.powi(rng.between(2, 5)))).to_int_clamped() + paid
    if from < to and from > (tiers.last()?.threshold else 0) {
      tiers.extend(bonus(from, to).tiers)
      paid += to - from
    }
  }

  Plan { base_pay: 0, tiers }
}

fn scaled_seller(edit rng: random.Rng) -> Seller {
  scale = 10.pow(rng.below(7))
  Seller {
    ..textbook_seller(),
    sales_at_no_effort: rng.between(0, 200_000) * scale,
    sales_at_full_effort: rng.between(300_000, 1_000_000) * scale,
    full_effort_cost: rng.between(1, 10.pow(rng.between(2, 5))) * scale,
    cost_steepness: F64(rng.between(10, 40)) / 10.0,
  }
}

test "when sales are certain, the best worth is the one that calculus gives" (seed: Int) {
  var rng = random.new(seed)
  for _ in 0..10 {
    wild = Seller { ..any_seller(edit rng), uncertainty: 0 }
    wild_plan = any_plan(edit rng)
    tempted = scaled_seller(edit rng)
    tempting = plan_of_rival_bonuses(tempted, edit rng)
    for (seller, plan) in [(wild, wild_plan), (tempted, tempting)] {
      found = seller.best_choice(Curve.of(plan))
      expect found.worth().is_near(best_certain_worth(seller, plan), 0.002)
    }
  }
}

// A little luck rounds the corner at a cap, and dislike of risk moves it off the threshold.
test "when sales are nearly certain, no effort near a bonus beats the preferred one" (seed: Int) {
  var rng = random.new(seed)
  seller = Seller {
    ..scaled_seller(edit rng),
    uncertainty: Hundredths.units(rng.between(1, 10.pow(rng.below(3)))),
    risk_tolerance: if rng.chance(0.8) { max(any_amount(edit rng), 1) } else { none },
  }

  plan = plan_of_rival_bonuses(seller, edit rng)
  curve = Curve.of(plan)
  best = seller.best_choice(curve)
  added = F64(seller.sales_at_full_effort - seller.sales_at_no_effort)
  for tier in plan.tiers {
    for _ in 0..100 {
      offset = rng.normal() * 0.1.powi(rng.between(1, 5))
      effort = (F64(tier.threshold - seller.sales_at_no_effort) / added + offset).clamp(0.0, 1.0)
      expect seller.choice(curve, effort).worth() <= best.worth() + 0.002
    }
  }
}
