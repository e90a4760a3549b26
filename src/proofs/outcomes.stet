// Proves that for certain sales, the curve pays what the exact plan does, and never less for more.
part of outcomes

import ../plan {
  Percent, commission_is_between_nothing_and_the_sale, only_base_pay_below_the_tiers,
  pay_is_straight_inside_a_tier, selling_more_never_lowers_pay,
}

pub proof fn the_curve_never_pays_less_for_more(plan: Plan, less: F64, more: F64) {
  require 0.0 <= less <= more <= 1e14

  claim Curve.of(plan).pay(less) <= Curve.of(plan).pay(more)

  commission_rises(plan, less, more)
  sum_rises(plan.base_pay, Curve.of(plan).commission(less), Curve.of(plan).commission(more))
}

pub proof fn the_curve_pays_what_the_plan_does(plan: Plan, sold: Amount) {
  claim (Curve.of(plan).pay(F64(sold)) - plan.pay(sold).float()).abs() <= 0.005

  commission_is_close(plan, sold)
  commission_is_between_nothing_and_the_sale(plan, sold)
  sum_is_close(plan.base_pay, Curve.of(plan).commission(F64(sold)), plan.pay(sold))
}

proof fn commission_rises(plan: Plan, less: F64, more: F64) {
  require 0.0 <= less <= more <= 1e14

  claim 0.0 <= Curve.of(plan).commission(less) <= Curve.of(plan).commission(more) <= 1e15

  curve = Curve.of(plan)
  low = curve.bends_below(less)
  high = curve.bends_below(more)
  if low > 0 {
    bends_rise(plan, low - 1, min(low, curve.bends.size - 1))
    line_rises(curve.bends[low - 1], less, more)
  }

  if high > 0 {
    bends_rise(plan, high - 1, min(high, curve.bends.size - 1))
    line_rises(curve.bends[high - 1], more, more)
  }

  // In different tiers, the bends between the two amounts keep their commissions apart.
  if low < high { bends_rise(plan, low, high - 1) }
}

spec fn Bend.is_in_range(self) -> Bool {
  0.0 <= @threshold <= 1e12 and 0.0 <= @commission <= 1e12 and 0.0 <= @rate_above <= 1.0
}

proof fn line_rises(bend: Bend, less: F64, more: F64) {
  require bend.is_in_range(), bend.threshold <= less <= more <= 1e14

  claim bend.commission <= bend.commission_at(less) <= bend.commission_at(more) <= 1e15
}

proof fn bends_rise(plan: Plan, low: Int, high: Int) {
  require 0 <= low <= high < plan.tiers.size

  claim Curve.of(plan).bends[low].is_in_range() and Curve.of(plan).bends[high].is_in_range()
  claim Curve.of(plan).bends[low].commission <= Curve.of(plan).bends[high].commission

  (lower, higher) = (plan.tiers[low], plan.tiers[high])

  // Exact pay rises from one threshold to the next, and converting it to floats keeps that order.
  selling_more_never_lowers_pay(plan, lower.threshold, higher.threshold)
  commission_is_between_nothing_and_the_sale(plan, lower.threshold)
  floats_rise(earned(plan, lower.threshold), earned(plan, higher.threshold))
  tier_is_in_range(lower)
  tier_is_in_range(higher)
}

type Units = Int where 0 <= it <= 10_000_000_000_000_000

proof fn floats_rise(less: Units, more: Units) {
  require less <= more

  claim 0.0 <= F64(less) / 10_000.0 <= F64(more) / 10_000.0 <= 1e12
}

proof fn sum_rises(base_pay: Amount, less: F64, more: F64) {
  require 0.0 <= less <= more <= 1e15

  claim F64(base_pay) + less <= F64(base_pay) + more
}

proof fn tier_is_in_range(tier: Tier) {
  claim 0.0 <= F64(tier.threshold) <= 1e12 and 0.0 <= F64(tier.rate.units) / 10_000.0 <= 1.0
}

spec fn is_close(commission: F64, units: Int) -> Bool {
  exact = F64(units) / 10_000.0
  0.0 <= commission <= 2e12 and exact - 0.003 <= commission <= exact + 0.003
}

proof fn commission_is_close(plan: Plan, sold: Amount) {
  claim is_close(Curve.of(plan).commission(F64(sold)), earned(plan, sold))

  curve = Curve.of(plan)
  reached = curve.bends_below(F64(sold))
  if reached < curve.bends.size { prove curve.bends[reached].follows(plan, reached) }

  if reached == 0 {
    only_base_pay_below_the_tiers(plan, sold)
    return
  }

  (bend, tier) = (curve.bends[reached - 1], plan.tiers[reached - 1])
  pay_is_straight_inside_a_tier(plan, reached - 1, sold)
  commission_is_between_nothing_and_the_sale(plan, tier.threshold)
  line_is_close(bend, tier, earned(plan, tier.threshold), sold, earned(plan, sold))
  if reached < curve.bends.size {
    next = plan.tiers[reached].threshold

    // Exact pay hasn't passed the next bend's, so stopping there can't take the float far from it.
    selling_more_never_lowers_pay(plan, sold, next)
    floats_rise(earned(plan, sold), earned(plan, next))
    lower_is_close(
      bend.commission_at(F64(sold)),
      curve.bends[reached].commission,
      earned(plan, sold),
    )
  }
}

proof fn line_is_close(bend: Bend, tier: Tier, at_threshold: Units, sold: Amount, at_sold: Units) {
  require tier.threshold <= sold,
    at_sold == at_threshold + tier.rate.units * (sold - tier.threshold)
  require bend.threshold == F64(tier.threshold), bend.commission == F64(at_threshold) / 10_000.0
  require bend.rate_above == F64(tier.rate.units) / 10_000.0

  claim is_close(bend.commission_at(F64(sold)), at_sold)

  prove F64(sold) - F64(tier.threshold) == F64(sold - tier.threshold)

  product_is_close(tier.rate, sold - tier.threshold)
  sum_of_two_is_close(
    bend.rate_above * F64(sold - tier.threshold),
    tier.rate.units * (sold - tier.threshold),
    at_threshold,
  )
}

proof fn product_is_close(rate: Percent, inside: Amount) {
  spec product = F64(rate.units) / 10_000.0 * F64(inside)
  claim 0.0 <= product <= 1.1e12
  claim (product - F64(rate.units * inside) / 10_000.0).abs() <= 0.001
}

proof fn sum_of_two_is_close(product: F64, units: Units, before: Units) {
  require 0.0 <= product <= 1.1e12, (product - F64(units) / 10_000.0).abs() <= 0.001
  require before + units <= 10_000_000_000_000_000

  claim is_close(F64(before) / 10_000.0 + product, before + units)
}

proof fn lower_is_close(commission: F64, limit: F64, units: Units) {
  require is_close(commission, units), F64(units) / 10_000.0 <= limit <= 1e12

  claim is_close(min(commission, limit), units)
}

proof fn sum_is_close(base_pay: Amount, commission: F64, pay: Pay) {
  require 0 <= pay.units - base_pay * 10_000 <= 10_000_000_000_000_000
  require is_close(commission, pay.units - base_pay * 10_000)

  claim (F64(base_pay) + commission - pay.float()).abs() <= 0.005
}
