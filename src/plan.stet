// A pay plan, and exactly what it pays.
import json { Json }

// A whole amount of money. Up to this size, a float still holds an amount to well under a cent.
pub const max_amount = 1_000_000_000_000
pub type Amount = Int where 0 <= it <= max_amount
pub type PositiveAmount = Int where 1 <= it <= max_amount

// One person's sales. Good luck can take them past any amount that a scenario names.
pub const max_sold = 100 * max_amount
pub type Sold = Int where 0 <= it <= max_sold

pub type Hundredths = Decimal(2)
pub type Percent = Hundredths where 0 <= it <= 100

// Four places hold any Percent of a whole amount, so pay is never rounded.
pub type Pay = Decimal(4)

// The rate applies to the sales between this tier's threshold and the next one's.
pub data Tier { threshold: Amount, rate: Percent }

pub type Tiers = List<Tier>
  where every i in 1..it.size { it[i - 1].threshold < it[i].threshold },
    "thresholds must be strictly increasing"

// Sales below the first threshold earn no commission.
pub data Plan { base_pay: Amount, tiers: Tiers = [] }

pub Tier is Json { rate as "rate_percent" }
pub Plan is Json

pub fn Percent.fraction(self) -> F64 { F64(@units) / 10_000.0 }

pub fn Pay.float(self) -> F64 { F64(@units) / 10_000.0 }

pub fn Plan.pay(self, sold: Sold) -> Pay {
  claim never panics
  claim result.units == @base_pay * 10_000 + commission(@tiers, @tiers.size, sold)

  var pay = Pay(@base_pay)
  for i, tier in @tiers {
    invariant pay.units == @base_pay * 10_000 + commission(@tiers, i, sold)

    proof commission_is_bounded(@tiers, i + 1, sold)

    top = if i + 1 < @tiers.size { min(sold, @tiers[i + 1].threshold) } else { sold }
    if top > tier.threshold { pay += Pay.units((top - tier.threshold) * tier.rate.units) }
  }

  pay
}

// What the first `count` tiers pay, in ten-thousandths. Each pays its rate on the sales above its
// threshold, less those above the next one.
spec fn commission(tiers: [Tier], count: Int, sold: Int) -> Int {
  if count <= 0 or count > tiers.size { return 0 }
  in_tier = sales_above(tiers, count - 1, sold) - sales_above(tiers, count, sold)
  commission(tiers, count - 1, sold) + tiers[count - 1].rate.units * in_tier
}

spec fn sales_above(tiers: [Tier], index: Int, sold: Int) -> Int {
  if 0 <= index < tiers.size { max(sold - tiers[index].threshold, 0) } else { 0 }
}

pub proof fn selling_more_never_lowers_pay(plan: Plan, less: Sold, more: Sold) {
  require less <= more

  claim plan.pay(less) <= plan.pay(more)
}

// Nobody has to pay back salary, and nobody gains by buying from themselves.
pub proof fn commission_is_between_nothing_and_the_sale(plan: Plan, sold: Sold) {
  claim Pay(plan.base_pay) <= plan.pay(sold) <= Pay(plan.base_pay + sold)

  commission_is_bounded(plan.tiers, plan.tiers.size, sold)
}

// From a threshold up to the next one, pay rises at just that tier's rate.
pub proof fn pay_is_straight_inside_a_tier(plan: Plan, index: Int, sold: Sold) {
  require 0 <= index < plan.tiers.size, plan.tiers[index].threshold <= sold
  require if index + 1 < plan.tiers.size { sold <= plan.tiers[index + 1].threshold }

  spec tier = plan.tiers[index]
  claim plan.pay(sold).units
    == plan.pay(tier.threshold).units + tier.rate.units * (sold - tier.threshold)

  commission_is_straight(plan.tiers, plan.tiers.size, index, sold)
}

proof fn commission_is_straight(tiers: Tiers, count: Int, index: Int, sold: Sold) {
  require 0 <= count <= tiers.size, 0 <= index < tiers.size, tiers[index].threshold <= sold
  require if index + 1 < tiers.size { sold <= tiers[index + 1].threshold }

  claim commission(tiers, count, sold)
    == commission(tiers, count, tiers[index].threshold)
      + if index < count { tiers[index].rate.units * (sold - tiers[index].threshold) } else { 0 }

  if count > 0 { commission_is_straight(tiers, count - 1, index, sold) }
}

pub proof fn only_base_pay_below_the_tiers(plan: Plan, sold: Sold) {
  require if plan.tiers.size > 0 { sold <= plan.tiers[0].threshold }

  claim plan.pay(sold) == Pay(plan.base_pay)
}

proof fn commission_is_bounded(tiers: Tiers, count: Int, sold: Sold) {
  require 0 <= count <= tiers.size

  claim 0 <= commission(tiers, count, sold) <= (sold - sales_above(tiers, count, sold)) * 10_000

  if count > 0 { commission_is_bounded(tiers, count - 1, sold) }
}
