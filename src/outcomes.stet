// Integrates a plan's pay over uncertain sales. Luck is normal and pay is linear inside each tier,
// so every integral has a closed form.
part proofs/outcomes

import math { tau }
import ./plan { Amount, Pay, Plan, Tier }

// What one person may sell: a normal distribution, in which anything below zero counts as zero.
// With a deviation of zero, sales are certain.
pub data Sales { median: F64, deviation: F64 }

pub fn Sales.mean(self) -> F64 { @mean_above(0.0) }

// The logarithm of the chance that luck takes sales from their median to the other side of
// `amount`, which mustn't be negative.
pub fn Sales.log_chance_of_crossing(self, amount: F64) -> F64 {
  if @deviation == 0.0 { return -F64.infinity() }
  z = (amount - @median).abs() / @deviation
  signed_tail(z).ln() - z * z / 2.0
}

// The mean of the part of sales that's above `threshold`, which mustn't be negative.
fn Sales.mean_above(self, threshold: F64) -> F64 {
  if @deviation == 0.0 { return max(@median - threshold, 0.0) }
  z = (threshold - @median) / @deviation
  @deviation * (density(z) - z * upper_tail(z))
}

// A plan's commission as a line that bends at each threshold, in the form that the integrals use.
pub type Curve { base_pay: F64, bends: List<Bend> }

data Bend { threshold: F64, commission: F64, rate_below: F64, rate_above: F64 }

pub fn Curve.of(plan: Plan) -> Curve {
  claim result.base_pay == F64(plan.base_pay) and result.bends.size == plan.tiers.size
  claim every i, bend in result.bends { bend.follows(plan, i) }

  var bends = List<Bend>(), rate_below = 0.0
  for i, tier in plan.tiers {
    invariant bends.size == i and every k, bend in bends { bend.follows(plan, k) }
    invariant identical(rate_below, if i == 0 { 0.0 } else { plan.tiers[i - 1].rate.fraction() })

    commission = (plan.pay(tier.threshold) - Pay(plan.base_pay)).float()
    rate_above = tier.rate.fraction()
    bends.push(Bend { threshold: F64(tier.threshold), commission, rate_below, rate_above })
    rate_below = rate_above
  }

  Curve { base_pay: F64(plan.base_pay), bends }
}

// Whether this bend is at one of the plan's thresholds, with the plan's pay and rates there.
spec fn Bend.follows(self, plan: Plan, index: Int) -> Bool {
  tier = plan.tiers.get(index) else return false
  units_below = if index == 0 { 0 } else { plan.tiers[index - 1].rate.units }
  @threshold == F64(tier.threshold)
    and @commission == F64(earned(plan, tier.threshold)) / 10_000.0
    and @rate_above == F64(tier.rate.units) / 10_000.0
    and @rate_below == F64(units_below) / 10_000.0
}

// The exact commission, in ten-thousandths.
spec fn earned(plan: Plan, sold: Amount) -> Int { plan.pay(sold).units - plan.base_pay * 10_000 }

// The pay for sales that are certain.
fn Curve.pay(self, sold: F64) -> F64 { @base_pay + @commission(sold) }

// Stopping at the next bend's commission keeps a rounding error from making pay dip there.
fn Curve.commission(self, sold: F64) -> F64 {
  reached = @bends_below(sold)
  if reached == 0 { return 0.0 }
  commission = @bends[reached - 1].commission_at(sold)
  if reached < @bends.size { min(commission, @bends[reached].commission) } else { commission }
}

fn Bend.commission_at(self, sold: F64) -> F64 { @commission + @rate_above * (sold - @threshold) }

fn Curve.bends_below(self, sold: F64) -> Int {
  @bends.find_where(bend => sold <= bend.threshold) else @bends.size
}

pub fn Curve.mean_pay(self, sales: Sales) -> F64 {
  claim if sales.deviation == 0.0 { identical(result, @pay(sales.median)) }

  if sales.deviation == 0.0 { return @pay(sales.median) }
  var pay = @base_pay
  for bend in @bends {
    pay += (bend.rate_above - bend.rate_below) * sales.mean_above(bend.threshold)
  }

  pay
}

// The sure pay that someone would like just as much as this uncertain pay, if their utility is
// -exp(-pay / risk_tolerance). Someone with no risk tolerance given doesn't mind risk.
pub fn Curve.certainty_equivalent(self, sales: Sales, risk_tolerance: F64?) -> F64 {
  claim if sales.deviation == 0.0 { identical(result, @pay(sales.median)) }

  tolerance = risk_tolerance else return @mean_pay(sales)
  if sales.deviation == 0.0 { return @mean_pay(sales) }
  @base_pay - tolerance * @log_mean_disutility(sales, tolerance)
}

// Whether the worth of pay may bend between two levels of sales, with too little luck to smooth it
// over. A threshold is felt from six deviations away, or from further above by someone who dislikes
// risk, and so dwells on the worst luck.
pub fn Curve.bends_sharply(self, low: Sales, high: Sales, risk_tolerance: F64?) -> Bool {
  if high.median - low.median <= low.deviation { return false }
  tilt = risk_tolerance.map(tolerance => high.deviation / tolerance) else 0.0
  from = low.median - (6.0 + tilt) * high.deviation
  to = high.median + 6.0 * high.deviation
  @bends.any(bend => from < bend.threshold < to)
}

// The logarithm of the mean of exp(-commission / tolerance).
//
// Inside a tier, that times the normal density is another bell curve, moved down by `rate * tilt`
// deviations. Its area is the whole bell's if the peak is inside the tier, corrected by the tail
// beyond each of the tier's ends. The two tails at a bend start from the same height, so they're
// added together.
fn Curve.log_mean_disutility(self, sales: Sales, tolerance: F64) -> F64 {
  tilt = sales.deviation / tolerance
  var total = LogSum {}

  // Below the first threshold nothing is paid, so that bell is the normal density itself.
  if @bends.is_empty() or @bends[0].threshold >= sales.median { total.add(0.0, 1.0) }

  for i, bend in @bends {
    z = (bend.threshold - sales.median) / sales.deviation
    shift = bend.rate_above * tilt
    tails = signed_tail(z + shift) - signed_tail(z + bend.rate_below * tilt)
    total.add(-bend.commission / tolerance - z * z / 2.0, tails)

    ends_above_peak = i + 1 == @bends.size
      or (@bends[i + 1].threshold - sales.median) / sales.deviation + shift >= 0.0
    if z + shift < 0.0 and ends_above_peak {
      total.add(-bend.commission / tolerance + shift * (z + shift / 2.0), 1.0)
    }
  }

  total.ln()
}

// A sum of terms that may be far too small for a float. Its value is exp(exponent) * factor.
pub data LogSum { exponent: F64 = F64.min_value(), factor: F64 = 0.0 }

pub fn LogSum.add(edit self, exponent: F64, factor: F64) {
  if exponent > @exponent {
    @factor = @factor * (@exponent - exponent).exp() + factor
    @exponent = exponent
  } else {
    @factor += factor * (exponent - @exponent).exp()
  }
}

pub fn LogSum.ln(self) -> F64 { @exponent + @factor.ln() }

fn density(z: F64) -> F64 { (-z * z / 2.0).exp() / tau.sqrt() }

fn upper_tail(z: F64) -> F64 { (z / 2.0.sqrt()).erfc() / 2.0 }

// The area of the normal tail that leads from z away from the peak, times exp(z * z / 2). It's
// negative for a tail on the left.
fn signed_tail(z: F64) -> F64 {
  if z.abs() < 35.0 {
    area = upper_tail(z.abs()) * (z * z / 2.0).exp()
    return if z < 0.0 { -area } else { area }
  }

  // Much further out the area underflows, but its asymptotic series is good to 14 digits.
  w = 1.0 / (z * z)
  series = 1.0 - w * (1.0 - 3.0 * w * (1.0 - 5.0 * w * (1.0 - 7.0 * w * (1.0 - 9.0 * w))))
  series / (z * tau.sqrt())
}
