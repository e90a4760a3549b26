// The company's limits on what a plan may look like.
import json { Json }
import ./plan { Amount, Hundredths, Percent, Plan, PositiveAmount, Tier, Tiers, max_amount }

pub type TierCount = Int where it >= 0
pub type RateStep = Hundredths where 0.01 <= it <= 100

pub data Rules {
  max_tiers: TierCount,
  max_rate: Percent = 100,
  threshold_step: PositiveAmount = 1,
  rate_step: RateStep = 0.01,
}

pub Rules is Json {
  max_rate as "max_rate_percent"
  rate_step as "rate_step_percent"
}

pub table Breach   | message: Str {
  too_many_tiers   | "has more tiers than max_tiers"
  rate_too_high    | "has a rate above max_rate_percent"
  uneven_threshold | "has a threshold that isn't a multiple of threshold_step"
  uneven_rate      | "has a rate that isn't a multiple of rate_step_percent"
}

pub fn Rules.breach(self, plan: Plan) -> Breach? {
  claim (result is none) == @allows(plan)

  if plan.tiers.size > @max_tiers { return :too_many_tiers }
  for tier in plan.tiers {
    if tier.rate > @max_rate { return :rate_too_high }
    if tier.threshold % @threshold_step != 0 { return :uneven_threshold }
    if tier.rate % @rate_step != 0 { return :uneven_rate }
  }

  none
}

pub spec fn Rules.allows(self, plan: Plan) -> Bool {
  plan.tiers.size <= @max_tiers
    and (every i in 1..plan.tiers.size { plan.tiers[i - 1].threshold < plan.tiers[i].threshold })
    and every tier in plan.tiers {
      tier.rate <= @max_rate
        and tier.threshold % @threshold_step == 0
        and tier.rate.units % @rate_step.units == 0
    }
}

// A tier that the search has thought of, which may break any rule. Its rate is in percent.
pub data Sketch { threshold: F64, rate: F64 }

pub fn sketch_of(plan: Plan) -> List<Sketch> {
  plan.tiers.map(tier => Sketch { threshold: F64(tier.threshold), rate: F64(tier.rate) })
}

// Rounds the sketches to the nearest tiers that are allowed, and puts them in order. A tier is left
// out if it repeats the threshold or the rate below it, or if there's no room for it.
pub fn Rules.fit(self, base_pay: Amount, sketches: [Sketch]) -> Plan {
  claim @allows(result) and result.base_pay == base_pay
  claim result.tiers.size <= sketches.size

  var plan = Plan { base_pay }
  for sketch in sketches.sorted_by(sketch => sketch.threshold) {
    tier = @nearest_tier(sketch)
    is_new = match plan.tiers.last() {
      some(below) => below.threshold < tier.threshold and below.rate != tier.rate
      none => tier.rate != 0
    }

    if is_new and plan.tiers.size < @max_tiers { plan.tiers.push(tier) }
  }

  plan
}

fn Rules.nearest_tier(self, sketch: Sketch) -> Tier {
  Tier {
    threshold: nearest_multiple(sketch.threshold, @threshold_step, max_amount),
    rate: Hundredths.units(
      nearest_multiple(sketch.rate * 100.0, @rate_step.units, @max_rate.units)
    ),
  }
}

fn nearest_multiple(value: F64, step: PositiveAmount, limit: Amount) -> Amount {
  claim result % step == 0 and result <= limit

  (value / F64(step)).round().to_int_clamped(0, limit / step) * step
}
