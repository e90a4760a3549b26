// The company's limits on what a plan may look like.
import json { Json }
import ./plan { Hundredths, Percent, Plan, PositiveAmount }

pub type TierCount = Int where it >= 0
pub type RateStep = Hundredths where 0.01 <= it <= 100

pub data Rules {
  max_tiers: TierCount,
  max_rate: Percent = 100,
  threshold_step: PositiveAmount = 1,
  rate_step: RateStep = 0.01,
}

pub Rules is Json {
  max_rate as "max_rate_percent"
  rate_step as "rate_step_percent"
}

pub table Breach   | message: Str {
  too_many_tiers   | "has more tiers than max_tiers"
  rate_too_high    | "has a rate above max_rate_percent"
  uneven_threshold | "has a threshold that isn't a multiple of threshold_step"
  uneven_rate      | "has a rate that isn't a multiple of rate_step_percent"
}

pub fn Rules.breach(self, plan: Plan) -> Breach? {
  claim (result is none) == @allows(plan)

  if plan.tiers.size > @max_tiers { return :too_many_tiers }
  for tier in plan.tiers {
    if tier.rate > @max_rate { return :rate_too_high }
    if tier.threshold % @threshold_step != 0 { return :uneven_threshold }
    if tier.rate % @rate_step != 0 { return :uneven_rate }
  }

  none
}

pub spec fn Rules.allows(self, plan: Plan) -> Bool {
  plan.tiers.size <= @max_tiers and every tier in plan.tiers {
    tier.rate <= @max_rate
      and tier.threshold % @threshold_step == 0
      and tier.rate.units % @rate_step.units == 0
  }
}
