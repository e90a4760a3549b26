// Builds realistic inputs from small generated values, for other modules' tests.
import ./plan { Hundredths, Plan, Tier }

type Gap = Int where 1 <= it <= 400
type RateUnits = Int where 0 <= it <= 4000

pub data TierSample { gap: Gap, rate_units: RateUnits }
pub type PlanSample = List<TierSample> where it.size <= 5

// Thresholds are in thousands, and rates are up to 40%.
pub fn plan_from(sample: PlanSample) -> Plan {
  var tiers = List<Tier>(), threshold = -1000
  for tier in sample {
    threshold += tier.gap * 1000
    tiers.push(Tier { threshold, rate: Hundredths.units(tier.rate_units) })
  }

  Plan { base_pay: 30_000, tiers }
}
