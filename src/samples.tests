// Builds realistic inputs from small generated values, for other modules' tests.
import ./plan { Hundredths, Percent, Plan, Tier }
import ./rules { Rules }
import ./scenario { Scenario, Sellers }
import ./seller { Seller }

type Gap = Int where 1 <= it <= 400
type RateUnits = Int where 0 <= it <= 4000

pub data TierSample { gap: Gap, rate_units: RateUnits }
pub type PlanSample = List<TierSample> where it.size <= 5

// Thresholds are in thousands, and rates are up to 40%.
pub fn plan_from(sample: PlanSample) -> Plan {
  var tiers = List<Tier>(), threshold = -1000
  for tier in sample {
    threshold += tier.gap * 1000
    tiers.push(Tier { threshold, rate: Hundredths.units(tier.rate_units) })
  }

  Plan { base_pay: 30_000, tiers }
}

pub fn flat_rate(rate: Percent) -> Plan {
  Plan { base_pay: 30_000, tiers: [Tier { threshold: 0, rate }] }
}

// Has certain sales and a quadratic cost. At a flat rate of r%, its best effort is r / 10, which
// is worth 30,000 + 2,000 r + 400 r² in all.
pub fn textbook_seller() -> Seller {
  Seller {
    name: "Textbook",
    sales_at_no_effort: 200_000,
    sales_at_full_effort: 1_000_000,
    uncertainty: 0,
    full_effort_cost: 40_000,
    outside_offer: 0,
  }
}

type Hundred = Int where 0 <= it <= 100
type Tenths = Int where 10 <= it <= 40

pub data SellerSample {
  headcount: Hundred,
  idle_sales: Hundred,
  added_sales: Hundred,
  uncertainty: Hundred,
  cost: Hundred,
  steepness: Tenths,
  tolerance: Hundred?,
  offer: Hundred,
}

pub fn seller_from(sample: SellerSample) -> Seller {
  Seller {
    name: "Sample",
    headcount: sample.headcount + 1,
    sales_at_no_effort: sample.idle_sales * 3000,
    sales_at_full_effort: sample.idle_sales * 3000 + sample.added_sales * 10_000,
    uncertainty: Hundredths(sample.uncertainty),
    full_effort_cost: sample.cost * 1000,
    cost_steepness: F64(sample.steepness) / 10.0,
    risk_tolerance: sample.tolerance.map(thousands => (thousands + 1) * 1000),
    outside_offer: sample.offer * 1000,
  }
}

pub fn scenario_with(take sellers: Sellers) -> Scenario {
  Scenario { margin: 25, rules: Rules { max_tiers: 5 }, plan: Plan { base_pay: 30_000 }, sellers }
}
