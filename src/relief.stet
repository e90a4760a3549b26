// Quota relief: the tiers that a plan has once its thresholds are lowered.
import ./plan { Amount, Percent, Plan, PositiveAmount, Tier }
import ./rules { Rules }

// If several thresholds land on one amount, no sales fall in any of those tiers but the highest.
// So just that one is kept, and the thresholds are still strictly increasing.
pub fn relieved(plan: Plan, relief: Percent, rules: Rules) -> Plan {
  if relief == 0 { return plan }

  var tiers = List<Tier>()
  for tier in plan.tiers {
    threshold = lowered(tier.threshold, relief, rules.threshold_step)
    if tiers.last()?.threshold == threshold { _ = tiers.pop() }
    tiers.push(Tier { threshold, rate: tier.rate })
  }

  Plan { base_pay: plan.base_pay, tiers }
}

// To the nearest multiple of the step, with halves rounded up.
fn lowered(threshold: Amount, relief: Percent, step: PositiveAmount) -> Amount {
  (threshold * (10_000 - relief.units) + step * 5000) / (step * 10_000) * step
}
