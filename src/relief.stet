// Quota relief: the tiers that a plan has once its thresholds are lowered.
import ./plan { Amount, Percent, Plan, PositiveAmount, Tier }
import ./rules { Rules }

// If several thresholds land on one amount, no sales fall in any of those tiers but the highest.
// So just that one is kept, and the thresholds are still strictly increasing.
pub fn relieved(plan: Plan, relief: Percent, rules: Rules) -> Plan {
  claim never panics
  claim result.base_pay == plan.base_pay
  claim if rules.allows(plan) { rules.allows(result) }
  claim if relief == 0 { result == plan }

  // Each tier is one of the plan's, and its threshold is never raised.
  claim every after in result.tiers {
    any before in plan.tiers {
      after.rate == before.rate and after.threshold <= before.threshold
    }
  }

  spec step = rules.threshold_step
  claim if relief > 0 { are_lowered(plan.tiers, relief, step, result.tiers) }

  if relief == 0 { return plan }

  var tiers = List<Tier>()
  for i, tier in plan.tiers {
    invariant tiers.size <= i
      and every k in 1..tiers.size { tiers[k - 1].threshold < tiers[k].threshold }
    invariant if i > 0 {
      tiers.size > 0
        and tiers[tiers.size - 1].threshold == lowered(plan.tiers[i - 1].threshold, relief, step)
    }

    invariant are_lowered(plan.tiers[..i], relief, step, tiers)

    if i > 0 {
      proof lowering_keeps_order(plan.tiers[i - 1].threshold, tier.threshold, relief, step)
    }

    threshold = lowered(tier.threshold, relief, rules.threshold_step)
    if tiers.last()?.threshold == threshold { _ = tiers.pop() }
    tiers.push(Tier { threshold, rate: tier.rate })
  }

  Plan { base_pay: plan.base_pay, tiers }
}

// Whether `after` has just the tiers of `before` that have room, with their thresholds lowered.
spec fn are_lowered(before: [Tier], relief: Percent, step: PositiveAmount, after: [Tier]) -> Bool {
  all = before.map(tier => Tier {
    threshold: lowered(tier.threshold, relief, step),
    rate: tier.rate,
  })

  (every i, tier in all {
    if has_room(all, i) { after.has(tier) }
  })
    and every tier in after {
      any i in 0..all.size { all[i] == tier and has_room(all, i) }
    }
}

spec fn has_room(tiers: [Tier], index: Int) -> Bool {
  not (0 <= index < tiers.size - 1) or tiers[index].threshold < tiers[index + 1].threshold
}

// The rules make every threshold a whole number of steps. So is the result, with halves rounded up.
fn lowered(threshold: Amount, relief: Percent, step: PositiveAmount) -> Amount {
  claim result <= threshold and result % step == 0
  claim if threshold % step == 0 {
    -5000 * step < 10_000 * (result - threshold) + threshold * relief.units <= 5000 * step
  }

  (threshold / step * (10_000 - relief.units) + 5000) / 10_000 * step
}

proof fn lowering_keeps_order(low: Amount, high: Amount, relief: Percent, step: PositiveAmount) {
  require low <= high

  claim lowered(low, relief, step) <= lowered(high, relief, step)
}
