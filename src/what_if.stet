// A guess at how the team might differ from its description, and the team that it leads to.
import json { Json }
import ./plan { Amount, Hundredths, Percent, PositiveAmount }
import ./seller { Name, Seller }

pub const as_described = "As described"

// A relative change, in percent.
pub type Change = Hundredths where -100 <= it <= 1000

pub data Changes {
  sales: Change = 0,
  uncertainty: Change = 0,
  cost: Change = 0,
  risk_tolerance: Change = 0,
  offer: Change = 0,
}

pub type WhatIfName = Name where it != as_described, "can't be \"As described\""
pub type TypeNames = List<Text> where not it.is_empty(), "needs at least one type"

pub data WhatIf {
  name: WhatIfName,
  chance: Percent = 0,
  types: TypeNames? = none,  // With none, it changes every type.
  changes: Changes = Changes {},
  relief: Percent = 0,  // How far the plan's thresholds are lowered, for every type.
}

pub WhatIf is Json {
  chance as "chance_percent"
  changes as "change_percent"
  relief as "quota_relief_percent"
  null_is_none = false
}

pub table OutOfRange | message: Str {
  sales              | "sales above 1,000,000,000,000"
  uncertainty        | "an uncertainty_percent above 100"
  cost               | "a full_effort_cost above 1,000,000,000,000"
  risk_tolerance     | "a risk_tolerance that isn't 1 to 1,000,000,000,000"
  offer              | "an outside_offer above 1,000,000,000,000"
}

pub fn Changes.apply(self, seller: Seller) -> Seller {
  claim if succeeds { @turn(seller, result) }

  idle = Amount.of(changed(seller.sales_at_no_effort, @sales)) else fail OutOfRange.sales
  full = Amount.of(changed(seller.sales_at_full_effort, @sales)) else fail OutOfRange.sales
  uncertainty = Percent.of(Hundredths.units(changed(seller.uncertainty.units, @uncertainty)))
    else fail OutOfRange.uncertainty
  full_effort_cost = Amount.of(changed(seller.full_effort_cost, @cost)) else fail OutOfRange.cost
  outside_offer = Amount.of(changed(seller.outside_offer, @offer)) else fail OutOfRange.offer
  risk_tolerance: PositiveAmount? = match seller.risk_tolerance {
    some(tolerance) =>
      PositiveAmount.of(changed(tolerance, @risk_tolerance)) else fail OutOfRange.risk_tolerance
    none => none
  }

  Seller {
    ..seller,
    sales_at_no_effort: idle,
    sales_at_full_effort: full,
    uncertainty,
    full_effort_cost,
    risk_tolerance,
    outside_offer,
  }
}

// To the nearest whole number, with halves rounded up.
fn changed(amount: Amount, change: Change) -> Int {
  claim is_changed(amount, change, result)

  (amount * (10_000 + change.units) + 5000) / 10_000
}

spec fn is_changed(before: Int, change: Change, after: Int) -> Bool {
  -5000 < 10_000 * (after - before) - before * change.units <= 5000
}

pub spec fn WhatIf.turns(self, before: Seller, after: Seller) -> Bool {
  if @types is some(names) and not names.has(before.name) { return identical(after, before) }
  @changes.turn(before, after)
}

spec fn Changes.turn(self, before: Seller, after: Seller) -> Bool {
  (after.name, after.headcount) == (before.name, before.headcount)
    and identical(after.cost_steepness, before.cost_steepness)
    and is_changed(before.sales_at_no_effort, @sales, after.sales_at_no_effort)
    and is_changed(before.sales_at_full_effort, @sales, after.sales_at_full_effort)
    and is_changed(before.uncertainty.units, @uncertainty, after.uncertainty.units)
    and is_changed(before.full_effort_cost, @cost, after.full_effort_cost)
    and is_changed(before.outside_offer, @offer, after.outside_offer)
    and match (before.risk_tolerance, after.risk_tolerance) {
      (some(from), some(to)) => is_changed(from, @risk_tolerance, to)
      (none, none) => true
      else => false
    }
}
