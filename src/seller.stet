// A type of salesperson, and the effort that it prefers under a plan.
import json { Json }
import ./outcomes { Curve, Sales }
import ./plan { Amount, Percent, PositiveAmount }

pub type Name = Text where not it.is_blank(), "can't be blank"
pub type Headcount = Int where it >= 1
pub type Steepness = F64 where 1.0 <= it and it.is_finite(), "must be 1 or more"

pub data Seller {
  name: Name,
  headcount: Headcount = 1,
  sales_at_no_effort: Amount,
  sales_at_full_effort: Amount,
  uncertainty: Percent,  // The standard deviation of sales, as a share of their median.
  full_effort_cost: Amount,
  cost_steepness: Steepness = 2.0,
  risk_tolerance: PositiveAmount? = none,
  outside_offer: Amount,
}
  where sales_at_no_effort <= sales_at_full_effort,
    "sales_at_full_effort can't be below sales_at_no_effort"

pub Seller is Json { uncertainty as "uncertainty_percent" }

// Effort runs from 0 to 1.
pub fn Seller.sales(self, effort: F64) -> Sales {
  median = F64(@sales_at_no_effort) + effort * F64(@sales_at_full_effort - @sales_at_no_effort)
  Sales { median, deviation: median * @uncertainty.fraction() }
}

// An effort, and what it brings and costs in sure money.
pub data Choice { effort: F64, pay_worth: F64, cost: F64 }

pub fn Choice.worth(self) -> F64 { @pay_worth - @cost }

fn Seller.tolerance(self) -> F64? { @risk_tolerance.map(amount => F64(amount)) }

pub fn Seller.choice(self, curve: Curve, effort: F64) -> Choice {
  Choice {
    effort,
    pay_worth: curve.certainty_equivalent(@sales(effort), @tolerance()),
    cost: F64(@full_effort_cost) * effort.pow(@cost_steepness),
  }
}

// Full effort has to be worth this much more than none to be preferred. So a tie goes to less
// effort, and isn't settled by rounding errors.
const reluctance = 0.001

fn Choice.appeal(self) -> F64 { @worth() - reluctance * @effort }

const effort_step = 1.0 / 512.0

// After the range of effort is halved this often, neighbors bring the same sales to under a cent.
const max_halvings = 50
const negligible_worth = 0.0001

// Tiers can make both a low and a high effort better than anything near them, so climbing isn't
// enough. This tries efforts all along the range, and refines each one that beats its neighbors,
// since the best peak may be a sharp one that looks lower from the efforts on either side.
pub fn Seller.best_choice(self, curve: Curve) -> Choice {
  claim @can_make(curve, result)

  idle = @choice(curve, 0.0)
  full = @choice(curve, 1.0)
  var best = preferred(idle, full)
  tried = @explore(curve, idle, full, max_halvings, edit best)
  @refine(curve, Bracket { low: idle, peak: idle, high: tried.after_low }, edit best)
  @refine(curve, Bracket { low: tried.before_high, peak: full, high: full }, edit best)
  best
}

// Whether the effort is in range, and really brings and costs what the choice says.
spec fn Seller.can_make(self, curve: Curve, choice: Choice) -> Bool {
  0.0 <= choice.effort <= 1.0 and identical(choice, @choice(curve, choice.effort))
}

fn preferred(first: Choice, second: Choice) -> Choice {
  if second.appeal() > first.appeal() { second } else { first }
}

// More effort never lowers pay or cost, so no effort between `low` and `high` can beat having the
// pay of `high` at the cost of `low`.
fn may_beat(low: Choice, high: Choice, best: Choice) -> Bool {
  Choice { ..low, pay_worth: high.pay_worth }.appeal() > best.appeal()
}

// Of the efforts that were tried in a range, those next to its ends.
data Tried { after_low: Choice, before_high: Choice }

// Improves `best` with the efforts between `low` and `high`.
fn Seller.explore(
  self,
  curve: Curve,
  low: Choice,
  high: Choice,
  halvings: Int,
  edit best: Choice,
) -> Tried {
  proved require 0.0 <= low.effort <= 1.0, 0.0 <= high.effort <= 1.0, @can_make(curve, best)
  decreases max(halvings, 0)

  claim @can_make(curve, best)
  claim 0.0 <= result.after_low.effort <= 1.0 and 0.0 <= result.before_high.effort <= 1.0

  if halvings <= 0 or not may_beat(low, high, best) or not @is_too_wide(curve, low, high) {
    return Tried { after_low: high, before_high: low }
  }

  middle = @choice(curve, (low.effort + high.effort) / 2.0)
  best = preferred(best, middle)

  // Trying the better half first lets the bound rule out more of the other.
  (lower, upper) = if high.appeal() > low.appeal() {
    first = @explore(curve, middle, high, halvings - 1, edit best)
    (@explore(curve, low, middle, halvings - 1, edit best), first)
  } else {
    first = @explore(curve, low, middle, halvings - 1, edit best)
    (first, @explore(curve, middle, high, halvings - 1, edit best))
  }

  @refine(curve, Bracket { low: lower.before_high, peak: middle, high: upper.after_low }, edit best)
  Tried { after_low: lower.after_low, before_high: upper.before_high }
}

// Whether a peak could lie between two efforts without showing in either.
fn Seller.is_too_wide(self, curve: Curve, low: Choice, high: Choice) -> Bool {
  if high.effort - low.effort > effort_step { return true }
  high.pay_worth - low.pay_worth > negligible_worth
    and curve.bends_sharply(@sales(low.effort), @sales(high.effort), @tolerance())
}

// An effort that may be near a peak, and those that were tried on either side of it.
data Bracket { low: Choice, peak: Choice, high: Choice }

spec fn Bracket.is_in_range(self) -> Bool {
  0.0 <= @low.effort <= 1.0 and 0.0 <= @peak.effort <= 1.0 and 0.0 <= @high.effort <= 1.0
}

// Improves `best` with the top of the peak, if there's one in the bracket.
fn Seller.refine(self, curve: Curve, start: Bracket, edit best: Choice) {
  proved require start.is_in_range(), @can_make(curve, best)

  claim @can_make(curve, best)

  if max(start.low.appeal(), start.high.appeal()) > start.peak.appeal() { return }

  var bracket = start
  for _ in 0..2 * max_halvings {
    invariant bracket.is_in_range() and @can_make(curve, best)

    if not may_beat(bracket.low, bracket.high, best) { return }
    probe = @choice(curve, bracket.next_effort())
    best = preferred(best, probe)

    // Two efforts of equal worth may have the top between them, so look there before stopping.
    narrower = bracket.narrowed(probe)
    if bracket.is_tight() and narrower.is_tight() { return }
    bracket = narrower
  }
}

// Whether the peak is known to a few millionths of full effort, and worth has leveled off. At a
// cap, or with large amounts, the second takes much smaller steps than the first.
fn Bracket.is_tight(self) -> Bool {
  width = @high.effort - @low.effort
  drop = @peak.appeal() - min(@low.appeal(), @high.appeal())
  width <= 6e-6 and drop <= negligible_worth
}

// The middle of the wider side.
fn Bracket.next_effort(self) -> F64 {
  far = if @high.effort - @peak.effort > @peak.effort - @low.effort { @high } else { @low }
  (@peak.effort + far.effort) / 2.0
}

fn Bracket.narrowed(self, probe: Choice) -> Bracket {
  match (probe.appeal() > @peak.appeal(), probe.effort > @peak.effort) {
    (true, true) => Bracket { low: @peak, peak: probe, high: @high }
    (true, false) => Bracket { low: @low, peak: probe, high: @peak }
    (false, true) => Bracket { ..self, high: probe }
    (false, false) => Bracket { ..self, low: probe }
  }
}
