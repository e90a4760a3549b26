// A type of salesperson, and the effort that it prefers under a plan.
import json { Json }
import ./outcomes { Curve, Sales }
import ./plan { Amount, Percent, PositiveAmount }

pub type Name = Text where not it.is_blank(), "can't be blank"
pub type Headcount = Int where it >= 1
pub type Steepness = F64 where 1.0 <= it and it.is_finite(), "must be 1 or more"

pub data Seller {
  name: Name,
  headcount: Headcount = 1,
  sales_at_no_effort: Amount,
  sales_at_full_effort: Amount,
  uncertainty: Percent,  // The standard deviation of sales, as a share of their median.
  full_effort_cost: Amount,
  cost_steepness: Steepness = 2.0,
  risk_tolerance: PositiveAmount? = none,
  outside_offer: Amount,
}
  where sales_at_no_effort <= sales_at_full_effort,
    "sales_at_full_effort can't be below sales_at_no_effort"

pub Seller is Json { uncertainty as "uncertainty_percent" }

// Effort runs from 0 to 1.
pub fn Seller.sales(self, effort: F64) -> Sales {
  median = F64(@sales_at_no_effort) + effort * F64(@sales_at_full_effort - @sales_at_no_effort)
  Sales { median, deviation: median * @uncertainty.fraction() }
}

// An effort, and what it brings and costs in sure money.
pub data Choice { effort: F64, pay_worth: F64, cost: F64 }

pub fn Choice.worth(self) -> F64 { @pay_worth - @cost }

pub fn Seller.choice(self, curve: Curve, effort: F64) -> Choice {
  tolerance = @risk_tolerance.map(amount => F64(amount))
  Choice {
    effort,
    pay_worth: curve.certainty_equivalent(@sales(effort), tolerance),
    cost: F64(@full_effort_cost) * effort.pow(@cost_steepness),
  }
}

// Full effort has to be worth this much more than none to be preferred. So a tie goes to less
// effort, and isn't settled by rounding errors.
const reluctance = 0.001

fn Choice.appeal(self) -> F64 { @worth() - reluctance * @effort }

const effort_step = 1.0 / 512.0

// Tiers can make both a low and a high effort better than anything near them, so climbing isn't
// enough. This finds the best of all the multiples of `effort_step`, and then refines it.
pub fn Seller.best_choice(self, curve: Curve) -> Choice {
  idle = @choice(curve, 0.0)
  full = @choice(curve, 1.0)
  var best = preferred(idle, full)
  @explore(curve, idle, full, edit best)
  @refine(curve, best)
}

fn preferred(first: Choice, second: Choice) -> Choice {
  if second.appeal() > first.appeal() { second } else { first }
}

// Improves `best` with the efforts between `low` and `high`. More effort never lowers pay or cost,
// so none of them can beat having the pay of `high` at the cost of `low`.
fn Seller.explore(self, curve: Curve, low: Choice, high: Choice, edit best: Choice) {
  bound = Choice { ..low, pay_worth: high.pay_worth }
  if high.effort - low.effort <= effort_step or bound.appeal() <= best.appeal() { return }

  middle = @choice(curve, (low.effort + high.effort) / 2.0)
  best = preferred(best, middle)

  // Trying the better half first lets the bound rule out more of the other.
  if high.appeal() > low.appeal() {
    @explore(curve, middle, high, edit best)
    @explore(curve, low, middle, edit best)
  } else {
    @explore(curve, low, middle, edit best)
    @explore(curve, middle, high, edit best)
  }
}

// Closes in on the peak next to `start`, to about two millionths of full effort.
fn Seller.refine(self, curve: Curve, start: Choice) -> Choice {
  var best = start, step = effort_step
  for _ in 0..10 {
    step /= 2.0
    for effort in [best.effort - step, best.effort + step] {
      if 0.0 <= effort <= 1.0 { best = preferred(best, @choice(curve, effort)) }
    }
  }

  best
}
