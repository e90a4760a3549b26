// How widely pay varies, from luck and from the differences between types.
import ./outcomes { Sales }
import ./plan { Pay, Plan, Sold, max_sold }

pub data Group { people: F64, sales: Sales }

// Percentiles of one person's pay.
pub data Spread { p10: Pay, median: Pay, p90: Pay }

// The spread for someone who's picked at random from the groups, or none if there are no groups.
// Pay never falls as sales rise, so a percentile of pay is the pay at that percentile of sales.
pub fn pay_spread(plan: Plan, groups: [Group]) -> Spread? {
  claim (result is none) == groups.is_empty()

  if groups.is_empty() { return none }
  Spread {
    p10: plan.pay(sales_percentile(groups, 10.0)),
    median: plan.pay(sales_percentile(groups, 50.0)),
    p90: plan.pay(sales_percentile(groups, 90.0)),
  }
}

// To the nearest whole amount.
fn sales_percentile(groups: [Group], percent: F64) -> Sold {
  people = groups.sum(group => group.people)
  var low = 0, high = max_sold
  while low < high {
    middle = (low + high) / 2
    below = groups.sum(group => group.people * group.sales.chance_at_most(F64(middle) + 0.5))
    if below * 100.0 >= people * percent { high = middle } else { low = middle + 1 }
  }

  low
}
