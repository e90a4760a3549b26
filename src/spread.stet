// How widely pay varies, from luck and from the differences between types.
import ./outcomes { LogSum, Sales }
import ./plan { Pay, Plan, Sold, max_sold }

pub data Group { people: Int, sales: Sales }

// Percentiles of one person's pay.
pub data Spread { p10: Pay, median: Pay, p90: Pay }

// The spread for someone who's picked at random from the groups, or none if there are no groups.
// Pay never falls as sales rise, so a percentile of pay is the pay at that percentile of sales.
pub fn pay_spread(plan: Plan, groups: [Group]) -> Spread? {
  claim (result is none) == groups.is_empty()

  if groups.is_empty() { return none }
  Spread {
    p10: plan.pay(sales_percentile(groups, 10)),
    median: plan.pay(sales_percentile(groups, 50)),
    p90: plan.pay(sales_percentile(groups, 90)),
  }
}

type WholePercent = Int where 0 <= it <= 100

// To the nearest whole amount.
fn sales_percentile(groups: [Group], percent: WholePercent) -> Sold {
  var low = 0, high = max_sold
  while low < high {
    middle = (low + high) / 2
    if covers(groups, F64(middle) + 0.5, percent) { high = middle } else { low = middle + 1 }
  }

  low
}

// Whether at least `percent` of the people sell no more than `amount`.
//
// Between far-apart types, that turns on chances that are too small to add to a headcount, or even
// to hold in a float. So people are first counted exactly, at their median sales. Then those whom
// luck takes down across the amount are weighed against those whom it takes up.
fn covers(groups: [Group], amount: F64, percent: WholePercent) -> Bool {
  var spare: i128 = 0  // How many more are covered than need be, in hundredths of a person.
  var gained = LogSum {}, lost = LogSum {}
  for group in groups {
    crossing = group.sales.log_chance_of_crossing(amount)
    if group.sales.median <= amount {
      spare += i128(group.people) * (100 - percent)
      lost.add(crossing, F64(group.people))
    } else {
      spare -= i128(group.people) * percent
      gained.add(crossing, F64(group.people))
    }
  }

  if spare > 0 { gained.add(0.0, F64(spare) / 100.0) }
  if spare < 0 { lost.add(0.0, -F64(spare) / 100.0) }
  gained.ln() >= lost.ln()
}
