import ./outlook { Outlook }
import ./plan { Hundredths, Percent, max_amount }
import ./samples {
  PlanSample, SellerSample, flat_rate, plan_from, scenario_with, seller_from, textbook_seller,
}
import ./scenario { Case, Scenario }
import ./seller { Seller }
import ./summary { summarize }

// The rest of the words on the only line that starts with `label`.
fn words_after(report: Str, label: Str) -> List<Text> {
  lines = report.lines().filter(line => line.starts_with("{label} ") and not line.contains("Rate"))
  [line] = lines else panic("one line should start with {label}")
  line.trim_prefix(label).words().map(word => "{word}")
}

fn number(word: Str) -> F64 {
  word.replace(",", "").trim_suffix("%").to_float() else panic("{word} isn't a number")
}

fn shows(words: [Text], amounts: [F64]) -> Bool {
  words.size == amounts.size and every i, word in words { number(word).is_near(amounts[i], 0.5) }
}

test "the tables read back as the summary that they were made from" (
  plan: PlanSample,
  first: SellerSample,
  second: SellerSample,
) {
  team: List<Seller> = [
    Seller { ..seller_from(first), name: "First" },
    Seller { ..seller_from(second), name: "Second" },
  ]
  summary = summarize(scenario_with(team), plan_from(plan))
  (text, described) = (describe("Plan", summary), summary.described())

  for row in described.types {
    words = words_after(text, row.name)
    expect words[..2] == [row.verdict.name, "{row.headcount}"]
    expect number(words[7]) == (row.best_worth - F64(row.outside_offer)).floor()
    expect words[7].starts_with("-") == (row.verdict is :leaves)
    if row.pay_spread is some(pay) {
      expect number(words[2]).is_near(row.effort_percent, 0.051)
      expect shows(words[3..7], [row.mean_sales, row.mean_pay, F64(pay.p10), F64(pay.p90)])
    } else {
      expect words[2..7] == ["-", "-", "-", "-", "-"]
    }

    for (label, verdict) in [("Would coast:", Verdict.coasts), ("Would quit:", Verdict.leaves)] {
      expect words_after(text, label).join(" ").contains(row.name) == (row.verdict == verdict)
    }
  }

  expect shows(words_after(text, "Sales"), [described.sales])
  expect shows(words_after(text, "Pay"), [described.pay])
  expect shows(words_after(text, "Profit"), [described.profit])
  if described.pay_spread is some(pay) {
    words = words_after(text, "Spread of pay:")
    expect shows([words[1], words[3], words[5]], [F64(pay.p10), F64(pay.median), F64(pay.p90)])
  }
}

test "a report warns just when the best sellers' extra sales cost more than they earn" (
  sample: PlanSample,
  seller: SellerSample,
  any_margin: Percent,
) {
  plan = plan_from(sample)
  rate = plan.tiers.last()?.rate else 0
  near = Percent.of(rate + Hundredths.units(each(-1, 0, 1))) else return
  margin = each(any_margin, near)
  scenario = Scenario { ..scenario_with([seller_from(seller)]), margin }
  lines = describe("Plan", summarize(scenario, plan)).lines()

  // Each extra 100 of sales earns the company `margin`.
  loses_money = F64(plan.pay(max_amount + 100) - plan.pay(max_amount)) > F64(margin)
  expect lines.count(line => line.starts_with("Warning")) == if loses_money { 1 } else { 0 }
  if loses_money { expect lines[lines.size - 2].starts_with("Would quit: ") }
}

fn at_rate(rate: Percent) -> Summary {
  summarize(scenario_with([textbook_seller()]), flat_rate(rate))
}

test "the rise in profit is the best plan's less the starting plan's, even from a loss" {
  // At 5%, 10% and 30%, the profit is 90,000, 120,000 and -80,000.
  expect compare(Comparison { starting: at_rate(5), best: at_rate(10) }, :profit)
    .ends_with("\n\nProfit rises by 30,000.\n")
  expect compare(Comparison { starting: at_rate(30), best: at_rate(10) }, :profit)
    .ends_with("\n\nProfit rises by 200,000.\n")
}

type Cents = Int where -100_000_000_000_000 <= it <= 100_000_000_000_000

fn with_outlook(plan: Plan, expected: F64, worst_cents: Int) -> Summary {
  var scenario = scenario_with([textbook_seller()])
  scenario.what_ifs.push(Case { name: "What if", chance: 50, sellers: scenario.sellers })
  outlook = Outlook { expected, worst: F64(worst_cents) / 100.0, worst_index: 0 }
  Summary { ..summarize(scenario, plan), outlook }
}

test "the last line names the worst profit only if that rose by 1.00 or more" (cents: Cents) {
  (gain, line) = each(
    (0, "Expected profit rises by 500."),
    (1, "Expected profit rises by 500."),
    (99, "Expected profit rises by 500."),
    (100, "Worst profit rises by 1."),
  )
  starting = with_outlook(flat_rate(5), expected: 2e12, worst_cents: cents)
  best = with_outlook(flat_rate(10), expected: 2e12 + 500.0, worst_cents: cents + gain)
  expect compare(Comparison { starting, best }, :worst_profit).ends_with("\n\n{line}\n")
}

test money {
  1_234_567.5 => "1,234,568"
  -999.5      => "-1,000"
  -0.25       => "0"
}
