// Lays out a plan's summary for a person to read.
import printf
import unicode
import ./forecast { Verdict }
import ./measure { Measure, Rise }
import ./plan { Percent, Plan }
import ./spread { Spread }
import ./summary { CaseSummary, Comparison, Summary, TeamSummary, TypeSummary }

pub fn compare(plans: Comparison, measure: Measure) -> Text {
  claim never panics

  starting = describe("Starting plan", plans.starting)
  rise = measure.rise(plans) else return "{starting}\nNo better plan was found.\n"
  best = describe("Best plan found", plans.best)
  "{starting}\n\n{best}\n{rise_line(rise, plans.best)}"
}

fn rise_line(rise: Rise, best: Summary) -> Text {
  figure = match rise.figure {
    // If no what-if has a chance, the profit as described is the expected profit.
    :profit => if best.has_what_ifs() { "Expected profit" } else { "Profit" }
    :expected_profit => "Expected profit"
    :worst_profit => "Worst profit"
  }

  "{figure} rises by {money(rise.amount)}.\n"
}

pub fn describe(title: Str, summary: Summary) -> Text {
  claim never panics

  var sections: List<Text> = [
    "{title}, with base pay of {summary.plan.base_pay.with_commas()}\n",
    tiers_table(summary.plan),
    types_table(summary.described().types),
    totals_table(summary.described()) + (warning(summary.plan, summary.margin) else ""),
  ]
  if summary.has_what_ifs() { sections.push(cases_table(summary)) }
  sections.join("\n")
}

fn tiers_table(plan: Plan) -> Text {
  if plan.tiers.is_empty() { return "No commission\n" }
  var rows: List<List<Text>> = [["Sales above", "Rate"]]
  for tier in plan.tiers { rows.push([tier.threshold.with_commas(), "{tier.rate}%"]) }
  unicode.format_table(rows, [:right, :right])
}

fn types_table(types: [TypeSummary]) -> Text {
  var rows: List<List<Text>> = [
    ["Type", "Verdict", "People", "Effort", "Sales", "Pay", "Pay p10", "Pay p90", "Over offer"],
  ]
  for each_type in types { rows.push(type_row(each_type)) }
  unicode.format_table(rows, [:left, :left, :right, :right, :right, :right, :right, :right, :right])
}

fn type_row(of: TypeSummary) -> List<Text> {
  claim result.size == 9 and result[0] == of.name and result[1] == of.verdict.name
  claim if of.pay_spread is none {
    every i in 3..8 { result[i] == "-" }
  }

  var row: List<Text> = [of.name, of.verdict.name, of.headcount.with_commas()]
  if of.pay_spread is some(spread) {
    row.push("{of.effort_percent.to_fixed(1)}%")
    row.extend([of.mean_sales, of.mean_pay, F64(spread.p10), F64(spread.p90)].map(money))
  } else {
    row.grow_by(5, "-")
  }

  // Rounding down means that this is negative for just the types that leave.
  row.push(money((of.best_worth - F64(of.outside_offer)).floor()))
  row
}

fn totals_table(team: TeamSummary) -> Text {
  rows: List<List<Text>> = [
    ["Sales", money(team.sales)],
    ["Pay", money(team.pay)],
    ["Profit", money(team.profit)],
  ]
  unicode.format_table(rows, [:left, :right])
    + "\nSpread of pay: {spread_text(team.pay_spread)}\n"
    + "Would coast: {names_with(team.types, :coasts)}\n"
    + "Would quit: {names_with(team.types, :leaves)}\n"
}

// Only the last tier has no end to the sales that it can lose money on.
fn warning(plan: Plan, margin: Percent) -> Text? {
  last = try plan.tiers.last()
  if last.rate <= margin { return none }
  "Warning: sales above {last.threshold.with_commas()} pay {last.rate}%, "
    + "more than the margin of {margin}%.\n"
}

fn cases_table(summary: Summary) -> Text {
  var rows: List<List<Text>> = [["What if", "Chance", "Profit", "Would coast", "Would quit"]]
  for case in summary.cases { rows.push(case_row(case)) }

  worst_name = printf.replace_control_chars(summary.cases[summary.outlook.worst_index].name)
  unicode.format_table(rows, [:left, :right, :right, :left, :left])
    + "\nExpected profit: {money(summary.outlook.expected)}\n"
    + "Worst profit: {money(summary.outlook.worst)} ({worst_name})\n"
    + summary.cases.filter_map(relief_line).join("")
}

fn relief_line(case: CaseSummary) -> Text? {
  plan = try case.plan
  tiers = plan.tiers.map(tier => "{tier.rate}% above {tier.threshold.with_commas()}")
  listed: Text = if tiers.is_empty() { "none" } else { tiers.join("; ") }
  "Tiers in {printf.replace_control_chars(case.name)}: {listed}\n"
}

fn case_row(case: CaseSummary) -> List<Text> {
  (coast, quit) = (names_with(case.team.types, :coasts), names_with(case.team.types, :leaves))
  [case.name, "{case.chance}%", money(case.team.profit), coast, quit]
}

fn spread_text(spread: Spread?) -> Text {
  pay = spread else return "nobody stays"
  "p10 {money(F64(pay.p10))}, median {money(F64(pay.median))}, p90 {money(F64(pay.p90))}"
}

fn names_with(types: [TypeSummary], verdict: Verdict) -> Text {
  names = types.filter(each_type => each_type.verdict == verdict).map(each_type => each_type.name)
  if names.is_empty() { "nobody" } else { printf.replace_control_chars(names.join(", ")) }
}

fn money(amount: F64) -> Text { amount.round_to(0).to_fixed(0).with_commas() }
