// What a search is measured by, and whether one plan's report beats another's by that.
import ./scenario { Scenario }
import ./summary { Comparison }

pub type Measure = profit | expected_profit | worst_profit

pub fn measure_for(scenario: Scenario, worst_case: Bool) -> Measure {
  claim (result is :worst_profit) == (worst_case and not scenario.what_ifs.is_empty())
  claim (result is :expected_profit)
    == (not worst_case and scenario.what_ifs.any(case => case.chance > 0))

  if scenario.what_ifs.is_empty() { return :profit }
  if worst_case { return :worst_profit }
  if scenario.what_ifs.any(case => case.chance > 0) { :expected_profit } else { :profit }
}

// Which of a report's figures rose, and by how much.
pub data Rise { figure: Measure, amount: F64 }

// How the best plan beats the starting plan, or none if it doesn't.
pub fn Measure.rise(self, plans: Comparison) -> Rise? {
  (before, after) = (plans.starting, plans.best)
  in_expected = if_one_or_more(:expected_profit, after.outlook.expected - before.outlook.expected)
  match self {
    :profit => if_one_or_more(:profit, after.described().profit - before.described().profit)
    :expected_profit => in_expected
    :worst_profit if after.outlook.worst >= before.outlook.worst =>
      if_one_or_more(:worst_profit, after.outlook.worst - before.outlook.worst) else in_expected
    :worst_profit => none
  }
}

// Only a rise of 1.00 or more counts. The figures are whole cents that a float only comes close
// to, so the line is drawn between 99 cents and 100.
fn if_one_or_more(figure: Measure, amount: F64) -> Rise? {
  if amount > 0.995 { Rise { figure, amount } } else { none }
}
