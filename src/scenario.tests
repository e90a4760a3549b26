const team: [u8] = embed "../examples/team.json"

// Why the example is refused after one edit.
fn refusal(from: Str, to: Str) -> Text {
  _ = parse(team.replace(from, to)) catch e { return e.reason }
  "accepted"
}

test "the example is read, with defaults for what it leaves out" {
  scenario = parse(team)
  expect scenario.margin == 30 and scenario.coasting_below == 25
  expect scenario.rules
    == Rules { max_tiers: 3, max_rate: 40, threshold_step: 5000, rate_step: 0.1 }
  expect scenario.sellers.map(seller => seller.cost_steepness) == [2.0, 2.0, 2.0, 3.0]
  expect scenario.sellers.map(seller => seller.risk_tolerance) == [15_000, 40_000, 30_000, none]
}

test "the starting plan has to follow the rules" {
  expect refusal(`"max_tiers": 3`, `"max_tiers": 1`) == "accepted"
  expect refusal(`"max_tiers": 3`, `"max_tiers": 0`) == "the plan has more tiers than max_tiers"
  expect refusal(`"rate_percent": 5`, `"rate_percent": 40`) == "accepted"
  expect refusal(`"rate_percent": 5`, `"rate_percent": 40.1`)
    == "the plan has a rate above max_rate_percent"
  expect refusal(`"rate_percent": 5`, `"rate_percent": 5.05`)
    == "the plan has a rate that isn't a multiple of rate_step_percent"
  expect refusal(`"threshold": 0`, `"threshold": 1`)
    == "the plan has a threshold that isn't a multiple of threshold_step"
}

test "a mistake is reported with its place" {
  expect refusal("Veteran", "Star") == `two types are named "Star"`
  expect refusal("Veteran", " ") == `"types[2].name": can't be blank`
  expect refusal(`"headcount": 4`, `"headcount": 0`) == `"types[2].headcount": must be at least 1`
  expect refusal("risk_tolerance", "risk_tolerence")
    == `"types[0]": line 9: risk_tolerence isn't allowed here. Did you mean risk_tolerance?`
  expect refusal(`"cost_steepness": 3`, `"cost_steepness": "NaN"`)
    == `"types[3].cost_steepness": must be 1 or more`
  expect refusal("1500000", "1000")
    == `"types[3]": sales_at_full_effort can't be below sales_at_no_effort`
  expect refusal(`5}]`, `5}, {"threshold": 0, "rate_percent": 6}]`)
    == `"plan.tiers": thresholds must be strictly increasing`
}

test "a scenario needs a type" {
  source = `{"margin_percent": 1, "rules": {"max_tiers": 1}, "plan": {"base_pay": 0}, "types": []}`
  expect parse(source) fails Invalid { reason: `"types": needs at least one type` }
}

test "damaged input is read or refused, without a panic" (position: u16, new_byte: u8?) {
  var source = copy team
  index = Int(position) % source.size
  if new_byte is some(byte) { source[index] = byte } else { source.truncate(index) }
  _ = parse(source) catch e { expect not e.reason.is_empty() }
}
