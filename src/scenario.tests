const team: [u8] = embed "../examples/team.json"

// Why the example is refused after one edit.
fn refusal(from: Str, to: Str) -> Text {
  _ = parse(team.replace(from, to)) catch e { return e.reason }
  "accepted"
}

test "the example is read, with defaults for what it leaves out" {
  scenario = parse(team)
  expect scenario.margin == 30 and scenario.coasting_below == 25
  expect scenario.rules
    == Rules { max_tiers: 3, max_rate: 40, threshold_step: 5000, rate_step: 0.1 }
  expect scenario.sellers.map(seller => seller.cost_steepness) == [2.0, 2.0, 2.0, 3.0]
  expect scenario.sellers.map(seller => seller.risk_tolerance) == [15_000, 40_000, 30_000, none]
}

test "the starting plan has to follow the rules" {
  expect refusal(`"max_tiers": 3`, `"max_tiers": 1`) == "accepted"
  expect refusal(`"max_tiers": 3`, `"max_tiers": 0`) == "the plan has more tiers than max_tiers"
  expect refusal(`"rate_percent": 5`, `"rate_percent": 40`) == "accepted"
  expect refusal(`"rate_percent": 5`, `"rate_percent": 40.1`)
    == "the plan has a rate above max_rate_percent"
  expect refusal(`"rate_percent": 5`, `"rate_percent": 5.05`)
    == "the plan has a rate that isn't a multiple of rate_step_percent"
  expect refusal(`"threshold": 0`, `"threshold": 1`)
    == "the plan has a threshold that isn't a multiple of threshold_step"
}

test "a mistake is reported with its place" {
  expect refusal("Veteran", "Star") == `two types are named "Star"`
  expect refusal("Veteran", " ") == `"types[2].name": can't be blank`
  expect refusal(`"headcount": 4`, `"headcount": 0`) == `"types[2].headcount": must be at least 1`
  expect refusal("risk_tolerance", "risk_tolerence")
    == `"types[0]": line 9: risk_tolerence isn't allowed here. Did you mean risk_tolerance?`
  expect refusal(`"cost_steepness": 3`, `"cost_steepness": "NaN"`)
    == `"types[3].cost_steepness": must be 1 or more`
  expect refusal("1500000", "1000")
    == `"types[3]": sales_at_full_effort can't be below sales_at_no_effort`
  expect refusal(`5}]`, `5}, {"threshold": 0, "rate_percent": 6}]`)
    == `"plan.tiers": thresholds must be strictly increasing`
}

test "a scenario needs a type" {
  source = `{"margin_percent": 1, "rules": {"max_tiers": 1}, "plan": {"base_pay": 0}, "types": []}`
  expect parse(source) fails Invalid { reason: `"types": needs at least one type` }
}

test "damaged input is read or refused, without a panic" (position: u16, new_byte: u8?) {
  var source = copy team
  index = Int(position) % source.size
  if new_byte is some(byte) { source[index] = byte } else { source.truncate(index) }
  _ = parse(source) catch e { expect not e.reason.is_empty() }
}

fn with_what_ifs(what_ifs: Str) -> List<u8> {
  team.replace(`"rules"`, `"what_ifs": [` + what_ifs + `], "rules"`)
}

test "each what-if starts from the team as described, and changes the types it names once" {
  what_ifs = `
    {"name": "All", "chance_percent": 99.99, "change_percent": {"offer": 10}},
    {"name": "Some", "chance_percent": 0.01, "types": ["Star", "Rookie", "Star"],
      "change_percent": {"offer": 50}},
    {"name": "Same"}
    `
  scenario = parse(with_what_ifs(what_ifs))
  expect scenario.sellers == parse(team).sellers
  expect scenario.what_ifs.map(case => case.chance) == [99.99, 0.01, 0]

  offers = scenario.what_ifs.map(case => case.sellers.map(seller => seller.outside_offer))
  expect offers[0] == [48_400, 57_200, 63_800, 121_000]
  expect offers[1] == [66_000, 52_000, 58_000, 165_000]
  expect scenario.what_ifs[2].sellers == scenario.sellers
}

test "an empty list of what-ifs is the same as none" {
  expect parse(with_what_ifs("")) == parse(team)
}

fn what_ifs_refusal(what_ifs: Str) -> Text {
  _ = parse(with_what_ifs(what_ifs)) catch e { return e.reason }
  "accepted"
}

test "a what-if that doesn't fit the team is refused, by its name and the type's" {
  expect what_ifs_refusal(`{"name": "A", "types": ["Star", "Ghost"]}`)
    == `the what-if "A" names an unknown type, "Ghost"`
  expect what_ifs_refusal(`{"name": "A"}, {"name": "B", "change_percent": {"uncertainty": 250}}`)
    == `the what-if "B" gives the type "Rookie" an uncertainty_percent above 100`
  expect what_ifs_refusal(
    `{"name": "B", "types": ["Star"], "change_percent": {"uncertainty": 250}}`
  ) == "accepted"
}

test "what-ifs need names of their own, and chances that total 100 at most" {
  expect what_ifs_refusal(`{"name": " "}`) == `"what_ifs[0].name": can't be blank`
  expect what_ifs_refusal(`{"name": "As described"}`)
    == `"what_ifs[0].name": can't be "As described"`
  expect what_ifs_refusal(`{"name": "A"}, {"name": "A"}`) == `two what-ifs are named "A"`
  expect what_ifs_refusal(
    `{"name": "A", "chance_percent": 30}, {"name": "B", "chance_percent": 70.01}`
  ) == "the what-ifs' chances total more than 100"
}

test "any other mistake in a what-if is refused with its place" {
  field = each(
    `"chance": 5`,
    `"chance_percent": -1`,
    `"chance_percent": 0.001`,
    `"types": []`,
    `"types": null`,
    `"change_percent": null`,
    `"change_percent": {"headcount": 5}`,
    `"change_percent": {"sales": -100.01}`,
    `"change_percent": {"cost": 1000.01}`,
    `"change_percent": {"offer": 0.001}`,
  )
  expect what_ifs_refusal(`{"name": "A", ` + field + "}").starts_with(`"what_ifs[0]`)
}

test "relief is from 0 to 100 with up to two decimals, and 0 by default" {
  what_ifs = `
    {"name": "A"}, {"name": "B", "quota_relief_percent": 0},
    {"name": "C", "quota_relief_percent": 0.01}, {"name": "D", "quota_relief_percent": 100}
    `
  expect parse(with_what_ifs(what_ifs)).what_ifs.map(case => case.relief) == [0, 0, 0.01, 100]

  relief = each("-5", "-0.01", "100.01", "12.345", "null", "true", `"some"`, "[5]")
  expect what_ifs_refusal(`{"name": "A", "quota_relief_percent": ` + relief + "}")
    .starts_with(`"what_ifs[0].quota_relief_percent": `)
}
