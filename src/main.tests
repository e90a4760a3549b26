// These tests run the real main on a simulated machine.
import json
import server/scenarios { CommandResult, run_command, start_command }
import ./plan { Plan }

const team: Str = embed "../examples/team.json"
const team_evaluated: Str = embed "../examples/team.evaluate.txt"

pub fn with_tool(scene: fn()) {
  scenarios.run(main, autostart: false, files: [("team.json", team)], scene)
}

test "a bad scenario exits with 1, and a missing file or command with 2" with scenarios {
  with_tool(() => {
    expect run_command("evaluate -", input: team.replace(`"max_tiers": 3`, `"max_tiers": 0`))
      == CommandResult {
        exit_code: 1,
        stderr: "commission: the plan has more tiers than max_tiers\n",
      }

    expect run_command("evaluate x")
      == CommandResult { exit_code: 2, stderr: "commission: \"x\": no such file or folder\n" }
    expect run_command("").exit_code == 2
  })
}

test "search reports a better plan, which evaluate then agrees with" with scenarios {
  small = team.replace(`"max_tiers": 3`, `"max_tiers": 1`)
  with_tool(() => {
    output = run_command("search - --json", input: small).stdout
    plans = json.parse(output)
    expect plans.at("best").at("profit").float() > plans.at("starting").at("profit").float()

    best = plans.at("best").at("plan").decode<Plan>()
    adopted = small.replace(`[{"threshold": 0, "rate_percent": 5}]`, json.encode(best.tiers))
    evaluated = json.parse(run_command("evaluate - --json", input: adopted).stdout)
    expect evaluated.at("profit").float() == plans.at("best").at("profit").float()

    text = run_command("search -", input: small).stdout
    expect text.starts_with(team_evaluated.replace("Plan,", "Starting plan,"))
    expect text.contains(
      run_command("evaluate -", input: adopted).stdout.replace("Plan,", "Best plan found,")
    )
  })
}

test "search says so when it can't improve the plan" with scenarios {
  no_tiers = team
    .replace(`{"threshold": 0, "rate_percent": 5}`, "")
    .replace(`"max_tiers": 3`, `"max_tiers": 0`)
  with_tool(() => {
    expect run_command("search -", input: no_tiers).stdout
      .ends_with("\nNo better plan was found.\n")
  })
}

const textbook = `
  {
    "margin_percent": 25,
    "rules": {"max_tiers": 1},
    "plan": {"base_pay": 30000, "tiers": []},
    "types": [{
      "name": "Textbook", "sales_at_no_effort": 200000, "sales_at_full_effort": 1000000,
      "uncertainty_percent": 0, "full_effort_cost": 40000, "outside_offer": 0
    }]
  }
  `

// Many pairs of a threshold and a rate earn about the same here, so each search finds its own.
fn plan_found(options: Str) -> Plan {
  result = run_command("search - --json {options}", input: textbook)
  expect (result.exit_code, result.stderr) == (0, "")
  json.parse(result.stdout).at("best").at("plan").decode<Plan>()
}

test "--seed and --tries each steer the search, and the same ones repeat it" with scenarios {
  with_tool(() => {
    found = plan_found("--seed 2 --tries 1")
    expect found == plan_found("--tries 1 --seed 2")
    expect found != plan_found("--seed -3 --tries 1")
    expect found != plan_found("--seed 2 --tries 4")
    expect found == best_plan(parse(textbook), Tuning { seed: 2, tries: 1 })
  })
}

test "a seed or a number of tries that makes no sense exits with 2" with scenarios {
  (arguments, message) = each(
    ("search team.json --tries 0", "--tries must be 1 to 1000000"),
    ("search team.json --tries 1000001", "--tries must be 1 to 1000000"),
    ("search team.json --seed 1.5", "--seed has to be an integer"),
    ("evaluate team.json --seed 1", "unknown option --seed"),
  )
  with_tool(() => {
    expect run_command(arguments)
      == CommandResult { exit_code: 2, stderr: "commission: {message} (see --help)\n" }
  })
}

test "search ends by saying how much profit rises" with scenarios {
  // At a flat rate of r%, profit is (25 - r) * (2,000 + 800 r) - 30,000 until effort is full at
  // 10%.
  flat_rates = textbook
    .replace(`"max_tiers": 1`, `"max_tiers": 1, "threshold_step": 10000000`)
    .replace("[]", `[{"threshold": 0, "rate_percent": 5}]`)
  with_tool(() => {
    output = run_command("search -", input: flat_rates).stdout
    expect output.lines().filter(line => line.starts_with("Profit"))
      == ["Profit   90,000", "Profit    120,000", "Profit rises by 30,000."]
  })
}

test "output that nobody reads exits with 3" with scenarios {
  with_tool(() => {
    tool = start_command("evaluate -", piped_input: team.bytes, has_piped_output: true)
    tool.close_output()
    tool.close_input()
    expect tool.wait_for_exit(1m) == 3
    expect tool.stderr().starts_with("commission: output was lost: ")
  })
}

test "--help prints the usage of the command that it follows" with scenarios {
  (arguments, usage) = each(
    ("--help", "usage: commission [options] COMMAND\n"),
    ("search -h", "usage: commission search [options] SCENARIO\n"),
  )
  with_tool(() => {
    result = run_command(arguments)
    expect (result.exit_code, result.stderr) == (0, "")
    expect result.stdout.starts_with(usage) and result.stdout.ends_with("\n  -h, --help\n")
  })
}

fn with_what_ifs(scenario: Str, what_ifs: Str) -> Text {
  scenario.replace(`"rules"`, `"what_ifs": [` + what_ifs + `], "rules"`)
}

const reps = `
  {
    "margin_percent": 30,
    "rules": {
      "max_tiers": 1, "max_rate_percent": 10, "threshold_step": 200000, "rate_step_percent": 1
    },
    "plan": {"base_pay": 30000, "tiers": [{"threshold": 200000, "rate_percent": 7}]},
    "types": [{
      "name": "Rep", "headcount": 10, "sales_at_no_effort": 100000, "sales_at_full_effort": 500000,
      "uncertainty_percent": 0, "full_effort_cost": 20000, "cost_steepness": 1,
      "outside_offer": 30000
    }]
  }
  `

const setbacks = `
  {"name": "Harder work", "chance_percent": 30, "change_percent": {"cost": 30}},
  {"name": "Poaching", "chance_percent": 2, "change_percent": {"offer": 90}}
  `

test "both commands refuse a bad what-if with 1" with scenarios {
  command = each("evaluate -", "search -")
  (what_if, message) = each(
    (`{"name": "Sure", "chance_percent": 68.01}`, "the what-ifs' chances total more than 100"),
    (
      `{"name": "Raid", "types": ["Rep", "Ghost"]}`,
      `the what-if "Raid" names an unknown type, "Ghost"`,
    ),
    (
      `{"name": "Chaos", "change_percent": {"uncertainty": 70}}`,
      `the what-if "Chaos" gives the type "Rep" an uncertainty_percent above 100`,
    ),
    (
      `{"name": "Bad year", "quota_relief_percent": -5}`,
      `"what_ifs[2].quota_relief_percent": must be 0 to 100`,
    ),
  )
  unsure = reps.replace(`"uncertainty_percent": 0`, `"uncertainty_percent": 60`)
  with_tool(() => {
    expect run_command(command, input: with_what_ifs(unsure, "{setbacks}, {what_if}"))
      == CommandResult { exit_code: 1, stderr: "commission: {message}\n" }
  })
}

const reps_tier = `{"threshold": 200000, "rate_percent": 7}`

// What a search prints if it goes from one plan for the reps to another, up to its last line.
fn both_reports(what_ifs: Str, starting_tiers: Str, best_tiers: Str) -> Text {
  reports = [(starting_tiers, "Starting plan,"), (best_tiers, "Best plan found,")].map(
    ((tiers, title)) => {
      scenario = with_what_ifs(reps.replace(reps_tier, tiers), what_ifs)
      run_command("evaluate -", input: scenario).stdout.replace("Plan,", title)
    }
  )
  reports.join("\n\n")
}

test "search gives up profit as described for a higher expected profit" with scenarios {
  with_tool(() => {
    reports = both_reports(setbacks, reps_tier, `{"threshold": 200000, "rate_percent": 9}`)
    expect reports.contains("\nExpected profit: 673,200\nWorst profit: 0 (Harder work)\n")
    expect reports.ends_with("\nExpected profit: 911,400\nWorst profit: 0 (Poaching)\n")
    expect run_command("search -", input: with_what_ifs(reps, setbacks))
      == CommandResult { stdout: "{reports}\nExpected profit rises by 238,200.\n" }
  })
}

test "--worst-case gives up expected profit for a higher worst profit" with scenarios {
  with_tool(() => {
    reports = both_reports(setbacks, reps_tier, `{"threshold": 0, "rate_percent": 10}`)
    expect reports.ends_with("\nExpected profit: 700,000\nWorst profit: 700,000 (As described)\n")
    expect run_command("search - --worst-case", input: with_what_ifs(reps, setbacks))
      == CommandResult { stdout: "{reports}\nWorst profit rises by 700,000.\n" }
  })
}

test "--worst-case raises the expected profit if no plan changes the worst" with scenarios {
  what_ifs = `
    {"name": "Harder work", "chance_percent": 30, "change_percent": {"cost": 30}},
    {"name": "Exodus", "change_percent": {"offer": 1000}}
    `
  scenario = with_what_ifs(reps.replace(reps_tier, ""), what_ifs)
  with_tool(() => {
    reports = both_reports(what_ifs, "", `{"threshold": 200000, "rate_percent": 9}`)
    expect reports.contains("\nExpected profit: 0\nWorst profit: 0 (As described)\n")
    expect reports.ends_with("\nExpected profit: 930,000\nWorst profit: 0 (Exodus)\n")
    expect run_command("search - --worst-case", input: scenario)
      == CommandResult { stdout: "{reports}\nExpected profit rises by 930,000.\n" }
  })
}

test "the last line is about the expected profit, unless --worst-case was given" with scenarios {
  what_if = `{"name": "Harder work", "chance_percent": 30, "change_percent": {"cost": 30}}`
  with_tool(() => {
    expect run_command("search -", input: with_what_ifs(reps, what_if)).stdout
      .ends_with("Worst profit: 930,000 (As described)\n\nExpected profit rises by 237,000.\n")
  })
}

test "--worst-case and an empty list change nothing without what-ifs" with scenarios {
  command = each("search - --tries 2", "search - --tries 2 --json")
  with_tool(() => {
    expect run_command("{command} --worst-case", input: with_what_ifs(textbook, ""))
      == run_command(command, input: textbook)
  })
}

const unsure_reps = `
  {
    "margin_percent": 30,
    "rules": {
      "max_tiers": 1, "max_rate_percent": 20, "threshold_step": 50000, "rate_step_percent": 5
    },
    "plan": {"base_pay": 40000, "tiers": [{"threshold": 0, "rate_percent": 5}]},
    "types": [{
      "name": "Rep", "headcount": 10, "sales_at_no_effort": 100000, "sales_at_full_effort": 600000,
      "uncertainty_percent": 10, "full_effort_cost": 30000, "risk_tolerance": 40000,
      "outside_offer": 45000
    }]
  }
  `

test "both searches judge a plan with its relief, and list both plans' tiers" with scenarios {
  (option, fields, best_tier, starting_end, best_end, rise) = each(
    (
      "",
      `"chance_percent": 30, "quota_relief_percent": 25`,
      `"threshold": 350000, "rate_percent": 20`,
      "297,916\nWorst profit: 132,445 (Bad year)\nTiers in Bad year: 5.00% above 0\n",
      "804,000\nWorst profit: 580,000 (Bad year)\nTiers in Bad year: 20.00% above 250,000\n",
      "Expected profit rises by 506,084.",
    ),
    (
      "--worst-case",
      `"quota_relief_percent": 40`,
      `"threshold": 350000, "rate_percent": 15`,
      "368,832\nWorst profit: 132,445 (Bad year)\nTiers in Bad year: 5.00% above 0\n",
      "1,025,000\nWorst profit: 609,359 (Bad year)\nTiers in Bad year: 15.00% above 200,000\n",
      "Worst profit rises by 476,914.",
    ),
  )
  what_if = `{"name": "Bad year", "change_percent": {"sales": -20}, ` + fields + "}"
  scenario = with_what_ifs(unsure_reps, what_if)
  adopted = scenario.replace(`"threshold": 0, "rate_percent": 5`, best_tier)
  with_tool(() => {
    starting = run_command("evaluate -", input: scenario).stdout.replace("Plan,", "Starting plan,")
    best = run_command("evaluate -", input: adopted).stdout.replace("Plan,", "Best plan found,")
    expect starting.ends_with(starting_end) and best.ends_with(best_end)
    expect run_command("search - {option}", input: scenario)
      == CommandResult { stdout: "{starting}\n\n{best}\n{rise}\n" }
  })
}

test "a search warns of both plans, and may still offer such a plan" with scenarios {
  // The only rate is 50%. From 900,000 it just buys full effort, and earns 170,000.
  scenario = textbook
    .replace(`"max_tiers": 1`, `"max_tiers": 1, "threshold_step": 100000, "rate_step_percent": 50`)
    .replace("[]", `[{"threshold": 0, "rate_percent": 100}]`)
  with_tool(() => {
    lines = run_command("search -", input: scenario).stdout.lines()
    expect lines.filter(line => line.starts_with("Warning")) == [
      "Warning: sales above 0 pay 100.00%, more than the margin of 25.00%.",
      "Warning: sales above 900,000 pay 50.00%, more than the margin of 25.00%.",
    ]
  })
}

test "a plan that's already the best isn't replaced by one that earns the same" with scenarios {
  scenario = `
    {
      "margin_percent": 30,
      "rules": {"max_tiers": 1, "threshold_step": 5000, "rate_step_percent": 0.1},
      "plan": {"base_pay": 0, "tiers": [{"threshold": 100000, "rate_percent": 20}]},
      "types": [{
        "name": "Rep", "headcount": 5, "sales_at_no_effort": 100000, "sales_at_full_effort": 600000,
        "uncertainty_percent": 5, "full_effort_cost": 25000, "outside_offer": 75000
      }]
    }
    `
  with_tool(() => {
    starting = run_command("evaluate -", input: scenario).stdout.replace("Plan,", "Starting plan,")
    expect starting.contains("\nProfit    400,000\n")
    expect run_command("search -", input: scenario)
      == CommandResult { stdout: "{starting}\nNo better plan was found.\n" }
  })
}

// With no commission the worst profit is 230,000.00, which is the highest there is. With 25% above
// 400,000 it's seven cents less, and far more is expected.
const slump = `
  {
    "margin_percent": 30,
    "rules": {
      "max_tiers": 1, "max_rate_percent": 30, "threshold_step": 100000, "rate_step_percent": 5
    },
    "plan": {"base_pay": 40000, "tiers": []},
    "types": [{
      "name": "Rep", "headcount": 10, "sales_at_no_effort": 350000, "sales_at_full_effort": 650000,
      "uncertainty_percent": 20, "full_effort_cost": 50000, "cost_steepness": 1,
      "outside_offer": 30000
    }],
    "what_ifs": [{"name": "Slump", "chance_percent": 10, "change_percent": {"sales": -40}}]
  }
  `

test "--worst-case doesn't give up expected profit for a few cents in the worst" with scenarios {
  scenario = slump.replace("[]", `[{"threshold": 0, "rate_percent": 5}]`)
  adopted = slump.replace("[]", `[{"threshold": 400000, "rate_percent": 25}]`)
  with_tool(() => {
    starting = run_command("evaluate -", input: scenario).stdout.replace("Plan,", "Starting plan,")
    best = run_command("evaluate -", input: adopted).stdout.replace("Plan,", "Best plan found,")
    expect best.ends_with("\nExpected profit: 852,455\nWorst profit: 230,000 (Slump)\n")
    expect run_command("search - --worst-case", input: scenario)
      == CommandResult { stdout: "{starting}\n\n{best}\nWorst profit rises by 105,000.\n" }
  })
}

test "--worst-case doesn't give up a cent of the starting plan's worst profit" with scenarios {
  with_tool(() => {
    starting = run_command("evaluate -", input: slump).stdout.replace("Plan,", "Starting plan,")
    expect starting.ends_with("\nExpected profit: 608,000\nWorst profit: 230,000 (Slump)\n")
    expect run_command("search - --worst-case", input: slump)
      == CommandResult { stdout: "{starting}\nNo better plan was found.\n" }
  })
}
