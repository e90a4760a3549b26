// These tests run the real main on a simulated machine.
import json
import server/scenarios { CommandResult, run_command, start_command }
import ./plan { Plan }

const team: Str = embed "../examples/team.json"
const team_evaluated: Str = embed "../examples/team.evaluate.txt"
const quota_relief: Str = embed "../examples/quota_relief.json"

pub fn with_tool(scene: fn()) {
  scenarios.run(main, autostart: false, files: [("team.json", team)], scene)
}

test "a bad scenario exits with 1, and a missing file or command with 2" with scenarios {
  with_tool(() => {
    expect run_command("evaluate -", input: team.replace(`"max_tiers": 3`, `"max_tiers": 0`))
      == CommandResult {
        exit_code: 1,
        stderr: "commission: the plan has more tiers than max_tiers\n",
      }

    expect run_command("evaluate x")
      == CommandResult { exit_code: 2, stderr: "commission: \"x\": no such file or folder\n" }
    expect run_command("").exit_code == 2
  })
}

test "search reports a better plan, which evaluate then agrees with" with scenarios {
  small = team.replace(`"max_tiers": 3`, `"max_tiers": 1`)
  with_tool(() => {
    output = run_command("search - --json", input: small).stdout
    plans = json.parse(output)
    expect plans.at("best").at("profit").float() > plans.at("starting").at("profit").float()

    best = plans.at("best").at("plan").decode<Plan>()
    adopted = small.replace(`[{"threshold": 0, "rate_percent": 5}]`, json.encode(best.tiers))
    evaluated = json.parse(run_command("evaluate - --json", input: adopted).stdout)
    expect evaluated.at("profit").float() == plans.at("best").at("profit").float()

    text = run_command("search -", input: small).stdout
    expect text.starts_with(team_evaluated.replace("Plan,", "Starting plan,"))
    expect text.contains(
      run_command("evaluate -", input: adopted).stdout.replace("Plan,", "Best plan found,")
    )
  })
}

test "search says so when it can't improve the plan" with scenarios {
  no_tiers = team
    .replace(`{"threshold": 0, "rate_percent": 5}`, "")
    .replace(`"max_tiers": 3`, `"max_tiers": 0`)
  with_tool(() => {
    expect run_command("search -", input: no_tiers).stdout
      .ends_with("\nNo better plan was found.\n")
  })
}

const textbook = `
  {
    "margin_percent": 25,
    "rules": {"max_tiers": 1},
    "plan": {"base_pay": 30000, "tiers": []},
    "types": [{
      "name": "Textbook", "sales_at_no_effort": 200000, "sales_at_full_effort": 1000000,
      "uncertainty_percent": 0, "full_effort_cost": 40000, "outside_offer": 0
    }]
  }
  `

// Many pairs of a threshold and a rate earn about the same here, so each search finds its own.
fn plan_found(options: Str) -> Plan {
  result = run_command("search - --json {options}", input: textbook)
  expect (result.exit_code, result.stderr) == (0, "")
  json.parse(result.stdout).at("best").at("plan").decode<Plan>()
}

test "--seed and --tries each steer the search, and the same ones repeat it" with scenarios {
  with_tool(() => {
    found = plan_found("--seed 2 --tries 1")
    expect found == plan_found("--tries 1 --seed 2")
    expect found != plan_found("--seed -3 --tries 1")
    expect found != plan_found("--seed 2 --tries 4")
    expect found == best_plan(parse(textbook), Tuning { seed: 2, tries: 1 })
  })
}

test "a seed or a number of tries that makes no sense exits with 2" with scenarios {
  (arguments, message) = each(
    ("search team.json --tries 0", "--tries must be 1 to 1000000"),
    ("search team.json --tries 1000001", "--tries must be 1 to 1000000"),
    ("search team.json --seed 1.5", "--seed has to be an integer"),
    ("evaluate team.json --seed 1", "unknown option --seed"),
  )
  with_tool(() => {
    expect run_command(arguments)
      == CommandResult { exit_code: 2, stderr: "commission: {message} (see --help)\n" }
  })
}

test "search ends by saying how much profit rises" with scenarios {
  // At a flat rate of r%, profit is (25 - r) * (2,000 + 800 r) - 30,000 until effort is full at
  // 10%.
  flat_rates = textbook
    .replace(`"max_tiers": 1`, `"max_tiers": 1, "threshold_step": 10000000`)
    .replace("[]", `[{"threshold": 0, "rate_percent": 5}]`)
  with_tool(() => {
    output = run_command("search -", input: flat_rates).stdout
    expect output.lines().filter(line => line.starts_with("Profit"))
      == ["Profit   90,000", "Profit    120,000", "Profit rises by 30,000."]
  })
}

test "output that nobody reads exits with 3" with scenarios {
  with_tool(() => {
    tool = start_command("evaluate -", piped_input: team.bytes, has_piped_output: true)
    tool.close_output()
    tool.close_input()
    expect tool.wait_for_exit(1m) == 3
    expect tool.stderr().starts_with("commission: output was lost: ")
  })
}

test "--help prints the usage of the command that it follows" with scenarios {
  (arguments, usage) = each(
    ("--help", "usage: commission [options] COMMAND\n"),
    ("search -h", "usage: commission search [options] SCENARIO\n"),
  )
  with_tool(() => {
    result = run_command(arguments)
    expect (result.exit_code, result.stderr) == (0, "")
    expect result.stdout.starts_with(usage) and result.stdout.ends_with("\n  -h, --help\n")
  })
}

fn with_what_ifs(scenario: Str, what_ifs: Str) -> Text {
  scenario.replace(`"rules"`, `"what_ifs": [` + what_ifs + `], "rules"`)
}

test "a plan's report ends with its cases, and the expected and worst profits" with scenarios {
  tiers = `
    {"threshold": 230000, "rate_percent": 14.9}, {"threshold": 335000, "rate_percent": 5.3},
    {"threshold": 645000, "rate_percent": 13.4}
    `
  what_ifs = `
    {"name": "Slow year", "chance_percent": 25, "change_percent": {"sales": -5}},
    {"name": "Harder work", "chance_percent": 15, "change_percent": {"cost": 10}},
    {"name": "Poaching", "chance_percent": 10, "types": ["Star", "Star"],
      "change_percent": {"offer": 20}},
    {"name": "Nerves", "change_percent": {"uncertainty": 50, "risk_tolerance": -40}}
    `
  on_a_cliff = team.replace(`{"threshold": 0, "rate_percent": 5}`, tiers)
  ending = """

    What if       Chance     Profit  Would coast  Would quit
    As described  50.00%  3,334,010  Veteran      nobody
    Slow year     25.00%  1,951,520  Veteran      Rookie
    Harder work   15.00%  2,029,897  Veteran      Rookie
    Poaching      10.00%  3,334,010  Veteran      nobody
    Nerves         0.00%  2,213,414  Veteran      Rookie

    Expected profit: 2,792,770
    Worst profit: 1,951,520 (Slow year)

    """
  with_tool(() => {
    expect run_command("evaluate -", input: with_what_ifs(on_a_cliff, what_ifs))
      == CommandResult { stdout: run_command("evaluate -", input: on_a_cliff).stdout + ending }
  })
}

const reps = `
  {
    "margin_percent": 30,
    "rules": {
      "max_tiers": 1, "max_rate_percent": 10, "threshold_step": 200000, "rate_step_percent": 1
    },
    "plan": {"base_pay": 30000, "tiers": [{"threshold": 200000, "rate_percent": 7}]},
    "types": [{
      "name": "Rep", "headcount": 10, "sales_at_no_effort": 100000, "sales_at_full_effort": 500000,
      "uncertainty_percent": 0, "full_effort_cost": 20000, "cost_steepness": 1,
      "outside_offer": 30000
    }]
  }
  `

test "in JSON a plan's report gains its what-ifs, and the two profits" with scenarios {
  scenario = reps
    .replace(`"base_pay": 30000`, `"base_pay": 45004`)
    .replace(`200000, "rate_percent": 7`, `0, "rate_percent": 10`)
    .replace(`"outside_offer": 30000`, `"outside_offer": 50003`)
  what_ifs = `
    {"name": "Poaching", "chance_percent": 12.5, "change_percent": {"offer": 50}},
    {"name": "Boom", "chance_percent": 20, "change_percent": {"sales": 10}}
    `
  gained = `
    ,"what_ifs":[{"name":"Poaching","chance_percent":12.50,"profit":0,"sales":0,"pay":0,
    "types":[{"name":"Rep","headcount":10,"verdict":"leaves","effort_percent":0,"mean_sales":0,
    "mean_pay":0,"best_worth":75004,"outside_offer":75005}]},
    {"name":"Boom","chance_percent":20.00,"profit":649960,"sales":5500000,"pay":1000040,
    "pay_spread":{"p10":100004.0000,"median":100004.0000,"p90":100004.0000},
    "types":[{"name":"Rep","headcount":10,"verdict":"works","effort_percent":100,
    "mean_sales":550000,"mean_pay":100004,
    "pay_spread":{"p10":100004.0000,"median":100004.0000,"p90":100004.0000},
    "best_worth":80004,"outside_offer":50003}]}],"expected_profit":501215,"worst_profit":0}
    `
  with_tool(() => {
    without = run_command("evaluate - --json", input: scenario).stdout
    expect run_command("evaluate - --json", input: with_what_ifs(scenario, what_ifs))
      == CommandResult { stdout: json.pretty(without.trim_suffix("}\n") + gained) + "\n" }
  })
}

test "a what-if's figures are those of the scenario with its numbers written in" with scenarios {
  strict = team.replace(`"plan"`, `"coasting_below_percent": 50, "plan"`)
  what_if = `
    {"name": "All at once", "types": ["Steady"], "change_percent":
      {"sales": 12.5, "uncertainty": 0.1, "cost": -3, "risk_tolerance": -75, "offer": 0.01}}
    `
  written_in = strict
    .replace(`200000, "sales_at_full_effort": 800000`, `225000, "sales_at_full_effort": 900000`)
    .replace(`"uncertainty_percent": 15`, `"uncertainty_percent": 15.02`)
    .replace(`35000, "risk_tolerance": 40000`, `33950, "risk_tolerance": 10000`)
    .replace("52000", "52005")
  with_tool(() => {
    both =
      json.parse(run_command("evaluate - --json", input: with_what_ifs(strict, what_if)).stdout)
    alone = json.parse(run_command("evaluate - --json", input: written_in).stdout)
    for field in ["profit", "sales", "pay", "pay_spread", "types"] {
      expect both.at("what_ifs").item(0).at(field).tree() == alone.at(field).tree()
    }
  })
}

test "a what-if's name can't send codes to the terminal, or start a line" with scenarios {
  what_if = `{"name": "Bust\u001b[2J\nProfit", "change_percent": {"sales": -100}}`
  with_tool(() => {
    output = run_command("evaluate -", input: with_what_ifs(reps, what_if)).stdout
    expect output.count("[2J") == 2 and not output.has(27) and output.count("\nProfit") == 1
  })
}

const setbacks = `
  {"name": "Harder work", "chance_percent": 30, "change_percent": {"cost": 30}},
  {"name": "Poaching", "chance_percent": 2, "change_percent": {"offer": 90}}
  `

test "both commands refuse a bad what-if with 1" with scenarios {
  command = each("evaluate -", "search -")
  (what_if, message) = each(
    (`{"name": "Sure", "chance_percent": 68.01}`, "the what-ifs' chances total more than 100"),
    (
      `{"name": "Raid", "types": ["Rep", "Ghost"]}`,
      `the what-if "Raid" names an unknown type, "Ghost"`,
    ),
    (
      `{"name": "Chaos", "change_percent": {"uncertainty": 70}}`,
      `the what-if "Chaos" gives the type "Rep" an uncertainty_percent above 100`,
    ),
    (
      `{"name": "Bad year", "quota_relief_percent": -5}`,
      `"what_ifs[2].quota_relief_percent": must be 0 to 100`,
    ),
  )
  unsure = reps.replace(`"uncertainty_percent": 0`, `"uncertainty_percent": 60`)
  with_tool(() => {
    expect run_command(command, input: with_what_ifs(unsure, "{setbacks}, {what_if}"))
      == CommandResult { exit_code: 1, stderr: "commission: {message}\n" }
  })
}

const reps_tier = `{"threshold": 200000, "rate_percent": 7}`

// What a search prints if it goes from one plan for the reps to another, up to its last line.
fn both_reports(what_ifs: Str, starting_tiers: Str, best_tiers: Str) -> Text {
  reports = [(starting_tiers, "Starting plan,"), (best_tiers, "Best plan found,")].map(
    ((tiers, title)) => {
      scenario = with_what_ifs(reps.replace(reps_tier, tiers), what_ifs)
      run_command("evaluate -", input: scenario).stdout.replace("Plan,", title)
    }
  )
  reports.join("\n\n")
}

test "search gives up profit as described for a higher expected profit" with scenarios {
  with_tool(() => {
    reports = both_reports(setbacks, reps_tier, `{"threshold": 200000, "rate_percent": 9}`)
    expect reports.contains("\nExpected profit: 673,200\nWorst profit: 0 (Harder work)\n")
    expect reports.ends_with("\nExpected profit: 911,400\nWorst profit: 0 (Poaching)\n")
    expect run_command("search -", input: with_what_ifs(reps, setbacks))
      == CommandResult { stdout: "{reports}\nExpected profit rises by 238,200.\n" }
  })
}

test "--worst-case gives up expected profit for a higher worst profit" with scenarios {
  with_tool(() => {
    reports = both_reports(setbacks, reps_tier, `{"threshold": 0, "rate_percent": 10}`)
    expect reports.ends_with("\nExpected profit: 700,000\nWorst profit: 700,000 (As described)\n")
    expect run_command("search - --worst-case", input: with_what_ifs(reps, setbacks))
      == CommandResult { stdout: "{reports}\nWorst profit rises by 700,000.\n" }
  })
}

test "--worst-case raises the expected profit if no plan changes the worst" with scenarios {
  what_ifs = `
    {"name": "Harder work", "chance_percent": 30, "change_percent": {"cost": 30}},
    {"name": "Exodus", "change_percent": {"offer": 1000}}
    `
  scenario = with_what_ifs(reps.replace(reps_tier, ""), what_ifs)
  with_tool(() => {
    reports = both_reports(what_ifs, "", `{"threshold": 200000, "rate_percent": 9}`)
    expect reports.contains("\nExpected profit: 0\nWorst profit: 0 (As described)\n")
    expect reports.ends_with("\nExpected profit: 930,000\nWorst profit: 0 (Exodus)\n")
    expect run_command("search - --worst-case", input: scenario)
      == CommandResult { stdout: "{reports}\nExpected profit rises by 930,000.\n" }
  })
}

test "the last line is about the expected profit, unless --worst-case was given" with scenarios {
  what_if = `{"name": "Harder work", "chance_percent": 30, "change_percent": {"cost": 30}}`
  with_tool(() => {
    expect run_command("search -", input: with_what_ifs(reps, what_if)).stdout
      .ends_with("Worst profit: 930,000 (As described)\n\nExpected profit rises by 237,000.\n")
  })
}

test "--worst-case and an empty list change nothing without what-ifs" with scenarios {
  command = each("search - --tries 2", "search - --tries 2 --json")
  with_tool(() => {
    expect run_command("{command} --worst-case", input: with_what_ifs(textbook, ""))
      == run_command(command, input: textbook)
  })
}

const two_tier_reps = `
  {
    "margin_percent": 30,
    "rules": {"max_tiers": 2, "threshold_step": 10000},
    "plan": {"base_pay": 40000, "tiers": [
      {"threshold": 250000, "rate_percent": 10}, {"threshold": 380000, "rate_percent": 20}
    ]},
    "types": [{
      "name": "Rep", "headcount": 10, "sales_at_no_effort": 100000, "sales_at_full_effort": 500000,
      "uncertainty_percent": 0, "full_effort_cost": 20000, "cost_steepness": 1,
      "outside_offer": 45000
    }]
  }
  `

test "in JSON a what-if with relief gains its plan, and one without doesn't" with scenarios {
  what_ifs = `
    {"name": "Bad year", "chance_percent": 25, "change_percent": {"sales": -10},
      "quota_relief_percent": 10},
    {"name": "No relief", "chance_percent": 10, "change_percent": {"sales": -20}}
    `
  gained = `
    ,"what_ifs":[{"name":"Bad year","chance_percent":25.00,"plan":{"base_pay":40000,
    "tiers":[{"threshold":230000,"rate_percent":10.00},{"threshold":340000,"rate_percent":20.00}]},
    "profit":620000,"sales":4500000,"pay":730000,
    "pay_spread":{"p10":73000.0000,"median":73000.0000,"p90":73000.0000},
    "types":[{"name":"Rep","headcount":10,"verdict":"works","effort_percent":100,
    "mean_sales":450000,"mean_pay":73000,
    "pay_spread":{"p10":73000.0000,"median":73000.0000,"p90":73000.0000},
    "best_worth":53000,"outside_offer":45000}]},
    {"name":"No relief","chance_percent":10.00,"profit":0,"sales":0,"pay":0,
    "types":[{"name":"Rep","headcount":10,"verdict":"leaves","effort_percent":0,"mean_sales":0,
    "mean_pay":0,"best_worth":40000,"outside_offer":45000}]}],
    "expected_profit":629500,"worst_profit":0}
    `
  with_tool(() => {
    without = run_command("evaluate - --json", input: two_tier_reps).stdout
    expect run_command("evaluate - --json", input: with_what_ifs(two_tier_reps, what_ifs))
      == CommandResult { stdout: json.pretty(without.trim_suffix("}\n") + gained) + "\n" }
  })
}

test "a what-if's plan and figures are those of its lowered tiers, written in" with scenarios {
  own_tier = `{"threshold": 0, "rate_percent": 5}`
  close = `{"threshold": 240000, "rate_percent": 4}, {"threshold": 245000, "rate_percent": 15}`
  (tiers, relief, lowered) = each(
    (close, "0.01", close),
    (
      close,
      "10",
      `{"threshold": 215000, "rate_percent": 4}, {"threshold": 220000, "rate_percent": 15}`,
    ),
    (close, "40", `{"threshold": 145000, "rate_percent": 15}`),
    (close, "100", `{"threshold": 0, "rate_percent": 15}`),
    ("", "100", ""),
  )

  // Relief is for the whole team, though just one type changes.
  what_if = `{"name": "Raid", "types": ["Star"], "change_percent": {"offer": 50}, `
    + `"quota_relief_percent": `
    + "{relief}}"
  scenario = with_what_ifs(team.replace(own_tier, tiers), what_if)
  written_in = team.replace(own_tier, lowered).replace("110000", "165000")
  with_tool(() => {
    both = json.parse(run_command("evaluate - --json", input: scenario).stdout)
    alone = json.parse(run_command("evaluate - --json", input: written_in).stdout)
    for field in ["plan", "profit", "sales", "pay", "pay_spread", "types"] {
      expect both.at("what_ifs").item(0).at(field).tree() == alone.at(field).tree()
    }
  })
}

// Checks that `evaluate` prints its usual report on the scenario, and then this on the what-ifs.
fn expect_cases(scenario: Str, what_ifs: Str, ending: Str) {
  expect run_command("evaluate -", input: with_what_ifs(scenario, what_ifs))
    == CommandResult { stdout: run_command("evaluate -", input: scenario).stdout + ending }
}

test "relief keeps the Rookies in a bad year, and its tiers end the report" with scenarios {
  ending = """

    What if       Chance     Profit  Would coast  Would quit
    As described  75.00%  3,235,432  Veteran      nobody
    No relief      5.00%  1,723,823  Veteran      Rookie
    Bad year      20.00%  2,715,205  Veteran      nobody

    Expected profit: 3,055,806
    Worst profit: 1,723,823 (No relief)
    Tiers in Bad year: 16.70% above 185,000; 5.00% above 255,000; 13.80% above 505,000

    """
  with_zero = quota_relief.replace(`"No relief",`, `"No relief", "quota_relief_percent": 0,`)
  with_tool(() => {
    result = run_command("evaluate -", input: quota_relief)
    expect result.exit_code == 0 and result.stdout.ends_with(ending)
    expect run_command("evaluate -", input: with_zero) == result
  })
}

test "each what-if with relief has a line of tiers, in order, whatever its chance" with scenarios {
  regions = `
    {
      "margin_percent": 30,
      "rules": {"max_tiers": 3},
      "plan": {"base_pay": 40000, "tiers": [
        {"threshold": 0, "rate_percent": 2}, {"threshold": 200004, "rate_percent": 10},
        {"threshold": 480000, "rate_percent": 0}
      ]},
      "types": [{
        "name": "North", "headcount": 10, "sales_at_no_effort": 100000,
        "sales_at_full_effort": 500000, "uncertainty_percent": 0, "full_effort_cost": 20000,
        "cost_steepness": 1, "outside_offer": 45000
      }, {
        "name": "South", "headcount": 5, "sales_at_no_effort": 100000,
        "sales_at_full_effort": 500000, "uncertainty_percent": 0, "full_effort_cost": 20000,
        "cost_steepness": 1, "outside_offer": 45000
      }]
    }
    `
  what_ifs = `
    {"name": "Flood", "chance_percent": 10, "types": ["South"], "change_percent": {"sales": -10},
      "quota_relief_percent": 12.5},
    {"name": "Goodwill", "quota_relief_percent": 0.25}
    `
  ending = """

    What if       Chance     Profit  Would coast  Would quit
    As described  90.00%  1,080,005  nobody       nobody
    Flood         10.00%    870,005  nobody       nobody
    Goodwill       0.00%  1,075,805  nobody       nobody

    Expected profit: 1,059,005
    Worst profit: 870,005 (Flood)
    Tiers in Flood: 2.00% above 0; 10.00% above 175,004; 0.00% above 420,000
    Tiers in Goodwill: 2.00% above 0; 10.00% above 199,504; 0.00% above 478,800

    """
  with_tool(() => expect_cases(regions, what_ifs, ending))
}

test "a plan with no tiers has none after relief" with scenarios {
  salaried = reps
    .replace(reps_tier, "")
    .replace("30000", "45000")
    .replace(`"margin_percent": 30`, `"margin_percent": 60`)
  what_if = `
    {"name": "Bad year", "chance_percent": 50, "change_percent": {"sales": -10},
      "quota_relief_percent": 100}
    `
  ending = """

    What if       Chance   Profit  Would coast  Would quit
    As described  50.00%  150,000  Rep          nobody
    Bad year      50.00%   90,000  Rep          nobody

    Expected profit: 120,000
    Worst profit: 90,000 (Bad year)
    Tiers in Bad year: none

    """
  with_tool(() => expect_cases(salaried, what_if, ending))
}

test "a name in a line of tiers can't send codes to the terminal, or start a line" with scenarios {
  what_if = `{"name": "Bust\u001b[2J\nProfit", "quota_relief_percent": 0.01}`
  with_tool(() => {
    output = run_command("evaluate -", input: with_what_ifs(reps, what_if)).stdout
    expect output.ends_with("Profit: 7.00% above 200,000\n")
    expect not output.has(27) and output.count("\nProfit") == 1
  })
}

const unsure_reps = `
  {
    "margin_percent": 30,
    "rules": {
      "max_tiers": 1, "max_rate_percent": 20, "threshold_step": 50000, "rate_step_percent": 5
    },
    "plan": {"base_pay": 40000, "tiers": [{"threshold": 0, "rate_percent": 5}]},
    "types": [{
      "name": "Rep", "headcount": 10, "sales_at_no_effort": 100000, "sales_at_full_effort": 600000,
      "uncertainty_percent": 10, "full_effort_cost": 30000, "risk_tolerance": 40000,
      "outside_offer": 45000
    }]
  }
  `

test "both searches judge a plan with its relief, and list both plans' tiers" with scenarios {
  (option, fields, best_tier, starting_end, best_end, rise) = each(
    (
      "",
      `"chance_percent": 30, "quota_relief_percent": 25`,
      `"threshold": 350000, "rate_percent": 20`,
      "297,916\nWorst profit: 132,445 (Bad year)\nTiers in Bad year: 5.00% above 0\n",
      "804,000\nWorst profit: 580,000 (Bad year)\nTiers in Bad year: 20.00% above 250,000\n",
      "Expected profit rises by 506,084.",
    ),
    (
      "--worst-case",
      `"quota_relief_percent": 40`,
      `"threshold": 350000, "rate_percent": 15`,
      "368,832\nWorst profit: 132,445 (Bad year)\nTiers in Bad year: 5.00% above 0\n",
      "1,025,000\nWorst profit: 609,359 (Bad year)\nTiers in Bad year: 15.00% above 200,000\n",
      "Worst profit rises by 476,914.",
    ),
  )
  what_if = `{"name": "Bad year", "change_percent": {"sales": -20}, ` + fields + "}"
  scenario = with_what_ifs(unsure_reps, what_if)
  adopted = scenario.replace(`"threshold": 0, "rate_percent": 5`, best_tier)
  with_tool(() => {
    starting = run_command("evaluate -", input: scenario).stdout.replace("Plan,", "Starting plan,")
    best = run_command("evaluate -", input: adopted).stdout.replace("Plan,", "Best plan found,")
    expect starting.ends_with(starting_end) and best.ends_with(best_end)
    expect run_command("search - {option}", input: scenario)
      == CommandResult { stdout: "{starting}\n\n{best}\n{rise}\n" }
  })
}

test "a last tier that pays more than the margin is warned of, as it's written" with scenarios {
  scenario = `
    {
      "margin_percent": 30,
      "rules": {
        "max_tiers": 3, "max_rate_percent": 40, "threshold_step": 5000, "rate_step_percent": 0.1
      },
      "plan": {"base_pay": 40000, "tiers": [
        {"threshold": 200000, "rate_percent": 10}, {"threshold": 900000, "rate_percent": 30.1}
      ]},
      "types": [{
        "name": "Rep", "headcount": 10, "sales_at_no_effort": 200000,
        "sales_at_full_effort": 800000, "uncertainty_percent": 10, "full_effort_cost": 30000,
        "outside_offer": 45000
      }],
      "what_ifs": [{"name": "Bad year", "chance_percent": 20, "change_percent": {"sales": -10},
        "quota_relief_percent": 10}]
    }
    `
  ending = """
    Would quit: nobody
    Warning: sales above 900,000 pay 30.10%, more than the margin of 30.00%.

    What if       Chance     Profit  Would coast  Would quit
    As described  80.00%  1,391,866  nobody       nobody
    Bad year      20.00%  1,212,679  nobody       nobody

    Expected profit: 1,356,028
    Worst profit: 1,212,679 (Bad year)
    Tiers in Bad year: 10.00% above 180,000; 30.10% above 810,000

    """
  with_tool(() => {
    result = run_command("evaluate -", input: scenario)
    expect (result.exit_code, result.stderr) == (0, "") and result.stdout.ends_with(ending)

    expect not run_command("evaluate - --json", input: scenario).stdout.contains("margin")
  })
}

test "a search warns of both plans, and may still offer such a plan" with scenarios {
  // The only rate is 50%. From 900,000 it just buys full effort, and earns 170,000.
  scenario = textbook
    .replace(`"max_tiers": 1`, `"max_tiers": 1, "threshold_step": 100000, "rate_step_percent": 50`)
    .replace("[]", `[{"threshold": 0, "rate_percent": 100}]`)
  with_tool(() => {
    lines = run_command("search -", input: scenario).stdout.lines()
    expect lines.filter(line => line.starts_with("Warning")) == [
      "Warning: sales above 0 pay 100.00%, more than the margin of 25.00%.",
      "Warning: sales above 900,000 pay 50.00%, more than the margin of 25.00%.",
    ]
  })
}

test "a plan that's already the best isn't replaced by one that earns the same" with scenarios {
  scenario = `
    {
      "margin_percent": 30,
      "rules": {"max_tiers": 1, "threshold_step": 5000, "rate_step_percent": 0.1},
      "plan": {"base_pay": 0, "tiers": [{"threshold": 100000, "rate_percent": 20}]},
      "types": [{
        "name": "Rep", "headcount": 5, "sales_at_no_effort": 100000, "sales_at_full_effort": 600000,
        "uncertainty_percent": 5, "full_effort_cost": 25000, "outside_offer": 75000
      }]
    }
    `
  with_tool(() => {
    starting = run_command("evaluate -", input: scenario).stdout.replace("Plan,", "Starting plan,")
    expect starting.contains("\nProfit    400,000\n")
    expect run_command("search -", input: scenario)
      == CommandResult { stdout: "{starting}\nNo better plan was found.\n" }
  })
}

// With no commission the worst profit is 230,000.00, which is the highest there is. With 25% above
// 400,000 it's seven cents less, and far more is expected.
const slump = `
  {
    "margin_percent": 30,
    "rules": {
      "max_tiers": 1, "max_rate_percent": 30, "threshold_step": 100000, "rate_step_percent": 5
    },
    "plan": {"base_pay": 40000, "tiers": []},
    "types": [{
      "name": "Rep", "headcount": 10, "sales_at_no_effort": 350000, "sales_at_full_effort": 650000,
      "uncertainty_percent": 20, "full_effort_cost": 50000, "cost_steepness": 1,
      "outside_offer": 30000
    }],
    "what_ifs": [{"name": "Slump", "chance_percent": 10, "change_percent": {"sales": -40}}]
  }
  `

test "--worst-case doesn't give up expected profit for a few cents in the worst" with scenarios {
  scenario = slump.replace("[]", `[{"threshold": 0, "rate_percent": 5}]`)
  adopted = slump.replace("[]", `[{"threshold": 400000, "rate_percent": 25}]`)
  with_tool(() => {
    starting = run_command("evaluate -", input: scenario).stdout.replace("Plan,", "Starting plan,")
    best = run_command("evaluate -", input: adopted).stdout.replace("Plan,", "Best plan found,")
    expect best.ends_with("\nExpected profit: 852,455\nWorst profit: 230,000 (Slump)\n")
    expect run_command("search - --worst-case", input: scenario)
      == CommandResult { stdout: "{starting}\n\n{best}\nWorst profit rises by 105,000.\n" }
  })
}

test "--worst-case doesn't give up a cent of the starting plan's worst profit" with scenarios {
  with_tool(() => {
    starting = run_command("evaluate -", input: slump).stdout.replace("Plan,", "Starting plan,")
    expect starting.ends_with("\nExpected profit: 608,000\nWorst profit: 230,000 (Slump)\n")
    expect run_command("search - --worst-case", input: slump)
      == CommandResult { stdout: "{starting}\nNo better plan was found.\n" }
  })
}
