// What `search` prints: first without what-ifs, then with them, and then with --worst-case.
import json
import server/scenarios { CommandResult }
import ../main { with_tool }
import ../plan { Hundredths }
import ./inputs {
  ChangeInput, Input, PlanInput, TierPairs, TypeInput, harder_work, one_tier, paying, rep, reps,
  setbacks, team, team_evaluated, textbook, textbook_type, unsure_rep, what_if,
}

// What `evaluate` prints, under the title that a search gives it.
fn titled(title: Str, scenario: Input) -> Text { scenario.report().replace("Plan,", "{title},") }

// What a search prints if it goes from the scenario's plan to these tiers, up to its last line.
fn both_reports(scenario: Input, best_tiers: TierPairs) -> Text {
  best = scenario.with_tiers(best_tiers)
  titled("Starting plan", scenario) + "\n\n" + titled("Best plan found", best)
}

fn expect_search(scenario: Input, options: Str, reports: Str, last_line: Str) {
  expect scenario.run("search - {options}") == CommandResult { stdout: "{reports}\n{last_line}\n" }
}

test "search reports a better plan, which evaluate then agrees with" with scenarios {
  var small = team()
  small.rules.max_tiers = 1
  with_tool(() => {
    plans = json.parse(small.run("search - --json").stdout)
    expect plans.at("best").at("profit").float() > plans.at("starting").at("profit").float()

    adopted = Input { ..small, plan: plans.at("best").at("plan").decode<PlanInput>() }
    evaluated = json.parse(adopted.run("evaluate - --json").stdout)
    expect evaluated.at("profit").float() == plans.at("best").at("profit").float()

    text = small.run("search -").stdout
    expect text.starts_with(team_evaluated.replace("Plan,", "Starting plan,"))
    expect text.contains(titled("Best plan found", adopted))
  })
}

test "search ends by saying how much profit rises" with scenarios {
  // At a flat rate of r%, profit is (25 - r) * (2,000 + 800 r) - 30,000 until effort is full at
  // 10%.
  flat_rates = Input { ..textbook().with_tiers([(0, 5)]), rules: one_tier(threshold: 10_000_000) }
  with_tool(() => {
    expect flat_rates.run("search -").stdout.lines().filter(line => line.starts_with("Profit"))
      == ["Profit   90,000", "Profit    120,000", "Profit rises by 30,000."]
  })
}

// The best flat rate is 10%, which just buys full effort.
fn at_flat_rate(rate: Hundredths) -> Input {
  Input {
    ..textbook().with_tiers([(0, rate)]),
    rules: one_tier(threshold: 10_000_000, rate: 1),
    types: [TypeInput { ..textbook_type(), name: "Rep", headcount: 4 }],
  }
}

test "search prints both plans in full, and counts the rise from a loss" with scenarios {
  output = """
    Starting plan, with base pay of 30,000

    Sales above    Rate
              0  30.00%

    Type  Verdict  People  Effort      Sales      Pay  Pay p10  Pay p90  Over offer
    Rep   works         4  100.0%  1,000,000  330,000  330,000  330,000     290,000

    Sales   4,000,000
    Pay     1,320,000
    Profit   -320,000

    Spread of pay: p10 330,000, median 330,000, p90 330,000
    Would coast: nobody
    Would quit: nobody
    Warning: sales above 0 pay 30.00%, more than the margin of 25.00%.


    Best plan found, with base pay of 30,000

    Sales above    Rate
              0  10.00%

    Type  Verdict  People  Effort      Sales      Pay  Pay p10  Pay p90  Over offer
    Rep   works         4  100.0%  1,000,000  130,000  130,000  130,000      90,000

    Sales   4,000,000
    Pay       520,000
    Profit    480,000

    Spread of pay: p10 130,000, median 130,000, p90 130,000
    Would coast: nobody
    Would quit: nobody

    Profit rises by 800,000.

    """
  with_tool(() => {
    expect at_flat_rate(30).run("search -") == CommandResult { stdout: output }
  })
}

test "in JSON a search has the starting plan's report, and then the best plan's" with scenarios {
  plans = `
    {"starting":{"plan":{"base_pay":30000,"tiers":[{"threshold":0,"rate_percent":5.00}]},
    "profit":360000,"sales":2400000,"pay":240000,"pay_spread":{"p10":60000.0000,
    "median":60000.0000,"p90":60000.0000},"types":[{"name":"Rep","headcount":4,"verdict":"works",
    "effort_percent":50,"mean_sales":600000,"mean_pay":60000,"pay_spread":{"p10":60000.0000,
    "median":60000.0000,"p90":60000.0000},"best_worth":50000,"outside_offer":0}]},
    "best":{"plan":{"base_pay":30000,"tiers":[{"threshold":0,"rate_percent":10.00}]},
    "profit":480000,"sales":4000000,"pay":520000,"pay_spread":{"p10":130000.0000,
    "median":130000.0000,"p90":130000.0000},"types":[{"name":"Rep","headcount":4,
    "verdict":"works","effort_percent":100,"mean_sales":1000000,"mean_pay":130000,
    "pay_spread":{"p10":130000.0000,"median":130000.0000,"p90":130000.0000},"best_worth":90000,
    "outside_offer":0}]}}
    `
  with_tool(() => {
    expect at_flat_rate(5).run("search - --json")
      == CommandResult { stdout: json.pretty(plans) + "\n" }
  })
}

test "search says so when it can't improve the plan" with scenarios {
  var no_tiers = team().with_tiers([])
  no_tiers.rules.max_tiers = 0
  with_tool(() => {
    expect no_tiers.run("search -").stdout.ends_with("\nNo better plan was found.\n")
  })
}

test "a plan that's already the best isn't replaced by one that earns the same" with scenarios {
  seller = TypeInput {
    ..unsure_rep(),
    headcount: 5,
    uncertainty_percent: 5,
    full_effort_cost: 25_000,
    outside_offer: 75_000,
  }

  scenario = Input {
    ..reps(),
    rules: one_tier(threshold: 5000, rate: 0.1),
    plan: paying(0, [(100_000, 20)]),
    types: [seller],
  }

  with_tool(() => {
    starting = titled("Starting plan", scenario)
    expect starting.contains("\nProfit    400,000\n")
    expect_search(scenario, "", starting, "No better plan was found.")
  })
}

test "a search warns of both plans, and may still offer such a plan" with scenarios {
  // The only rate is 50%. From 900,000 it just buys full effort, and earns 170,000.
  scenario = Input {
    ..textbook().with_tiers([(0, 100)]),
    rules: one_tier(threshold: 100_000, rate: 50),
  }

  with_tool(() => {
    lines = scenario.run("search -").stdout.lines()
    expect lines.filter(line => line.starts_with("Warning")) == [
      "Warning: sales above 0 pay 100.00%, more than the margin of 25.00%.",
      "Warning: sales above 900,000 pay 50.00%, more than the margin of 25.00%.",
    ]
  })
}

test "search gives up profit as described for a higher expected profit" with scenarios {
  scenario = reps().with_what_ifs(setbacks)
  with_tool(() => {
    reports = both_reports(scenario, [(200_000, 9)])
    expect reports.contains("\nExpected profit: 673,200\nWorst profit: 0 (Harder work)\n")
    expect reports.ends_with("\nExpected profit: 911,400\nWorst profit: 0 (Poaching)\n")
    expect_search(scenario, "", reports, "Expected profit rises by 238,200.")
  })
}

test "the last line is about the expected profit, unless --worst-case was given" with scenarios {
  with_tool(() => {
    expect reps()
      .with_what_ifs([harder_work])
      .run("search -").stdout
      .ends_with("Worst profit: 930,000 (As described)\n\nExpected profit rises by 237,000.\n")
  })
}

test "the last line is about the expected profit, even if no what-if has a chance" with scenarios {
  scenario = at_flat_rate(5).with_what_ifs([what_if("Boom", none, ChangeInput { sales: 10 })])
  with_tool(() => {
    expect_search(
      scenario,
      "",
      both_reports(scenario, [(0, 10)]),
      "Expected profit rises by 120,000.",
    )
  })
}

test "both searches judge a plan with its relief, and list both plans' tiers" with scenarios {
  slow_sales = ChangeInput { sales: -20 }
  (options, bad_year, best_rate, starting_end, best_end, rise) = each(
    (
      "",
      what_if("Bad year", 30, slow_sales).with_relief(25),
      Hundredths(20),
      "297,916\nWorst profit: 132,445 (Bad year)\nTiers in Bad year: 5.00% above 0\n",
      "804,000\nWorst profit: 580,000 (Bad year)\nTiers in Bad year: 20.00% above 250,000\n",
      "Expected profit rises by 506,084.",
    ),
    (
      "--worst-case",
      what_if("Bad year", none, slow_sales).with_relief(40),
      Hundredths(15),
      "368,832\nWorst profit: 132,445 (Bad year)\nTiers in Bad year: 5.00% above 0\n",
      "1,025,000\nWorst profit: 609,359 (Bad year)\nTiers in Bad year: 15.00% above 200,000\n",
      "Worst profit rises by 476,914.",
    ),
  )
  scenario = Input {
    ..reps(),
    rules: one_tier(threshold: 50_000, rate: 5, max_rate: 20),
    plan: paying(40_000, [(0, 5)]),
    types: [TypeInput { ..unsure_rep(), risk_tolerance: 40_000 }],
    what_ifs: [bad_year],
  }

  with_tool(() => {
    reports = both_reports(scenario, [(350_000, best_rate)])
    expect reports.contains("{starting_end}\n\nBest plan found,") and reports.ends_with(best_end)
    expect_search(scenario, options, reports, rise)
  })
}

test "--worst-case and an empty list change nothing without what-ifs" with scenarios {
  command = each("search - --tries 2", "search - --tries 2 --json")
  with_tool(() => {
    expect textbook().with_what_ifs([]).run("{command} --worst-case") == textbook().run(command)
  })
}

test "--worst-case gives up expected profit for a higher worst profit" with scenarios {
  scenario = reps().with_what_ifs(setbacks)
  with_tool(() => {
    reports = both_reports(scenario, [(0, 10)])
    expect reports.ends_with("\nExpected profit: 700,000\nWorst profit: 700,000 (As described)\n")
    expect_search(scenario, "--worst-case", reports, "Worst profit rises by 700,000.")
  })
}

test "--worst-case raises the expected profit if no plan changes the worst" with scenarios {
  exodus = what_if("Exodus", none, ChangeInput { offer: 1000 })
  scenario = reps().with_tiers([]).with_what_ifs([harder_work, exodus])
  with_tool(() => {
    reports = both_reports(scenario, [(200_000, 9)])
    expect reports.contains("\nExpected profit: 0\nWorst profit: 0 (As described)\n")
    expect reports.ends_with("\nExpected profit: 930,000\nWorst profit: 0 (Exodus)\n")
    expect_search(scenario, "--worst-case", reports, "Expected profit rises by 930,000.")
  })
}

// With no commission the worst profit is 230,000.00, which is the highest there is. With 25% above
// 400,000 it's seven cents less, and far more is expected.
fn slump(tiers: TierPairs) -> Input {
  seller = TypeInput {
    ..rep(),
    sales_at_no_effort: 350_000,
    sales_at_full_effort: 650_000,
    uncertainty_percent: 20,
    full_effort_cost: 50_000,
  }

  Input {
    ..reps(),
    rules: one_tier(threshold: 100_000, rate: 5, max_rate: 30),
    plan: paying(40_000, tiers),
    types: [seller],
    what_ifs: [what_if("Slump", 10, ChangeInput { sales: -40 })],
  }
}

test "--worst-case doesn't give up expected profit for a few cents in the worst" with scenarios {
  scenario = slump([(0, 5)])
  with_tool(() => {
    reports = both_reports(scenario, [(400_000, 25)])
    expect reports.ends_with("\nExpected profit: 852,455\nWorst profit: 230,000 (Slump)\n")
    expect_search(scenario, "--worst-case", reports, "Worst profit rises by 105,000.")
  })
}

test "--worst-case doesn't give up a cent of the starting plan's worst profit" with scenarios {
  with_tool(() => {
    starting = titled("Starting plan", slump([]))
    expect starting.ends_with("\nExpected profit: 608,000\nWorst profit: 230,000 (Slump)\n")
    expect_search(slump([]), "--worst-case", starting, "No better plan was found.")
  })
}
