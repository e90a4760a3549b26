// What `evaluate` reports on a scenario's what-ifs, first without relief and then with it.
import json
import server/scenarios { CommandResult, run_command }
import ../main { with_tool }
import ../plan { Hundredths }
import ./inputs {
  ChangeInput, Input, RulesInput, TierPairs, TypeInput, WhatIfInput, paying, rep, reps, team,
  textbook, textbook_type, unsure_rep, what_if,
}

const quota_relief: Str = embed "../../examples/quota_relief.json"

// Checks that `evaluate` prints its usual report on the scenario, and then this on the what-ifs.
fn expect_cases(scenario: Input, what_ifs: List<WhatIfInput>, ending: Str) {
  expect scenario.with_what_ifs(what_ifs).run("evaluate -")
    == CommandResult { stdout: scenario.report() + ending }
}

// The same for JSON, whose object gains these members.
fn expect_members(scenario: Input, what_ifs: List<WhatIfInput>, gained: Str) {
  without = scenario.run("evaluate - --json").stdout
  expect scenario.with_what_ifs(what_ifs).run("evaluate - --json")
    == CommandResult { stdout: json.pretty(without.trim_suffix("}\n") + gained) + "\n" }
}

const figures: List<Text> = ["profit", "sales", "pay", "pay_spread", "types"]

// Checks that in JSON the first what-if has the same `fields` as a scenario with it written in.
fn expect_written_in(scenario: Input, written_in: Input, fields: [Text]) {
  both = json.parse(scenario.run("evaluate - --json").stdout)
  alone = json.parse(written_in.run("evaluate - --json").stdout)
  for field in fields {
    expect both.at("what_ifs").item(0).at(field).tree() == alone.at(field).tree()
  }
}

test "a plan's report ends with its cases, and the expected and worst profits" with scenarios {
  on_a_cliff = team().with_tiers([(230_000, 14.9), (335_000, 5.3), (645_000, 13.4)])
  what_ifs: List<WhatIfInput> = [
    what_if("Slow year", 25, ChangeInput { sales: -5 }),
    what_if("Harder work", 15, ChangeInput { cost: 10 }),
    WhatIfInput { ..what_if("Poaching", 10, ChangeInput { offer: 20 }), types: ["Star", "Star"] },
    what_if("Nerves", none, ChangeInput { uncertainty: 50, risk_tolerance: -40 }),
  ]
  ending = """

    What if       Chance     Profit  Would coast  Would quit
    As described  50.00%  3,334,010  Veteran      nobody
    Slow year     25.00%  1,951,520  Veteran      Rookie
    Harder work   15.00%  2,029,897  Veteran      Rookie
    Poaching      10.00%  3,334,010  Veteran      nobody
    Nerves         0.00%  2,213,414  Veteran      Rookie

    Expected profit: 2,792,770
    Worst profit: 1,951,520 (Slow year)

    """
  with_tool(() => expect_cases(on_a_cliff, what_ifs, ending))
}

test "in JSON a plan's report gains its what-ifs, and the two profits" with scenarios {
  scenario = Input {
    ..reps(),
    plan: paying(45_004, [(0, 10)]),
    types: [TypeInput { ..rep(), outside_offer: 50_003 }],
  }

  what_ifs: List<WhatIfInput> = [
    what_if("Poaching", 12.5, ChangeInput { offer: 50 }),
    what_if("Boom", 20, ChangeInput { sales: 10 }),
  ]
  gained = `
    ,"what_ifs":[{"name":"Poaching","chance_percent":12.50,"profit":0,"sales":0,"pay":0,
    "types":[{"name":"Rep","headcount":10,"verdict":"leaves","effort_percent":0,"mean_sales":0,
    "mean_pay":0,"best_worth":75004,"outside_offer":75005}]},
    {"name":"Boom","chance_percent":20.00,"profit":649960,"sales":5500000,"pay":1000040,
    "pay_spread":{"p10":100004.0000,"median":100004.0000,"p90":100004.0000},
    "types":[{"name":"Rep","headcount":10,"verdict":"works","effort_percent":100,
    "mean_sales":550000,"mean_pay":100004,
    "pay_spread":{"p10":100004.0000,"median":100004.0000,"p90":100004.0000},
    "best_worth":80004,"outside_offer":50003}]}],"expected_profit":501215,"worst_profit":0}
    `
  with_tool(() => expect_members(scenario, what_ifs, gained))
}

test "a what-if's figures are those of the scenario with its numbers written in" with scenarios {
  strict = Input { ..team(), coasting_below_percent: 50 }
  change = ChangeInput { sales: 12.5, uncertainty: 0.1, cost: -3, risk_tolerance: -75, offer: 0.01 }
  all_at_once = WhatIfInput { name: "All at once", types: ["Steady"], change_percent: change }

  var written_in = copy strict
  written_in.types[1] = TypeInput {
    ..strict.types[1],
    sales_at_no_effort: 225_000,
    sales_at_full_effort: 900_000,
    uncertainty_percent: 15.02,
    full_effort_cost: 33_950,
    risk_tolerance: 10_000,
    outside_offer: 52_005,
  }

  with_tool(() => expect_written_in(strict.with_what_ifs([all_at_once]), written_in, figures))
}

const unsafe_name = "Bust\u{1b}[2J\nProfit"

test "a what-if's name can't send codes to the terminal, or start a line" with scenarios {
  scenario = reps().with_what_ifs([what_if(unsafe_name, none, ChangeInput { sales: -100 })])
  with_tool(() => {
    output = scenario.report()
    expect output.count("[2J") == 2 and not output.has(27) and output.count("\nProfit") == 1
  })
}

test "relief keeps the Rookies in a bad year, and its tiers end the report" with scenarios {
  ending = """

    What if       Chance     Profit  Would coast  Would quit
    As described  75.00%  3,235,432  Veteran      nobody
    No relief      5.00%  1,723,823  Veteran      Rookie
    Bad year      20.00%  2,715,205  Veteran      nobody

    Expected profit: 3,055,806
    Worst profit: 1,723,823 (No relief)
    Tiers in Bad year: 16.70% above 185,000; 5.00% above 255,000; 13.80% above 505,000

    """
  var with_zero = json.decode_strict<Input>(quota_relief)
  edit what_ifs = with_zero.what_ifs else panic("the example has what-ifs")
  what_ifs[0].quota_relief_percent = 0
  with_tool(() => {
    result = run_command("evaluate -", input: quota_relief)
    expect result.exit_code == 0 and result.stdout.ends_with(ending)
    expect with_zero.run("evaluate -") == result
  })
}

test "each what-if with relief has a line of tiers, in order, whatever its chance" with scenarios {
  north = TypeInput { ..rep(), name: "North", outside_offer: 45_000 }
  regions = Input {
    ..reps(),
    rules: RulesInput { max_tiers: 3 },
    plan: paying(40_000, [(0, 2), (200_004, 10), (480_000, 0)]),
    types: [north, TypeInput { ..north, name: "South", headcount: 5 }],
  }

  flood = what_if("Flood", 10, ChangeInput { sales: -10 }).with_relief(12.5)
  what_ifs: List<WhatIfInput> = [
    WhatIfInput { ..flood, types: ["South"] },
    WhatIfInput { name: "Goodwill", quota_relief_percent: 0.25 },
  ]
  ending = """

    What if       Chance     Profit  Would coast  Would quit
    As described  90.00%  1,080,005  nobody       nobody
    Flood         10.00%    870,005  nobody       nobody
    Goodwill       0.00%  1,075,805  nobody       nobody

    Expected profit: 1,059,005
    Worst profit: 870,005 (Flood)
    Tiers in Flood: 2.00% above 0; 10.00% above 175,004; 0.00% above 420,000
    Tiers in Goodwill: 2.00% above 0; 10.00% above 199,504; 0.00% above 478,800

    """
  with_tool(() => expect_cases(regions, what_ifs, ending))
}

test "relief merges tiers that land together, and lowers a cap too" with scenarios {
  scenario = Input {
    ..textbook().with_tiers([(240_000, 4), (245_000, 15), (900_000, 0)]),
    rules: RulesInput { max_tiers: 3, threshold_step: 5000 },
    types: [TypeInput { ..textbook_type(), name: "Rep", headcount: 2 }],
    what_ifs: [
      WhatIfInput { name: "Deep", chance_percent: 20, quota_relief_percent: 40 },
      WhatIfInput { name: "Total", chance_percent: 10, quota_relief_percent: 100 },
    ],
  }

  report = """
    Plan, with base pay of 30,000

    Sales above    Rate
        240,000   4.00%
        245,000  15.00%
        900,000   0.00%

    Type  Verdict  People  Effort    Sales      Pay  Pay p10  Pay p90  Over offer
    Rep   works         2   87.5%  900,000  128,450  128,450  128,450      97,825

    Sales   1,800,000
    Pay       256,900
    Profit    193,100

    Spread of pay: p10 128,450, median 128,450, p90 128,450
    Would coast: nobody
    Would quit: nobody

    What if       Chance   Profit  Would coast  Would quit
    As described  70.00%  193,100  nobody       nobody
    Deep          20.00%   91,500  nobody       nobody
    Total         10.00%   40,000  Rep          nobody

    Expected profit: 157,470
    Worst profit: 40,000 (Total)
    Tiers in Deep: 15.00% above 145,000; 0.00% above 540,000
    Tiers in Total: 0.00% above 0

    """
  with_tool(() => {
    expect scenario.run("evaluate -") == CommandResult { stdout: report }
  })
}

test "a plan with no tiers has none after relief" with scenarios {
  salaried = Input {
    ..reps(),
    margin_percent: 60,
    plan: paying(45_000, []),
    types: [TypeInput { ..rep(), outside_offer: 45_000 }],
  }

  bad_year = what_if("Bad year", 50, ChangeInput { sales: -10 }).with_relief(100)
  ending = """

    What if       Chance   Profit  Would coast  Would quit
    As described  50.00%  150,000  Rep          nobody
    Bad year      50.00%   90,000  Rep          nobody

    Expected profit: 120,000
    Worst profit: 90,000 (Bad year)
    Tiers in Bad year: none

    """
  with_tool(() => expect_cases(salaried, [bad_year], ending))
}

test "in JSON a what-if with relief gains its plan, and one without doesn't" with scenarios {
  scenario = Input {
    ..reps(),
    rules: RulesInput { max_tiers: 2, threshold_step: 10_000 },
    plan: paying(40_000, [(250_000, 10), (380_000, 20)]),
    types: [TypeInput { ..rep(), outside_offer: 45_000 }],
  }

  what_ifs: List<WhatIfInput> = [
    what_if("Bad year", 25, ChangeInput { sales: -10 }).with_relief(10),
    what_if("No relief", 10, ChangeInput { sales: -20 }),
  ]
  gained = `
    ,"what_ifs":[{"name":"Bad year","chance_percent":25.00,"plan":{"base_pay":40000,
    "tiers":[{"threshold":230000,"rate_percent":10.00},{"threshold":340000,"rate_percent":20.00}]},
    "profit":620000,"sales":4500000,"pay":730000,
    "pay_spread":{"p10":73000.0000,"median":73000.0000,"p90":73000.0000},
    "types":[{"name":"Rep","headcount":10,"verdict":"works","effort_percent":100,
    "mean_sales":450000,"mean_pay":73000,
    "pay_spread":{"p10":73000.0000,"median":73000.0000,"p90":73000.0000},
    "best_worth":53000,"outside_offer":45000}]},
    {"name":"No relief","chance_percent":10.00,"profit":0,"sales":0,"pay":0,
    "types":[{"name":"Rep","headcount":10,"verdict":"leaves","effort_percent":0,"mean_sales":0,
    "mean_pay":0,"best_worth":40000,"outside_offer":45000}]}],
    "expected_profit":629500,"worst_profit":0}
    `
  with_tool(() => expect_members(scenario, what_ifs, gained))
}

test "a what-if's plan and figures are those of its lowered tiers, written in" with scenarios {
  close: TierPairs = [(240_000, 4), (245_000, 15)]
  (tiers, relief, lowered): (TierPairs, Hundredths, TierPairs) = each(
    (close, 0.01, close),
    (close, 10, [(215_000, 4), (220_000, 15)]),
    (close, 40, [(145_000, 15)]),
    (close, 100, [(0, 15)]),
    ([], 100, []),
  )

  // Relief is for the whole team, though just one type changes.
  raid = WhatIfInput { ..what_if("Raid", none, ChangeInput { offer: 50 }), types: ["Star"] }
  scenario = team().with_tiers(tiers).with_what_ifs([raid.with_relief(relief)])
  var written_in = team().with_tiers(lowered)
  written_in.types[3].outside_offer = 165_000
  with_tool(() => expect_written_in(scenario, written_in, figures + ["plan"]))
}

test "a name in a line of tiers can't send codes to the terminal, or start a line" with scenarios {
  scenario = reps().with_what_ifs([WhatIfInput { name: unsafe_name, quota_relief_percent: 0.01 }])
  with_tool(() => {
    output = scenario.report()
    expect output.ends_with("Profit: 7.00% above 200,000\n")
    expect not output.has(27) and output.count("\nProfit") == 1
  })
}

test "a last tier that pays more than the margin is warned of, as it's written" with scenarios {
  seller = TypeInput { ..unsure_rep(), sales_at_no_effort: 200_000, sales_at_full_effort: 800_000 }
  scenario = Input {
    ..reps(),
    rules: team().rules,
    plan: paying(40_000, [(200_000, 10), (900_000, 30.1)]),
    types: [seller],
    what_ifs: [what_if("Bad year", 20, ChangeInput { sales: -10 }).with_relief(10)],
  }

  ending = """
    Would quit: nobody
    Warning: sales above 900,000 pay 30.10%, more than the margin of 30.00%.

    What if       Chance     Profit  Would coast  Would quit
    As described  80.00%  1,391,866  nobody       nobody
    Bad year      20.00%  1,212,679  nobody       nobody

    Expected profit: 1,356,028
    Worst profit: 1,212,679 (Bad year)
    Tiers in Bad year: 10.00% above 180,000; 30.10% above 810,000

    """
  with_tool(() => {
    result = scenario.run("evaluate -")
    expect (result.exit_code, result.stderr) == (0, "") and result.stdout.ends_with(ending)

    expect not scenario.run("evaluate - --json").stdout.contains("margin")
  })
}
