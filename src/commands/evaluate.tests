// What `evaluate` reports on a scenario that has no what-ifs.
import json
import server/scenarios { CommandResult, run_command, write_file }
import ../main { with_tool }
import ../plan { Hundredths }
import ./inputs {
  Input, PlanInput, RulesInput, TypeInput, paying, team, team_evaluated, team_json, textbook,
  textbook_type,
}

test "evaluate reports on a file, or on standard input" with scenarios {
  with_tool(() => {
    expect run_command("evaluate team.json") == CommandResult { stdout: team_evaluated }
    expect run_command("evaluate -", input: team_json) == CommandResult { stdout: team_evaluated }
  })
}

fn keen() -> TypeInput {
  TypeInput { ..textbook_type(), name: "Keen", headcount: 3, outside_offer: 50_000 }
}

fn easy() -> TypeInput {
  TypeInput {
    ..keen(),
    name: "Easy",
    headcount: 2,
    full_effort_cost: 80_000,
    outside_offer: 40_000,
  }
}

test "a type stays for an equal offer, leaves for 1 more, and may coast" with scenarios {
  courted = TypeInput { ..keen(), name: "Courted", headcount: 4, outside_offer: 50_001 }
  scenario = Input {
    ..textbook().with_tiers([(0, 5)]),
    coasting_below_percent: 40,
    types: [keen(), easy(), courted],
  }

  report = """
    Plan, with base pay of 30,000

    Sales above   Rate
              0  5.00%

    Type     Verdict  People  Effort    Sales     Pay  Pay p10  Pay p90  Over offer
    Keen     works         3   50.0%  600,000  60,000   60,000   60,000           0
    Easy     coasts        2   25.0%  400,000  50,000   50,000   50,000       5,000
    Courted  leaves        4       -        -       -        -        -          -1

    Sales   2,600,000
    Pay       280,000
    Profit    370,000

    Spread of pay: p10 50,000, median 60,000, p90 60,000
    Would coast: Easy
    Would quit: Courted

    """
  with_tool(() => {
    write_file("team.json", json.encode(scenario))
    expect run_command("evaluate team.json") == CommandResult { stdout: report }
  })
}

test "each type takes the better of two very different efforts" with scenarios {
  scenario = Input {
    margin_percent: 30,
    rules: RulesInput { max_tiers: 2 },
    plan: paying(30_000, [(0, 1), (880_000, 30)]),
    types: [
      TypeInput { ..textbook_type(), name: "Tempted", headcount: 1 },
      TypeInput { ..textbook_type(), name: "Unmoved", headcount: 3, full_effort_cost: 50_000 },
    ],
  }

  report = """
    Plan, with base pay of 30,000

    Sales above    Rate
              0   1.00%
        880,000  30.00%

    Type     Verdict  People  Effort      Sales     Pay  Pay p10  Pay p90  Over offer
    Tempted  works         1  100.0%  1,000,000  74,800   74,800   74,800      34,800
    Unmoved  coasts        3    8.0%    264,000  32,640   32,640   32,640      32,320

    Sales   1,792,000
    Pay       172,720
    Profit    364,880

    Spread of pay: p10 32,640, median 32,640, p90 74,800
    Would coast: Unmoved
    Would quit: nobody

    """
  with_tool(() => {
    expect scenario.run("evaluate -") == CommandResult { stdout: report }
  })
}

test "a type that leaves shows just how far the plan is from its offer" with scenarios {
  scenario = Input { ..textbook(), types: [keen(), easy()] }
  report = """
    Plan, with base pay of 30,000

    No commission

    Type  Verdict  People  Effort  Sales  Pay  Pay p10  Pay p90  Over offer
    Keen  leaves        3       -      -    -        -        -     -20,000
    Easy  leaves        2       -      -    -        -        -     -10,000

    Sales   0
    Pay     0
    Profit  0

    Spread of pay: nobody stays
    Would coast: nobody
    Would quit: Keen, Easy

    """
  with_tool(() => {
    expect scenario.run("evaluate -") == CommandResult { stdout: report }
  })
}

test "a plan that everyone quits has no sales and no spread" with scenarios {
  unpaid = Input { ..team(), plan: PlanInput { base_pay: 0 } }
  with_tool(() => {
    output = unpaid.report()
    expect output.starts_with("Plan, with base pay of 0\n\nNo commission\n")
    expect output.ends_with("""
      Sales   0
      Pay     0
      Profit  0

      Spread of pay: nobody stays
      Would coast: nobody
      Would quit: Rookie, Steady, Veteran, Star

      """)
  })
}

// Under a flat 10% this type gives full effort, so its median sales are `sales`.
fn eager_type(name: Str, sales: Int, headcount: Int, uncertainty_percent: Hundredths) -> TypeInput {
  TypeInput {
    ..textbook_type(),
    name,
    headcount,
    sales_at_no_effort: sales / 2,
    sales_at_full_effort: sales,
    uncertainty_percent,
    full_effort_cost: 1000,
  }
}

test "a team's percentile may fall between far-apart types" with scenarios {
  // Each type has a headcount and an uncertainty.
  (inside, field, spread): ((Int, Hundredths), (Int, Hundredths), Str) = each(
    ((5, 5), (5, 5), "p10 19,158, median 33,333, p90 104,208"),
    ((1, 2), (9, 2), "p10 33,311, median 99,721, p90 102,441"),
    ((5, 5), (5, 0), "p10 19,158, median 100,000, p90 100,000"),
  )
  scenario = Input {
    margin_percent: 30,
    rules: RulesInput { max_tiers: 2 },
    plan: paying(0, [(0, 10)]),
    types: [
      eager_type("Inside", 200_000, inside.0, inside.1),
      eager_type("Field", 1_000_000, field.0, field.1),
    ],
  }

  with_tool(() => {
    expect scenario.report().lines().filter(line => line.starts_with("Spread"))
      == ["Spread of pay: {spread}"]
  })
}

test "a type's name can't send codes to the terminal" with scenarios {
  var scenario = team()
  scenario.types[3].name = "Star\u{1b}[2J"
  with_tool(() => {
    output = scenario.report()
    expect output.count("[2J") == 2 and not output.has(27)
  })
}
