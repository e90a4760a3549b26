// What `evaluate` reports on a scenario that has no what-ifs.
import server/scenarios { CommandResult, run_command }
import ../main { with_tool }
import ../plan { Hundredths }
import ./inputs {
  Input, PlanInput, RulesInput, TypeInput, paying, team, team_evaluated, team_json, textbook_type,
}

test "evaluate reports on a file, or on standard input" with scenarios {
  with_tool(() => {
    expect run_command("evaluate team.json") == CommandResult { stdout: team_evaluated }
    expect run_command("evaluate -", input: team_json) == CommandResult { stdout: team_evaluated }
  })
}

test "a plan that everyone quits has no sales and no spread" with scenarios {
  unpaid = Input { ..team(), plan: PlanInput { base_pay: 0 } }
  with_tool(() => {
    output = unpaid.report()
    expect output.starts_with("Plan, with base pay of 0\n\nNo commission\n")
    expect output.ends_with("""
      Sales   0
      Pay     0
      Profit  0

      Spread of pay: nobody stays
      Would coast: nobody
      Would quit: Rookie, Steady, Veteran, Star

      """)
  })
}

// Under a flat 10% this type gives full effort, so its median sales are `sales`.
fn eager_type(name: Str, sales: Int, headcount: Int, uncertainty_percent: Hundredths) -> TypeInput {
  TypeInput {
    ..textbook_type(),
    name,
    headcount,
    sales_at_no_effort: sales / 2,
    sales_at_full_effort: sales,
    uncertainty_percent,
    full_effort_cost: 1000,
  }
}

test "a team's percentile may fall between far-apart types" with scenarios {
  // Each type has a headcount and an uncertainty.
  (inside, field, spread): ((Int, Hundredths), (Int, Hundredths), Str) = each(
    ((5, 5), (5, 5), "p10 19,158, median 33,333, p90 104,208"),
    ((1, 2), (9, 2), "p10 33,311, median 99,721, p90 102,441"),
    ((5, 5), (5, 0), "p10 19,158, median 100,000, p90 100,000"),
  )
  scenario = Input {
    margin_percent: 30,
    rules: RulesInput { max_tiers: 2 },
    plan: paying(0, [(0, 10)]),
    types: [
      eager_type("Inside", 200_000, inside.0, inside.1),
      eager_type("Field", 1_000_000, field.0, field.1),
    ],
  }

  with_tool(() => {
    expect scenario.report().lines().filter(line => line.starts_with("Spread"))
      == ["Spread of pay: {spread}"]
  })
}

test "a type's name can't send codes to the terminal" with scenarios {
  var scenario = team()
  scenario.types[3].name = "Star\u{1b}[2J"
  with_tool(() => {
    output = scenario.report()
    expect output.count("[2J") == 2 and not output.has(27)
  })
}
