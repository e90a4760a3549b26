// These tests run the real main on a simulated machine.
import json
import server/scenarios { CommandResult, run_command }
import ./plan { Plan }

const team: Str = embed "../examples/team.json"
const team_evaluated: Str = embed "../examples/team.evaluate.txt"

fn with_tool(scene: fn()) {
  scenarios.run(main, autostart: false, files: [("team.json", team)], scene)
}

test "evaluate reports on a file, or on standard input" with scenarios {
  with_tool(() => {
    expect run_command("evaluate team.json") == CommandResult { stdout: team_evaluated }
    expect run_command("evaluate -", input: team) == CommandResult { stdout: team_evaluated }
  })
}

test "a plan that everyone quits has no sales and no spread" with scenarios {
  unpaid = team.replace(`40000, "tiers": [{"threshold": 0, "rate_percent": 5}]`, "0")
  with_tool(() => {
    output = run_command("evaluate -", input: unpaid).stdout
    expect output.starts_with("Plan, with base pay of 0\n\nNo commission\n")
    expect output.ends_with("""
      Sales   0
      Pay     0
      Profit  0

      Spread of pay: nobody stays
      Would coast: nobody
      Would quit: Rookie, Steady, Veteran, Star

      """)
  })
}

test "a type's name can't send codes to the terminal" with scenarios {
  with_tool(() => {
    output = run_command("evaluate -", input: team.replace("Star", `Star\u001b[2J`)).stdout
    expect output.count("[2J") == 2 and not output.has(27)
  })
}

test "a bad scenario exits with 1, and a missing file or command with 2" with scenarios {
  with_tool(() => {
    expect run_command("evaluate -", input: team.replace(`"max_tiers": 3`, `"max_tiers": 0`))
      == CommandResult {
        exit_code: 1,
        stderr: "commission: the plan has more tiers than max_tiers\n",
      }

    expect run_command("evaluate x")
      == CommandResult { exit_code: 2, stderr: "commission: \"x\": no such file or folder\n" }
    expect run_command("").exit_code == 2
  })
}

test "search reports a better plan, which evaluate then agrees with" with scenarios {
  small = team.replace(`"max_tiers": 3`, `"max_tiers": 1`)
  with_tool(() => {
    output = run_command("search - --json", input: small).stdout
    plans = json.parse(output)
    expect plans.at("best").at("profit").float() > plans.at("starting").at("profit").float()

    best = plans.at("best").at("plan").decode<Plan>()
    adopted = small.replace(`[{"threshold": 0, "rate_percent": 5}]`, json.encode(best.tiers))
    evaluated = json.parse(run_command("evaluate - --json", input: adopted).stdout)
    expect evaluated.at("profit").float() == plans.at("best").at("profit").float()

    text = run_command("search -", input: small).stdout
    expect text.starts_with(team_evaluated.replace("Plan,", "Starting plan,"))
    expect text.contains(
      run_command("evaluate -", input: adopted).stdout.replace("Plan,", "Best plan found,")
    )
  })
}

test "search says so when it can't improve the plan" with scenarios {
  no_tiers = team
    .replace(`{"threshold": 0, "rate_percent": 5}`, "")
    .replace(`"max_tiers": 3`, `"max_tiers": 0`)
  with_tool(() => {
    expect run_command("search -", input: no_tiers).stdout
      .ends_with("\nNo better plan was found.\n")
  })
}
