// The options and the exit codes. These tests run the real main on a simulated machine, as do those
// in commands/, which check what each command prints.
import json
import server/scenarios { CommandResult, run_command, start_command }
import ./commands/inputs {
  ChangeInput, WhatIfInput, reps, setbacks, team, team_json, textbook, what_if,
}
import ./plan { Plan }

pub fn with_tool(scene: fn()) {
  scenarios.run(main, autostart: false, files: [("team.json", team_json)], scene)
}

test "--help prints the usage of the command that it follows" with scenarios {
  (arguments, usage) = each(
    ("--help", "usage: commission [options] COMMAND\n"),
    ("search -h", "usage: commission search [options] SCENARIO\n"),
  )
  with_tool(() => {
    result = run_command(arguments)
    expect (result.exit_code, result.stderr) == (0, "")
    expect result.stdout.starts_with(usage) and result.stdout.ends_with("\n  -h, --help\n")
  })
}

// Many pairs of a threshold and a rate earn about the same here, so each search finds its own.
fn plan_found(options: Str) -> Plan {
  result = textbook().run("search - --json {options}")
  expect (result.exit_code, result.stderr) == (0, "")
  json.parse(result.stdout).at("best").at("plan").decode<Plan>()
}

test "--seed and --tries each steer the search, and the same ones repeat it" with scenarios {
  with_tool(() => {
    found = plan_found("--seed 2 --tries 1")
    expect found == plan_found("--tries 1 --seed 2")
    expect found != plan_found("--seed -3 --tries 1")
    expect found != plan_found("--seed 2 --tries 4")
    expect found == best_plan(parse(json.encode(textbook())), Tuning { seed: 2, tries: 1 })
  })
}

test "a seed or a number of tries that makes no sense exits with 2" with scenarios {
  (arguments, message) = each(
    ("search team.json --tries 0", "--tries must be 1 to 1000000"),
    ("search team.json --tries 1000001", "--tries must be 1 to 1000000"),
    ("search team.json --seed 1.5", "--seed has to be an integer"),
    ("evaluate team.json --seed 1", "unknown option --seed"),
  )
  with_tool(() => {
    expect run_command(arguments)
      == CommandResult { exit_code: 2, stderr: "commission: {message} (see --help)\n" }
  })
}

test "a bad scenario exits with 1, and a missing file or command with 2" with scenarios {
  var too_many_tiers = team()
  too_many_tiers.rules.max_tiers = 0
  with_tool(() => {
    expect too_many_tiers.run("evaluate -") == CommandResult {
      exit_code: 1,
      stderr: "commission: the plan has more tiers than max_tiers\n",
    }

    expect run_command("evaluate x")
      == CommandResult { exit_code: 2, stderr: "commission: \"x\": no such file or folder\n" }
    expect run_command("").exit_code == 2
  })
}

test "search refuses a starting plan that has too many tiers, and doesn't trim it" with scenarios {
  scenario = textbook().with_tiers([(0, 1), (880_000, 30)])
  message = "commission: the plan has more tiers than max_tiers\n"
  with_tool(() => {
    expect scenario.run("search -") == CommandResult { exit_code: 1, stderr: message }
  })
}

test "a file that's missing is named" with scenarios {
  message = "commission: \"missing.json\": no such file or folder\n"
  with_tool(() => {
    expect run_command("evaluate missing.json") == CommandResult { exit_code: 2, stderr: message }
  })
}

test "both commands refuse a bad what-if with 1" with scenarios {
  command = each("evaluate -", "search -")
  (bad, message) = each(
    (
      WhatIfInput { name: "Sure", chance_percent: 68.01 },
      "the what-ifs' chances total more than 100",
    ),
    (
      WhatIfInput { name: "Raid", types: ["Rep", "Ghost"] },
      `the what-if "Raid" names an unknown type, "Ghost"`,
    ),
    (
      what_if("Chaos", none, ChangeInput { uncertainty: 70 }),
      `the what-if "Chaos" gives the type "Rep" an uncertainty_percent above 100`,
    ),
    (
      WhatIfInput { name: "Bad year", quota_relief_percent: -5 },
      `"what_ifs[2].quota_relief_percent": must be 0 to 100`,
    ),
  )
  var scenario = reps().with_what_ifs(setbacks + [bad])
  scenario.types[0].uncertainty_percent = 60
  with_tool(() => {
    expect scenario.run(command)
      == CommandResult { exit_code: 1, stderr: "commission: {message}\n" }
  })
}

test "output that nobody reads exits with 3" with scenarios {
  with_tool(() => {
    tool = start_command("evaluate -", piped_input: team_json.bytes, has_piped_output: true)
    tool.close_output()
    tool.close_input()
    expect tool.wait_for_exit(1m) == 3
    expect tool.stderr().starts_with("commission: output was lost: ")
  })
}
