// The command line. Only this module reads or prints.
import cli
import io
import json
import system
import ./report
import ./scenario { Invalid, Scenario, parse }
import ./summary { summarize }

// Tests a commission plan on made-up types of salesperson. SCENARIO is a JSON file, or - for
// standard input.
data Options {
  json: Bool,  // print JSON instead of tables
  command: Command,
}

type Command =
  | evaluate(scenario: cli.FileOrDash)  // report how the team would respond to the scenario's plan

Options is cli.Cli { command as "COMMAND" }

fn read_scenario(path: Path?) -> Scenario { parse(io.reader_or_stdin(path).read_all()) }

fn run(options: Options) -> Text {
  match options.command {
    :evaluate(file) => evaluate(read_scenario(file.path()), options.json)
  }
}

fn evaluate(scenario: Scenario, as_json: Bool) -> Text {
  summary = summarize(scenario, scenario.plan)
  if as_json { json.pretty(json.encode(summary)) + "\n" } else { report.describe("Plan", summary) }
}

fn main() -> u8 {
  options = cli.read<Options>("commission") catch e { return cli.report(e) }
  output = run(options) catch e {
    return match e {
      Invalid(invalid) => io.report(1, "commission: {system.unquoted_line(invalid.reason)}")
      io.Error(error) => io.report(2, "commission: {error}")
    }
  }

  io.with_stdout(add => add(output)) catch e {
    return io.report(3, "commission: output was lost: {e}")
  }

  0
}
