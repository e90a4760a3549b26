// The command line. Only this module reads or prints.
must only panic explicitly

import cli
import io
import system
import ./json_report
import ./measure { measure_for }
import ./report
import ./scenario { Invalid, Scenario, parse }
import ./search { Tuning, best_plan }
import ./summary { Comparison, summarize }

// Tests a commission plan on made-up types of salesperson. SCENARIO is a JSON file, or - for
// standard input.
data Options {
  json: Bool,  // print JSON instead of tables
  command: Command,
}

type Command =
  | evaluate(scenario: cli.FileOrDash)  // report how the team would respond to the scenario's plan
  // look for more profitable tiers, and report on both plans
  | search(scenario: cli.FileOrDash, Tuning)

Options is cli.Cli { command as "COMMAND" }

fn read_scenario(path: Path?) -> Scenario { parse(io.reader_or_stdin(path).read_all()) }

fn run(options: Options) -> Text {
  claim before evaluate(scenario, _) {
    any parse returned given { identical(scenario, given) }
  }

  claim before search(scenario, _, _) {
    any parse returned given { identical(scenario, given) }
  }

  claim if succeeds {
    match options.command {
      :evaluate(_) => any evaluate returned text { result == text }
      :search(_, _) => any search returned text { result == text }
    }
  }

  match options.command {
    :evaluate(file) => evaluate(read_scenario(file.path()), options.json)
    :search(file, tuning) => search(read_scenario(file.path()), tuning, options.json)
  }
}

fn evaluate(scenario: Scenario, as_json: Bool) -> Text {
  proved require scenario.rules.allows(scenario.plan)

  claim result
    == if as_json {
      json_report.describe(summarize(scenario, scenario.plan))
    } else {
      report.describe("Plan", summarize(scenario, scenario.plan))
    }

  summary = summarize(scenario, scenario.plan)
  if as_json { json_report.describe(summary) } else { report.describe("Plan", summary) }
}

fn search(scenario: Scenario, tuning: Tuning, as_json: Bool) -> Text {
  proved require scenario.rules.allows(scenario.plan)

  spec expected = Comparison {
    starting: summarize(scenario, scenario.plan),
    best: summarize(scenario, best_plan(scenario, tuning)),
  }

  claim result
    == if as_json {
      json_report.compare(expected)
    } else {
      report.compare(expected, measure_for(scenario, tuning.worst_case))
    }

  plans = Comparison {
    starting: summarize(scenario, scenario.plan),
    best: summarize(scenario, best_plan(scenario, tuning)),
  }

  measure = measure_for(scenario, tuning.worst_case)
  if as_json { json_report.compare(plans) } else { report.compare(plans, measure) }
}

fn main() -> u8 {
  claim never uses files except [files.read]

  // Success means that the output was written, and only by a call that notices if it's lost.
  claim Console.print never called and Console.line never called
  claim Exit.quit never called
  claim if result == 0 { io.write_stdout returned _ }
  claim if result == 0 and run called {
    any run returned output { io.printed() == output.bytes }
  }

  options = cli.read<Options>("commission", prints_help: false) catch e {
    if e.reason is :help {
      return print(e.help.map(line => "{line.unquoted()}\n").join(""))
    }

    return cli.report(e)
  }

  output = run(options) catch e {
    return match e {
      Invalid(invalid) => io.report(1, "commission: {system.unquoted_line(invalid.reason)}")
      io.Error(error) => io.report(2, "commission: {error}")
    }
  }

  print(output)
}

// Returns the exit code.
fn print(output: Str) -> u8 {
  // Unlike a buffered print, this reports a closed pipe, and doesn't end the program by itself.
  io.write_stdout(output) catch e { return io.report(3, "commission: output was lost: {e}") }

  0
}
