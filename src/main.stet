// The command line of `sections`, which is the only part that reads files or prints.
import cli
import io
import system
import ./audit
import ./random_faults
import ./report
import ./scenario { Budget, Scenario }
import ./scenario_file
import ./search
import ./simulation

// Simulates ordered, all-or-nothing delivery among the controllers on a machinery bus.
type Action =
  | run(scenario: cli.FileOrDash, RunOptions)        // play a scenario, and print what happened
  | search(scenario: cli.FileOrDash, SearchOptions)  // try every way of adding a few faults

data RunOptions {
  errors: Size = 0,  // add up to this many late errors, at random
  deaths: Size = 0,  // kill up to this many senders, at random
  seed: Int = 1,     // choose other random faults
  summary: Bool,     // count the commands, and don't list them
  frames: Bool,      // list every frame that the bus carried
}

data SearchOptions {
  errors: Allowance = 1,           // add up to this many late errors
  deaths: Allowance = 1,           // add up to this many deaths
  max_runs: RunCount = 1_000_000,  // give up after this many runs
}

// A search recurses once for each fault.
type Allowance = Int where 0 <= it <= 255
type RunCount = Int where it >= 1

Action is cli.Cli

table Exit    | code: u8 {
  rules_held  | 0
  rule_broken | 1
  bad_input   | 2
  output_lost | 3
  gave_up     | 4
}

data Answer { text: Text, exit: Exit }

fn read_scenario(file: cli.FileOrDash) -> Scenario {
  bytes = io.reader_or_stdin(file.path()).read_all() catch e { fail BadInput { message: "{e}" } }
  text = bytes.utf8() else fail BadInput { message: "the scenario isn't UTF-8" }
  scenario = scenario_file.parse(text) catch e {
    fail BadInput { message: "line {e.line_number}: {e.message}" }
  }

  if scenario.members.is_empty() { fail BadInput { message: "the scenario has no controllers" } }
  scenario
}

data BadInput { message: Text }

fn play(take scenario: Scenario, options: RunOptions) -> Answer {
  budget = Budget { errors: options.errors, deaths: options.deaths }
  added = random_faults.choose(scenario, budget, options.seed)
  scenario.faults.extend(added)

  run = simulation.simulate(scenario)
  verdict = audit.verdict(run)
  detail = report.Detail { is_summary: options.summary, lists_frames: options.frames }
  var text = report.describe(run, scenario.members, verdict, detail)
  if not added.is_empty() and not options.summary {
    text = "Faults added at random:\n{report.fault_lines(added, scenario.members)}\n{text}"
  }

  Answer { text, exit: if verdict.broken.is_empty() { :rules_held } else { :rule_broken } }
}

fn try_all(scenario: Scenario, options: SearchOptions) -> Answer {
  budget = Budget { errors: options.errors, deaths: options.deaths }
  findings = search.search(scenario, budget, options.max_runs)
  exit: Exit = if findings.example is not none {
    :rule_broken
  } else if findings.is_complete {
    :rules_held
  } else {
    :gave_up
  }

  Answer { text: report.describe_search(findings, scenario, budget), exit }
}

fn perform(action: Action) -> Answer {
  match action {
    :run(file, options) => play(read_scenario(file), options)
    :search(file, options) => try_all(read_scenario(file), options)
  }
}

fn report_error(exit: Exit, message: Str) -> u8 {
  io.report(exit.code, "sections: {system.unquoted_line(message)}")
}

fn main() -> u8 {
  action = cli.read<Action>("sections") catch e { return cli.report(e) }
  answer = perform(action) catch e { return report_error(:bad_input, e.message) }
  io.with_stdout(add => add(answer.text)) catch e {
    return report_error(:output_lost, "the output is incomplete: {e.text()}")
  }

  answer.exit.code
}
