// The command line. Only this module reads or prints.
import cli
import io
import system
import ./report
import ./scenario { Scenario }
import ./study { Run, WarmUpWeeks, Weeks }

// Simulates weeks of matchmaking, to show how quickly a search should widen when few are online.
type Command =
  | example                               // print a scenario to start from
  | compare(scenario: cli.File, Compare)  // compare the scenario's policies

data Compare {
  seed: Int = 1,             // the same seed gives the same weeks
  weeks: Weeks = 4,          // how many weeks to measure
  warm_up: WarmUpWeeks = 4,  // how many weeks to play first, so that ratings settle
}

Command is cli.Cli

// Each holds the message for the user.
type Failure = bad_input(Text) | output_lost(Text)

fn load(file: cli.File) -> Scenario {
  source = io.read(file.path()) catch e { fail Failure.bad_input("{e}") }
  scenario.parse(source) catch e { fail Failure.bad_input("{file.text()}: {e}") }
}

fn print(output: [u8]) {
  io.with_stdout(add => add(output)) catch e { fail Failure.output_lost("output was lost: {e}") }
}

fn compare(given: Scenario, options: Compare) {
  run = Run { seed: options.seed, weeks: options.weeks, warm_up: options.warm_up }
  print(report.text(study.compare(given, run), given.terms, run))
}

fn perform(command: Command) {
  match command {
    :example => print(scenario.example)
    :compare(file, options) => compare(load(file), options)
  }
}

fn report_error(exit_code: u8, message: Str) -> u8 {
  io.report(exit_code, "quiet-hours: {system.unquoted_line(message)}")
}

fn main() -> u8 {
  command = cli.read<Command>("quiet-hours") catch e { return cli.report(e) }
  perform(command) catch failure {
    return match failure {
      :bad_input(message) => report_error(2, message)
      :output_lost(message) => report_error(3, message)
    }
  }

  0
}
