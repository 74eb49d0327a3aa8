// The command line. Only this module reads or prints.
import cli
import io
import system
import ./choice
import ./policy { Points, Policy }
import ./report
import ./scenario { Scenario }
import ./sheets
import ./simulation { Refusal }
import ./study { Canceled, Results, Run, SeedCount, WarmUpWeeks, Weeks }

// Simulates weeks of matchmaking, to show how quickly a search should widen when few are online.
data Options {
  seed: Int = 1,             // the same seed gives the same weeks
  seeds: SeedCount = 1,      // how many seeds to play, counting up from --seed
  weeks: Weeks = 4,          // how many weeks to measure
  warm_up: WarmUpWeeks = 4,  // how many weeks to play first, so that ratings settle
  csv: Bool,                 // print the figures of compare, sweep or choose as CSV
  command: Command,
}
  where seed <= Int.max_value() - (seeds - 1), "--seeds goes past the largest --seed",
    seeds == 1 or command is not :log(_, _), "log plays one seed, so --seeds must be 1"

type Command =
  | example  // print a scenario to start from
  | compare(scenario: cli.File)  // compare the scenario's policies
  | sweep(scenario: cli.File, policy: Text, rates: List<Points>)  // try a policy at several rates
  | choose(scenario: cli.File, policy: Text?, rates: List<Points>)  // pick one by the targets
  | log(scenario: cli.File, policy: Text)  // print every search under one policy, as CSV

Options is cli.Cli { command as "COMMAND" }

fn Options.run(self) -> Run {
  Run { seed: @seed, seeds: @seeds, weeks: @weeks, warm_up: @warm_up }
}

const usual_rates: List<Points> = [0, 10, 20, 40, 80, 160, 320]

// Each holds the message for the user.
type Failure = bad_input(Text) | output_lost(Text)

fn load(file: cli.File) -> Scenario {
  source = io.read(file.path()) catch e { fail Failure.bad_input("{e}") }
  scenario.parse(source) catch e { fail Failure.bad_input("{file.text()}: {e}") }
}

fn print(output: [u8]) {
  io.with_stdout(add => add(output)) catch e { fail Failure.output_lost("output was lost: {e}") }
}

fn find_policy(given: Scenario, name: Str) -> Policy {
  given.policies.first_where(policy => policy.name == name) else {
    names = given.policies.map(policy => policy.name).join(", ")
    fail Failure.bad_input("there's no policy called {name}. The scenario has: {names}")
  }
}

// Plays the scenario's policies or, given a name, that policy at each of the rates. The heading
// says which policy was swept.
fn play_policies(given: Scenario, name: Text?, rates: [Points], run: Run) -> (Text, List<Results>) {
  wanted = name else return ("", study.compare(given, given.policies, run))
  swept = find_policy(given, wanted)
  tried = Set.of(if rates.is_empty() { usual_rates } else { rates })
  compared = study.compare(
    given,
    tried.map(rate => swept.at_rate(rate)),
    run,
  ) catch Refusal(refused) {
    fail Refusal { ..refused, policy: "{swept.name} at {refused.policy}" }
  }

  (report.sweep_heading(swept), compared)
}

fn print_comparison(file: cli.File, name: Text?, rates: [Points], options: Options) {
  given = load(file)
  (heading, compared) = play_policies(given, name, rates, options.run())
  if options.csv { return print(sheets.figures(compared)) }
  print(heading + report.text(compared, given.terms, options.run()))
}

fn print_decision(file: cli.File, name: Text?, rates: [Points], options: Options) {
  given = load(file)
  if given.targets.is_empty() {
    fail Failure.bad_input("{file.text()}: choose needs a scenario with targets")
  }

  (heading, compared) = play_policies(given, name, rates, options.run())
  decided = choice.decide(compared, given.targets)
  if options.csv { return print(sheets.decision(decided)) }
  print(heading + report.decision(decided, given, options.run()))
}

fn print_log(file: cli.File, name: Str, run: Run) {
  given = load(file)
  logged = find_policy(given, name)
  print(sheets.log_header(given.roles))
  study.play(given, logged, run, hour => print(sheets.log_rows(hour.searches, given.roles)))
}

fn perform(options: Options) {
  match options.command {
    :example => print(scenario.example)
    :compare(file) => print_comparison(file, none, [], options)
    :sweep(file, name, rates) => print_comparison(file, name, rates, options)
    :choose(file, name, rates) => print_decision(file, name, rates, options)
    :log(file, name) => print_log(file, name, options.run())
  }
}

fn report_error(exit_code: u8, message: Str) -> u8 {
  io.report(exit_code, "quiet-hours: {system.unquoted_line(message)}")
}

fn main() -> u8 {
  options = cli.read<Options>("quiet-hours") catch e { return cli.report(e) }
  perform(options) catch failure {
    return match failure {
      Failure(:bad_input(message)) => report_error(2, message)
      Failure(:output_lost(message)) => report_error(3, message)
      Refusal(refused) => report_error(2, report.refusal(refused, options.seeds))
      Canceled(_) => panic("nothing cancels main")
    }
  }

  0
}
