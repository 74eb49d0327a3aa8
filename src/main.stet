// The command line. Only this module reads or prints.
import cli
import io
import ./scenario

// Simulates weeks of matchmaking, to show how quickly a search should widen when few are online.
type Command =
  | example  // print a scenario to start from

Command is cli.Cli

fn run(command: Command) {
  match command {
    :example => io.write_stdout(scenario.example)
  }
}

fn main() -> u8 {
  command = cli.read<Command>("quiet-hours") catch e { return cli.report(e) }
  run(command) catch e { return io.report(3, "quiet-hours: output was lost: {e}") }
  0
}
