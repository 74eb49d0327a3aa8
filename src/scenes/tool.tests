// Helpers for the tests that run the real main on a simulated machine. A test makes its scenario by
// changing the fields of one of those below.
import json
import server/scenarios { CommandResult, run_command, write_file }
import ../main
import ../policy { Points, Policy }
import ../scenario { Scenario }
import ../target { Target }

pub const one_week = "--weeks 1 --warm-up 0"
pub const second_week = "--weeks 1 --warm-up 1"

const data_files = embed "../../test/data/"

// A scenario or an expected output, from test/data.
pub fn data_file(name: Str) -> Text {
  (_, bytes) = data_files.first_where(file => file.0 == name) else panic("test/data has the file")
  bytes.utf8() else panic("it's text")
}

pub fn example() -> Scenario { scenario.parse(scenario.example) }

// Evenly matched players, who arrive only at 03:00 and at noon and play one duel each. Ratings
// never move, so every game is fair and a policy makes no difference.
pub fn duels() -> Scenario { scenario.parse(data_file("duels.json")) }

// So few duels that some hours have searches in only one seed. Its policies are near and far.
pub fn evenings() -> Scenario { scenario.parse(data_file("evenings.json")) }

// Two a side, with a busy evening and a quiet night, under four policies.
pub fn nights() -> Scenario { scenario.parse(data_file("nights.json")) }

// Duels at noon, and from the evening into the night. Its policies are slow and fast.
pub fn small_server() -> Scenario { scenario.parse(data_file("small-server.json")) }

// One night's duels, in which a loser always plays again unless the loss was lopsided.
pub fn rematches() -> Scenario { scenario.parse(data_file("rematches.json")) }

// One Monday evening's duels, in which only the top rate widens a search.
pub fn first_evening() -> Scenario { scenario.parse(data_file("first-evening.json")) }

// One Saturday evening, under two policies that are level over 400 seeds. A few searches begin
// after midnight, so its rows have two days.
pub fn playtest() -> Scenario { scenario.parse(data_file("playtest.json")) }

// A policy whose range never widens.
pub fn fixed(name: Str, range: Points) -> Policy {
  Policy { name, start_range: range, widen_per_minute: 0 }
}

// A policy that starts at a range of 50.
pub fn widening(name: Str, rate: Points) -> Policy {
  Policy { name, start_range: 50, widen_per_minute: rate }
}

// Each target is written as its group, figure, kind of limit and limit.
pub fn with_targets(given: Scenario, written: [Str]) -> Scenario {
  targets = written.map(target => {
    [group, figure, kind, limit] = target.words().list() else panic("a target has four words")
    object = "\{ \"group\": \"{group}\", \"figure\": \"{figure}\", \"{kind}\": {limit} }"
    json.decode_strict<Target>(object)
  })

  Scenario { ..given, targets }
}

// The machine's disk begins with duels.json.
pub fn with_tool(scene: fn()) {
  source = data_file("duels.json")
  scenarios.run(main.main, autostart: false, files: [("duels.json", source.bytes)], scene)
}

// Writes s.json.
pub fn save(given: Scenario) { write_file("s.json", json.encode(given)) }

// Writes s.json with this JSON at this path, for a mistake that a Scenario can't hold.
pub fn save_with_mistake(given: Scenario, path: [Str], value: Str) {
  var tree = json.parse(json.encode(given)).tree()
  expect tree.put_at(path, json.parse(value).tree())
  write_file("s.json", tree.json())
}

// What `choose` prints for this scenario with these targets, which it leaves in s.json.
pub fn choose(given: Scenario, targets: [Str], arguments: Str) -> Text {
  save(with_targets(given, targets))
  result = run_command("choose s.json {arguments}")
  expect result.exit_code == 0 and result.stderr == ""
  result.stdout
}

pub fn printed(name_of_data_file: Str) -> CommandResult {
  CommandResult { stdout: data_file(name_of_data_file) }
}

pub fn refused(message: Str) -> CommandResult {
  CommandResult { exit_code: 2, stderr: "quiet-hours: {message}\n" }
}
