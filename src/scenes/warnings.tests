// The warnings that `choose` ends with, if a wait is short only because players gave up.
import random
import server/scenarios { run_command }
import ../arrivals { Patience }
import ../figure { Figure }
import ../scenario { Scenario }
import ../study { Group }
import ./tool { choose, data_file, example, nights, one_week, second_week, widening, with_tool }

// The example, with players who give up after about two minutes.
fn impatient_example() -> Scenario {
  Scenario { ..example(), patience: Patience { typical_seconds: 120 } }
}

// A wait that covers this percentage of searches has to count some that found no match, if fewer
// than that found one.
fn percent_covered(figure: Str) -> F64? {
  match figure {
    "median_wait_seconds" => 50.0
    "p90_wait_seconds" => 90.0
    else => none
  }
}

// The warnings that `choose` owes for this policy, going by the CSV that `compare` prints.
fn warnings_owed(policy: Str, targets: [Text], figures: Str) -> List<Text> {
  targets.filter_map(target => {
    [group, figure, "at_most", limit] = target.words().list() else return none
    row = figures.lines().first_where(line => line.starts_with("{policy},{group},,"))
    no_match = (row else panic("each group has a row")).split(',').list()[7]
    if (try no_match.to_float()) <= 100.0 - (try percent_covered(figure)) { return none }
    "Warning: {group} {figure} at most {limit} is met, "
      + "but {no_match}% of those searches found no match."
  })
}

test "choose warns if a wait is short only because players gave up" with scenarios {
  with_tool(() => {
    only_pairs = Scenario {
      ..impatient_example(),
      party_sizes: [0.0, 1.0],
      policies: [widening("slow", 20)],
    }

    targets = [
      "top_players p90_wait_seconds at_most 300",
      "everyone no_match_percent at_most 100",
      "everyone p90_wait_seconds at_least 1",
      "everyone median_wait_seconds at_most 300",
    ]

    expect choose(only_pairs, targets, one_week) == """
      1 week after 0 of warm-up, with seed 1. A game is lopsided from a 75% chance.

      top_players p90_wait_seconds at most 300
      policy  value  result  seeds met
      slow      203     met          1

      everyone no_match_percent at most 100
      policy   value  result  seeds met
      slow    100.00     met          1

      everyone p90_wait_seconds at least 1
      policy  value  result  seeds met
      slow      202     met          1

      everyone median_wait_seconds at most 300
      policy  value  result  seeds met
      slow      121     met          1

      Choose: slow.
      Warning: top_players p90_wait_seconds at most 300 is met, but 100.00% of those searches found no match.
      Warning: everyone median_wait_seconds at most 300 is met, but 100.00% of those searches found no match.

      """
  })
}

test "warnings come last, and are about the chosen policy over all the seeds" with scenarios {
  with_tool(() => {
    // Every day has a quarter of Monday's arrivals, rounded down.
    quarter = Scenario {
      ..impatient_example(),
      arrivals: [example().arrivals[0].map(players => (players / 4.0).floor())],
      accounts: 1500,
    }

    targets = [
      "top_players median_wait_seconds at_most 300",
      "top_players p90_wait_seconds at_most 300",
      "late_night median_wait_seconds at_most 200",
    ]

    expect choose(quarter, targets, "slow 20 400 --seeds 2 {second_week}") == """
      Policy slow, widening at each rate at all hours.
      1 week after 1 of warm-up, with seeds 1 to 2. A game is lopsided from a 75% chance.

      top_players median_wait_seconds at most 300
      policy   value  result  seeds met
      20/min     111     met          2
      400/min     72     met          2

      top_players p90_wait_seconds at most 300
      policy   value  result  seeds met
      20/min     192     met          2
      400/min    159     met          2

      late_night median_wait_seconds at most 200
      policy   value  result  seeds met
      20/min     120     met          2
      400/min    119     met          2

      Choose: 400/min.
      Seeds won and lost against 20/min: 2-0.
      Warning: top_players p90_wait_seconds at most 300 is met, but 43.78% of those searches found no match.
      Warning: late_night median_wait_seconds at most 200 is met, but 97.01% of those searches found no match.

      """
  })
}

// With seed 1154, exactly one search in ten finds no match.
test "a 90% wait has no warning if just 10% found no match" with scenarios {
  with_tool(() => {
    targets = [
      "everyone p90_wait_seconds at_most 900",
      "late_night median_wait_seconds at_most 900",
    ]

    given = scenario.parse(data_file("patient-duels.json"))
    expect choose(given, targets, "--seed 1154 {one_week}") == """
      1 week after 0 of warm-up, with seed 1154. A game is lopsided from a 75% chance.

      everyone p90_wait_seconds at most 900
      policy  value  result  seeds met
      open      777     met          1

      late_night median_wait_seconds at most 900
      policy  value  result  seeds met
      open      900     met          1

      Choose: open.
      Warning: late_night median_wait_seconds at most 900 is met, but 57.14% of those searches found no match.

      """
  })
}

test "choose ends with a warning for just the waits that lean on lost searches" with scenarios {
  with_tool(() => {
    var rng = random.new(each(0..40)), targets = List<Text>()
    for _ in 0..rng.between(1, 6) {
      group = Group.all[rng.below(Group.all.size)]
      figure = Figure.all[rng.below(if rng.chance(0.7) { 2 } else { Figure.all.size })]
      limit = if rng.chance(0.8) { "at_most {rng.between(200, 2000)}" } else { "at_least 0" }
      targets.push("{group.name} {figure.name} {limit}")
    }

    given = Scenario { ..nights(), patience: Patience { typical_seconds: rng.between(20, 400) } }
    options = "--seed {rng.below(100)} --seeds {rng.between(1, 2)} {one_week}"
    lines = choose(given, targets, options).lines()
    figures = run_command("compare s.json --csv {options}").stdout
    chosen = lines.filter_map(line => line.strip_prefix("Choose: ")).first()
    owed = if chosen is some(verdict) {
      warnings_owed(verdict.cut('.').0, targets, figures)
    } else {
      []
    }

    expect lines.count(line => line.contains("Warning")) == owed.size
    expect lines.last_items(owed.size).join("\n") == owed.join("\n")
    expect not choose(given, targets, "--csv {options}").contains("Warning")
  })
}
