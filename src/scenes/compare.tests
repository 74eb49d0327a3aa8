// The report and the CSV that `compare` and `sweep` print.
import server/scenarios { run_command, write_file }
import ../policy { Policy, Quiet }
import ../rating
import ../scenario { Scenario, TeamRole, Terms }
import ./tool {
  data_file, duels, evenings, fixed, one_week, playtest, printed, refused, rematches, save,
  small_server, with_targets, with_tool,
}

// The first line of the report that draws a conclusion, when the duels have these policies.
fn conclusion_with(policies: [Policy]) -> Text? {
  save(Scenario { ..duels(), ratings: rating.Rules {}, policies })
  run_command("compare s.json {one_week}").stdout
    .lines()
    .first_where(line => line.starts_with("Most"))
}

test "compare reports each group" with scenarios {
  with_tool(() => {
    expect run_command("compare duels.json {one_week}") == printed("duels.out")
  })
}

test "compare names the best policy, and any that are as good" with scenarios {
  with_tool(() => {
    (exact, open) = (fixed("exact", 0), fixed("open", 9999))
    expect conclusion_with([exact, open]) == "Most fair games: open."
    expect conclusion_with([exact, open, fixed("twin", 9999)])
      == "Most fair games: open. Too close to call: twin."
    expect conclusion_with([open]) is none
  })
}

test "no policy is named if none found a fair game" with scenarios {
  with_tool(() => {
    // Pairs can't make up a team of three.
    roles = [TeamRole { name: "any", per_team: 3, popularity: 1.0 }]
    save(Scenario { ..small_server(), party_sizes: [0.0, 1.0], roles })
    expect run_command("compare s.json {one_week}") == printed("small-server-only-pairs.out")
  })
}

test "the CSV has the report's figures, and blanks where there are none" with scenarios {
  with_tool(() => {
    lines = run_command("compare duels.json --csv {one_week}").stdout.lines()
    expect lines.size == 1 + 5 + 24
    expect lines[1] == "open,everyone,,,259,56,300,11.97,0.00,0.00,0.00,88.03,4.73"
    expect lines[5] == "open,late_night_parties,,,0,,,,,,,,"
    expect run_command("sweep duels.json open 10 --csv {one_week}").stdout.lines()[1]
      == lines[1].replace("open", "10/min")
  })
}

test "a stricter word for lopsided judges the same games" with scenarios {
  with_tool(() => {
    save(Scenario { ..rematches(), terms: Terms { lopsided_percent: 60.0 } })
    expect run_command("log s.json open {one_week}") == printed("rematches-from-75.csv")
    expect run_command("compare s.json --csv {one_week}") == printed("rematches-judged-at-60.csv")
  })
}

test "the report's titles and groups follow the scenario's terms" with scenarios {
  with_tool(() => {
    terms = Terms {
      lopsided_percent: 70.0,
      newcomer_games: 6,
      top_percent: 12.5,
      late_night_from: 23,
      late_night_until: 3,
    }

    [slow, fast] = small_server().policies else panic("it has two policies")
    policies = [
      fixed("still", 30),
      Policy { ..slow, max_range: 150 },
      Policy { ..fast, mutual: true },
    ]

    save(Scenario { ..small_server(), terms, policies })
    expect run_command("compare s.json --seed 7 {one_week}")
      == printed("small-server-own-terms.out")
  })
}

test "sweep tries each rate once, on the same weeks as compare" with scenarios {
  with_tool(() => {
    lines = run_command("sweep duels.json open 10 25 10 {one_week}").stdout.lines()
    expect lines[0] == "Policy open, widening at each rate at all hours."
    expect lines[5] == data_file("duels.out").lines()[4].replace("open  ", "10/min")
    expect lines[6].starts_with("25/min") and lines[7].starts_with("Most fair games")

    expect run_command("sweep duels.json open {one_week}").stdout.contains("\n320/min")
    expect run_command("sweep duels.json shut")
      == refused("there's no policy called shut. The scenario has: open")
    expect run_command("sweep duels.json open -5").exit_code == 2
  })
}

test "sweep varies a quiet rate, in the order given, over several seeds" with scenarios {
  with_tool(() => {
    quiet = Quiet { below_online: 15, widen_per_minute: 60 }
    night = Policy { name: "night", start_range: 30, widen_per_minute: 5, quiet }
    save(Scenario { ..small_server(), policies: [night] })
    expect run_command("sweep s.json night 120 0 30 120 --seed -2 --seeds 5 {one_week}")
      == printed("small-server-sweep.out")
  })
}

test "one evening has no margin, and names no clear winner" with scenarios {
  with_tool(() => {
    save(playtest())
    lines = run_command("compare s.json {one_week}").stdout.lines()
    expect lines[4].ends_with("47.5%       -") and lines[5].ends_with("51.3%       -")
    expect lines[6] == "Most fair games: b. Too close to call: a."
  })
}

// Duels at 03:00 on three days, at noon on two and at 20:00 on four.
test "each row keeps or loses its margin by its own days" with scenarios {
  with_tool(() => {
    write_file("s.json", data_file("some-days.json"))
    expect run_command("compare s.json --csv --seed 68 {one_week}")
      == printed("some-days-seed-68.csv")
  })
}

test "the figures cover all of the seeds together" with scenarios {
  with_tool(() => {
    save(with_targets(evenings(), ["everyone no_match_percent at_most 30"]))
    expect run_command("compare s.json --csv --seed 5 --seeds 3 {one_week}")
      == printed("evenings-seeds-5-to-7.csv")
  })
}

test "the heading and the key say that there are several seeds" with scenarios {
  with_tool(() => {
    report = run_command("compare duels.json --seed -1 --seeds 3 {one_week}").stdout
    expect report.starts_with("1 week after 0 of warm-up, with seeds -1 to 1. A game")
    expect report.contains("how much the seeds differed") and not report.contains("days differed")
    expect run_command("compare duels.json --seeds 1 {one_week}").stdout == data_file("duels.out")
  })
}

test "with several seeds, a verdict is followed by the best's record" with scenarios {
  with_tool(() => {
    save(Scenario { ..evenings(), policies: [fixed("twin", 1000)] + evenings().policies })
    report = run_command("compare s.json --seeds 6 {one_week}").stdout
    expect report.lines()[7..10] == [
      "Most fair games: twin. Too close to call: far.",
      "Seeds won and lost against near: 6-0, far: 0-0.",
      "",
    ]

    expect not run_command("compare s.json {one_week}").stdout.contains("Seeds won")
    expect not run_command("compare duels.json --seeds 2 {one_week}").stdout.contains("Seeds won")
  })
}
