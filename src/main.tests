// These tests run the real main on a simulated machine.
import json
import random
import server/scenarios { CommandResult, run_command, start_command, write_file }
import ./arrivals { Patience }
import ./figure { Figure }
import ./policy { Percent, Quiet, Top }
import ./rating
import ./scenario { PlayAgain, TeamRole, Terms }
import ./scenes/tool {
  choose, data_file, duels, evenings, example, fixed, nights, one_week, playtest, printed, refused,
  rematches, save, save_with_mistake, second_week, widening, with_targets, with_tool,
}
import ./skill
import ./study { Group }

test "the example is a scenario" with scenarios {
  with_tool(() => {
    expect scenario.parse(run_command("example").stdout).policies.size == 5
  })
}

test "compare reports each group" with scenarios {
  with_tool(() => {
    expect run_command("compare duels.json {one_week}") == printed("duels.out")
  })
}

test "bad input exits with 2" with scenarios {
  with_tool(() => {
    expect run_command("compare missing.json") == refused(`"missing.json": no such file or folder`)
    write_file("broken.json", `{"accounts": 0}`)
    expect run_command("compare broken.json")
      == refused(`broken.json: "accounts": must be 1 to 10000000`)
    expect run_command("compare duels.json --weeks 0").exit_code == 2
  })
}

// The first line of the report that draws a conclusion, when the duels have these policies.
fn conclusion_with(policies: [Policy]) -> Text? {
  save(Scenario { ..duels(), ratings: rating.Rules {}, policies })
  run_command("compare s.json {one_week}").stdout
    .lines()
    .first_where(line => line.starts_with("Most"))
}

test "compare names the best policy, and any that are as good" with scenarios {
  with_tool(() => {
    (exact, open) = (fixed("exact", 0), fixed("open", 9999))
    expect conclusion_with([exact, open]) == "Most fair games: open."
    expect conclusion_with([exact, open, fixed("twin", 9999)])
      == "Most fair games: open. Too close to call: twin."
    expect conclusion_with([open]) is none
  })
}

test "sweep tries each rate once, on the same weeks as compare" with scenarios {
  with_tool(() => {
    lines = run_command("sweep duels.json open 10 25 10 {one_week}").stdout.lines()
    expect lines[0] == "Policy open, widening at each rate at all hours."
    expect lines[5] == data_file("duels.out").lines()[4].replace("open  ", "10/min")
    expect lines[6].starts_with("25/min") and lines[7].starts_with("Most fair games")

    expect run_command("sweep duels.json open {one_week}").stdout.contains("\n320/min")
    expect run_command("sweep duels.json shut")
      == refused("there's no policy called shut. The scenario has: open")
    expect run_command("sweep duels.json open -5").exit_code == 2
  })
}

test "the CSV has the report's figures, and blanks where there are none" with scenarios {
  with_tool(() => {
    lines = run_command("compare duels.json --csv {one_week}").stdout.lines()
    expect lines.size == 1 + 5 + 24
    expect lines[1] == "open,everyone,,,259,56,300,11.97,0.00,0.00,0.00,88.03,4.73"
    expect lines[5] == "open,late_night_parties,,,0,,,,,,,,"
    expect run_command("sweep duels.json open 10 --csv {one_week}").stdout.lines()[1]
      == lines[1].replace("open", "10/min")
  })
}

test "--seed picks other weeks" with scenarios {
  with_tool(() => {
    expect run_command("log duels.json open --seed 2 {one_week}").stdout
      != run_command("log duels.json open {one_week}").stdout
  })
}

test "the log has a row for each search that the report counts" with scenarios {
  with_tool(() => {
    rows = run_command("log duels.json open {one_week}").stdout.lines()
    expect rows.size == 1 + 259 and rows.all(row => row.count(",") == 14)
    expect rows.count(row => row.contains("gave_up")) == 31
    expect rows.count(row => row.contains("won")) == 114
  })
}

test "a reader that goes away ends the tool quietly" with scenarios {
  with_tool(() => {
    process = start_command("log duels.json open {one_week}")
    process.close_output()
    expect process.wait_for_exit(1m) == 141
  })
}

// Without the mark, Excel reads a CSV in the computer's own code page, such as CP949.
test "a CSV begins with a byte-order mark just if it has a name that isn't ASCII" with scenarios {
  with_tool(() => {
    (policy, role) = (each("open", "느림"), each("duelist", "검객"))
    given = duels()
    save(Scenario {
      ..given,
      policies: [Policy { ..given.policies[0], name: policy }],
      roles: [TeamRole { ..given.roles[0], name: role }],
    })

    figures = run_command("compare s.json --csv {one_week}").stdout
    log = run_command("log s.json {policy} {one_week}").stdout
    expect figures.contains("\n{policy},") and log.contains(",{role},")
    expect figures.starts_with(if policy == "open" { "policy," } else { "\u{feff}policy," })
    expect log.starts_with(if role == "duelist" { "player," } else { "\u{feff}player," })
    expect figures.count("\u{feff}") <= 1 and log.count("\u{feff}") <= 1
  })
}

test "a stricter word for lopsided judges the same games" with scenarios {
  with_tool(() => {
    save(Scenario { ..rematches(), terms: Terms { lopsided_percent: 60.0 } })
    expect run_command("log s.json open {one_week}") == printed("rematches-from-75.csv")
    expect run_command("compare s.json --csv {one_week}") == printed("rematches-judged-at-60.csv")
  })
}

test "lopsided_from decides which losses drive players away" with scenarios {
  with_tool(() => {
    given = rematches()
    for percent in [60, 100] {
      play_again_percent = PlayAgain { ..given.play_again_percent, lopsided_from: F64(percent) }
      save(Scenario { ..given, play_again_percent })
      expect run_command("log s.json open {one_week}") == printed("rematches-from-{percent}.csv")
    }

    save_with_mistake(given, ["play_again_percent", "lopsided_from"], "50")
    expect run_command("log s.json open {one_week}")
      == refused(`s.json: "play_again_percent.lopsided_from": must be above 50, and at most 100`)
  })
}

test "the figures cover all of the seeds together" with scenarios {
  with_tool(() => {
    save(with_targets(evenings(), ["everyone no_match_percent at_most 30"]))
    expect run_command("compare s.json --csv --seed 5 --seeds 3 {one_week}")
      == printed("evenings-seeds-5-to-7.csv")
  })
}

test "the heading and the key say that there are several seeds" with scenarios {
  with_tool(() => {
    report = run_command("compare duels.json --seed -1 --seeds 3 {one_week}").stdout
    expect report.starts_with("1 week after 0 of warm-up, with seeds -1 to 1. A game")
    expect report.contains("how much the seeds differed") and not report.contains("days differed")
    expect run_command("compare duels.json --seeds 1 {one_week}").stdout == data_file("duels.out")
  })
}

test "--seeds is from 1 to 1,000, and log takes only one" with scenarios {
  with_tool(() => {
    largest = Int.max_value()
    for command in [
      "compare duels.json --seeds 0",
      "compare duels.json --seeds 1001",
      "compare duels.json --seeds 2 --seed {largest}",
      "log duels.json open --seeds 2",
    ] {
      result = run_command(command)
      expect result.exit_code == 2 and result.stdout == "" and result.stderr.contains("--seeds")
    }

    expect run_command("log duels.json open --seeds 1 {one_week}").exit_code == 0
    expect run_command("compare duels.json --seeds 2 --seed {largest - 1} {one_week}").stdout
      .contains(" to {largest}. ")
  })
}

test "with several seeds, a verdict is followed by the best's record" with scenarios {
  with_tool(() => {
    save(Scenario { ..evenings(), policies: [fixed("twin", 1000)] + evenings().policies })
    report = run_command("compare s.json --seeds 6 {one_week}").stdout
    expect report.lines()[7..10] == [
      "Most fair games: twin. Too close to call: far.",
      "Seeds won and lost against near: 6-0, far: 0-0.",
      "",
    ]

    expect not run_command("compare s.json {one_week}").stdout.contains("Seeds won")
    expect not run_command("compare duels.json --seeds 2 {one_week}").stdout.contains("Seeds won")
  })
}

test "targets change nothing that compare, sweep or log prints" with scenarios {
  with_tool(() => {
    command = each("compare s.json --seeds 2", "sweep s.json near 5 50 --csv", "log s.json near")
    write_file("s.json", data_file("evenings.json"))
    without = run_command("{command} {one_week}")
    targets = ["everyone no_match_percent at_most 30", "top_players skill_gap at_least 1000000"]
    save(with_targets(evenings(), targets))
    expect without.exit_code == 0 and run_command("{command} {one_week}") == without
  })
}

test "every command refuses a bad target" with scenarios {
  with_tool(() => {
    given = with_targets(evenings(), ["everyone fair_percent at_least 40"])
    save_with_mistake(given, ["targets", "0", "at_most"], "90")
    command = each("compare s.json", "sweep s.json near", "choose s.json", "log s.json near")
    expect run_command(command)
      == refused(`s.json: "targets[0]": needs exactly one of at_most and at_least`)
  })
}

test "choose picks the best of the policies that meet every target" with scenarios {
  with_tool(() => {
    targets = [
      "late_night_parties median_wait_seconds at_most 60",
      "everyone no_match_percent at_most 12.5",
    ]

    expect choose(nights(), targets, "--seeds 8 {second_week}") == """
      1 week after 1 of warm-up, with seeds 1 to 8. A game is lopsided from a 75% chance.

      late_night_parties median_wait_seconds at most 60
      policy  value  result  seeds met
      slow      237  missed          0
      middle     93  missed          1
      quiet      51     met          6
      anyone      4     met          7

      everyone no_match_percent at most 12.5
      policy  value  result  seeds met
      slow    26.72  missed          0
      middle  10.42     met          8
      quiet   10.77     met          8
      anyone   8.81     met          8

      Choose: quiet.
      Seeds won and lost against anyone: 8-0.

      """
  })
}

test "choose plays a sweep, and goes by everyone's share of fair games" with scenarios {
  with_tool(() => {
    arguments = "slow 0 30 60 2000 --seed 1 --seeds 3 {second_week}"
    expect choose(nights(), ["newcomers fair_percent at_least 20"], arguments) == """
      Policy slow, widening at each rate at all hours.
      1 week after 1 of warm-up, with seeds 1 to 3. A game is lopsided from a 75% chance.

      newcomers fair_percent at least 20
      policy    value  result  seeds met
      0/min     25.37     met          3
      30/min    50.00     met          3
      60/min    50.53     met          3
      2000/min  43.82     met          3

      Choose: 30/min. Too close to call: 60/min, 2000/min.
      Seeds won and lost against 0/min: 3-0, 60/min: 2-1, 2000/min: 3-0.

      """
  })
}

// The evenings, with one more player at night and skills that are further apart.
fn uneven_evenings() -> Scenario {
  var given = evenings()
  given.arrivals[0][3] = 2.0
  given.skill = skill.Model { ..given.skill, spread: 200 }
  given
}

test "choose says so if no policy meets every target" with scenarios {
  with_tool(() => {
    targets = [
      "everyone no_match_percent at_most 100",
      "late_night_parties p90_wait_seconds at_most 600",
    ]

    expect choose(uneven_evenings(), targets, one_week) == """
      1 week after 0 of warm-up, with seed 1. A game is lopsided from a 75% chance.

      everyone no_match_percent at most 100
      policy  value  result  seeds met
      near    35.07     met          1
      far     13.09     met          1

      late_night_parties p90_wait_seconds at most 600
      policy  value  result  seeds met
      near        -  missed          0
      far         -  missed          0

      No policy meets every target.

      """
  })
}

test "the first wins a tie, and is compared only with those that meet the targets" with scenarios {
  with_tool(() => {
    near = evenings().policies[0]
    given = Scenario {
      ..uneven_evenings(),
      policies: [fixed("far", 1000), near, fixed("twin", 1000)],
    }

    targets = ["everyone median_wait_seconds at_most 120"]
    expect choose(given, targets, "--seeds 6 {one_week}") == """
      1 week after 0 of warm-up, with seeds 1 to 6. A game is lopsided from a 75% chance.

      everyone median_wait_seconds at most 120
      policy  value  result  seeds met
      far         4     met          6
      near      235  missed          0
      twin        4     met          6

      Choose: far. Too close to call: twin.
      Seeds won and lost against twin: 0-0.

      """
  })
}

test "a policy that meets the targets is chosen even with no fair games" with scenarios {
  with_tool(() => {
    roles = [TeamRole { name: "any", per_team: 1000, popularity: 1.0 }]
    never_filled = Scenario { ..evenings(), roles }
    targets = ["everyone fair_percent at_most 0"]
    expect choose(never_filled, targets, one_week)
      .ends_with("\n\nChoose: near. Too close to call: far.\n")
    expect choose(never_filled, targets, "far 5 --seeds 2 {one_week}")
      .ends_with("\n\nChoose: 5/min.\n")
  })
}

test "choose sweeps the usual rates if it's given none" with scenarios {
  with_tool(() => {
    expect choose(duels(), ["everyone skill_gap at_most 0"], "open {one_week}")
      .contains("\n320/min ")
    expect run_command("choose s.json shut")
      == refused("there's no policy called shut. The scenario has: open")
  })
}

test "choose refuses a scenario without targets" with scenarios {
  with_tool(() => {
    // The file has no `targets`, and a saved Scenario has an empty list.
    write_file("s.json", each(data_file("evenings.json"), json.encode(evenings())))
    expect run_command("choose s.json {each("", "near")} {one_week}")
      == refused("s.json: choose needs a scenario with targets")
  })
}

test "choose's CSV has a row for each policy and target" with scenarios {
  with_tool(() => {
    targets = [
      "late_night_parties no_match_percent at_most 17.95",
      "top_players p90_wait_seconds at_most 420",
    ]

    expect choose(nights(), targets, "quiet 20 100 400 --csv --seed 3 --seeds 4 {one_week}") == """
      policy,target,value,met,seeds_met,chosen
      20/min,late_night_parties no_match_percent at most 17.95,31.81,false,0,false
      20/min,top_players p90_wait_seconds at most 420,401,true,2,false
      100/min,late_night_parties no_match_percent at most 17.95,17.95,true,2,false
      100/min,top_players p90_wait_seconds at most 420,373,true,4,false
      400/min,late_night_parties no_match_percent at most 17.95,17.93,true,2,true
      400/min,top_players p90_wait_seconds at most 420,371,true,4,true

      """
  })
}

test "choose's CSV treats blanks and names as the others do" with scenarios {
  with_tool(() => {
    (name, mark, row) = each(
      ("open", "", "open,late_night_parties skill_gap at least 0,,false,0,false"),
      ("느림", "\u{feff}", "느림,late_night_parties skill_gap at least 0,,false,0,false"),
      ("=1+1", "", `"'=1+1","late_night_parties skill_gap at least 0","","false","0","false"`),
    )

    named = Scenario { ..duels(), policies: [Policy { ..duels().policies[0], name }] }
    expect choose(named, ["late_night_parties skill_gap at_least 0"], "--csv {one_week}")
      == "{mark}policy,target,value,met,seeds_met,chosen\n{row}\n"
  })
}

test "a policy's name can't control the terminal" with scenarios {
  with_tool(() => {
    policies = evenings().policies.map(policy => Policy { ..policy, name: "\u{1b}{policy.name}" })
    named = Scenario { ..evenings(), policies }
    output = choose(named, ["everyone skill_gap at_least 0"], "--seeds 2 {one_week}")
    expect output.contains("Seeds won") and not output.contains("\u{1b}")
  })
}

fn with_top(policy: Policy, percent: Percent, rate: Points) -> Policy {
  Policy { ..policy, top: Top { percent, widen_per_minute: rate } }
}

// The nights with these policies, and 400 accounts that never change.
fn nights_with(policies: [Policy]) -> Scenario {
  Scenario { ..nights(), accounts: 400, newcomer_percent: 0.0, policies }
}

const top_targets = [
  "top_players p90_wait_seconds at_most 360",
  "everyone fair_percent at_least 50",
]

test "a top of nobody changes nothing, and one of everybody is the faster rate" with scenarios {
  with_tool(() => {
    given = nights_with([
      widening("slow", 10),
      with_top(widening("none", 10), 0.0, 80),
      with_top(widening("too-few", 10), 0.1, 80),
      with_top(widening("all", 10), 100.0, 80),
      with_top(widening("rounds-up", 10), 99.875, 80),
      widening("fast", 80),
    ])

    expect choose(given, top_targets, "--seeds 3 {second_week}") == """
      1 week after 1 of warm-up, with seeds 1 to 3. A game is lopsided from a 75% chance.

      top_players p90_wait_seconds at most 360
      policy     value  result  seeds met
      slow         549  missed          0
      none         549  missed          0
      too-few      549  missed          0
      all          369  missed          1
      rounds-up    369  missed          1
      fast         369  missed          1

      everyone fair_percent at least 50
      policy     value  result  seeds met
      slow       40.64  missed          0
      none       40.64  missed          0
      too-few    40.64  missed          0
      all        45.93  missed          0
      rounds-up  45.93  missed          0
      fast       45.93  missed          0

      No policy meets every target.

      """
  })
}

test "the usual or quiet rate applies whenever it's above the top rate" with scenarios {
  with_tool(() => {
    quiet = Quiet { below_online: 25, widen_per_minute: 150 }
    given = nights_with([
      with_top(widening("lower", 60), 100.0, 5),
      with_top(Policy { ..widening("between", 10), quiet }, 100.0, 60),
      with_top(Policy { ..widening("above", 10), quiet }, 100.0, 200),
    ])

    expect choose(given, top_targets, "--csv {second_week}") == """
      policy,target,value,met,seeds_met,chosen
      lower,top_players p90_wait_seconds at most 360,390,false,0,false
      lower,everyone fair_percent at least 50,44.04,false,0,false
      between,top_players p90_wait_seconds at most 360,314,true,1,false
      between,everyone fair_percent at least 50,42.98,false,0,false
      above,top_players p90_wait_seconds at most 360,293,true,1,false
      above,everyone fair_percent at least 50,41.70,false,0,false

      """
  })
}

test "max_range and mutual apply to the top rate" with scenarios {
  with_tool(() => {
    given = nights_with([
      with_top(Policy { ..widening("capped", 10), max_range: 120 }, 100.0, 80),
      with_top(Policy { ..widening("mutual", 10), mutual: true }, 100.0, 80),
      with_top(widening("free", 10), 100.0, 80),
    ])

    expect choose(given, top_targets, "--seed 2 {second_week}") == """
      1 week after 1 of warm-up, with seed 2. A game is lopsided from a 75% chance.

      top_players p90_wait_seconds at most 360
      policy  value  result  seeds met
      capped    524  missed          0
      mutual    491  missed          0
      free      326     met          1

      everyone fair_percent at least 50
      policy  value  result  seeds met
      capped  44.33  missed          0
      mutual  52.10     met          1
      free    47.30  missed          0

      No policy meets every target.

      """
  })
}

test "an account that was opened since midnight doesn't get the top rate" with scenarios {
  with_tool(() => {
    policies = [
      widening("slow", 2),
      with_top(widening("new-today", 2), 100.0, 80),
      widening("fast", 80),
    ]

    // Everyone who arrives is new, and they only come at night.
    given = Scenario {
      ..nights_with(policies),
      arrivals: [[0.0, 0.0, 25.0, 40.0] + List.filled(20, 0.0)],
      newcomer_percent: 100.0,
      skill: skill.Model { spread: 100, friend_spread: 50 },
    }

    expect choose(given, ["newcomers median_wait_seconds at_most 120"], second_week) == """
      1 week after 1 of warm-up, with seed 1. A game is lopsided from a 75% chance.

      newcomers median_wait_seconds at most 120
      policy     value  result  seeds met
      slow         156  missed          0
      new-today    156  missed          0
      fast          61     met          1

      Choose: fast.

      """
  })
}

test "a sweep keeps top, and varies the other rate" with scenarios {
  with_tool(() => {
    given = nights_with([with_top(widening("slow", 10), 100.0, 60)])
    expect choose(given, top_targets, "slow 0 60 200 --seed 4 {second_week}") == """
      Policy slow, widening at each rate at all hours.
      1 week after 1 of warm-up, with seed 4. A game is lopsided from a 75% chance.

      top_players p90_wait_seconds at most 360
      policy   value  result  seeds met
      0/min      379  missed          0
      60/min     379  missed          0
      200/min    369  missed          0

      everyone fair_percent at least 50
      policy   value  result  seeds met
      0/min    48.18  missed          0
      60/min   48.18  missed          0
      200/min  45.87  missed          0

      No policy meets every target.

      """
  })
}

// One Monday evening's duels, in which only the top rate widens a search.
fn first_evening() -> Scenario { scenario.parse(data_file("first-evening.json")) }

test "top applies from the first day, and the log's top column still goes by skill" with scenarios {
  with_tool(() => {
    save(first_evening())
    expect run_command("log s.json p {one_week}") == printed("first-evening-all-top.csv")
  })
}

test "every command refuses a bad top" with scenarios {
  with_tool(() => {
    (bad, message) = each(
      (`{"percent": 100.5, "widen_per_minute": 80}`, `"policies[0].top.percent": must be 0 to 100`),
      (`{"percent": 5}`, `"policies[0].top.widen_per_minute": is needed`),
    )

    save_with_mistake(first_evening(), ["policies", "0", "top"], bad)
    command = each("compare s.json", "sweep s.json p", "choose s.json", "log s.json p")
    expect run_command("{command} {second_week}") == refused("s.json: {message}")
  })
}

test "one evening has no margin, and names no clear winner" with scenarios {
  with_tool(() => {
    save(playtest())
    lines = run_command("compare s.json {one_week}").stdout.lines()
    expect lines[4].ends_with("47.5%       -") and lines[5].ends_with("51.3%       -")
    expect lines[6] == "Most fair games: b. Too close to call: a."
  })
}

test "nor is a lead clear in every seed alone, if each is one evening" with scenarios {
  with_tool(() => {
    targets = ["everyone no_match_percent at_most 5"]
    expect choose(playtest(), targets, "--seed 4 --seeds 2 {one_week}") == """
      1 week after 0 of warm-up, with seeds 4 to 5. A game is lopsided from a 75% chance.

      everyone no_match_percent at most 5
      policy  value  result  seeds met
      a        1.39     met          2
      b        1.40     met          2

      Choose: a. Too close to call: b.
      Seeds won and lost against b: 2-0.

      """
  })
}

// Duels at 03:00 on three days, at noon on two and at 20:00 on four.
test "each row keeps or loses its margin by its own days" with scenarios {
  with_tool(() => {
    write_file("s.json", data_file("some-days.json"))
    expect run_command("compare s.json --csv --seed 68 {one_week}")
      == printed("some-days-seed-68.csv")
  })
}

// The example, with players who give up after about two minutes.
fn impatient_example() -> Scenario {
  Scenario { ..example(), patience: Patience { typical_seconds: 120 } }
}

test "choose warns if a wait is short only because players gave up" with scenarios {
  with_tool(() => {
    only_pairs = Scenario {
      ..impatient_example(),
      party_sizes: [0.0, 1.0],
      policies: [widening("slow", 20)],
    }

    targets = [
      "top_players p90_wait_seconds at_most 300",
      "everyone no_match_percent at_most 100",
      "everyone p90_wait_seconds at_least 1",
      "everyone median_wait_seconds at_most 300",
    ]

    expect choose(only_pairs, targets, one_week) == """
      1 week after 0 of warm-up, with seed 1. A game is lopsided from a 75% chance.

      top_players p90_wait_seconds at most 300
      policy  value  result  seeds met
      slow      203     met          1

      everyone no_match_percent at most 100
      policy   value  result  seeds met
      slow    100.00     met          1

      everyone p90_wait_seconds at least 1
      policy  value  result  seeds met
      slow      202     met          1

      everyone median_wait_seconds at most 300
      policy  value  result  seeds met
      slow      121     met          1

      Choose: slow.
      Warning: top_players p90_wait_seconds at most 300 is met, but 100.00% of those searches found no match.
      Warning: everyone median_wait_seconds at most 300 is met, but 100.00% of those searches found no match.

      """
  })
}

test "warnings come last, and are about the chosen policy over all the seeds" with scenarios {
  with_tool(() => {
    // Every day has a quarter of Monday's arrivals, rounded down.
    quarter = Scenario {
      ..impatient_example(),
      arrivals: [example().arrivals[0].map(players => (players / 4.0).floor())],
      accounts: 1500,
    }

    targets = [
      "top_players median_wait_seconds at_most 300",
      "top_players p90_wait_seconds at_most 300",
      "late_night median_wait_seconds at_most 200",
    ]

    expect choose(quarter, targets, "slow 20 400 --seeds 2 {second_week}") == """
      Policy slow, widening at each rate at all hours.
      1 week after 1 of warm-up, with seeds 1 to 2. A game is lopsided from a 75% chance.

      top_players median_wait_seconds at most 300
      policy   value  result  seeds met
      20/min     111     met          2
      400/min     72     met          2

      top_players p90_wait_seconds at most 300
      policy   value  result  seeds met
      20/min     192     met          2
      400/min    159     met          2

      late_night median_wait_seconds at most 200
      policy   value  result  seeds met
      20/min     120     met          2
      400/min    119     met          2

      Choose: 400/min.
      Seeds won and lost against 20/min: 2-0.
      Warning: top_players p90_wait_seconds at most 300 is met, but 43.78% of those searches found no match.
      Warning: late_night median_wait_seconds at most 200 is met, but 97.01% of those searches found no match.

      """
  })
}

// With seed 1154, exactly one search in ten finds no match.
test "a 90% wait has no warning if just 10% found no match" with scenarios {
  with_tool(() => {
    targets = [
      "everyone p90_wait_seconds at_most 900",
      "late_night median_wait_seconds at_most 900",
    ]

    given = scenario.parse(data_file("patient-duels.json"))
    expect choose(given, targets, "--seed 1154 {one_week}") == """
      1 week after 0 of warm-up, with seed 1154. A game is lopsided from a 75% chance.

      everyone p90_wait_seconds at most 900
      policy  value  result  seeds met
      open      777     met          1

      late_night median_wait_seconds at most 900
      policy  value  result  seeds met
      open      900     met          1

      Choose: open.
      Warning: late_night median_wait_seconds at most 900 is met, but 57.14% of those searches found no match.

      """
  })
}

// A wait that covers this percentage of searches has to count some that found no match, if fewer
// than that found one.
fn percent_covered(figure: Str) -> F64? {
  match figure {
    "median_wait_seconds" => 50.0
    "p90_wait_seconds" => 90.0
    else => none
  }
}

// The warnings that `choose` owes for this policy, going by the CSV that `compare` prints.
fn warnings_owed(policy: Str, targets: [Text], figures: Str) -> List<Text> {
  targets.filter_map(target => {
    [group, figure, "at_most", limit] = target.words().list() else return none
    row = figures.lines().first_where(line => line.starts_with("{policy},{group},,"))
    no_match = (row else panic("each group has a row")).split(',').list()[7]
    if (try no_match.to_float()) <= 100.0 - (try percent_covered(figure)) { return none }
    "Warning: {group} {figure} at most {limit} is met, "
      + "but {no_match}% of those searches found no match."
  })
}

test "choose ends with a warning for just the waits that lean on lost searches" with scenarios {
  with_tool(() => {
    var rng = random.new(each(0..40)), targets = List<Text>()
    for _ in 0..rng.between(1, 6) {
      group = Group.all[rng.below(Group.all.size)]
      figure = Figure.all[rng.below(if rng.chance(0.7) { 2 } else { Figure.all.size })]
      limit = if rng.chance(0.8) { "at_most {rng.between(200, 2000)}" } else { "at_least 0" }
      targets.push("{group.name} {figure.name} {limit}")
    }

    given = Scenario { ..nights(), patience: Patience { typical_seconds: rng.between(20, 400) } }
    options = "--seed {rng.below(100)} --seeds {rng.between(1, 2)} {one_week}"
    lines = choose(given, targets, options).lines()
    figures = run_command("compare s.json --csv {options}").stdout
    chosen = lines.filter_map(line => line.strip_prefix("Choose: ")).first()
    owed = if chosen is some(verdict) {
      warnings_owed(verdict.cut('.').0, targets, figures)
    } else {
      []
    }

    expect lines.count(line => line.contains("Warning")) == owed.size
    expect lines.last_items(owed.size).join("\n") == owed.join("\n")
    expect not choose(given, targets, "--csv {options}").contains("Warning")
  })
}
