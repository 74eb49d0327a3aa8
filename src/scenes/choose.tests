// The decision that `choose` prints, as text and as CSV.
import json
import server/scenarios { run_command, write_file }
import ../policy { Policy }
import ../scenario { Scenario, TeamRole }
import ../skill
import ./tool {
  choose, data_file, duels, evenings, example, fixed, nights, one_week, playtest, refused, save,
  second_week, small_server, with_targets, with_tool,
}

const readme_scenario: [u8] = embed "../../examples/launch-with-targets.json"

// The evenings, with one more player at night and skills that are further apart.
fn uneven_evenings() -> Scenario {
  var given = evenings()
  given.arrivals[0][3] = 2.0
  given.skill = skill.Model { ..given.skill, spread: 200 }
  given
}

test "the README's scenario is the example, with the targets that it shows" {
  targets = [
    "top_players p90_wait_seconds at_most 300",
    "late_night_parties no_match_percent at_most 12.5",
  ]

  expect scenario.parse(readme_scenario) == with_targets(example(), targets)
}

test "choose picks the best of the policies that meet every target" with scenarios {
  with_tool(() => {
    targets = [
      "late_night_parties median_wait_seconds at_most 60",
      "everyone no_match_percent at_most 12.5",
    ]

    expect choose(nights(), targets, "--seeds 8 {second_week}") == """
      1 week after 1 of warm-up, with seeds 1 to 8. A game is lopsided from a 75% chance.

      late_night_parties median_wait_seconds at most 60
      policy  value  result  seeds met
      slow      237  missed          0
      middle     93  missed          1
      quiet      51     met          6
      anyone      4     met          7

      everyone no_match_percent at most 12.5
      policy  value  result  seeds met
      slow    26.72  missed          0
      middle  10.42     met          8
      quiet   10.77     met          8
      anyone   8.81     met          8

      Choose: quiet.
      Seeds won and lost against anyone: 8-0.

      """
  })
}

test "choose plays a sweep, and goes by everyone's share of fair games" with scenarios {
  with_tool(() => {
    arguments = "slow 0 30 60 2000 --seed 1 --seeds 3 {second_week}"
    expect choose(nights(), ["newcomers fair_percent at_least 20"], arguments) == """
      Policy slow, widening at each rate at all hours.
      1 week after 1 of warm-up, with seeds 1 to 3. A game is lopsided from a 75% chance.

      newcomers fair_percent at least 20
      policy    value  result  seeds met
      0/min     25.37     met          3
      30/min    50.00     met          3
      60/min    50.53     met          3
      2000/min  43.82     met          3

      Choose: 30/min. Too close to call: 60/min, 2000/min.
      Seeds won and lost against 0/min: 3-0, 60/min: 2-1, 2000/min: 3-0.

      """
  })
}

test "choose sweeps the usual rates if it's given none" with scenarios {
  with_tool(() => {
    expect choose(duels(), ["everyone skill_gap at_most 0"], "open {one_week}")
      .contains("\n320/min ")
    expect run_command("choose s.json shut")
      == refused("there's no policy called shut. The scenario has: open")
  })
}

test "choose says so if no policy meets every target" with scenarios {
  with_tool(() => {
    targets = [
      "everyone no_match_percent at_most 100",
      "late_night_parties p90_wait_seconds at_most 600",
    ]

    expect choose(uneven_evenings(), targets, one_week) == """
      1 week after 0 of warm-up, with seed 1. A game is lopsided from a 75% chance.

      everyone no_match_percent at most 100
      policy  value  result  seeds met
      near    35.07     met          1
      far     13.09     met          1

      late_night_parties p90_wait_seconds at most 600
      policy  value  result  seeds met
      near        -  missed          0
      far         -  missed          0

      No policy meets every target.

      """
  })
}

test "the first wins a tie, and is compared only with those that meet the targets" with scenarios {
  with_tool(() => {
    near = evenings().policies[0]
    given = Scenario {
      ..uneven_evenings(),
      policies: [fixed("far", 1000), near, fixed("twin", 1000)],
    }

    targets = ["everyone median_wait_seconds at_most 120"]
    expect choose(given, targets, "--seeds 6 {one_week}") == """
      1 week after 0 of warm-up, with seeds 1 to 6. A game is lopsided from a 75% chance.

      everyone median_wait_seconds at most 120
      policy  value  result  seeds met
      far         4     met          6
      near      235  missed          0
      twin        4     met          6

      Choose: far. Too close to call: twin.
      Seeds won and lost against twin: 0-0.

      """
  })
}

test "a policy that meets the targets is chosen even with no fair games" with scenarios {
  with_tool(() => {
    roles = [TeamRole { name: "any", per_team: 1000, popularity: 1.0 }]
    never_filled = Scenario { ..evenings(), roles }
    targets = ["everyone fair_percent at_most 0"]
    expect choose(never_filled, targets, one_week)
      .ends_with("\n\nChoose: near. Too close to call: far.\n")
    expect choose(never_filled, targets, "far 5 --seeds 2 {one_week}")
      .ends_with("\n\nChoose: 5/min.\n")
  })
}

test "no lead is clear in every seed alone, if each is one evening" with scenarios {
  with_tool(() => {
    targets = ["everyone no_match_percent at_most 5"]
    expect choose(playtest(), targets, "--seed 4 --seeds 2 {one_week}") == """
      1 week after 0 of warm-up, with seeds 4 to 5. A game is lopsided from a 75% chance.

      everyone no_match_percent at most 5
      policy  value  result  seeds met
      a        1.39     met          2
      b        1.40     met          2

      Choose: a. Too close to call: b.
      Seeds won and lost against b: 2-0.

      """
  })
}

test "choose refuses a scenario without targets" with scenarios {
  with_tool(() => {
    // The file has no `targets`, and a saved Scenario has an empty list.
    write_file("s.json", each(data_file("evenings.json"), json.encode(evenings())))
    expect run_command("choose s.json {each("", "near")} {one_week}")
      == refused("s.json: choose needs a scenario with targets")
  })
}

test "choose refuses an unknown policy, but first a lack of targets" with scenarios {
  with_tool(() => {
    save(with_targets(small_server(), ["everyone fair_percent at_least 50"]))
    expect run_command("choose s.json medium 10 20 {one_week}")
      == refused("there's no policy called medium. The scenario has: slow, fast")

    save(small_server())
    expect run_command("choose s.json medium {one_week}")
      == refused("s.json: choose needs a scenario with targets")
  })
}

test "choose's CSV has a row for each policy and target" with scenarios {
  with_tool(() => {
    targets = [
      "late_night_parties no_match_percent at_most 17.95",
      "top_players p90_wait_seconds at_most 420",
    ]

    expect choose(nights(), targets, "quiet 20 100 400 --csv --seed 3 --seeds 4 {one_week}") == """
      policy,target,value,met,seeds_met,chosen
      20/min,late_night_parties no_match_percent at most 17.95,31.81,false,0,false
      20/min,top_players p90_wait_seconds at most 420,401,true,2,false
      100/min,late_night_parties no_match_percent at most 17.95,17.95,true,2,false
      100/min,top_players p90_wait_seconds at most 420,373,true,4,false
      400/min,late_night_parties no_match_percent at most 17.95,17.93,true,2,true
      400/min,top_players p90_wait_seconds at most 420,371,true,4,true

      """
  })
}

test "choose's CSV treats blanks and names as the others do" with scenarios {
  with_tool(() => {
    (name, mark, row) = each(
      ("open", "", "open,late_night_parties skill_gap at least 0,,false,0,false"),
      ("느림", "\u{feff}", "느림,late_night_parties skill_gap at least 0,,false,0,false"),
      ("=1+1", "", `"'=1+1","late_night_parties skill_gap at least 0","","false","0","false"`),
    )

    named = Scenario { ..duels(), policies: [Policy { ..duels().policies[0], name }] }
    expect choose(named, ["late_night_parties skill_gap at_least 0"], "--csv {one_week}")
      == "{mark}policy,target,value,met,seeds_met,chosen\n{row}\n"
  })
}

test "a policy's name can't control the terminal" with scenarios {
  with_tool(() => {
    policies = evenings().policies.map(policy => Policy { ..policy, name: "\u{1b}{policy.name}" })
    named = Scenario { ..evenings(), policies }
    output = choose(named, ["everyone skill_gap at_least 0"], "--seeds 2 {one_week}")
    expect output.contains("Seeds won") and not output.contains("\u{1b}")
  })
}
