// A policy's rate for top players, as the commands show it.
import server/scenarios { run_command }
import ../policy { Percent, Points, Policy, Quiet, Top }
import ../scenario { Scenario, Terms }
import ../skill
import ./tool {
  choose, first_evening, nights, one_week, printed, save, second_week, small_server, widening,
  with_tool,
}

const top_targets = [
  "top_players p90_wait_seconds at_most 360",
  "everyone fair_percent at_least 50",
]

fn with_top(policy: Policy, percent: Percent, rate: Points) -> Policy {
  Policy { ..policy, top: Top { percent, widen_per_minute: rate } }
}

// The nights with these policies, and 400 accounts that never change.
fn nights_with(policies: [Policy]) -> Scenario {
  Scenario { ..nights(), accounts: 400, newcomer_percent: 0.0, policies }
}

test "a top of nobody changes nothing, and one of everybody is the faster rate" with scenarios {
  with_tool(() => {
    given = nights_with([
      widening("slow", 10),
      with_top(widening("none", 10), 0.0, 80),
      with_top(widening("too-few", 10), 0.1, 80),
      with_top(widening("all", 10), 100.0, 80),
      with_top(widening("rounds-up", 10), 99.875, 80),
      widening("fast", 80),
    ])

    expect choose(given, top_targets, "--seeds 3 {second_week}") == """
      1 week after 1 of warm-up, with seeds 1 to 3. A game is lopsided from a 75% chance.

      top_players p90_wait_seconds at most 360
      policy     value  result  seeds met
      slow         549  missed          0
      none         549  missed          0
      too-few      549  missed          0
      all          369  missed          1
      rounds-up    369  missed          1
      fast         369  missed          1

      everyone fair_percent at least 50
      policy     value  result  seeds met
      slow       40.64  missed          0
      none       40.64  missed          0
      too-few    40.64  missed          0
      all        45.93  missed          0
      rounds-up  45.93  missed          0
      fast       45.93  missed          0

      No policy meets every target.

      """
  })
}

test "the usual or quiet rate applies whenever it's above the top rate" with scenarios {
  with_tool(() => {
    quiet = Quiet { below_online: 25, widen_per_minute: 150 }
    given = nights_with([
      with_top(widening("lower", 60), 100.0, 5),
      with_top(Policy { ..widening("between", 10), quiet }, 100.0, 60),
      with_top(Policy { ..widening("above", 10), quiet }, 100.0, 200),
    ])

    expect choose(given, top_targets, "--csv {second_week}") == """
      policy,target,value,met,seeds_met,chosen
      lower,top_players p90_wait_seconds at most 360,390,false,0,false
      lower,everyone fair_percent at least 50,44.04,false,0,false
      between,top_players p90_wait_seconds at most 360,314,true,1,false
      between,everyone fair_percent at least 50,42.98,false,0,false
      above,top_players p90_wait_seconds at most 360,293,true,1,false
      above,everyone fair_percent at least 50,41.70,false,0,false

      """
  })
}

test "max_range and mutual apply to the top rate" with scenarios {
  with_tool(() => {
    given = nights_with([
      with_top(Policy { ..widening("capped", 10), max_range: 120 }, 100.0, 80),
      with_top(Policy { ..widening("mutual", 10), mutual: true }, 100.0, 80),
      with_top(widening("free", 10), 100.0, 80),
    ])

    expect choose(given, top_targets, "--seed 2 {second_week}") == """
      1 week after 1 of warm-up, with seed 2. A game is lopsided from a 75% chance.

      top_players p90_wait_seconds at most 360
      policy  value  result  seeds met
      capped    524  missed          0
      mutual    491  missed          0
      free      326     met          1

      everyone fair_percent at least 50
      policy  value  result  seeds met
      capped  44.33  missed          0
      mutual  52.10     met          1
      free    47.30  missed          0

      No policy meets every target.

      """
  })
}

test "an account that was opened since midnight doesn't get the top rate" with scenarios {
  with_tool(() => {
    policies = [
      widening("slow", 2),
      with_top(widening("new-today", 2), 100.0, 80),
      widening("fast", 80),
    ]

    // Everyone who arrives is new, and they only come at night.
    given = Scenario {
      ..nights_with(policies),
      arrivals: [[0.0, 0.0, 25.0, 40.0] + List.filled(20, 0.0)],
      newcomer_percent: 100.0,
      skill: skill.Model { spread: 100, friend_spread: 50 },
    }

    expect choose(given, ["newcomers median_wait_seconds at_most 120"], second_week) == """
      1 week after 1 of warm-up, with seed 1. A game is lopsided from a 75% chance.

      newcomers median_wait_seconds at most 120
      policy     value  result  seeds met
      slow         156  missed          0
      new-today    156  missed          0
      fast          61     met          1

      Choose: fast.

      """
  })
}

test "a sweep keeps top, and varies the other rate" with scenarios {
  with_tool(() => {
    given = nights_with([with_top(widening("slow", 10), 100.0, 60)])
    expect choose(given, top_targets, "slow 0 60 200 --seed 4 {second_week}") == """
      Policy slow, widening at each rate at all hours.
      1 week after 1 of warm-up, with seed 4. A game is lopsided from a 75% chance.

      top_players p90_wait_seconds at most 360
      policy   value  result  seeds met
      0/min      379  missed          0
      60/min     379  missed          0
      200/min    369  missed          0

      everyone fair_percent at least 50
      policy   value  result  seeds met
      0/min    48.18  missed          0
      60/min   48.18  missed          0
      200/min  45.87  missed          0

      No policy meets every target.

      """
  })
}

test "top applies from the first day, and the log's top column still goes by skill" with scenarios {
  with_tool(() => {
    save(first_evening())
    expect run_command("log s.json p {one_week}") == printed("first-evening-all-top.csv")
  })
}

test "2.3% of 1,500 accounts is 35 for the top rate, and 34 for the report" with scenarios {
  with_tool(() => {
    save(Scenario {
      ..small_server(),
      arrivals: [List.filled_by(24, hour => if hour is 19 | 20 { 150.0 } else { 0.0 })],
      accounts: 1500,
      newcomer_percent: 0.0,
      terms: Terms { top_percent: 2.3 },
      policies: [with_top(Policy { name: "p", start_range: 30, widen_per_minute: 2 }, 2.3, 400)],
    })

    expect run_command("compare s.json --csv {one_week}") == printed("top-2.3-percent.csv")
  })
}
