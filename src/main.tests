// What the commands have in common: options, refusals and output. These tests run the real main on
// a simulated machine, and so do those for each command, in src/scenes.
import server/scenarios { run_command, start_command, write_file }
import ./scenario { TeamRole }
import ./scenes/tool {
  data_file, duels, evenings, first_evening, one_week, refused, save, save_with_mistake,
  second_week, with_targets, with_tool,
}

test "the example is a scenario" with scenarios {
  with_tool(() => {
    expect scenario.parse(run_command("example").stdout).policies.size == 5
  })
}

test "bad input exits with 2" with scenarios {
  with_tool(() => {
    expect run_command("compare missing.json") == refused(`"missing.json": no such file or folder`)
    write_file("broken.json", `{"accounts": 0}`)
    expect run_command("compare broken.json")
      == refused(`broken.json: "accounts": must be 1 to 10000000`)
    expect run_command("compare duels.json --weeks 0").exit_code == 2
  })
}

test "every command refuses a bad target" with scenarios {
  with_tool(() => {
    given = with_targets(evenings(), ["everyone fair_percent at_least 40"])
    save_with_mistake(given, ["targets", "0", "at_most"], "90")
    command = each("compare s.json", "sweep s.json near", "choose s.json", "log s.json near")
    expect run_command(command)
      == refused(`s.json: "targets[0]": needs exactly one of at_most and at_least`)
  })
}

test "every command refuses a bad top" with scenarios {
  with_tool(() => {
    (bad, message) = each(
      (`{"percent": 100.5, "widen_per_minute": 80}`, `"policies[0].top.percent": must be 0 to 100`),
      (`{"percent": 5}`, `"policies[0].top.widen_per_minute": is needed`),
    )

    save_with_mistake(first_evening(), ["policies", "0", "top"], bad)
    command = each("compare s.json", "sweep s.json p", "choose s.json", "log s.json p")
    expect run_command("{command} {second_week}") == refused("s.json: {message}")
  })
}

test "--seed picks other weeks" with scenarios {
  with_tool(() => {
    expect run_command("log duels.json open --seed 2 {one_week}").stdout
      != run_command("log duels.json open {one_week}").stdout
  })
}

test "--seeds is from 1 to 1,000, and log takes only one" with scenarios {
  with_tool(() => {
    largest = Int.max_value()
    for command in [
      "compare duels.json --seeds 0",
      "compare duels.json --seeds 1001",
      "compare duels.json --seeds 2 --seed {largest}",
      "log duels.json open --seeds 2",
    ] {
      result = run_command(command)
      expect result.exit_code == 2 and result.stdout == "" and result.stderr.contains("--seeds")
    }

    expect run_command("log duels.json open --seeds 1 {one_week}").exit_code == 0
    expect run_command("compare duels.json --seeds 2 --seed {largest - 1} {one_week}").stdout
      .contains(" to {largest}. ")
  })
}

test "targets change nothing that compare, sweep or log prints" with scenarios {
  with_tool(() => {
    command = each("compare s.json --seeds 2", "sweep s.json near 5 50 --csv", "log s.json near")
    write_file("s.json", data_file("evenings.json"))
    without = run_command("{command} {one_week}")
    targets = ["everyone no_match_percent at_most 30", "top_players skill_gap at_least 1000000"]
    save(with_targets(evenings(), targets))
    expect without.exit_code == 0 and run_command("{command} {one_week}") == without
  })
}

// Without the mark, Excel reads a CSV in the computer's own code page, such as CP949.
test "a CSV begins with a byte-order mark just if it has a name that isn't ASCII" with scenarios {
  with_tool(() => {
    (policy, role) = (each("open", "느림"), each("duelist", "검객"))
    given = duels()
    save(Scenario {
      ..given,
      policies: [Policy { ..given.policies[0], name: policy }],
      roles: [TeamRole { ..given.roles[0], name: role }],
    })

    figures = run_command("compare s.json --csv {one_week}").stdout
    log = run_command("log s.json {policy} {one_week}").stdout
    expect figures.contains("\n{policy},") and log.contains(",{role},")
    expect figures.starts_with(if policy == "open" { "policy," } else { "\u{feff}policy," })
    expect log.starts_with(if role == "duelist" { "player," } else { "\u{feff}player," })
    expect figures.count("\u{feff}") <= 1 and log.count("\u{feff}") <= 1
  })
}

test "a reader that goes away ends the tool quietly" with scenarios {
  with_tool(() => {
    process = start_command("log duels.json open {one_week}")
    process.close_output()
    expect process.wait_for_exit(1m) == 141
  })
}
