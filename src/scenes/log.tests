// The rows that `log` prints.
import server/scenarios { run_command, write_file }
import ../scenario { PlayAgain, Scenario }
import ./tool {
  data_file, one_week, printed, refused, rematches, save, save_with_mistake, with_tool,
}

test "the log has a row for each search that the report counts" with scenarios {
  with_tool(() => {
    rows = run_command("log duels.json open {one_week}").stdout.lines()
    expect rows.size == 1 + 259 and rows.all(row => row.count(",") == 14)
    expect rows.count(row => row.contains("gave_up")) == 31
    expect rows.count(row => row.contains("won")) == 114
  })
}

// Seven roles are too many for src/small_teams. Two of them have Korean names.
test "the log of a large team has each player's side and role" with scenarios {
  with_tool(() => {
    write_file("s.json", data_file("seven-roles.json"))
    expect run_command("log s.json p {one_week}") == printed("seven-roles-log.csv")
  })
}

test "lopsided_from decides which losses drive players away" with scenarios {
  with_tool(() => {
    given = rematches()
    for percent in [60, 100] {
      play_again_percent = PlayAgain { ..given.play_again_percent, lopsided_from: F64(percent) }
      save(Scenario { ..given, play_again_percent })
      expect run_command("log s.json open {one_week}") == printed("rematches-from-{percent}.csv")
    }

    save_with_mistake(given, ["play_again_percent", "lopsided_from"], "50")
    expect run_command("log s.json open {one_week}")
      == refused(`s.json: "play_again_percent.lopsided_from": must be above 50, and at most 100`)
  })
}
