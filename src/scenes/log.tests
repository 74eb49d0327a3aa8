// The rows that `log` prints.
import server/scenarios { run_command }
import ../scenario { PlayAgain, Scenario }
import ./tool { one_week, printed, refused, rematches, save, save_with_mistake, with_tool }

test "the log has a row for each search that the report counts" with scenarios {
  with_tool(() => {
    rows = run_command("log duels.json open {one_week}").stdout.lines()
    expect rows.size == 1 + 259 and rows.all(row => row.count(",") == 14)
    expect rows.count(row => row.contains("gave_up")) == 31
    expect rows.count(row => row.contains("won")) == 114
  })
}

test "lopsided_from decides which losses drive players away" with scenarios {
  with_tool(() => {
    given = rematches()
    for percent in [60, 100] {
      play_again_percent = PlayAgain { ..given.play_again_percent, lopsided_from: F64(percent) }
      save(Scenario { ..given, play_again_percent })
      expect run_command("log s.json open {one_week}") == printed("rematches-from-{percent}.csv")
    }

    save_with_mistake(given, ["play_again_percent", "lopsided_from"], "50")
    expect run_command("log s.json open {one_week}")
      == refused(`s.json: "play_again_percent.lopsided_from": must be above 50, and at most 100`)
  })
}
