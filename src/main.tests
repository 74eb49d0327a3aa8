// These tests run the real main on a simulated machine.
import server/scenarios { run_command }

fn with_tool(scene: fn()) { scenarios.run(main, autostart: false, scene) }

test "the example is a scenario" with scenarios {
  with_tool(() => {
    expect scenario.parse(run_command("example").stdout).policies.size == 5
  })
}
