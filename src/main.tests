// These tests run the real main on a simulated machine.
import server/scenarios { run_command }

fn with_tool(scene: fn()) { scenarios.run(main, autostart: false, scene) }

test "the built-in materials are listed" with scenarios {
  with_tool(() => {
    listed = run_command("materials")
    expect listed.exit_code == 0
    expect listed.stdout.lines().has("mineral_wool  0.037    stone wool batts")
  })
}

test "a wrong command line is refused" with scenarios {
  with_tool(() => {
    expect run_command("melt").exit_code == 2
    expect run_command("--help").stdout.contains("usage")
  })
}
