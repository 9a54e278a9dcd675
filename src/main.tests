// These tests run the real main on a simulated machine.
import server/scenarios { run_command }

fn with_tool(scene: fn()) { scenarios.run(main, autostart: false, scene) }

test "a width that's out of range is refused" with scenarios {
  with_tool(() => {
    refused = run_command(each("--width 15", "--width 16385", "--width wide"))
    expect refused.exit_code == 2 and refused.stdout == "" and refused.stderr.contains("--width")
  })
}
