// These tests run the real main on a simulated machine.
import server/scenarios { run_command }

fn with_tool(scene: fn()) { scenarios.run(main, autostart: false, scene) }

test "a code always brings back the same sheet" with scenarios {
  with_tool(() => {
    first = run_command("sheet easy-1")
    expect first.exit_code == 0 and first.stdout.starts_with("<svg ")
    expect run_command("sheet easy-1") == first
    expect run_command("sheet easy-2").stdout.replace("easy-2", "easy-1") != first.stdout
  })
}

test "a code that isn't one is refused" with scenarios {
  with_tool(() => {
    refused = run_command("sheet steep-1")
    expect refused.exit_code == 2 and refused.stderr.contains("such as medium-4711")
  })
}
