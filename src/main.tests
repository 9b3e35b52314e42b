// These tests run the real main on a simulated machine.
import server/scenarios { CommandResult, run_command, write_file }

fn with_tool(scene: fn()) { scenarios.run(main, autostart: false, scene) }

fn refusal(message: Str) -> CommandResult {
  CommandResult { exit_code: 2, stderr: "contours: {message}\n" }
}

test "a file that can't be read is named, with the place to mend" with scenarios {
  with_tool(() => {
    expect run_command("map") == refusal("map: no such file or folder")
    write_file("map", "interval: 20\n\n  \t")
    expect run_command("map") == refusal("map:3:3: a tab has no fixed width, so use spaces")
  })
}
