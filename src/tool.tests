// Helpers for tests that run the real main on a simulated machine.
import server/scenarios { CommandResult }
import ./main

pub fn with_tool(scene: fn()) { scenarios.run(main.main, autostart: false, scene) }

pub fn refusal(message: Str) -> CommandResult {
  CommandResult { exit_code: 2, stderr: "contours: {message}\n" }
}

pub const conflict_warning = "contours: some labels conflict, and the key lists them\n"
