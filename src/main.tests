// These tests run the real main on a simulated machine.
import server/scenarios { CommandResult, run_command, write_file }

fn with_tool(scene: fn()) { scenarios.run(main, autostart: false, scene) }

fn refusal(message: Str) -> CommandResult {
  CommandResult { exit_code: 2, stderr: "contours: {message}\n" }
}

test "a file that can't be read is named, with the place to mend" with scenarios {
  with_tool(() => {
    expect run_command("map") == refusal("map: no such file or folder")
    write_file("map", "interval: 20\n\n  \t")
    expect run_command("map") == refusal("map:3:3: a tab has no fixed width, so use spaces")
  })
}

const hills = """
  Two hills
  interval: 20
   +---1200----+
   | +-------+ |   .---.
   | | .---. | |   |   |
   | | | v | | |   '---'
   | | '---' | |
   | +-------+ |
   +-----------+
  """

test "the key lists each contour" with scenarios {
  with_tool(() => {
    write_file("map", hills)
    expect run_command("map") == CommandResult {
      stdout: """
        Two hills
        Contour interval: 20 m

        Contour  At    Inside  Kind     Height  Source
              1  3:2        -  rise     1200 m  label
              2  4:4        1  rise     1220 m  deduced
              3  4:18       -  rise    unknown  no label settles it
              4  5:6        2  hollow   1220 m  deduced

        """,
    }

    write_file("map", "interval: 5")
    expect run_command("map")
      == CommandResult { stdout: "Contour interval: 5 m\n\nThe sketch has no contours.\n" }
  })
}

test "conflicting labels are shown together" with scenarios {
  with_tool(() => {
    write_file("map", hills.replace("| .---. |", "| .1200 |"))
    outcome = run_command("map")
    expect outcome.exit_code == 1 and outcome.stdout.count("unknown") == 4
    expect outcome.stdout.contains("""
      Conflict: these labels can't all be right for the lines as drawn.
      Label  At   Contour  Puts contour 1 at
       1200  3:6        1             1200 m
       1200  5:7        4             1180 m
      """)

    write_file("map", hills.replace("   .---.", "   .905."))
    expect run_command("map").stdout.contains("""
      Conflict: these labels aren't all a whole number of intervals apart.
      Label  At    Contour  Above a multiple of 20 m by
       1200  3:6         1                          0 m
        905  4:19        3                          5 m
      """)
  })
}
