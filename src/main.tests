// Keys and refusals from the real main. Scales are in scaled_keys.tests, and `--height` is in
// given.tests.
import server/scenarios { CommandResult, run_command, write_file }
import ./tool { refusal, with_tool }

test "a file that can't be read is named, with the place to mend" with scenarios {
  with_tool(() => {
    expect run_command("map") == refusal("map: no such file or folder")
    write_file("map", "interval: 20\n\n  \t")
    expect run_command("map") == refusal("map:3:3: a tab has no fixed width, so use spaces")
  })
}

const hills = """
  Two hills
  interval: 20
   +---1200----+
   | +-------+ |   .---.
   | | .---. | |   |   |
   | | | v | | |   '---'
   | | '---' | |
   | +-------+ |
   +-----------+
  """

test "the key lists each contour" with scenarios {
  with_tool(() => {
    write_file("map", hills)
    expect run_command("map") == CommandResult {
      stdout: """
        Two hills
        Contour interval: 20 m

        3   +---1200----+
        4   | +-1220--+ |   .-?-.
        5   | | .---. | |   |   |
        6   | | | v | | |   '---'
        7   | | '---' | |
        8   | +-------+ |
        9   +-----------+

        Contour  At    Inside  Kind     Height  Source
              1  3:2        -  rise     1200 m  label
              2  4:4        1  rise     1220 m  deduced
              3  4:18       -  rise    unknown  no label settles it
              4  5:6        2  hollow   1220 m  deduced

        """,
    }

    write_file("map", "interval: 5")
    expect run_command("map")
      == CommandResult { stdout: "Contour interval: 5 m\n\nThe sketch has no contours.\n" }
  })
}

test "conflicting labels are shown together" with scenarios {
  with_tool(() => {
    write_file("map", hills.replace("| .---. |", "| .1200 |"))
    outcome = run_command("map")
    expect outcome.exit_code == 1 and outcome.stdout.count("unknown") == 4
    expect outcome.stdout.contains("""
      Conflict: these labels can't all be right for the lines as drawn.
      Label  At   Contour  Puts contour 1 at
       1200  3:6        1             1200 m
       1200  5:7        4             1180 m
      """)

    write_file("map", hills.replace("   .---.", "   .905."))
    expect run_command("map").stdout.contains("""
      Conflict: these labels aren't all a whole number of intervals apart.
      Label  At    Contour  Above a multiple of 20 m by
       1200  3:6         1                          0 m
        905  4:19        3                          5 m
      """)
  })
}

const traverse = "\ninterval: 20\n\n\n Aaaaaaaaaaaaaaaaaaa\n"

test "the key gives each route's crossings and climb" with scenarios {
  with_tool(() => {
    write_file("map", hills)
    write_file("walk", traverse)
    write_file("stroll", "\ninterval: 20\nB\nb")
    key = run_command("map walk stroll").stdout
    expect key.contains("""
      Route A: 18 steps from 5:2 to 5:20
      Step  At    Route         Contour   Height    Climb
         0  5:2   starts on           1   1200 m    +10 m
         2  5:4   crosses up          2   1220 m    +20 m
         4  5:6   touches             4   1220 m      0 m
        10  5:12  crosses down        2   1220 m    -20 m
        12  5:14  crosses down        1   1200 m    -20 m
                  open ground                     unknown
        16  5:18  crosses up          3  unknown    +20 m
      Ascent 50 m, descent 40 m, not counting open ground whose climb is unknown
      """)
    expect key.contains(
      "Route B: 1 step from 3:1 to 4:1\nIt meets no contour.\nAscent 0 m, descent 0 m\n"
    )
  })
}

test "--reverse swaps the ends, the ascent and the descent" with scenarios {
  with_tool(() => {
    write_file("map", hills.replace("   .---.", "   .900."))
    write_file("walk", traverse)
    expect run_command("map walk").stdout.contains("Ascent 50 m, descent 340 m\n")
    back = run_command("map walk --reverse").stdout
    expect back.contains("from 5:20 to 5:2\n") and back.contains("Ascent 340 m, descent 50 m\n")
    expect back.contains("+300 m\n")
  })
}

test "an overlay that doesn't match gets no key" with scenarios {
  with_tool(() => {
    write_file("map", hills)
    write_file("walk", traverse.trim_start())
    expect run_command("map walk")
      == refusal("walk:1:1: an overlay must have the sketch's interval, on the same line")
  })
}

test "a height with a comma, a point or a misplaced ' is refused" with scenarios {
  with_tool(() => {
    for number in ["1,200", "12.5", "18'00", "1'200.5", "1'200'00"] {
      write_file("map", "interval: 20\n .-{number}-.\n '-{"-".repeat(number.size)}-'\n")
      expect run_command("map")
        == refusal("map:2:4: a height is in whole metres, written as `1200` or `1'200`")
    }
  })
}

test "a title may hold any number, and a label may sit between corners" with scenarios {
  with_tool(() => {
    write_file(
      "map",
      """
        Sheet 1,200, part 2.5
        interval: 20 m
         .1200.   .-1'240-.
         |    |   |       |
         '----'   '-------'
        """,
    )
    expect run_command("map") == CommandResult {
      stdout: """
        Sheet 1,200, part 2.5
        Contour interval: 20 m

        3   .1200.   .-1'240-.
        4   |    |   |       |
        5   '----'   '-------'

        Contour  At    Inside  Kind  Height  Source
              1  3:2        -  rise  1200 m  label
              2  3:11       -  rise  1240 m  label

        """,
    }
  })
}
