// Keys and refusals from the real main. Scales are in scaled_keys.tests, and `--height` is in
// given.tests.
import server/scenarios { CommandResult, run_command, write_file }
import ./tool { conflict_warning, refusal, with_tool }

test "a file that can't be read is named, with the place to mend" with scenarios {
  with_tool(() => {
    expect run_command("map") == refusal("map: no such file or folder")
    write_file("map", "interval: 20\n\n  \t")
    expect run_command("map") == refusal("map:3:3: a tab has no fixed width, so use spaces")
  })
}

const hills = """
  Two hills
  interval: 20
   +---1200----+
   | +-------+ |   .---.
   | | .---. | |   |   |
   | | | v | | |   '---'
   | | '---' | |
   | +-------+ |
   +-----------+
  """

test "the key lists each contour" with scenarios {
  with_tool(() => {
    write_file("map", hills)
    expect run_command("map") == CommandResult {
      stdout: """
        Two hills
        Contour interval: 20 m

        3   +---1200----+
        4   | +-1220--+ |   .-?-.
        5   | | .---. | |   |   |
        6   | | | v | | |   '---'
        7   | | '---' | |
        8   | +-------+ |
        9   +-----------+

        Contour  At    Inside  Kind     Height  Source
              1  3:2        -  rise     1200 m  label
              2  4:4        1  rise     1220 m  deduced
              3  4:18       -  rise    unknown  no label settles it
              4  5:6        2  hollow   1220 m  deduced

        """,
    }

    write_file("map", "interval: 5")
    expect run_command("map")
      == CommandResult { stdout: "Contour interval: 5 m\n\nThe sketch has no contours.\n" }
  })
}

test "a height is written clear of a label that touches its line" with scenarios {
  with_tool(() => {
    write_file(
      "map",
      """
        interval: 20 m
          .--------.
          |  .--.  |
          | /    \\ |
         900'----' |
          |        |
          '--------'
        """,
    )
    expect run_command("map") == CommandResult {
      stdout: """
        Contour interval: 20 m

        2    .--------.
        3    |  .--.  |
        4    | /    \\ |
        5   900'-920' |
        6    |        |
        7    '--------'

        Contour  At   Inside  Kind  Height  Source
              1  2:3       -  rise   900 m  label
              2  3:6       1  rise   920 m  deduced

        """,
    }
  })
}

test "two hills that touch are refused, with a request for a space" with scenarios {
  with_tool(() => {
    write_file(
      "map",
      """
        interval: 20 m
          _1800_
         /      \\ ____
         \\______//    \\
                |      |
                |      |
                 \\____/
        """,
    )
    expect run_command("map") == refusal(
      "map:5:9: this line could go on in more than one way; leave a space between the lines"
    )
  })
}

test "a hollow mark outside every contour is refused" with scenarios {
  with_tool(() => {
    write_file(
      "map",
      """
        interval: 20 m
         .-1800-.
         |      |  v
         '------'
        """,
    )
    expect run_command("map") == refusal("map:3:12: this hollow mark isn't inside any contour")
  })
}

test "conflicting labels are shown together" with scenarios {
  with_tool(() => {
    write_file("map", hills.replace("| .---. |", "| .1200 |"))
    outcome = run_command("map")
    expect outcome.exit_code == 1 and outcome.stdout.count("unknown") == 4
    expect outcome.stdout.contains("""
      Conflict: these labels can't all be right for the lines as drawn.
      Label  At   Contour  Puts contour 1 at
       1200  3:6        1             1200 m
       1200  5:7        4             1180 m
      """)

    write_file("map", hills.replace("   .---.", "   .905."))
    expect run_command("map").stdout.contains("""
      Conflict: these labels aren't all a whole number of intervals apart.
      Label  At    Contour  Above a multiple of 20 m by
       1200  3:6         1                          0 m
        905  4:19        3                          5 m
      """)
  })
}

const traverse = "\ninterval: 20\n\n\n Aaaaaaaaaaaaaaaaaaa\n"

test "the key gives each route's crossings and climb" with scenarios {
  with_tool(() => {
    write_file("map", hills)
    write_file("walk", traverse)
    write_file("stroll", "\ninterval: 20\nB\nb")
    key = run_command("map walk stroll").stdout
    expect key.contains("""
      Route A: 18 steps from 5:2 to 5:20
      Step  At    Route         Contour   Height    Climb
         0  5:2   starts on           1   1200 m    +10 m
         2  5:4   crosses up          2   1220 m    +20 m
         4  5:6   touches             4   1220 m      0 m
        10  5:12  crosses down        2   1220 m    -20 m
        12  5:14  crosses down        1   1200 m    -20 m
                  open ground                     unknown
        16  5:18  crosses up          3  unknown    +20 m
      Ascent 50 m, descent 40 m, not counting open ground whose climb is unknown
      """)
    expect key.contains(
      "Route B: 1 step from 3:1 to 4:1\nIt meets no contour.\nAscent 0 m, descent 0 m\n"
    )
  })
}

test "a route's climb is counted from lines whose labels conflict" with scenarios {
  with_tool(() => {
    write_file(
      "map",
      """
        interval: 20 m
         .--1800------.
         | .--1840--. |   .-1700-.
         | |        | |   |      |
         | '--------' |   '------'
         '------------'
        """,
    )
    write_file("walk", "interval: 20 m\n\n\nAaaaaaa\n")
    expect run_command("map walk") == CommandResult {
      exit_code: 1,
      stderr: conflict_warning,
      stdout: """
        Contour interval: 20 m

        Conflict: these labels can't all be right for the lines as drawn.
        Label  At   Contour  Puts contour 1 at
         1800  2:5        1             1800 m
         1840  3:7        2             1820 m

        2   .--1800------.
        3   | .--1840--. |   .-1700-.
        4  Aaaaaaa     | |   |      |
        5   | '--------' |   '------'
        6   '------------'

        Contour  At    Inside  Kind   Height  Source
              1  2:2        -  rise  unknown  label in conflict
              2  3:4        1  rise  unknown  label in conflict
              3  3:19       -  rise   1700 m  label

        Route A: 6 steps from 4:1 to 4:7
        Step  At   Route       Contour   Height  Climb
           1  4:2  crosses up        1  unknown  +20 m
           3  4:4  crosses up        2  unknown  +20 m
        Ascent 40 m, descent 0 m

        Profile, metres against steps (h is the unknown height of contour 1)
        h+40 |    ___
        h+20 |  _/
           h |_/
              +------
              0

        """,
    }
  })
}

test "a hollow can go below zero, and half of an odd interval is printed exactly" with scenarios {
  with_tool(() => {
    write_file(
      "map",
      """
        interval: 25 m
         .-----10-------.
         | v .--------. |
         |   |   v    | |
         |   '--------' |
         '--------------'
        """,
    )
    write_file("walk", "interval: 25 m\n\n\n Aaaaaaa\n")
    expect run_command("map walk") == CommandResult {
      stdout: """
        Contour interval: 25 m

        2   .-----10-------.
        3   | v .-[-15]--. |
        4   Aaaaaaa v    | |
        5   |   '--------' |
        6   '--------------'

        Contour  At   Inside  Kind    Height  Source
              1  2:2       -  hollow    10 m  label
              2  3:6       1  hollow   -15 m  deduced

        Route A: 6 steps from 4:2 to 4:8
        Step  At   Route         Contour  Height    Climb
           0  4:2  starts on           1    10 m  -12.5 m
           4  4:6  crosses down        2   -15 m    -25 m
        Ascent 0 m, descent 37.5 m

        Profile, metres against steps
         10 |\\___
        -15 |    \\__
             +------
             0

        """,
    }
  })
}

test "a route can cross a diagonal line at a half step" with scenarios {
  with_tool(() => {
    write_file(
      "map",
      """
        interval: 20 m
            .-900-.
           /       \\
          /         \\
          \\         /
           '-------'
        """,
    )
    write_file("walk", "interval: 20 m\n\n  A\n   a\nBbbbabbbb\n     a\n")
    expect run_command("map walk") == CommandResult {
      stdout: """
        Contour interval: 20 m

        2      .-900-.
        3    A/       \\
        4    /a        \\
        5  Bbbbbbbbb   /
        6     '-a-----'

        Contour  At   Inside  Kind  Height  Source
              1  2:5       -  rise   900 m  label

        Route A: 3 steps from 3:3 to 6:6
        Step  At   Route       Contour  Height  Climb
         0.5  3:3  crosses up        1   900 m  +20 m
           3  6:6  ends on           1   900 m  -10 m
        Ascent 20 m, descent 10 m

        Profile, metres against steps
        920 | __
        900 |/  \\
             +---
             0

        Route B: 8 steps from 5:1 to 5:9
        Step  At   Route       Contour  Height  Climb
           2  5:3  crosses up        1   900 m  +20 m
        Ascent 20 m, descent 0 m

        Profile, metres against steps
        920 |   ______
        900 |__/
             +--------
             0

        """,
    }
  })
}

test "--reverse swaps the ends, the ascent and the descent" with scenarios {
  with_tool(() => {
    write_file("map", hills.replace("   .---.", "   .900."))
    write_file("walk", traverse)
    expect run_command("map walk").stdout.contains("Ascent 50 m, descent 340 m\n")
    back = run_command("map walk --reverse").stdout
    expect back.contains("from 5:20 to 5:2\n") and back.contains("Ascent 340 m, descent 50 m\n")
    expect back.contains("+300 m\n")
  })
}

test "an overlay that doesn't match gets no key" with scenarios {
  with_tool(() => {
    write_file("map", hills)
    write_file("walk", traverse.trim_start())
    expect run_command("map walk")
      == refusal("walk:1:1: an overlay must have the sketch's interval, on the same line")
  })
}

test "an overlay whose drawing has slipped gets no key" with scenarios {
  with_tool(() => {
    write_file(
      "map",
      """
        interval: 20 m
         .-1800-.
         |      |
         '------'
        """,
    )
    write_file("walk", "interval: 20 m\n  .-1800-.\n Aaaa    |\n  '------'\n")
    expect run_command("map walk")
      == refusal("walk:2:3: this is neither a route's letter nor what the sketch has here")
  })
}
