// Tries scales and `--pace` on the real main.
import server/scenarios { CommandResult, run_command, write_file }
import ./tool { refusal, with_tool }

const terraces = """
  Exercise
  interval: 20 m, scale: 50 m by 100 m
    .-1800--------------------.
    |       .----------------.|
    |       |  .-----------. ||
    |       |  |.---------.| ||
    |       |  ||         || ||
    |       |  |'---------'| ||
    |       |  '-----------' ||
    |       '----------------'|
    '-------------------------'
  """

test "a scale gives each route its distance, slopes and time" with scenarios {
  routes = "Exercise\ninterval: 20 m\n\n\n\n\nAaaaaaaaaaaaaaaaaaaaaaaaaaaaaaa\n"
  with_tool(() => {
    write_file("map", terraces)
    write_file("walk", routes)
    expect run_command("map walk") == CommandResult {
      stdout: """
        Exercise
        Contour interval: 20 m
        Scale: 50 m across, 100 m down, 112 m diagonally
        Pace: 15 min per effort km

         3    .-1800--------------------.
         4    |       .------1820------.|
         5    |       |  .---1840----. ||
         6    |       |  |.--1860---.| ||
         7  Aaaaaaaaaaaaaaaaaaaaaaaaaaaaaaa
         8    |       |  |'---------'| ||
         9    |       |  '-----------' ||
        10    |       '----------------'|
        11    '-------------------------'

        Contour  At    Inside  Kind  Height  Source
              1  3:3        -  rise  1800 m  label
              2  4:11       1  rise  1820 m  deduced
              3  5:14       2  rise  1840 m  deduced
              4  6:15       3  rise  1860 m  deduced

        Route A: 30 steps from 7:1 to 7:31
        Step  At    Route         Contour  Height  Climb  Distance  Slope  Time
           2  7:3   crosses up          1  1800 m  +20 m     100 m      -  0:05
          10  7:11  crosses up          2  1820 m  +20 m     500 m    +5%  0:14
          13  7:14  crosses up          3  1840 m  +20 m     650 m   +13%  0:19
          14  7:15  crosses up          4  1860 m  +20 m     700 m   +40%  0:23
          24  7:25  crosses down        4  1860 m  -20 m    1200 m     0%  0:30
          25  7:26  crosses down        3  1840 m  -20 m    1250 m   -40%  0:33
          27  7:28  crosses down        2  1820 m  -20 m    1350 m   -20%  0:34
          28  7:29  crosses down        1  1800 m  -20 m    1400 m   -40%  0:37
        Ascent 80 m, descent 80 m
        Distance 1500 m, steep descent 40 m, effort 2.6 km, time 0:39

        Profile, metres against metres walked
        1880 |               _________
        1860 |              /         \\
        1840 |           __/           \\_
        1820 |   _______/                \\
        1800 |__/                         \\__
              +---------+---------+---------+
              0         500       1000      1500

        """,
    }
  })
}

test "--pace sets the times, here of a route that starts on a line and follows another"
    with scenarios {
  routes = "Exercise\ninterval: 20 m, scale: 50 m by 100 m\n\n\n\n  Aaaaaaaaaaaaaaaaaaaaaaaaaaa\n"
  with_tool(() => {
    write_file("map", terraces)
    write_file("walk", routes)
    expect run_command("map walk --reverse --pace 20") == CommandResult {
      stdout: """
        Exercise
        Contour interval: 20 m
        Scale: 50 m across, 100 m down, 112 m diagonally
        Pace: 20 min per effort km

         3    .-1800--------------------.
         4    |       .------1820------.|
         5    |       |  .---1840----. ||
         6    aaaaaaaaaaaaaaaaaaaaaaaaaaA
         7    |       |  ||         || ||
         8    |       |  |'--1860---'| ||
         9    |       |  '-----------' ||
        10    |       '----------------'|
        11    '-------------------------'

        Contour  At    Inside  Kind  Height  Source
              1  3:3        -  rise  1800 m  label
              2  4:11       1  rise  1820 m  deduced
              3  5:14       2  rise  1840 m  deduced
              4  6:15       3  rise  1860 m  deduced

        Route A: 26 steps from 6:29 to 6:3
        Step  At    Route         Contour  Height  Climb  Distance  Slope  Time
           0  6:29  starts on           1  1800 m  +10 m       0 m      -  0:02
           1  6:28  crosses up          2  1820 m  +20 m      50 m   +40%  0:07
           3  6:26  crosses up          3  1840 m  +20 m     150 m   +20%  0:13
           4  6:25  touches             4  1860 m    0 m     200 m   +40%  0:14
          15  6:14  crosses down        3  1840 m  -20 m     750 m   -40%  0:28
          18  6:11  crosses down        2  1820 m  -20 m     900 m   -13%  0:31
          26  6:3   ends on             1  1800 m  -10 m    1300 m    -5%  0:39
        Ascent 50 m, descent 50 m
        Distance 1300 m, steep descent 20 m, effort 1.9 km, time 0:39

        Profile, metres against metres walked
        1860 |    /---------\\
        1840 |  _/           \\__
        1820 | /                \\_______
        1800 |/                         \\
              +---------+---------+------
              0         500       1000

        """,
    }

    usual = run_command("map walk --reverse").stdout
    expect usual.contains("Pace: 15 min") and usual.contains("effort 1.9 km, time 0:29\n")
  })
}

test "steps down and diagonal steps have their own lengths" with scenarios {
  sketch = """
    Exercise
    interval: 10 m, scale: 20 m by 40 m





     .-900---------.
     | .---------. |
     | |         | |
     | | .-----. | |
     | | |     | | |
     | | |     | | |
     | | '-----' | |
     | '---------' |
     '-------------'
    """
  routes = """
    Exercise
    interval: 10 m
         A
          a
           a
            a
             a
             a
             a
             a
             a
             a
             a
             a
             a
             a
             a
    """
  with_tool(() => {
    write_file("map", sketch)
    write_file("walk", routes)
    expect run_command("map walk") == CommandResult {
      stdout: """
        Exercise
        Contour interval: 10 m
        Scale: 20 m across, 40 m down, 45 m diagonally
        Pace: 15 min per effort km

         3       A
         4        a
         5         a
         6          a
         7           a
         8   .-900---a-----.
         9   | .-910-a---. |
        10   | |     a   | |
        11   | | .920a-. | |
        12   | | |   a | | |
        13   | | |   a | | |
        14   | | '---a-' | |
        15   | '-----a---' |
        16   '-------a-----'
        17           a

        Contour  At    Inside  Kind  Height  Source
              1  8:2        -  rise   900 m  label
              2  9:4        1  rise   910 m  deduced
              3  11:6       2  rise   920 m  deduced

        Route A: 14 steps from 3:6 to 17:10
        Step  At     Route         Contour  Height  Climb  Distance  Slope  Time
           5  8:10   crosses up          1   900 m  +10 m     220 m      -  0:05
           6  9:10   crosses up          2   910 m  +10 m     260 m   +25%  0:07
           8  11:10  crosses up          3   920 m  +10 m     340 m   +13%  0:10
          11  14:10  crosses down        3   920 m  -10 m     460 m     0%  0:11
          12  15:10  crosses down        2   910 m  -10 m     500 m   -25%  0:13
          13  16:10  crosses down        1   900 m  -10 m     540 m   -25%  0:15
        Ascent 30 m, descent 30 m
        Distance 580 m, steep descent 20 m, effort 1.0 km, time 0:15

        Profile, metres against metres walked
        930 |                  _____
        920 |              ___/     \\_
        910 |            _/           \\_
        900 |___________/               \\__
             +---------+---------+---------
             0         200       400

        """,
    }
  })
}

test "times after open ground of unknown climb are minimums" with scenarios {
  sketch = """
    Exercise
    interval: 20 m, scale: 50 m by 100 m
     .-1900---.     .-1800---.    .---------.
     |        |     |        |    |  .-----.|
     |        |     |        |    |  |     ||
     |        |     |        |    |  '-----'|
     '--------'     '--------'    '---------'
    """
  routes = "Exercise\ninterval: 20 m\n\n\n    Aaaaaaaaaaaaaaaaaaaaaaaaaaaaaaaaaaaaaaa\n"
  with_tool(() => {
    write_file("map", sketch)
    write_file("walk", routes)
    expect run_command("map walk") == CommandResult {
      stdout: """
        Exercise
        Contour interval: 20 m
        Scale: 50 m across, 100 m down, 112 m diagonally
        Pace: 15 min per effort km

        3   .-1900---.     .-1800---.    .----?----.
        4   |        |     |        |    |  .--?--.|
        5   |  Aaaaaaaaaaaaaaaaaaaaaaaaaaaaaaaaaaaaaaa
        6   |        |     |        |    |  '-----'|
        7   '--------'     '--------'    '---------'

        Contour  At    Inside  Kind   Height  Source
              1  3:2        -  rise   1900 m  label
              2  3:17       -  rise   1800 m  label
              3  3:31       -  rise  unknown  no label settles it
              4  4:34       3  rise  unknown  no label settles it

        Route A: 38 steps from 5:5 to 5:43
        Step  At    Route         Contour   Height    Climb  Distance    Slope   Time
           6  5:11  crosses down        1   1900 m    -20 m     300 m        -   0:05
                    open ground                      -100 m
          12  5:17  crosses up          2   1800 m    +20 m     600 m     -33%   0:22
          21  5:26  crosses down        2   1800 m    -20 m    1050 m       0%   0:29
                    open ground                     unknown
          26  5:31  crosses up          3  unknown    +20 m    1300 m  unknown  0:36+
          29  5:34  crosses up          4  unknown    +20 m    1450 m     +13%  0:41+
          35  5:40  crosses down        4  unknown    -20 m    1750 m       0%  0:45+
          36  5:41  crosses down        3  unknown    -20 m    1800 m     -40%  0:48+
        Ascent 60 m, descent 180 m, not counting open ground whose climb is unknown
        Distance 1900 m, steep descent 120 m, effort 3.3 km, time 0:50+

        Profile, metres against metres walked
        1920 |______
        1900 |      \\
        1880 |       \\
        1860 |        \\
        1840 |         \\
        1820 |         \\\\  ________
        1800 |          \\_/        \\__
              +---------+---------+---
              0         500       1000

        Profile, metres against metres walked (h is the unknown height of contour 3)
        h+40 |       _____
        h+20 |    __/     \\
           h |___/         \\__
              +---------+-----
              1150      1650

        """,
    }
  })
}

test "a route that meets no contour still has a distance and a time" with scenarios {
  sketch = """
    Exercise
    interval: 20 m, scale: 25 m by 50 m
               .-1800---.
               |        |
               '--------'
    """
  routes = """
    Exercise
    interval: 20 m
    Aa
      a           B
       a
       a
    """
  with_tool(() => {
    write_file("map", sketch)
    write_file("walk", routes)
    expect run_command("map walk") == CommandResult {
      stdout: """
        Exercise
        Contour interval: 20 m
        Scale: 25 m across, 50 m down, 56 m diagonally
        Pace: 15 min per effort km

        3  Aa         .-1800---.
        4    a        |  B     |
        5     a       '--------'
        6     a

        Contour  At    Inside  Kind  Height  Source
              1  3:12       -  rise  1800 m  label

        Route A: 4 steps from 3:1 to 6:4
        It meets no contour.
        Ascent 0 m, descent 0 m
        Distance 187 m, steep descent 0 m, effort 0.2 km, time 0:03

        Route B: 0 steps from 4:15 to 4:15
        It meets no contour.
        Ascent 0 m, descent 0 m
        Distance 0 m, steep descent 0 m, effort 0.0 km, time 0:00

        """,
    }
  })
}

fn knoll(header: Str) -> Text { "Exercise\n{header}\n .-1800-.\n |      |\n '------'\n" }

test "a bad or different scale is refused at its line" with scenarios {
  with_tool(() => {
    write_file("map", knoll("interval: 20 m, scale: 50 m by 0 m"))
    expect run_command("map") == refusal(
      "map:2:1: a scale must be like `scale: 50 m by 100 m`, in whole metres from 1 to 10000"
    )

    write_file("map", knoll("interval: 20 m, scale: 50 m by 100 m"))
    write_file("walk", "Exercise\ninterval: 20 m, scale: 100 m by 50 m\n\nAaaa\n")
    expect run_command("map walk") == refusal(
      "walk:2:1: an overlay may leave the scale out, but any it gives must be the sketch's"
    )
  })
}

test "a pace needs a scale, even if it's the usual one" with scenarios {
  pace = each(15, 20)
  with_tool(() => {
    write_file("map", knoll("interval: 20 m"))
    expect run_command("map --pace {pace}")
      == refusal("map:2:1: --pace needs a scale, as in `interval: 20 m, scale: 50 m by 100 m`")
  })
}

test "a pace is a whole number from 1 to 120" with scenarios {
  with_tool(() => {
    write_file("map", knoll("interval: 20 m, scale: 50 m by 100 m"))
    for pace in [1, 120] {
      expect run_command("map --pace {pace}").stdout.contains("\nPace: {pace} min per effort km\n")
    }

    for pace in ["0", "121", "-15", "7.5", "fast", "99999999999999999999", ""] {
      outcome = run_command("map --pace {pace}")
      expect outcome.exit_code == 2 and outcome.stdout == "" and outcome.stderr.contains("--pace")
    }
  })
}
