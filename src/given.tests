// Tries `--height` on the real main, and then on made-up land.
import random
import server/scenarios { CommandResult, run_command, write_file }
import ./contour_model
import ./exercises { Exercise, both_ways, make_scale }
import ./landscape
import ./march_model
import ./overlay { Route }
import ./route_model
import ./tool { conflict_warning, refusal, with_tool }
import ./trails

const knoll = """
  The knoll
  interval: 20 m, scale: 50 m by 100 m
    .--1800-------.
    |  .-------.  |     .--.
    |  |       |  |     |  |
    |  '-------'  |     '--'
    '-------------'
  """

test "a given height is used for routes, slopes, times and profiles" with scenarios {
  with_tool(() => {
    write_file("map", knoll)
    write_file("walk", "The knoll\ninterval: 20 m\n\n\n         Aaaaaaaaaaaaaaa\n")
    expect run_command("map walk --height 3=1880") == CommandResult {
      stdout: """
        The knoll
        Contour interval: 20 m
        Scale: 50 m across, 100 m down, 112 m diagonally
        Pace: 15 min per effort km

        3    .--1800-------.
        4    |  .-1820--.  |     .--.
        5    |  |   Aaaaaaaaaaaaaaa |
        6    |  '-------'  |     '--'
        7    '-------------'

        Contour  At    Inside  Kind  Height  Source
              1  3:3        -  rise  1800 m  label
              2  4:6        1  rise  1820 m  deduced
              3  4:23       -  rise  1880 m  given

        Route A: 14 steps from 5:10 to 5:24
        Step  At    Route         Contour  Height  Climb  Distance  Slope  Time
           4  5:14  crosses down        2  1820 m  -20 m     200 m      -  0:03
           7  5:17  crosses down        1  1800 m  -20 m     350 m   -13%  0:05
                    open ground                    +80 m
          13  5:23  crosses up          3  1880 m  +20 m     650 m   +27%  0:25
        Ascent 100 m, descent 40 m
        Distance 700 m, steep descent 0 m, effort 1.7 km, time 0:26

        Profile, metres against metres walked
        1900 |              _
        1880 |            _/
        1860 |           /
        1840 |____      //
        1820 |    \\__  //
        1800 |       \\//
              +---------+----
              0         500

        """,
    }
  })
}

test "the rest of a group follows from a given hollow" with scenarios {
  crater = """
    The crater
    interval: 10 m
      .--------------------.
      | .----------------. |
      | |  .----------.  | |
      | |  |    v     |  | |
      | |  '----------'  | |
      | '----------------' |
      '--------------------'
    """
  with_tool(() => {
    write_file("map", crater)
    expect run_command("map --height 3=950") == CommandResult {
      stdout: """
        The crater
        Contour interval: 10 m

        3    .--------940---------.
        4    | .------950-------. |
        5    | |  .---950----.  | |
        6    | |  |    v     |  | |
        7    | |  '----------'  | |
        8    | '----------------' |
        9    '--------------------'

        Contour  At   Inside  Kind    Height  Source
              1  3:3       -  rise     940 m  deduced
              2  4:5       1  rise     950 m  deduced
              3  5:8       2  hollow   950 m  given

        """,
    }
  })
}

test "heights may be given to several contours, in any order" with scenarios {
  hills = """
    Three hills
    interval: 25 m
      .------.   .------.   .-----.
      |      |   |      |   |     |
      '------'   '------'   '-----'
    """
  options =
    each("--height 2=1175 --reverse --height 1=1250", "--height 1=1250 --height 2=1175 --reverse")
  with_tool(() => {
    write_file("map", hills)
    write_file("walk", "Three hills\ninterval: 25 m\n\n     Aaaaaaaaaaaaaaaaaaaaaaa\n")
    expect run_command("map walk {options}") == CommandResult {
      stdout: """
        Three hills
        Contour interval: 25 m

        3    .-1250-.   .-1175-.   .--?--.
        4    |  aaaaaaaaaaaaaaaaaaaaaaA  |
        5    '------'   '------'   '-----'

        Contour  At    Inside  Kind   Height  Source
              1  3:3        -  rise   1250 m  given
              2  3:14       -  rise   1175 m  given
              3  3:25       -  rise  unknown  no label settles it

        Route A: 22 steps from 4:28 to 4:6
        Step  At    Route         Contour   Height    Climb
           3  4:25  crosses down        3  unknown    -25 m
                    open ground                     unknown
           7  4:21  crosses up          2   1175 m    +25 m
          14  4:14  crosses down        2   1175 m    -25 m
                    open ground                       +75 m
          18  4:10  crosses up          1   1250 m    +25 m
        Ascent 125 m, descent 50 m, not counting open ground whose climb is unknown

        Profile, metres against steps (h is the unknown height of contour 3)
        h+25 |___
           h |   \\__
              +-----
              0

        Profile, metres against steps
        1275 |              ____
        1250 |            _/
        1225 |           /
        1200 |   ______  /
        1175 |__/      \\/
              +---------+-------
              5         15

        """,
    }
  })
}

test "a height that could be deduced is still shown as given" with scenarios {
  with_tool(() => {
    write_file("map", knoll)
    expect run_command("map --height 2=1820") == CommandResult {
      stdout: """
        The knoll
        Contour interval: 20 m
        Scale: 50 m across, 100 m down, 112 m diagonally
        Pace: 15 min per effort km

        3    .--1800-------.
        4    |  .-1820--.  |     .?-.
        5    |  |       |  |     |  |
        6    |  '-------'  |     '--'
        7    '-------------'

        Contour  At    Inside  Kind   Height  Source
              1  3:3        -  rise   1800 m  label
              2  4:6        1  rise   1820 m  given
              3  4:23       -  rise  unknown  no label settles it

        """,
    }
  })
}

test "a height that contradicts a label is a conflict" with scenarios {
  with_tool(() => {
    write_file("map", knoll)
    for value in ["1=1820", "2=1840", "3=1890"] {
      outcome = run_command("map --height {value}")
      expect outcome.exit_code == 1 and outcome.stdout.count("unknown") == 3
      expect outcome.stdout.contains("\n 1800  3:6  ")
      expect outcome.stdout.contains("\n {value[2..]}  --height        {value[..1]}  ")
    }
  })
}

test "a given height that isn't whole intervals from another hill leaves both unknown"
    with scenarios {
  with_tool(() => {
    write_file(
      "map",
      """
        interval: 20 m
         .-1800-.   .------.
         |      |   |      |
         '------'   '------'
        """,
    )
    expect run_command("map --height 2=1850") == CommandResult {
      exit_code: 1,
      stderr: conflict_warning,
      stdout: """
        Contour interval: 20 m

        Conflict: these labels aren't all a whole number of intervals apart.
        Label  At        Contour  Above a multiple of 20 m by
         1800  2:4             1                          0 m
         1850  --height        2                         10 m

        2   .-1800-.   .--?---.
        3   |      |   |      |
        4   '------'   '------'

        Contour  At    Inside  Kind   Height  Source
              1  2:2        -  rise  unknown  label in conflict
              2  2:13       -  rise  unknown  given in conflict

        """,
    }
  })
}

test "a height is whole metres from 0 to 4294967295" with scenarios {
  with_tool(() => {
    write_file("map", knoll.replace("1800", "----"))
    key = run_command("map --height 2=0 --height=03=040").stdout
    expect key.contains("-20 m  deduced") and key.contains(" 0 m  given")
    expect key.contains("40 m  given")
    expect run_command("map --height 1=4294967295").stdout.contains("4294967315 m  deduced")
  })
}

test "a value of any other form is refused" with scenarios {
  with_tool(() => {
    write_file("map", knoll)
    for value in [
      "3=1880.5", "3=4294967296", "3=-20", "3=+1880", "+3=1880", "-3=1880", "3=1880m", "3=1_880",
      "3=0x10", "3=1880=1", "3=1880,2=1820", "3=", "=1880", "3", "a=b", "99999999999999999999=1",
      "", "--reverse",
    ] {
      outcome = run_command("map --height {value}")
      expect outcome.exit_code == 2 and outcome.stdout == "" and outcome.stderr.contains("--height")
    }
  })
}

expect ["3 =1880", "3= 1880", "3=1'880", ""].all(text => Given.read(text) is none)

test "a contour that the sketch doesn't have, or that's named twice, is refused" with scenarios {
  with_tool(() => {
    write_file("map", knoll)
    for number in ["0", "4", "18446744073709551615"] {
      expect run_command("map --height {number}=1880")
        == refusal("--height names contour {number}, which the sketch doesn't have")
    }

    for again in ["3=1880", "03=1900", "2=1820 --height 3=1880"] {
      expect run_command("map --height 3=1880 --height {again}")
        == refusal("--height names contour 3 twice")
    }
  })
}

test "given heights settle the land's own heights, climb, slopes and times, both ways" (seed: u32) {
  var rng = random.new(seed)
  scale = make_scale(edit rng)
  var exercise = Exercise.new(edit rng)
  if rng.chance(0.3) { exercise.mislabel(edit rng) }
  exercise.give_heights(edit rng)
  expect exercise.printed("Contour  ") == [contour_model.contour_table(exercise)]

  routes = both_ways(trails.make_routes(3, landscape.extent, edit rng))
  expect exercise.printed("Route", routes)
    == routes.map(route => route_model.plain_key(exercise, route))
  exercise.scale = scale
  expect exercise.printed("Route", routes)
    == routes.map(route => march_model.timed_key(exercise, route, scale))
}

// Returns each row that meets a line, without its height, slope and time. It needs a scale.
fn Exercise.lines_met(self, routes: [Route]) -> List<Text> {
  rows = @printed("Route", routes).flat_map(lines => lines.filter(line => line[0].is_digit()))
  rows.map(row => {
    words = row.words().list()
    climb = words.size - 6
    height = climb - (if words[climb - 1] == "unknown" { 1 } else { 2 })
    "{words[..height]} {words[climb..climb + 4]}"
  })
}

test "no given height, however wrong, changes a line met, its climb or its distance" (seed: u32) {
  var rng = random.new(seed)
  scale = make_scale(edit rng)
  var exercise = Exercise { ..Exercise.new(edit rng), scale }
  routes = trails.make_routes(3, landscape.extent, edit rng)
  before = exercise.lines_met(routes)
  for at in 0..exercise.chart.outlines.size {
    if rng.chance(0.3) { exercise.given[at] = u32(rng.between(0, 4_294_967_295)) }
  }

  expect exercise.lines_met(routes) == before
}
