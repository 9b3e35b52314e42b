import random
import ./drawings { page_of, range, sketch_of }
import ./exercises { Exercise, make_scale }
import ./landscape
import ./march_model { metres_along, runs_in }
import ./overlay { Route }
import ./sketch { Sketch }
import ./trails

fn picture(land: Sketch, overlay_rows: [Str], scale: Scale? = none) -> Text {
  routes = overlay.read_routes(page_of(overlay_rows), land.page)
  spots = walk.spots_along(routes[0].cells, land, land.survey())
  distances = (scale else unit).distances_along(routes[0].cells)
  draw(spots, distances, crossings.meetings(spots), 10, scale).trim()
}

test "a profile shows the crater, the open slope, and an unknown hill apart" {
  expect picture(sketch_of(range), ["", "", "", "A" + "a".repeat(24)])
    == [
      `Profile, metres against steps`,
      `160 |               ___`,
      `150 |              /   \_`,
      `140 |             /`,
      `130 |            /`,
      `120 |    _   _   /`,
      `110 |  _/ \_/ \_ /`,
      `100 |_/         \/`,
      `     +---------+---------`,
      `     0         10`,
      "",
      `Profile, metres against steps (h is the unknown height of contour 5)`,
      `h+10 |   _`,
      `   h |__/ \_`,
      `      +-----`,
      `      19`,
    ].join("\n")
}

test "following a line is level, at the line's height" {
  knoll = sketch_of([` .100.`, ` '---'`])
  expect picture(knoll, [" Aaa"]).lines()[1] == `100 |---`
  expect picture(knoll, ["Aaaaaaa"]).lines()[1] == `100 |_/---\_`
}

test "a long route is scaled down without losing a narrow ridge or gully" {
  route = "A" + "a".repeat(299)
  ridge = picture(sketch_of([`    ++`, `    ||`, `    ++`]), ["", route])
  gully = picture(sketch_of([`    +-+`, `    |v|`, `    +-+`]), ["", route])
  expect ridge.lines()[1] == "h |_^" + "_".repeat(73)
  expect gully.lines()[2] == "   h | v"
}

test "a huge rise is scaled down" {
  land = sketch_of([`.0.   .4294967290.`, `| |   |          |`, `'-'   '----------'`])
  expect picture(land, ["", " Aaaaaaaa"]).lines().size <= max_rows + 5
}

expect picture(sketch_of(range), ["", "", "", "A"]) == ""

fn shape(profile: Str) -> Text {
  profile.lines().filter(line => line.contains("|") or line.contains("+")).join("\n")
}

test "a route along one row has the same shape at any scale" (scale: Scale, steps: u8) {
  route: List<Text> = ["", "", "", "A" + "a".repeat(steps)]
  rows = route.map(row => row[..])
  expect shape(picture(sketch_of(range), rows, scale)) == shape(picture(sketch_of(range), rows))
}

// Three knolls, one below another. A route down column 3 meets a line at steps 1, 3, 7, 8, 11
// and 13.
const knolls = "\n+100+\n|   |\n+---+\n\n\n\n+190+\n+---+\n\n\n+---+\n|   |\n+---+"

fn southwards(steps: Int) -> Text { "  A" + "\n  a".repeat(steps) }

test "a slope looks alike whichever way it faces, even on open ground" {
  ratio = each(2, 3, 9, 50)
  (gap, dashes) = (" ".repeat(ratio), "-".repeat(ratio))
  (short, wide) = ("+{dashes[1..]}+", "+{dashes}{dashes[1..]}+")
  (near, far) = (" ".repeat(3 * ratio - 1), " ".repeat(4 * ratio - 1))
  edge = "{gap}{wide}{far}{short}{near}{wide}"
  sides = edge.replace("-", " ").replace("+", "|")
  labels = "{sides[..ratio - 2]}100{sides[ratio + 1..7 * ratio - 2]}190{sides[7 * ratio + 1..]}"
  turned = sketch_of([edge, sides, labels, sides, edge])

  scale = Scale { across: 10, down: 10 * ratio }
  expect picture(sketch_of([knolls]), [southwards(14)], scale)
    == picture(turned, ["", "A" + "a".repeat(14 * ratio)], scale)
}

test "lines that share a column still show their ridge" {
  land = sketch_of(["\n+100+\n|   |\n+---+"])
  expect picture(land, [southwards(4)], Scale { across: 10_000, down: 1 }).lines()[1..]
    == ["100 |^", "     +", "     0"]
}

test "numbers on the axis never run together" {
  expect axis(0, 31, 0, 50_000_000).lines()[1] == "  0         500000000 1000000000"
}

// Makes up routes, and stops each before a line of unknown height, so that it has one profile.
fn Exercise.known_routes(self, edit rng: random.Rng) -> List<Route> {
  trails.make_routes(3, landscape.extent, edit rng).filter_map(route => {
    path = @underfoot(route.cells)
    end = path.find_where(line => line.is_line() and not @is_known(line)) else path.size
    if end == 0 { none } else { Route { ..route, cells: route.cells[..end.ceil_div(4)] } }
  })
}

// Whether a profile has a line in this column, in the row that starts with `label`.
fn shows_line(profile: Str, label: Str, column: Int) -> Bool {
  profile.lines().any(row => {
    row.starts_with(label) and row.get(label.size + column) is some('/' | '\\' | '-' | '^' | 'v')
  })
}

test "a profile is at a line's height at each step that's on that line" (seed: u32) {
  var rng = random.new(seed)
  exercise = Exercise.new(edit rng)
  for whole in exercise.known_routes(edit rng) {
    // Up to here the profile isn't scaled down.
    route = Route { ..whole, cells: whole.cells.first_items(80) }
    (path, profiles) = (exercise.underfoot(route.cells), exercise.sections("Profile", [route]))
    for step in 0..route.cells.size {
      if not path[4 * step].is_line() { continue }
      expect profiles.size == 1
      expect shows_line(profiles[0], "{exercise.land.height_of(path[4 * step])} |", step)
    }
  }
}

test "with a scale, a profile shows each line in the column for its distance" (seed: u32) {
  var rng = random.new(seed)
  scale = make_scale(edit rng)
  exercise = Exercise { ..Exercise.new(edit rng), scale }
  for route in exercise.known_routes(edit rng) {
    nearest = metres_along(route.cells, scale).map(metres => {
      (metres / F64(scale.across) - 0.5).ceil().to_int() else panic("a distance is finite")
    })

    steps_per_column = nearest[nearest.size - 1] / 80 + 1
    (path, profiles) = (exercise.underfoot(route.cells), exercise.sections("Profile", [route]))
    for (first, _) in runs_in(path) {
      label = "{exercise.land.height_of(path[first])} |"
      expect profiles.size == 1
      expect profiles[0].lines().all(row => not row.contains("|") or row.size <= label.size + 80)
      expect shows_line(profiles[0], label, nearest[first] / steps_per_column)
    }
  }
}
