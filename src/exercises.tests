// Sets exercises on made-up landscapes, and compares the printed key with the land itself.
import random
import ./drawings { without_margin }
import ./effort { Pace }
import ./grid { Cell }
import ./heights { GivenHeights }
import ./key
import ./landscape { Chart, Ground, Landscape }
import ./overlay { Route }
import ./page { Page }
import ./scale { Scale }
import ./sketch { Sketch }
import ./trails

type Exercise {
  land: Landscape,
  chart: Chart,
  scale: Scale? = none,
  pace: Pace = 15,
  given: GivenHeights = Map(),
}

fn Exercise.new(edit rng: random.Rng) -> Exercise {
  land = Landscape.new(edit rng)
  Exercise { chart: land.chart(edit rng), land }
}

// Returns the key's sections that start with `title`.
fn Exercise.sections(self, title: Str, routes: [Route] = []) -> List<Text> {
  sketch = Sketch.read(Page { ..Page.read(@chart.text(@land.interval)), scale: @scale })
  text = key.write(sketch, sketch.survey(@given), routes, @pace, @given)
  text.split_text("\n\n").filter(section => section.starts_with(title)).map(section => "{section}")
}

// Returns those sections' lines, without their padding.
fn Exercise.printed(self, title: Str, routes: [Route] = []) -> List<List<Text>> {
  @sections(title, routes)
    .map(section => section.lines().map(line => line.words().list().join(" ")))
}

fn Exercise.number(self, flat: Int) -> Text {
  at = @chart.outlines.find_where(outline => outline.line.inner == flat) else return "-"
  "{at + 1}"
}

fn Exercise.group(self, line: Ground) -> Int { @land.groups[line.inner] }

fn Exercise.is_known(self, line: Ground) -> Bool {
  labels = @chart.labels.map(label => (label.line, label.height))
  given = @given.map((at, height) => (@chart.outlines[at].line, Int(height)))
  stated = (labels + given).filter(((other, _)) => @group(other) == @group(line))
  not stated.is_empty() and stated.all(((other, height)) => height == @land.height_of(other))
}

fn Exercise.height(self, line: Ground) -> Text {
  if @is_known(line) { "{@land.height_of(line)} m" } else { "unknown" }
}

fn Exercise.contour_table(self) -> List<Text> {
  var rows: List<Text> = ["Contour At Inside Kind Height Source"]
  for at, outline in @chart.outlines {
    line = outline.line
    kind = if @land.is_hollow(line) { "hollow" } else { "rise" }
    source = match (@is_known(line), @chart.labels.any(label => label.line == line)) {
      (true, _) if @given.has(at) => "given"
      (false, _) if @given.has(at) => "given in conflict"
      (true, true) => "label"
      (true, false) => "deduced"
      (false, true) => "label in conflict"
      (false, false) => "no label settles it"
    }

    place = "{outline.first} {@number(line.outer)}"
    rows.push("{@number(line.inner)} {place} {kind} {@height(line)} {source}")
  }

  rows
}

test "the contour table of a landscape gives its nesting and heights" (seed: u32) {
  var rng = random.new(seed)
  exercise = Exercise.new(edit rng)
  expect exercise.printed("Contour  ") == [exercise.contour_table()]
  expect exercise.printed("Conflict") == []
}

// Changes one label in some of the groups that have another to contradict it.
fn Exercise.mislabel(edit self, edit rng: random.Rng) {
  for _, labels in @chart.labels.group_by(label => @group(label.line)) {
    if labels.size < 2 or rng.chance(0.5) { continue }
    chosen = labels[rng.below(labels.size)]
    height = chosen.height + [-@land.interval, -1, 1, @land.interval][rng.below(4)]
    @chart.type_over(chosen.cell, "{height}")
    for edit label in @chart.labels {
      if label.cell == chosen.cell { label.height = height }
    }
  }
}

test "a wrong label puts all of its group's labels in one conflict, and no others" (seed: u32) {
  var rng = random.new(seed)
  var exercise = Exercise.new(edit rng)
  exercise.mislabel(edit rng)
  expect exercise.printed("Contour  ") == [exercise.contour_table()]

  disputed = exercise.chart.labels.filter(label => not exercise.is_known(label.line))
  var expected = List<List<Text>>()
  for group, labels in disputed.group_by(label => exercise.group(label.line)) {
    foot = exercise.land.height_of(Ground { outer: 0, inner: group })
    rows = labels.map(label => {
      error = label.height - exercise.land.height_of(label.line)
      "{label.height} {label.cell} {exercise.number(label.line.inner)} {foot + error} m"
    })

    expected.push(rows.sorted())
  }

  expect exercise.printed("Conflict").map(lines => lines[2..].sorted()).sorted()
    == expected.sorted()
}

// Returns what's underfoot at each quarter of a step.
fn Exercise.underfoot(self, cells: [Cell]) -> List<Ground> {
  List.filled_by(
    4 * cells.size - 3,
    at => @land.ground(cells[at / 4], cells[at.ceil_div(4)], at % 4),
  )
}

fn signed(metres: F64) -> Text {
  if metres > 0.0 { "+{metres} m" } else { "{metres} m" }
}

fn words_for(is_start: Bool, is_end: Bool, rise: F64) -> Str {
  if is_start {
    return if is_end { "stays on" } else { "starts on" }
  }

  if is_end { return "ends on" }
  if rise > 0.0 { "crosses up" } else if rise < 0.0 { "crosses down" } else { "touches" }
}

fn Exercise.route_key(self, route: Route) -> List<Text> {
  path = @underfoot(route.cells)
  var rows = List<Text>(), rises = List<F64>(), caveat = "", previous: Ground? = none
  for at, line in path {
    if not line.is_line() or path.get(at - 1) == line { continue }
    if previous is some(left) and @group(left) != @group(line) {
      slope = F64(@land.bases[@group(line)] - @land.bases[@group(left)])
      if not (@is_known(left) and @is_known(line)) {
        rows.push("open ground unknown")
        caveat = ", not counting open ground whose climb is unknown"
      } else if slope != 0.0 {
        rows.push("open ground {signed(slope)}")
        rises.push(slope)
      }
    }

    beyond = path[at..].first_where(ground => not ground.is_line())
    rise = @land.above_base(beyond else line) - @land.above_base(path[max(at - 1, 0)])
    action = "{F64(at) / 4.0} {route.cells[at / 4]} {words_for(at == 0, beyond is none, rise)}"
    rows.push("{action} {@number(line.inner)} {@height(line)} {signed(rise)}")
    rises.push(rise)
    previous = line
  }

  steps = route.cells.size - 1
  (ascent, descent) =
    (rises.filter(rise => rise > 0.0).sum(), rises.filter(rise => rise < 0.0).sum())
  rows.insert(
    0,
    if rows.is_empty() { "It meets no contour." } else { "Step At Route Contour Height Climb" },
  )
  rows.insert(
    0,
    "Route {route.name}: {steps.with_noun("step", "steps")} from {route.cells[0]} to {route.cells[steps]}",
  )
  rows + ["Ascent {ascent.abs()} m, descent {descent.abs()} m{caveat}"]
}

fn both_ways(routes: [Route]) -> List<Route> {
  routes + routes.map(route => Route { ..route, cells: route.cells.reversed() })
}

test "routes that bend and cross get the land's own crossings and climb, both ways" (seed: u32) {
  var rng = random.new(seed)
  var exercise = Exercise.new(edit rng)
  if rng.chance(0.3) { exercise.mislabel(edit rng) }
  routes = trails.make_routes(6, landscape.extent, edit rng)

  interval = exercise.land.interval
  sketch = Page.read(exercise.chart.text(interval))
  typed = trails.overlays_for(routes, landscape.extent, edit rng)
    .flat_map(sheet => overlay.read_routes(Page.read(sheet.text(interval)), sketch))
  expect exercise.printed("Route", both_ways(typed))
    == both_ways(routes).map(route => exercise.route_key(route))
}

test "a landscape with a gap in a line is refused, beside the gap" (seed: u32) {
  var rng = random.new(seed)
  var chart = Exercise.new(edit rng).chart
  lines = Page.read(chart.text(10)).cells_where(char => char is '-' | '|' | '/' | '\\')
  gap = rng.choice(lines) else return
  chart.type_over(gap, " ")
  expect Sketch.read(Page.read(chart.text(10))) fails mistake
    and (mistake.cell.line - gap.line).abs() <= 1
    and (mistake.cell.column - gap.column).abs() <= 3  // A label is named by its first digit.
}

test "a completed sketch can be read again, and has the land's heights on its lines" (seed: u32) {
  var rng = random.new(seed)
  exercise = Exercise.new(edit rng)
  if exercise.chart.outlines.is_empty() { return }

  rows = without_margin(exercise.sections(" 2\n")[0])
  again = Sketch.read(Page.read("interval: 1\n" + rows.join("\n").replace("?", "-")))
  expect again.loops.size == exercise.chart.outlines.size
  for at, outline in exercise.chart.outlines {
    drawn = again.loops[at]
    expect drawn.labels.all(label => "{label.height} m" == exercise.height(outline.line))
    has_room = drawn.cells.any(cell => {
      [0, 1, 2].all(right => again.page.at(Cell { ..cell, column: cell.column + right }) == '-')
    })

    if has_room and exercise.is_known(outline.line) { expect not drawn.labels.is_empty() }
  }
}

test "a profile is at a line's height at each step that's on that line" (seed: u32) {
  var rng = random.new(seed)
  exercise = Exercise.new(edit rng)
  for whole in trails.make_routes(3, landscape.extent, edit rng) {
    // Up to here the profile is in one piece, and isn't scaled down.
    path = exercise.underfoot(whole.cells.first_items(80))
    end = path.find_where(line => line.is_line() and not exercise.is_known(line)) else path.size
    cells = whole.cells[..end.ceil_div(4)]
    if cells.is_empty() { continue }

    profiles = exercise.sections("Profile", [Route { name: whole.name, cells }])
    for step in 0..cells.size {
      if not path[4 * step].is_line() { continue }
      axis = "{exercise.land.height_of(path[4 * step])} |"
      expect profiles.size == 1
      expect profiles[0].lines().any(row => {
        row.starts_with(axis) and row.get(axis.size + step) is some('/' | '\\' | '-' | '^' | 'v')
      })
    }
  }
}

// Returns how many metres along a route each quarter of a step is.
fn metres_along(cells: [Cell], scale: Scale) -> List<F64> {
  var metres: List<F64> = [0.0]
  for at in 1..cells.size {
    east = F64((cells[at].column - cells[at - 1].column) * scale.across)
    south = F64((cells[at].line - cells[at - 1].line) * scale.down)
    (start, length) = (metres[4 * at - 4], (east * east + south * south).sqrt().round())
    for share in [0.25, 0.5, 0.75, 1.0] { metres.push(start + share * length) }
  }

  metres
}

// Returns the first and last positions of each run on a line.
fn runs_in(path: [Ground]) -> List<(Int, Int)> {
  var runs = List<(Int, Int)>()
  for at, ground in path {
    if not ground.is_line() { continue }
    if path.get(at - 1) == ground { runs[runs.size - 1].1 = at } else { runs.push((at, at)) }
  }

  runs
}

// The instructor's running sums, in metres.
type Sums { ascent: F64 = 0.0, steep: F64 = 0.0, plus: Text = "" }

// It divides only once, so that a half is exact.
fn Sums.effort_times(self, factor: Int, distance: F64) -> F64 {
  ((3.0 * distance + 30.0 * @ascent + 20.0 * @steep) * F64(factor) / 3000.0).round()
}

fn Sums.time(self, pace: Int, distance: F64) -> Text {
  minutes = @effort_times(pace, distance).to_int() else panic("a time is finite")
  "{minutes / 60}:{minutes % 60 / 10}{minutes % 10}{@plus}"
}

// Adds to a route's plain key by hand, as the instructor used to.
fn Exercise.timed_key(self, route: Route, scale: Scale) -> List<Text> {
  (path, metres) = (@underfoot(route.cells), metres_along(route.cells, scale))
  runs = runs_in(path)
  var lines = @route_key(route), row = 2, sums = Sums {}
  for at, (first, _) in runs {
    is_open = lines[row].starts_with("open ground")
    var slope = "-", percent = 0.0
    if lines[row] == "open ground unknown" {
      slope = "unknown"
      sums.plus = "+"
    } else if at > 0 {
      left = runs[at - 1].1
      above = @land.height_of(path[first]) - @land.height_of(path[left])
      percent = F64(100 * above) / (metres[first] - metres[left])
      whole = percent.round().to_int() else panic("two lines are some way apart")
      slope = if whole > 0 { "+{whole}%" } else { "{whole}%" }
    }

    for _ in 0..(if is_open { 2 } else { 1 }) {
      words = lines[row].words().list()
      row += 1
      climb = words[words.size - 2].to_float() else continue
      if climb > 0.0 { sums.ascent += climb } else if percent < -20.0 { sums.steep += climb.abs() }
    }

    lines[row - 1].add(" {metres[first]} m {slope} {sums.time(@pace, metres[first])}")
  }

  if not runs.is_empty() { lines[1].add(" Distance Slope Time") }
  length = metres[metres.size - 1]
  (km, time) = ((sums.effort_times(10, length) / 10.0).to_fixed(1), sums.time(@pace, length))
  lines + ["Distance {length} m, steep descent {sums.steep} m, effort {km} km, time {time}"]
}

// Short steps are likeliest, since they give slopes on both sides of 20%.
fn make_scale(edit rng: random.Rng) -> Scale {
  longest = [5, 5, 30, 10_000][rng.below(4)]
  Scale { across: rng.between(1, longest), down: rng.between(1, longest) }
}

test "with a scale, routes get the land's own distances, slopes and times, both ways" (seed: u32) {
  var rng = random.new(seed)
  scale = make_scale(edit rng)
  pace = rng.between(1, 120)
  var exercise = Exercise { ..Exercise.new(edit rng), scale, pace }
  if rng.chance(0.3) { exercise.mislabel(edit rng) }
  routes = both_ways(trails.make_routes(6, landscape.extent, edit rng))
  expect exercise.printed("Route", routes) == routes.map(route => exercise.timed_key(route, scale))
}

test "with a scale, a profile shows each line in the column for its distance" (seed: u32) {
  var rng = random.new(seed)
  scale = make_scale(edit rng)
  exercise = Exercise { ..Exercise.new(edit rng), scale }
  for whole in trails.make_routes(3, landscape.extent, edit rng) {
    // Up to here the profile is in one piece.
    path = exercise.underfoot(whole.cells)
    end = path.find_where(line => line.is_line() and not exercise.is_known(line)) else path.size
    cells = whole.cells[..end.ceil_div(4)]
    if cells.is_empty() { continue }

    nearest = metres_along(cells, scale).map(metres => {
      (metres / F64(scale.across) - 0.5).ceil().to_int() else panic("a distance is finite")
    })

    steps_per_column = nearest[nearest.size - 1] / 80 + 1
    profiles = exercise.sections("Profile", [Route { name: whole.name, cells }])
    for (first, _) in runs_in(path[..nearest.size]) {
      axis = "{exercise.land.height_of(path[first])} |"
      column = axis.size + nearest[first] / steps_per_column
      expect profiles.size == 1
      rows = profiles[0].lines().filter(row => row.contains("|"))
      expect rows.all(row => row.size <= axis.size + 80)
      expect rows.any(row => {
        row.starts_with(axis) and row.get(column) is some('/' | '\\' | '-' | '^' | 'v')
      })
    }
  }
}

// Gives some contours their heights, a few of them wrongly if there's another to contradict them.
fn Exercise.give_heights(edit self, edit rng: random.Rng) {
  odds = rng.float()
  for at, outline in @chart.outlines {
    if not rng.chance(odds) { continue }
    is_wrong = @is_known(outline.line) and rng.chance(0.1)
    error = if is_wrong { [-@land.interval, -1, 1, @land.interval][rng.below(4)] } else { 0 }
    @given[at] = u32(@land.height_of(outline.line) + error)
  }
}

test "given heights settle the land's own heights, climb, slopes and times, both ways" (seed: u32) {
  var rng = random.new(seed)
  scale = make_scale(edit rng)
  var exercise = Exercise.new(edit rng)
  if rng.chance(0.3) { exercise.mislabel(edit rng) }
  exercise.give_heights(edit rng)
  expect exercise.printed("Contour  ") == [exercise.contour_table()]

  routes = both_ways(trails.make_routes(3, landscape.extent, edit rng))
  expect exercise.printed("Route", routes) == routes.map(route => exercise.route_key(route))
  exercise.scale = scale
  expect exercise.printed("Route", routes) == routes.map(route => exercise.timed_key(route, scale))
}

// Returns each row that meets a line, without its height, slope and time. It needs a scale.
fn Exercise.lines_met(self, routes: [Route]) -> List<Text> {
  rows = @printed("Route", routes).flat_map(lines => lines.filter(line => line[0].is_digit()))
  rows.map(row => {
    words = row.words().list()
    climb = words.size - 6
    height = climb - (if words[climb - 1] == "unknown" { 1 } else { 2 })
    "{words[..height]} {words[climb..climb + 4]}"
  })
}

test "no given height, however wrong, changes a line met, its climb or its distance" (seed: u32) {
  var rng = random.new(seed)
  scale = make_scale(edit rng)
  var exercise = Exercise { ..Exercise.new(edit rng), scale }
  routes = trails.make_routes(3, landscape.extent, edit rng)
  before = exercise.lines_met(routes)
  for at in 0..exercise.chart.outlines.size {
    if rng.chance(0.3) { exercise.given[at] = u32(rng.between(0, 4_294_967_295)) }
  }

  expect exercise.lines_met(routes) == before
}
