// What a scale should add to a route's key: its distances, slopes and times, in floating point.
import ./exercises { Exercise }
import ./grid { Cell }
import ./landscape { Ground }
import ./overlay { Route }
import ./route_model
import ./scale { Scale }

// Adds to a route's plain key by hand, as the instructor used to.
pub fn timed_key(exercise: Exercise, route: Route, scale: Scale) -> List<Text> {
  (path, metres) = (exercise.underfoot(route.cells), metres_along(route.cells, scale))
  runs = runs_in(path)
  var lines = route_model.plain_key(exercise, route), row = 2, sums = Sums {}
  for at, (first, _) in runs {
    is_open = lines[row].starts_with("open ground")
    var slope = "-", percent = 0.0
    if lines[row] == "open ground unknown" {
      slope = "unknown"
      sums.plus = "+"
    } else if at > 0 {
      left = runs[at - 1].1
      above = exercise.land.height_of(path[first]) - exercise.land.height_of(path[left])
      percent = F64(100 * above) / (metres[first] - metres[left])
      whole = percent.round().to_int() else panic("two lines are some way apart")
      slope = if whole > 0 { "+{whole}%" } else { "{whole}%" }
    }

    for _ in 0..(if is_open { 2 } else { 1 }) {
      words = lines[row].words().list()
      row += 1
      climb = words[words.size - 2].to_float() else continue
      if climb > 0.0 { sums.ascent += climb } else if percent < -20.0 { sums.steep += climb.abs() }
    }

    lines[row - 1].add(" {metres[first]} m {slope} {sums.time(exercise.pace, metres[first])}")
  }

  if not runs.is_empty() { lines[1].add(" Distance Slope Time") }
  length = metres[metres.size - 1]
  (km, time) =
    ((sums.effort_times(10, length) / 10.0).to_fixed(1), sums.time(exercise.pace, length))
  lines + ["Distance {length} m, steep descent {sums.steep} m, effort {km} km, time {time}"]
}

// Returns how many metres along a route each quarter of a step is.
pub fn metres_along(cells: [Cell], scale: Scale) -> List<F64> {
  var metres: List<F64> = [0.0]
  for at in 1..cells.size {
    east = F64((cells[at].column - cells[at - 1].column) * scale.across)
    south = F64((cells[at].line - cells[at - 1].line) * scale.down)
    (start, length) = (metres[4 * at - 4], (east * east + south * south).sqrt().round())
    for share in [0.25, 0.5, 0.75, 1.0] { metres.push(start + share * length) }
  }

  metres
}

// Returns the first and last positions of each run on a line.
pub fn runs_in(path: [Ground]) -> List<(Int, Int)> {
  var runs = List<(Int, Int)>()
  for at, ground in path {
    if not ground.is_line() { continue }
    if path.get(at - 1) == ground { runs[runs.size - 1].1 = at } else { runs.push((at, at)) }
  }

  runs
}

// The instructor's running sums, in metres.
type Sums { ascent: F64 = 0.0, steep: F64 = 0.0, plus: Text = "" }

// It divides only once, so that a half is exact.
fn Sums.effort_times(self, factor: Int, distance: F64) -> F64 {
  ((3.0 * distance + 30.0 * @ascent + 20.0 * @steep) * F64(factor) / 3000.0).round()
}

fn Sums.time(self, pace: Int, distance: F64) -> Text {
  minutes = @effort_times(pace, distance).to_int() else panic("a time is finite")
  "{minutes / 60}:{minutes % 60 / 10}{minutes % 10}{@plus}"
}
