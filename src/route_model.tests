// What the key should say of a route's crossings and climb, worked out from the land itself.
import ./exercises { Exercise }
import ./landscape { Ground }
import ./overlay { Route }

pub fn plain_key(exercise: Exercise, route: Route) -> List<Text> {
  (land, path) = (exercise.land, exercise.underfoot(route.cells))
  var rows = List<Text>(), rises = List<F64>(), caveat = "", previous: Ground? = none
  for at, line in path {
    if not line.is_line() or path.get(at - 1) == line { continue }
    if previous is some(left) and exercise.group(left) != exercise.group(line) {
      slope = F64(land.bases[exercise.group(line)] - land.bases[exercise.group(left)])
      if not (exercise.is_known(left) and exercise.is_known(line)) {
        rows.push("open ground unknown")
        caveat = ", not counting open ground whose climb is unknown"
      } else if slope != 0.0 {
        rows.push("open ground {signed(slope)}")
        rises.push(slope)
      }
    }

    beyond = path[at..].first_where(ground => not ground.is_line())
    rise = land.above_base(beyond else line) - land.above_base(path[max(at - 1, 0)])
    action = "{F64(at) / 4.0} {route.cells[at / 4]} {words_for(at == 0, beyond is none, rise)}"
    rows.push("{action} {exercise.number(line.inner)} {exercise.height(line)} {signed(rise)}")
    rises.push(rise)
    previous = line
  }

  steps = route.cells.size - 1
  (ascent, descent) =
    (rises.filter(rise => rise > 0.0).sum(), rises.filter(rise => rise < 0.0).sum())
  rows.insert(
    0,
    if rows.is_empty() { "It meets no contour." } else { "Step At Route Contour Height Climb" },
  )
  rows.insert(
    0,
    "Route {route.name}: {steps.with_noun("step", "steps")} from {route.cells[0]} to {route.cells[steps]}",
  )
  rows + ["Ascent {ascent.abs()} m, descent {descent.abs()} m{caveat}"]
}

fn signed(metres: F64) -> Text {
  if metres > 0.0 { "+{metres} m" } else { "{metres} m" }
}

fn words_for(is_start: Bool, is_end: Bool, rise: F64) -> Str {
  if is_start {
    return if is_end { "stays on" } else { "starts on" }
  }

  if is_end { return "ends on" }
  if rise > 0.0 { "crosses up" } else if rise < 0.0 { "crosses down" } else { "touches" }
}
