// Writes a route's part of the answer key.
import unicode
import ./effort { Effort, Pace }
import ./figures { distance_text, half_of, height_text, percent_text, rise_text, time_text }
import ./grid { points_per_step }
import ./heights { Survey }
import ./logbook { Entry, Logbook }
import ./march { March, Stage }
import ./overlay { Route }
import ./profile
import ./scale { unit }
import ./sketch { Sketch }
import ./walk

pub fn write(route: Route, sketch: Sketch, survey: Survey, pace: Pace) -> Text {
  proved require sketch.has_shape_of(survey)

  (interval, scale) = (sketch.page.interval, sketch.page.scale)
  spots = walk.spots_along(route.cells, sketch, survey)
  distances = (scale else unit).distances_along(route.cells)
  book = Logbook.of(spots, interval)
  march = scale.map(_ => March.of(book, distances, interval))
  steps = route.cells.size - 1
  "Route {route.name}: {steps.with_noun("step", "steps")} from {route.cells[0]} to {route.cells[steps]}\n"
    + crossing_table(route, book, survey, march, pace)
    + totals(book)
    + (if march is some(timed) { march_totals(timed.total, pace) } else { "" })
    + profile.draw(spots, distances, book.meetings, interval, scale)
}

fn crossing_table(route: Route, book: Logbook, survey: Survey, march: March?, pace: Pace) -> Text {
  if book.entries.is_empty() { return "It meets no contour.\n" }

  var titles: List<Text> = ["Step", "At", "Route", "Contour", "Height", "Climb"]
  if march is not none { titles.append(["Distance", "Slope", "Time"]) }

  var rows: List<List<Text>> = [titles]
  for at, entry in book.entries {
    var row = entry_columns(entry, route, survey)
    if march is some(timed) and entry.meeting is not none {
      row.append(stage_columns(timed.stages[at], at == 0, pace))
    }

    rows.push(row)
  }

  unicode.format_table(rows, [:right, :left, :left, :right, :right, :right, :right, :right, :right])
}

fn entry_columns(entry: Entry, route: Route, survey: Survey) -> List<Text> {
  climb = if entry.rise is some(rise) { rise_text(rise) } else { "unknown" }
  meeting = entry.meeting else return ["", "", "open ground", "", "", climb]
  half_steps = 2 * meeting.first / points_per_step
  [
    half_of(half_steps),
    "{route.cells[meeting.first / points_per_step]}",
    meeting.action.words,
    "{meeting.line.index + 1}",
    height_text(survey.heights[meeting.line.index]),
    climb,
  ]
}

fn stage_columns(stage: Stage, is_first: Bool, pace: Pace) -> List<Text> {
  missing = if is_first { "-" } else { "unknown" }
  [
    distance_text(stage.effort.distance),
    if stage.slope is some(slope) { percent_text(slope.percent()) } else { missing },
    time_for(stage.effort, pace),
  ]
}

fn totals(book: Logbook) -> Text {
  caveat = if book.is_complete() { "" } else { ", not counting open ground whose climb is unknown" }
  "Ascent {half_of(book.climb.ascent)} m, descent {half_of(book.climb.descent)} m{caveat}\n"
}

fn march_totals(total: Effort, pace: Pace) -> Text {
  tenths = total.tenths_of_km()
  "Distance {distance_text(total.distance)}, steep descent {half_of(total.steep_descent)} m, "
    + "effort {tenths / 10}.{tenths % 10} km, time {time_for(total, pace)}\n"
}

fn time_for(effort: Effort, pace: Pace) -> Text {
  time_text(effort.minutes(pace)) + if effort.is_minimum { "+" } else { "" }
}
