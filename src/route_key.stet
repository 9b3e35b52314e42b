// Writes a route's part of the answer key.
import unicode
import ./effort { Effort, Pace }
import ./figures { distance_text, half_of, height_text, percent_text, rise_text, time_text }
import ./grid { points_per_step }
import ./heights { Survey }
import ./logbook { Logbook }
import ./march { March, Stage }
import ./overlay { Route }
import ./profile
import ./sketch { Sketch }
import ./walk

pub fn write(route: Route, sketch: Sketch, survey: Survey, pace: Pace) -> Text {
  proved require sketch.has_shape_of(survey)

  interval = sketch.page.interval
  spots = walk.spots_along(route.cells, sketch, survey)
  book = Logbook.of(spots, interval)
  march =
    sketch.page.scale.map(scale => March.of(book, scale.distances_along(route.cells), interval))
  steps = route.cells.size - 1
  "Route {route.name}: {steps.with_noun("step", "steps")} from {route.cells[0]} to {route.cells[steps]}\n"
    + crossing_table(route, book, survey, march, pace)
    + totals(book)
    + (if march is some(timed) { march_totals(timed.total, pace) } else { "" })
    + profile.draw(route.cells, spots, book.meetings, interval, sketch.page.scale)
}

fn crossing_table(route: Route, book: Logbook, survey: Survey, march: March?, pace: Pace) -> Text {
  if book.entries.is_empty() { return "It meets no contour.\n" }

  var rows: List<List<Text>> = [["Step", "At", "Route", "Contour", "Height", "Climb"]]
  if march is not none { rows[0].append(["Distance", "Slope", "Time"]) }
  for at, entry in book.entries {
    climb = if entry.rise is some(rise) { rise_text(rise) } else { "unknown" }
    meeting = entry.meeting else {
      rows.push(["", "", "open ground", "", "", climb])
      continue
    }

    rows.push([
      half_of(2 * meeting.first / points_per_step),
      "{route.cells[meeting.first / points_per_step]}",
      meeting.action.words,
      "{meeting.line.index + 1}",
      height_text(survey.heights[meeting.line.index]),
      climb,
    ])

    if march is some(timed) {
      rows[at + 1].append(stage_columns(timed.stages[at], at == 0, pace))
    }
  }

  unicode.format_table(rows, [:right, :left, :left, :right, :right, :right, :right, :right, :right])
}

fn stage_columns(stage: Stage, is_first: Bool, pace: Pace) -> List<Text> {
  missing = if is_first { "-" } else { "unknown" }
  [
    distance_text(stage.effort.distance),
    if stage.slope is some(slope) { percent_text(slope.percent()) } else { missing },
    time_for(stage.effort, pace),
  ]
}

fn totals(book: Logbook) -> Text {
  caveat = if book.is_complete() { "" } else { ", not counting open ground whose climb is unknown" }
  "Ascent {half_of(book.climb.ascent)} m, descent {half_of(book.climb.descent)} m{caveat}\n"
}

fn march_totals(total: Effort, pace: Pace) -> Text {
  tenths = total.tenths_of_km()
  "Distance {distance_text(total.distance)}, steep descent {half_of(total.steep_descent)} m, "
    + "effort {tenths / 10}.{tenths % 10} km, time {time_for(total, pace)}\n"
}

fn time_for(effort: Effort, pace: Pace) -> Text {
  time_text(effort.minutes(pace)) + if effort.is_minimum { "+" } else { "" }
}
