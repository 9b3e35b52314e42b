// Writes a route's part of the answer key.
import unicode
import ./figures { half_of, height_text, rise_text }
import ./grid { points_per_step }
import ./heights { Survey }
import ./logbook { Logbook }
import ./overlay { Route }
import ./profile
import ./sketch { Sketch }
import ./walk

pub fn write(route: Route, sketch: Sketch, survey: Survey) -> Text {
  proved require sketch.has_shape_of(survey)

  interval = sketch.page.interval
  spots = walk.spots_along(route.cells, sketch, survey)
  book = Logbook.of(spots, interval)
  steps = route.cells.size - 1
  "Route {route.name}: {steps.with_noun("step", "steps")} from {route.cells[0]} to {route.cells[steps]}\n"
    + crossing_table(route, book, survey)
    + totals(book)
    + profile.draw(route.cells, spots, book.meetings, interval, sketch.page.scale)
}

fn crossing_table(route: Route, book: Logbook, survey: Survey) -> Text {
  if book.entries.is_empty() { return "It meets no contour.\n" }

  var rows: List<List<Text>> = [["Step", "At", "Route", "Contour", "Height", "Climb"]]
  for entry in book.entries {
    climb = if entry.rise is some(rise) { rise_text(rise) } else { "unknown" }
    meeting = entry.meeting else {
      rows.push(["", "", "open ground", "", "", climb])
      continue
    }

    rows.push([
      half_of(2 * meeting.first / points_per_step),
      "{route.cells[meeting.first / points_per_step]}",
      meeting.action.words,
      "{meeting.line.index + 1}",
      height_text(survey.heights[meeting.line.index]),
      climb,
    ])
  }

  unicode.format_table(rows, [:right, :left, :left, :right, :right, :right])
}

fn totals(book: Logbook) -> Text {
  caveat = if book.is_complete() { "" } else { ", not counting open ground whose climb is unknown" }
  "Ascent {half_of(book.climb.ascent)} m, descent {half_of(book.climb.descent)} m{caveat}\n"
}
