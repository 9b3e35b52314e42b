// Writes a route's part of the answer key.
import unicode
import ./crossings { Meeting, unseen_rise }
import ./figures { half_of, height_text, rise_text }
import ./grid { points_per_step }
import ./heights { Survey }
import ./overlay { Route }
import ./page { Interval }
import ./profile
import ./sketch { Sketch }
import ./walk { Climb }

pub fn write(route: Route, sketch: Sketch, survey: Survey) -> Text {
  interval = sketch.page.interval
  spots = walk.spots_along(route.cells, sketch, survey)
  meetings = crossings.meetings(spots)
  steps = route.cells.size - 1
  "Route {route.name}: {steps.with_noun("step", "steps")} from {route.cells[0]} to {route.cells[steps]}\n"
    + crossing_table(route, meetings, survey, interval)
    + totals(walk.climb_over(spots, interval), meetings)
    + profile.draw(spots, meetings, interval)
}

fn crossing_table(route: Route, meetings: [Meeting], survey: Survey, interval: Interval) -> Text {
  if meetings.is_empty() { return "It meets no contour.\n" }

  var rows: List<List<Text>> = [["Step", "At", "Route", "Contour", "Height", "Climb"]]
  for at, meeting in meetings {
    unseen = if at == 0 { some(0) } else { unseen_rise(meetings[at - 1].line, meeting.line) }
    if unseen != 0 {
      climb = if unseen is some(metres) { rise_text(2 * metres) } else { "unknown" }
      rows.push(["", "", "open ground", "", "", climb])
    }

    rows.push([
      half_of(2 * meeting.first / points_per_step),
      "{route.cells[meeting.first / points_per_step]}",
      meeting.action.words,
      "{meeting.line.index + 1}",
      height_text(survey.heights[meeting.line.index]),
      rise_text(meeting.rise(interval)),
    ])
  }

  unicode.format_table(rows, [:right, :left, :left, :right, :right, :right])
}

fn totals(climb: Climb, meetings: [Meeting]) -> Text {
  counted = "Ascent {half_of(climb.ascent)} m, descent {half_of(climb.descent)} m"
  for at in 1..meetings.size {
    if unseen_rise(meetings[at - 1].line, meetings[at].line) is none {
      return "{counted}, not counting open ground whose climb is unknown\n"
    }
  }

  "{counted}\n"
}
