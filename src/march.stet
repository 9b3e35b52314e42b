// What a scale adds to the numbers in a route's key: the slope and the effort at each row.
import ./effort { Effort }
import ./logbook { Logbook }
import ./page { Interval }
import ./slope { Slope, slope_to }

// The effort counts the distance to the row's line, and the climb of this and all earlier rows.
pub data Stage { slope: Slope?, effort: Effort }

// There's a stage for each of the logbook's entries.
pub data March { stages: List<Stage>, total: Effort }

// There's a distance for each of the route's spots.
pub fn March.of(book: Logbook, distances: [Int], interval: Interval) -> March {
  var stages = List<Stage>(), so_far = Effort {}, lines_met = 0
  for entry in book.entries {
    // For open ground, these are the next row's slope and distance.
    incline = slope_to(lines_met, book.meetings, distances, interval)
    so_far.distance = distances[book.meetings[lines_met].first]
    match entry.rise {
      none => so_far.is_minimum = true
      some(rise) if rise > 0 => so_far.ascent += rise
      some(rise) => if incline?.is_steep_fall() == true { so_far.steep_descent -= rise }
    }

    stages.push(Stage { slope: incline, effort: so_far })
    if entry.meeting is not none { lines_met += 1 }
  }

  March { stages, total: Effort { ..so_far, distance: distances[distances.size - 1] } }
}
