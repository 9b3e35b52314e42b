// What a scale adds to the numbers in a route's key: the slope and the effort at each row.
import ./effort { Effort }
import ./logbook { Entry, Logbook, column_total }
import ./page { Interval }
import ./slope { Slope, is_slope_to, slope_to }
import ./units { QuarterMetres }

// The effort counts the distance to the row's line, and the climb of this and all earlier rows.
pub data Stage { slope: Slope?, effort: Effort }

// There's a stage for each of the logbook's entries.
pub data March { stages: List<Stage>, total: Effort }

// The stage has the slope and the distance of its row's line, or of the next row's.
spec fn Stage.is_placed(
  self,
  row: Int,
  book: Logbook,
  distances: [QuarterMetres],
  interval: Int,
) -> Bool {
  require 0 <= row < book.entries.size

  line = lines_in(book.entries[..row])
  meeting = book.meetings.get(line) else return false
  distances.get(meeting.first) == @effort.distance
    and is_slope_to(@slope, line, book.meetings, distances, interval)
}

spec fn lines_in(entries: [Entry]) -> Int { entries.filter_map(entry => entry.meeting).size }

// The stage adds its row's rise or steep fall to the effort before it, and nothing else.
spec fn Stage.adds(self, entry: Entry, before: Effort) -> Bool {
  rise = entry.rise else 0
  is_steep = @slope is some(slope) and slope.falls_more_than_one_in_five()
  @effort.ascent == before.ascent + max(rise, 0)
    and @effort.steep_descent == before.steep_descent + (if is_steep { max(-rise, 0) } else { 0 })
    and @effort.is_minimum == (before.is_minimum or entry.rise is none)
}

spec fn effort_before(stages: [Stage], row: Int) -> Effort {
  if 0 < row <= stages.size { stages[row - 1].effort } else { Effort {} }
}

// There's a distance for each of the route's spots.
pub fn March.of(book: Logbook, distances: [QuarterMetres], interval: Interval) -> March {
  proved require distances.is_sorted()
  claim result.stages.size == book.entries.size
  claim every row, stage in result.stages { stage.is_placed(row, book, distances, interval) }
  claim every row, stage in result.stages {
    stage.adds(book.entries[row], effort_before(result.stages, row))
  }

  claim result.total == Effort {
    ..effort_before(result.stages, result.stages.size),
    distance: distances[distances.size - 1],
  }

  // The time comes from the ascent that the key prints, and from no more than its descent.
  claim result.total.ascent == book.climb.ascent
  claim 0 <= result.total.steep_descent <= book.climb.descent

  // So no time falls down the table, or exceeds the total.
  claim every row in 1..result.stages.size {
    result.stages[row - 1].effort.is_within(result.stages[row].effort)
  }

  claim every stage in result.stages { stage.effort.is_within(result.total) }

  var stages = List<Stage>(), so_far = Effort {}, lines_met = 0
  for at, entry in book.entries {
    invariant stages.size == at and so_far == effort_before(stages, at)
    invariant lines_met == lines_in(book.entries[..at])
    invariant so_far.ascent == column_total(:uphill, book.entries[..at])
    invariant 0 <= so_far.steep_descent <= column_total(:downhill, book.entries[..at])

    // For open ground, these are the next row's slope and distance.
    incline = slope_to(lines_met, book.meetings, distances, interval)
    so_far.distance = distances[book.meetings[lines_met].first]
    match entry.rise {
      none => so_far.is_minimum = true
      some(rise) if rise > 0 => so_far.ascent += rise
      some(rise) => if incline?.is_steep_fall() == true { so_far.steep_descent -= rise }
    }

    stages.push(Stage { slope: incline, effort: so_far })
    if entry.meeting is not none { lines_met += 1 }
  }

  March { stages, total: Effort { ..so_far, distance: distances[distances.size - 1] } }
}
