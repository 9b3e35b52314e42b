// Lays a route on the terrain, and counts its climb.
part reversal

import ./grid { Cell }
import ./heights { Survey }
import ./nesting { Place }
import ./page { Interval }
import ./sketch { Sketch }

// What's underfoot at one point of a route.
pub data Spot {
  // The height above the group's level 0, in half intervals. It's even on a contour, and odd
  // elsewhere, since ground counts as halfway between its contours.
  halves: Int,
  line: Line?,
}

// A contour. Its datum is the height in metres of its group's level 0, if that's known.
pub data Line { index: Int, group: Int, level: Int, datum: Int? }

// Both are in half metres, since half of an odd interval isn't whole.
pub data Climb { ascent: Int, descent: Int }

// Returns a spot for each point of the route.
pub fn spots_along(cells: [Cell], sketch: Sketch, survey: Survey) -> List<Spot> {
  grid.points_along(cells).map(point => spot_at(sketch.nesting.place(point), sketch, survey))
}

fn spot_at(place: Place, sketch: Sketch, survey: Survey) -> Spot {
  match place {
    :open_ground => Spot { halves: 1, line: none }
    :inside(index) => Spot {
      halves: 2 * sketch.terrain.contours[index].inner_floor() + 1,
      line: none,
    }
    :on(index) => {
      contour = sketch.terrain.contours[index]
      datum = survey.heights[index].map(height => height - contour.level * sketch.page.interval)
      Spot {
        halves: 2 * contour.level,
        line: Line { index, group: contour.group, level: contour.level, datum },
      }
    }
  }
}

// Counts the lines crossed, and the difference between one group and the next where that's known.
pub fn climb_over(spots: [Spot], interval: Interval) -> Climb {
  require spots.size > 0

  within = changes(stations(spots))
  between = changes(datums(spots))
  Climb {
    ascent: within.ascent * interval + 2 * between.ascent,
    descent: within.descent * interval + 2 * between.descent,
  }
}

// Contours count only at the route's ends, so that one that's merely touched adds nothing.
fn stations(spots: [Spot]) -> List<Int?> {
  require spots.size > 0

  ground = spots.filter(spot => spot.line is none)
  ([spots[0]] + ground + [spots[spots.size - 1]]).map(spot => some(spot.halves))
}

fn datums(spots: [Spot]) -> List<Int?> {
  spots.filter(spot => spot.line is not none).map(spot => spot.line?.datum)
}

// Adds up the rises and the falls between neighbours that are both known, in their own unit.
fn changes(values: [Int?]) -> Climb {
  claim result.ascent == gain(values) and result.descent == gain(values.reversed())

  var total = Climb { ascent: 0, descent: 0 }
  for at in 1..values.size {
    invariant if values.size > 0 {
      total.ascent == gain(values[..at]) and total.descent == loss(values[..at])
    } else {
      total.ascent == 0 and total.descent == 0
    }

    (some(from), some(to)) = (values[at - 1], values[at]) else continue
    if to > from { total.ascent += to - from } else { total.descent += from - to }
  }

  proof gain_backwards(values)
  total
}
