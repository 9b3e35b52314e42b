// Lays a route on the terrain, and counts its climb.
part climb_reversal, tally

import ./grid { Cell }
import ./heights { Survey }
import ./nesting { Place }
import ./page { Interval }
import ./sketch { Sketch }
import ./terrain { Terrain }
import ./units {
  HalfIntervals, HalfMetres, Metres, halves_per_interval, halves_per_metre, in_half_metres,
}

// What's underfoot at one point of a route.
pub data Spot {
  // The height above the group's level 0. It's even on a contour, and odd on the ground between.
  halves: HalfIntervals,
  line: Line?,
}

// A contour. Its datum is the height of its group's level 0, if that's known.
pub data Line { index: Int, group: Int, level: Int, datum: Metres? }

pub data Climb { ascent: HalfMetres, descent: HalfMetres }

// The height changes only on stepping onto or off a line, and then by half an interval.
pub spec fn is_unbroken(spots: [Spot]) -> Bool {
  every at in 1..spots.size { leads_to(spots[at - 1], spots[at]) }
}

spec fn leads_to(from: Spot, to: Spot) -> Bool {
  if (from.line is none) == (to.line is none) {
    from == to
  } else {
    to.halves == from.halves + 1 or to.halves == from.halves - 1
  }
}

pub spec fn has_one_datum_per_group(spots: [Spot]) -> Bool {
  every first in spots {
    every second in spots {
      if first.line is some(a) and second.line is some(b) and a.group == b.group {
        a.datum == b.datum
      }
    }
  }
}

// Returns a spot for each point of the route.
pub fn spots_along(cells: [Cell], sketch: Sketch, survey: Survey) -> List<Spot> {
  spec points = grid.points_along(cells)
  claim result.size == points.size
  claim every at in 0..points.size {
    result[at] == spot_at(sketch.nesting.place(points[at]), sketch, survey)
  }

  claim is_unbroken(result)
  claim if sketch.has_shape_of(survey) { has_one_datum_per_group(result) }

  places = grid.points_along(cells).map(point => sketch.nesting.place(point))

  // The geometry isn't proved, and a key that has missed a line would look as good as any other.
  is_continuous = every at in 1..places.size { adjoin(places[at - 1], places[at], sketch.terrain) }
  if not is_continuous {
    panic("a route can't enter or leave a loop without meeting its line")
  }

  places.map(place => spot_at(place, sketch, survey))
}

// Two places adjoin if they're the same, or are a line and the ground on either side of it.
fn adjoin(from: Place, to: Place, terrain: Terrain) -> Bool {
  from == to or is_edge_of(from, to, terrain) or is_edge_of(to, from, terrain)
}

fn is_edge_of(line: Place, ground: Place, terrain: Terrain) -> Bool {
  :on(index) = line else return false
  match ground {
    :open_ground => terrain.contours[index].parent is none
    :inside(around) => around == index or terrain.contours[index].parent == around
    :on(_) => false
  }
}

fn spot_at(place: Place, sketch: Sketch, survey: Survey) -> Spot {
  // On a line, the height that the climb is counted from is the one that the key gives that line.
  claim (result.line is not none) == (place is :on(_))
  claim if result.line is some(line) {
    place == :on(line.index) and match (line.datum, survey.heights[line.index]) {
      (some(datum), some(height)) => {
        in_half_metres(datum) + result.halves * sketch.page.interval == in_half_metres(height)
      }
      (none, none) => true
      else => false
    }
  }

  // So the route is between two groups only where the terrain has two.
  claim if result.line is some(line) {
    line.group == sketch.terrain.contours[line.index].group
      and line.level == sketch.terrain.contours[line.index].level
  }

  match place {
    :open_ground => Spot { halves: 1, line: none }
    :inside(index) => Spot {
      halves: halves_per_interval * sketch.terrain.contours[index].inner_floor() + 1,
      line: none,
    }
    :on(index) => {
      contour = sketch.terrain.contours[index]
      datum = survey.heights[index].map(height => height - contour.level * sketch.page.interval)
      Spot {
        halves: halves_per_interval * contour.level,
        line: Line { index, group: contour.group, level: contour.level, datum },
      }
    }
  }
}

// How many metres the last group that a route meets lies above the first. It counts as 0 if
// the route meets no known height, and is none if it meets both known and unknown ones.
spec fn datum_shift(spots: [Spot]) -> Metres? {
  if every spot in spots { spot.line?.datum is none } { return 0 }
  if any spot in spots { spot.line is some(line) and line.datum is none } { return none }
  (try latest_datum(spots, spots.size)) - (try first_datum(spots, spots.size))
}

// Counts the lines crossed, and the difference between one group and the next where that's known.
pub fn climb_over(spots: [Spot], interval: Interval) -> Climb {
  require spots.size > 0
  claim result.ascent == counted(:uphill, spots, interval)
  claim result.descent == counted(:downhill, spots, interval)

  // No height is gained or lost on the way: a route ends as far above its start as its totals say.
  claim if datum_shift(spots) is some(shift) {
    result.ascent - result.descent
      == (spots[spots.size - 1].halves - spots[0].halves) * interval + in_half_metres(shift)
  }

  proof lists_add_up(:uphill, spots, interval)
  proof lists_add_up(:downhill, spots, interval)
  proof tallies_balance(spots, spots.size)
  within = changes(stations(spots))
  between = changes(datums(spots))
  Climb {
    ascent: within.gain * interval + halves_per_metre * between.gain,
    descent: within.loss * interval + halves_per_metre * between.loss,
  }
}

// Contours count only at the route's ends, so that one that's merely touched adds nothing.
fn stations(spots: [Spot]) -> List<HalfIntervals?> {
  require spots.size > 0
  claim result == all_stations(spots)

  ground = spots.filter(spot => spot.line is none)
  ([spots[0]] + ground + [spots[spots.size - 1]]).map(spot => some(spot.halves))
}

fn datums(spots: [Spot]) -> List<Metres?> {
  claim result == datums_before(spots, spots.size)

  spots.filter(spot => spot.line is not none).map(spot => spot.line?.datum)
}

// These are in the unit of the values that they were added up from.
type Changes { gain: Int, loss: Int }

// Adds up the rises and the falls between neighbours that are both known.
fn changes(values: [Int?]) -> Changes {
  claim result.gain == gain(values) and result.loss == loss(values)

  var total = Changes { gain: 0, loss: 0 }
  for at in 1..values.size {
    (some(from), some(to)) = (values[at - 1], values[at]) else continue
    if to > from { total.gain += to - from } else { total.loss += from - to }
  }

  total
}
