// Draws a route from the side.
//
// The middle of each row is a contour's height. So / and \ cross that contour, - is on it, and _ is
// the ground below it.
//
// A position is a distance along the route, in quarters of a step across.
import ./crossings { Meeting, unseen_rise }
import ./grid { points_per_step }
import ./page { Interval }
import ./scale { Scale, unit }
import ./units { HalfIntervals, QuarterMetres, halves_per_interval, quarters_per_metre }
import ./walk { Line, Spot }

// A profile is scaled down until it's about this size or less.
const max_columns = 80
const max_rows = 24

const tick_spacing = 10

// A run on one line, or the ground up to the next.
type Leg { from: Int, to: Int, halves: HalfIntervals, rise: HalfIntervals = 0 }

// Part of a route whose heights are all known relative to each other.
type Stretch {
  reference: Line,  // The first contour that it meets. Heights count from its group's level 0.
  legs: List<Leg>,  // Each starts at the position where the one before it ends.
}

// There's a distance for each spot. Without a scale, they're measured on the `unit` one.
pub fn draw(
  spots: [Spot],
  distances: [QuarterMetres],
  meetings: [Meeting],
  interval: Interval,
  scale: Scale?,
) -> Text {
  ruler = scale else unit
  positions = distances.map(distance => position_of(distance, ruler))
  stretches(spots, positions, meetings, interval)
    .map(stretch => "\n" + stretch.draw(interval, scale))
    .join("")
}

// The position is inside the full-size column that's nearest the distance, and never on its edge,
// where two columns would show the same crossing. A tie goes to the earlier column.
fn position_of(distance: QuarterMetres, scale: Scale) -> Int {
  width = quarters_per_metre * scale.across
  nearest = (distance - width / 2).ceil_div(width)
  max(nearest * points_per_step, distance / scale.across)
}

// Open ground slopes evenly from one group to the next. If its rise is unknown, the route is cut
// there, since drawing both sides against one axis would be a guess.
fn stretches(
  spots: [Spot],
  positions: [Int],
  meetings: [Meeting],
  interval: Interval,
) -> List<Stretch> {
  opening = meetings.first() else return []
  approach = Leg { from: 0, to: positions[opening.first], halves: spots[0].halves }
  var done = List<Stretch>(), stretch = Stretch { reference: opening.line, legs: [approach] }
  var lift = 0
  for at, meeting in meetings {
    (reached, left) = (positions[meeting.first], positions[meeting.last])
    stretch.legs.push(Leg { from: reached, to: left, halves: spots[meeting.first].halves + lift })
    ground = spots.get(meeting.last + 1)?.halves else break
    next = meetings.get(at + 1)
    to = positions[next?.first else (spots.size - 1)]
    if unseen_rise(meeting.line, next?.line else meeting.line) is some(metres) {
      rise = halves_per_interval * (metres / interval)
      stretch.legs.push(Leg { from: left, to, halves: ground + lift, rise })
      lift += rise
    } else {
      middle = (left + to) / 2
      stretch.legs.push(Leg { from: left, to: middle, halves: ground + lift })
      rest = Leg { from: middle, to, halves: ground }
      done.push(replace(edit stretch, Stretch { reference: meetings[at + 1].line, legs: [rest] }))
      lift = 0
    }
  }

  done + [stretch]
}

// A position beyond the leg has the height of its nearer end.
fn Leg.height_at(self, position: Int) -> HalfIntervals {
  // The ends belong to the lines. There's ground between them even if they share a position.
  (length, done) = (max(@to - @from - 1, 1), max(position - @from, 1))

  // A level step at each end keeps the slope out of the columns that show the crossings.
  landing = min(points_per_step, length / 3)
  slope = length - 2 * landing
  @halves + @rise * (done - landing).clamp(0, slope) / slope
}

// Returns the heights at which each leg enters and leaves this part of the stretch, in order.
fn Stretch.heights(self, from: Int, to: Int) -> List<HalfIntervals> {
  first = @legs.partition_point(leg => leg.to < from)
  end = @legs.partition_point(leg => leg.from <= to)
  @legs[first..end].flat_map(leg => [leg.height_at(from), leg.height_at(to)])
}

fn Stretch.draw(self, interval: Interval, scale: Scale?) -> Text {
  (start, end) = (@legs[0].from, @legs[@legs.size - 1].to)
  first_step = (start + 1) / points_per_step
  steps = end / points_per_step - first_step + 1
  steps_per_column = steps.ceil_div(max_columns)
  (low, high) = extremes(@heights(start, end))
  levels_per_row = (high - low + 1).ceil_div(halves_per_interval * max_rows)

  // A column runs from just before a whole step to just before the next column's.
  columns = List.filled_by(steps.ceil_div(steps_per_column), column => {
    from = (first_step + column * steps_per_column) * points_per_step - 1
    to = from + steps_per_column * points_per_step
    Column.of(@heights(from, to).map(halves => in_half_rows(halves, levels_per_row)))
  })

  (bottom, top) = (in_half_rows(low, levels_per_row), in_half_rows(high, levels_per_row))
  var rows = List<(Text, Text)>()
  for row in reverse bottom.ceil_div(2)..top.ceil_div(2) + 1 {
    ground = columns.map(column => column.symbol(row)).join("")
    if rows.is_empty() and ground.is_blank() { continue }  // The summit is narrower than a column.
    rows.push((@height_label(row * levels_per_row, interval), ground))
  }

  var margin = 0
  for (label, _) in rows { margin = max(margin, label.size) }
  across = (scale else unit).across
  @caption(if scale is none { "steps" } else { "metres walked" })
    + rows.map(((label, ground)) => "{label.pad_start(margin)} |{ground.trim_end()}\n").join("")
    + axis(margin, columns.size, first_step * across, steps_per_column * across)
}

fn extremes(values: [Int]) -> (Int, Int) {
  (some(low), some(high)) =
    (values.min(), values.max()) else panic("stretches and columns have legs")
  (low, high)
}

// The result is even exactly at a row's height, and odd anywhere between two rows.
fn in_half_rows(halves: HalfIntervals, levels_per_row: Int) -> Int {
  row_height = halves_per_interval * levels_per_row
  halves.floor_div(row_height) + halves.ceil_div(row_height)
}

// The ground across one column, in half rows.
type Column { left: Int, right: Int, low: Int, high: Int }

fn Column.of(ground: [Int]) -> Column {
  (low, high) = extremes(ground)
  Column { left: ground[0], right: ground[ground.size - 1], low, high }
}

fn Column.symbol(self, row: Int) -> Str {
  middle = 2 * row
  if @low == @high == middle - 1 { return "_" }
  if middle < @low or middle > @high { return " " }
  (before, after) = ((@left - middle).sign(), (@right - middle).sign())
  if before != after {
    return if before < after { "/" } else { "\\" }
  }

  if before < 0 and @high > middle { return "^" }
  if before > 0 and @low < middle { "v" } else { "-" }
}

fn Stretch.caption(self, measure: Str) -> Text {
  unknown = if @reference.datum is none {
    " (h is the unknown height of contour {@reference.index + 1})"
  } else {
    ""
  }

  "Profile, metres against {measure}{unknown}\n"
}

fn Stretch.height_label(self, level: Int, interval: Interval) -> Text {
  if @reference.datum is some(datum) { return "{datum + level * interval}" }
  above = (level - @reference.level) * interval
  if above > 0 { "h+{above}" } else if above < 0 { "h{above}" } else { "h" }
}

fn axis(margin: Int, columns: Int, start: Int, per_column: Int) -> Text {
  var ruler = "", numbers = ""
  for column in 0..columns {
    ruler.add(if column % tick_spacing == 0 { "+" } else { "-" })
  }

  for column in 0..columns by tick_spacing {
    has_room = column == 0 or numbers.size < column
    if has_room {
      numbers = "{numbers.pad_end(column)}{start + column * per_column}"
    }
  }

  indent = " ".repeat(margin + 2)
  "{indent}{ruler}\n{indent}{numbers}\n"
}
