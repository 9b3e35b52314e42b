// Draws a route from the side.
//
// The middle of each row is a contour's height. So / and \ cross that contour, - is on it, and _ is
// the ground below it.
import ./crossings { Meeting, unseen_rise }
import ./grid { points_per_step }
import ./page { Interval }
import ./walk { Line, Spot }

// A profile is scaled down until it's about this size or less.
const max_columns = 80
const max_rows = 24

const tick_spacing = 10

// Part of a route whose heights are all known relative to each other.
type Stretch {
  first: Int,              // The position of its first spot in the route.
  reference: Line,         // The first contour that it meets.
  halves: List<Int> = [],  // Each spot's height above the reference's level 0, in half intervals.
}

pub fn draw(spots: [Spot], meetings: [Meeting], interval: Interval) -> Text {
  stretches(spots, meetings, interval).map(stretch => "\n" + stretch.draw(interval)).join("")
}

// Open ground slopes evenly from one group to the next. If its rise is unknown, the route is cut
// there, since drawing both sides against one axis would be a guess.
fn stretches(spots: [Spot], meetings: [Meeting], interval: Interval) -> List<Stretch> {
  opening = meetings.first() else return []
  var done = List<Stretch>(), stretch = Stretch { first: 0, reference: opening.line }, lift = 0
  for at in 1..meetings.size {
    (left, reached) = (meetings[at - 1], meetings[at])
    stretch.extend_to(left.last, spots, lift, 0)
    if unseen_rise(left.line, reached.line) is some(metres) {
      rise = 2 * (metres / interval)
      stretch.extend_to(reached.first - 1, spots, lift, rise)
      lift += rise
    } else {
      middle = (left.last + reached.first) / 2
      stretch.extend_to(middle, spots, lift, 0)
      done.push(replace(edit stretch, Stretch { first: middle, reference: reached.line }))
      lift = 0
    }
  }

  stretch.extend_to(spots.size - 1, spots, lift, 0)
  done + [stretch]
}

// Adds the spots up to `last`, raised by `lift` and by a share of `rise` that grows to all of it.
fn Stretch.extend_to(edit self, last: Int, spots: [Spot], lift: Int, rise: Int) {
  added = spots[@first + @halves.size..last + 1]

  // A level step at each end keeps the slope out of the columns that show the crossings.
  landing = min(points_per_step, added.size / 3)
  slope = added.size - 2 * landing
  for at, spot in added {
    @halves.push(spot.halves + lift + rise * (at + 1 - landing).clamp(0, slope) / slope)
  }
}

fn Stretch.draw(self, interval: Interval) -> Text {
  first_step = (@first + 1) / points_per_step
  steps = (@first + @halves.size - 1) / points_per_step - first_step + 1
  steps_per_column = steps.ceil_div(max_columns)
  (low, high) = extremes(@halves)
  levels_per_row = (high - low + 1).ceil_div(2 * max_rows)
  scaled = @halves.map(halves => in_half_rows(halves, levels_per_row))

  // A column runs from just before one cell's centre to just before the next column's.
  columns = List.filled_by(steps.ceil_div(steps_per_column), column => {
    from = (first_step + column * steps_per_column) * points_per_step - 1 - @first
    to = from + steps_per_column * points_per_step
    Column.of(scaled[max(from, 0)..min(to + 1, scaled.size)])
  })

  (bottom, top) = extremes(scaled)
  var rows = List<(Text, Text)>()
  for row in reverse bottom.ceil_div(2)..top.ceil_div(2) + 1 {
    ground = columns.map(column => column.symbol(row)).join("")
    if rows.is_empty() and ground.is_blank() { continue }  // The summit is narrower than a column.
    rows.push((@height_label(row * levels_per_row, interval), ground))
  }

  var margin = 0
  for (label, _) in rows { margin = max(margin, label.size) }
  @caption()
    + rows.map(((label, ground)) => "{label.pad_start(margin)} |{ground.trim_end()}\n").join("")
    + step_axis(margin, columns.size, first_step, steps_per_column)
}

fn extremes(values: [Int]) -> (Int, Int) {
  (some(low), some(high)) =
    (values.min(), values.max()) else panic("stretches and columns have spots")
  (low, high)
}

// The result is even exactly at a row's height, and odd anywhere between two rows.
fn in_half_rows(halves: Int, levels_per_row: Int) -> Int {
  halves.floor_div(2 * levels_per_row) + halves.ceil_div(2 * levels_per_row)
}

// The ground across one column, in half rows.
type Column { left: Int, right: Int, low: Int, high: Int }

fn Column.of(ground: [Int]) -> Column {
  (low, high) = extremes(ground)
  Column { left: ground[0], right: ground[ground.size - 1], low, high }
}

fn Column.symbol(self, row: Int) -> Str {
  middle = 2 * row
  if @low == @high == middle - 1 { return "_" }
  if middle < @low or middle > @high { return " " }
  (before, after) = ((@left - middle).sign(), (@right - middle).sign())
  if before != after {
    return if before < after { "/" } else { "\\" }
  }

  if before < 0 and @high > middle { return "^" }
  if before > 0 and @low < middle { "v" } else { "-" }
}

fn Stretch.caption(self) -> Text {
  unknown = if @reference.datum is none {
    " (h is the unknown height of contour {@reference.index + 1})"
  } else {
    ""
  }

  "Profile, metres against steps{unknown}\n"
}

fn Stretch.height_label(self, level: Int, interval: Interval) -> Text {
  if @reference.datum is some(datum) { return "{datum + level * interval}" }
  above = (level - @reference.level) * interval
  if above > 0 { "h+{above}" } else if above < 0 { "h{above}" } else { "h" }
}

fn step_axis(margin: Int, columns: Int, first_step: Int, steps_per_column: Int) -> Text {
  var ruler = "", numbers = ""
  for column in 0..columns {
    ruler.add(if column % tick_spacing == 0 { "+" } else { "-" })
  }

  for column in 0..columns by tick_spacing {
    numbers.add("{first_step + column * steps_per_column}".pad_end(tick_spacing))
  }

  indent = " ".repeat(margin + 2)
  "{indent}{ruler}\n{indent}{numbers.trim_end()}\n"
}
