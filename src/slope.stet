// How steep a route is between one line and the next.
import ./crossings { Meeting, unseen_rise }
import ./page { Interval }
import ./rounding { is_rounded, rounded }
import ./units { Metres, QuarterMetres, in_quarter_metres, quarters_per_metre }

pub data Slope { rise: Metres, run: QuarterMetres } where run > 0

pub spec fn is_slope_to(
  found: Slope?,
  at: Int,
  meetings: [Meeting],
  distances: [QuarterMetres],
  interval: Int,
) -> Bool {
  if not (0 < at < meetings.size) { return at == 0 and found is none }
  (from, to) = (meetings[at - 1].line, meetings[at].line)
  (left, reached) = (meetings[at - 1].last, meetings[at].first)
  slope = found else return from.group != to.group and (from.datum is none or to.datum is none)
  0 <= left < distances.size
    and 0 <= reached < distances.size
    and slope.run == distances[reached] - distances[left]
    and if from.group == to.group {
      slope.rise == (to.level - from.level) * interval
    } else {
      from.datum is some(low)
        and to.datum is some(high)
        and slope.rise == (high + to.level * interval) - (low + from.level * interval)
    }
}

// Returns the slope from leaving the line before to reaching meeting `at`. It's none for the first
// meeting, and across open ground of unknown climb.
pub fn slope_to(
  at: Int,
  meetings: [Meeting],
  distances: [QuarterMetres],
  interval: Interval,
) -> Slope? {
  claim is_slope_to(result, at, meetings, distances, interval)

  if at == 0 { return none }
  (left, reached) = (meetings[at - 1], meetings[at])
  unseen = try unseen_rise(left.line, reached.line)
  Slope {
    rise: unseen + (reached.line.level - left.line.level) * interval,
    run: distances[reached.first] - distances[left.last],
  }
}

// The exact percentage, times the run.
fn Slope.percent_by_run(self) -> i128 { 100 * quarters_per_metre * i128(@rise) }

pub fn Slope.percent(self) -> i128 {
  claim is_rounded(result, 100 * in_quarter_metres(@rise), @run)

  rounded(@percent_by_run(), @run)
}

pub spec fn Slope.falls_more_than_one_in_five(self) -> Bool { 5 * in_quarter_metres(-@rise) > @run }

const steep_percent = 20

pub fn Slope.is_steep_fall(self) -> Bool {
  claim result == @falls_more_than_one_in_five()

  @percent_by_run() < -steep_percent * i128(@run)
}
