// How steep a route is between one line and the next.
import ./crossings { Meeting, unseen_rise }
import ./page { Interval }

// The rise is in metres, and the run in quarter metres.
pub data Slope { rise: Int, run: Int } where run > 0

// Returns the slope from leaving the line before to reaching meeting `at`. It's none for the first
// meeting, and across open ground of unknown climb.
pub fn slope_to(at: Int, meetings: [Meeting], distances: [Int], interval: Interval) -> Slope? {
  if at == 0 { return none }
  (left, reached) = (meetings[at - 1], meetings[at])
  unseen = try unseen_rise(left.line, reached.line)
  Slope {
    rise: unseen + (reached.line.level - left.line.level) * interval,
    run: distances[reached.first] - distances[left.last],
  }
}

// The exact percentage, times the run.
fn Slope.percent_by_run(self) -> i128 { 100 * 4 * i128(@rise) }

pub fn Slope.percent(self) -> i128 { @percent_by_run().div_round(@run, :half_up) else never }

const steep_percent = 20

pub fn Slope.is_steep_fall(self) -> Bool { @percent_by_run() < -steep_percent * i128(@run) }
