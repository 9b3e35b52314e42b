// Lists what a route meets, in order.
import ./page { Interval }
import ./units { HalfIntervals, HalfMetres, Metres }
import ./walk { Line, Spot }

pub table Action | words: Str {
  up             | "crosses up"
  down           | "crosses down"
  touch          | "touches"
  start          | "starts on"
  end            | "ends on"
  stay           | "stays on"
}

// An unbroken run of spots on one contour, from `first` to `last` inclusive.
pub data Meeting { first: Int, last: Int, line: Line, action: Action, halves: HalfIntervals }

// The meeting covers a whole run on its line, and rises from the ground before to the ground after.
pub spec fn Meeting.is_run_in(self, spots: [Spot]) -> Bool {
  0 <= @first <= @last < spots.size
    and (every at in @first..@last + 1 { spots[at].line == @line })
    and (@first == 0 or spots[@first - 1].line is none)
    and (@last == spots.size - 1 or spots[@last + 1].line is none)
    and @halves == spots[min(@last + 1, spots.size - 1)].halves - spots[max(@first - 1, 0)].halves
}

// These are the runs on lines among the spots before `end`: all of them, once each and in order.
pub spec fn are_the_runs(found: [Meeting], spots: [Spot], end: Int) -> Bool {
  if not (0 <= end <= spots.size) { return false }
  latest = found.last() else return every at in 0..end { spots[at].line is none }
  latest.is_run_in(spots)
    and latest.last < end
    and (every at in latest.last + 1..end { spots[at].line is none })
    and are_the_runs(found[..found.size - 1], spots, latest.first)
}

// Crossing a line counts one interval, starting or ending on it half, and touching it nothing.
spec fn Meeting.counts_as_in_the_field(self, spot_count: Int) -> Bool {
  (is_start, is_end) = (@first == 0, @last == spot_count - 1)
  match @action {
    :up => not is_start and not is_end and @halves == 2
    :down => not is_start and not is_end and @halves == -2
    :touch => not is_start and not is_end and @halves == 0
    :start => is_start and not is_end and @halves is -1 | 1
    :end => not is_start and is_end and @halves is -1 | 1
    :stay => is_start and is_end and @halves == 0
  }
}

pub fn meetings(spots: [Spot]) -> List<Meeting> {
  proved require walk.is_unbroken(spots)
  claim are_the_runs(result, spots, spots.size)
  claim every meeting in result { meeting.counts_as_in_the_field(spots.size) }

  var found = List<Meeting>(), first = 0
  while first < spots.size {
    // All the runs so far are listed, and a new one starts here.
    invariant are_the_runs(found, spots, first)
    invariant if 0 < first < spots.size { spots[first - 1].line != spots[first].line }

    last = end_of_run(spots, first)
    if spots[first].line is some(line) {
      (before, after) = (spots.get(first - 1)?.halves, spots.get(last + 1)?.halves)
      halves = (after else spots[first].halves) - (before else spots[first].halves)
      action = action_of(before is none, after is none, halves.sign())
      found.push(Meeting { first, last, line, action, halves })
    }

    first = last + 1
  }

  found
}

fn end_of_run(spots: [Spot], first: Int) -> Int {
  require 0 <= first < spots.size
  claim first <= result < spots.size and every at in first..result + 1 { spots[at] == spots[first] }
  claim result == spots.size - 1 or spots[result + 1] != spots[first]

  var last = first
  while last + 1 < spots.size and spots[last + 1] == spots[first] { last += 1 }
  last
}

table action_of(is_start: Bool, is_end: Bool, sign: Int) -> Action {
  true  | true  | _  => :stay
  true  | false | _  => :start
  false | true  | _  => :end
  _     | _     | 1  => :up
  _     | _     | -1 => :down
  _     | _     | _  => :touch
}

// What the meeting adds to the route's height.
pub fn Meeting.rise(self, interval: Interval) -> HalfMetres { @halves * interval }

// Returns how many metres the ground rises unseen between one line and the next that a route meets,
// or none if that's unknown. Only the open ground between two groups can do so.
pub fn unseen_rise(from: Line, to: Line) -> Metres? {
  if from.group == to.group { return 0 }
  (try to.datum) - (try from.datum)
}
