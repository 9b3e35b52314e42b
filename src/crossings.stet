// Lists what a route meets, in order.
import ./page { Interval }
import ./walk { Line, Spot }

pub table Action | words: Str {
  up             | "crosses up"
  down           | "crosses down"
  touch          | "touches"
  start          | "starts on"
  end            | "ends on"
  stay           | "stays on"
}

// An unbroken run of spots on one contour, from `first` to `last` inclusive.
pub data Meeting { first: Int, last: Int, line: Line, action: Action, halves: Int }

pub fn meetings(spots: [Spot]) -> List<Meeting> {
  var found = List<Meeting>(), first = 0
  for run in spots.chunks_by(spot => spot.line) {
    last = first + run.size - 1
    if run[0].line is some(line) {
      (before, after) = (spots.get(first - 1)?.halves, spots.get(last + 1)?.halves)
      halves = (after else run[0].halves) - (before else run[0].halves)
      action = action_of(before is none, after is none, halves.sign())
      found.push(Meeting { first, last, line, action, halves })
    }

    first = last + 1
  }

  found
}

table action_of(is_start: Bool, is_end: Bool, sign: Int) -> Action {
  true  | true  | _  => :stay
  true  | false | _  => :start
  false | true  | _  => :end
  _     | _     | 1  => :up
  _     | _     | -1 => :down
  _     | _     | _  => :touch
}

// What the meeting adds to the route's height, in half metres.
pub fn Meeting.rise(self, interval: Interval) -> Int { @halves * interval }

// Returns how many metres the ground rises unseen between one line and the next that a route meets,
// or none if that's unknown. Only the open ground between two groups can do so.
pub fn unseen_rise(from: Line, to: Line) -> Int? {
  if from.group == to.group { return 0 }
  (try to.datum) - (try from.datum)
}
