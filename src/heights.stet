// Deduces the contours' heights from the labels.
import ./grid { Cell }
import ./page { Interval }
import ./terrain { Contour }

// A label, and the contour that it's on.
pub data Clue { cell: Cell, height: u32, index: Int, contour: Contour }

// The height of level 0 in the clue's group, if the clue is right.
pub fn Clue.datum(self, interval: Interval) -> Int { @height - @contour.level * interval }

// What a group's own labels say about its datum.
type Verdict = unlabelled | agreed(Int) | disputed

pub type Conflict =
  | within_group(List<Clue>)    // All the labels of a group whose lines they don't fit.
  | between_groups(List<Clue>)  // Labels that aren't all a whole number of intervals apart.

pub data Survey {
  heights: List<Int?>,  // In metres, for each contour.
  conflicts: List<Conflict>,
}

pub fn deduce(contours: [Contour], clues: [Clue], interval: Interval) -> Survey {
  verdicts = weigh(contours.size, clues, interval)
  var conflicts = List<Conflict>()
  disputed = clues.filter(clue => verdicts[clue.contour.group] is :disputed)
  for _, together in disputed.group_by(clue => clue.contour.group) {
    conflicts.push(:within_group(together))
  }

  agreed = clues.filter(clue => verdicts[clue.contour.group] is :agreed(_))
  if agreed.any(clue => clue.height % interval != agreed[0].height % interval) {
    conflicts.push(:between_groups(agreed))
    return Survey { heights: List.filled(contours.size, none), conflicts }
  }

  heights = contours.map(contour => height_of(contour, verdicts[contour.group], interval))
  Survey { heights, conflicts }
}

fn height_of(contour: Contour, verdict: Verdict, interval: Interval) -> Int? {
  if verdict is :agreed(datum) { datum + contour.level * interval } else { none }
}

// Returns each group's verdict, at the index of its outermost contour.
fn weigh(contour_count: Size, clues: [Clue], interval: Interval) -> List<Verdict> {
  var verdicts = List.filled(contour_count, Verdict.unlabelled)
  for clue in clues {
    datum = clue.datum(interval)
    edit verdict = verdicts[clue.contour.group]
    verdict = if verdict is :unlabelled or verdict == :agreed(datum) {
      :agreed(datum)
    } else {
      :disputed
    }
  }

  verdicts
}
