// The proof that given heights never change which lines a route meets, where, or their climb.
import ./crossings { Meeting, are_the_runs }
import ./grid { Cell }
import ./heights { GivenHeights }
import ./sketch { Sketch }
import ./walk { Spot }

// This holds for any route on any sketch, even if the heights conflict. It's only here to be
// proved.
pub fn given_heights_keep_the_lines(cells: [Cell], sketch: Sketch, given: GivenHeights) -> Bool {
  require cells.size > 0
  claim result

  plain = walk.spots_along(cells, sketch, sketch.survey())
  settled = walk.spots_along(cells, sketch, sketch.survey(given))

  (before, after) = (crossings.meetings(plain), crossings.meetings(settled))
  proof runs_match(before, plain, after, settled, plain.size)
  before.size == after.size and every at in 0..before.size { is_same(before[at], after[at]) }
}

// A row's distance is that of its first spot, and its climb is its halves times the interval.
fn is_same(a: Meeting, b: Meeting) -> Bool {
  a.line.index == b.line.index and a.first == b.first and a.last == b.last and a.halves == b.halves
}

spec fn are_alike(plain: [Spot], settled: [Spot]) -> Bool {
  plain.size == settled.size and every at in 0..plain.size {
    plain[at].halves == settled[at].halves and plain[at].line?.index == settled[at].line?.index
  }
}

proof fn runs_match(before: [Meeting], plain: [Spot], after: [Meeting], settled: [Spot], end: Int) {
  require are_alike(plain, settled)
  require are_the_runs(before, plain, end), are_the_runs(after, settled, end)
  decreases end
  claim before.size == after.size and every at in 0..before.size { is_same(before[at], after[at]) }

  if before.last() is some(a) and after.last() is some(b) {
    runs_match(before[..before.size - 1], plain, after[..after.size - 1], settled, a.first)
  }
}
