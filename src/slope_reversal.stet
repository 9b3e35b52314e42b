// The proof that walking a route backwards keeps its distance, and turns each slope between two
// lines into its opposite. Its ascent and descent are in climb_reversal.stet.
import ./crossings { Meeting, are_the_runs }
import ./grid { Cell }
import ./heights { Survey }
import ./scale { Scale }
import ./sketch { Sketch }
import ./slope { Slope, slope_to }
import ./walk { Spot }

// This holds for any route on any sketch, and the slope to any line but its first. It's only here
// to be proved.
pub fn reversing_negates_the_slope(
  at: Int,
  cells: [Cell],
  sketch: Sketch,
  survey: Survey,
  scale: Scale,
) -> Bool {
  require cells.size > 0
  claim result

  backwards = cells.reversed()
  there = walk.spots_along(cells, sketch, survey)
  back = walk.spots_along(backwards, sketch, survey)
  proof grid.points_reverse(cells, backwards)
  prove back == there.reversed()

  (outward, homeward) = (crossings.meetings(there), crossings.meetings(back))
  proof runs_reverse(outward, there, homeward, back)
  if outward.size != homeward.size { return false }
  if not (0 < at < outward.size) { return true }

  (from_start, from_end) = (scale.distances_along(cells), scale.distances_along(backwards))
  proof reversing_keeps_distances(cells, backwards, scale)
  are_opposite(
    slope_to(at, outward, from_start, sketch.page.interval),
    slope_to(outward.size - at, homeward, from_end, sketch.page.interval),
  )
}

fn are_opposite(there: Slope?, back: Slope?) -> Bool {
  (some(out), some(home)) = (there, back) else return there == back
  home.run == out.run and home.rise == -out.rise and home.percent() == -out.percent()
}

pub proof fn reversing_keeps_distances(there: [Cell], back: [Cell], scale: Scale) {
  require there.size > 0, back == there.reversed()

  spec out = scale.distances_along(there)
  spec home = scale.distances_along(back)
  spec last = out.size - 1
  claim home.size == out.size and home[last] == out[last]
  claim every at in 0..out.size { home[at] == out[last] - out[last - at] }

  gaps_add_up(out, home, last)
}

proof fn gaps_add_up(out: [Int], home: [Int], end: Int) {
  spec last = out.size - 1

  require home.size == out.size, 0 <= end <= last, home[0] == 0
  require every at in 0..last {
    home[at + 1] - home[at] == out[last - at] - out[last - at - 1]
  }

  claim every at in 0..end + 1 { home[at] == out[last] - out[last - at] }

  if end > 0 { gaps_add_up(out, home, end - 1) }
}

spec fn mirrors(home: Meeting, out: Meeting, last_spot: Int) -> Bool {
  home.line == out.line
    and home.first == last_spot - out.last
    and home.last == last_spot - out.first
}

proof fn runs_reverse(outward: [Meeting], there: [Spot], homeward: [Meeting], back: [Spot]) {
  require back == there.reversed()
  require are_the_runs(outward, there, there.size), are_the_runs(homeward, back, back.size)
  claim homeward.size == outward.size
  claim every at in 0..outward.size {
    mirrors(homeward[at], outward[outward.size - 1 - at], there.size - 1)
  }

  first_runs_reverse(outward, there, homeward, back, outward.size)
  first_runs_reverse(homeward, back, outward, there, homeward.size)
}

// After the same runs, the next one starts at the same spot, and so it ends at the same one too.
proof fn first_runs_reverse(
  outward: [Meeting],
  there: [Spot],
  homeward: [Meeting],
  back: [Spot],
  count: Int,
) {
  require back == there.reversed(), 0 <= count <= outward.size
  require are_the_runs(outward, there, there.size), are_the_runs(homeward, back, back.size)
  decreases count
  claim count <= homeward.size and every at in 0..count {
    mirrors(homeward[at], outward[outward.size - 1 - at], there.size - 1)
  }

  if count > 0 {
    first_runs_reverse(outward, there, homeward, back, count - 1)
    gap_is_ground(outward, there, there.size, outward.size - count)
    gap_is_ground(outward, there, there.size, outward.size - count + 1)
    gap_is_ground(homeward, back, back.size, count - 1)
    (out, last) = (outward[outward.size - count], there.size - 1)
    prove back[last - out.last].line == out.line
    home = homeward[count - 1]
    prove there[last - home.first].line == home.line
  }
}

// There's no line between run `at` and the one before it, or after the last.
proof fn gap_is_ground(runs: [Meeting], spots: [Spot], end: Int, at: Int) {
  require are_the_runs(runs, spots, end), 0 <= at <= runs.size

  spec from = if at == 0 { 0 } else { runs[at - 1].last + 1 }
  spec to = if at == runs.size { end } else { runs[at].first }
  claim 0 <= from <= to <= spots.size and every spot in from..to { spots[spot].line is none }
  claim if at < runs.size { runs[at].is_run_in(spots) }

  if at < runs.size {
    gap_is_ground(runs[..runs.size - 1], spots, runs[runs.size - 1].first, at)
  }
}
