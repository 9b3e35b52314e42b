import ./drawings { across_range, sketch_of, spots_of }
import ./walk { Spot }

fn over(rise: Int, metres: Int) -> Slope { Slope { rise, run: 4 * metres } }

// Each step is 50 m.
fn slopes(spots: [Spot]) -> List<Slope?> {
  (met, distances) = (crossings.meetings(spots), List.filled_by(spots.size, at => 50 * at))
  List.filled_by(met.size, at => slope_to(at, met, distances, 10))
}

test "a slope is known within a group, and between groups that have heights" {
  expect slopes(across_range("      A" + "a".repeat(18)))
    == [none, over(0, 100), over(-10, 100), over(50, 150), over(0, 200), none, over(0, 100)]
}

test "following a line is no part of the slope to it or from it" {
  land = sketch_of([`+--+`, `|  |`, `+10+ +30+`, `     |v |`, `     +--+`])
  expect slopes(spots_of(land, ["", "", "Aaaaaaaa"])) == [none, over(20, 100)]
  expect slopes(spots_of(land, ["", "", "aaaaaaaA"])) == [none, over(-20, 100)]
}

test "half a percent rounds away from zero" {
  expect over(10, 80).percent() == 13 and over(-10, 80).percent() == -13
  expect over(-1, 200).percent() == -1 and over(-1, 201).percent() == 0
}

test "a fall is steep beyond 20%, before rounding" {
  expect over(-20, 99).percent() == -20 and over(-20, 99).is_steep_fall()
  expect not over(-20, 100).is_steep_fall() and not over(20, 10).is_steep_fall()
}
