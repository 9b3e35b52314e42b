// The proof that walking a route backwards swaps its ascent and descent.
part of walk

// This holds for any route on any sketch. It's only here to be proved.
pub fn reversing_swaps_the_climb(cells: [Cell], sketch: Sketch, survey: Survey) -> Bool {
  require cells.size > 0
  claim result

  backwards = cells.reversed()
  (there, back) = (spots_along(cells, sketch, survey), spots_along(backwards, sketch, survey))
  proof grid.points_reverse(cells, backwards)
  prove back == there.reversed()

  (outward, homeward) =
    (climb_over(there, sketch.page.interval), climb_over(back, sketch.page.interval))
  proof filter_backwards(there, spot => spot.line is none)
  proof filter_backwards(there, spot => spot.line is not none)
  prove stations(back) == stations(there).reversed()
  prove datums(back) == datums(there).reversed()
  outward.ascent == homeward.descent and outward.descent == homeward.ascent
}

proof fn filter_backwards(spots: [Spot], is_kept: fn(Spot) -> Bool) {
  claim spots.reversed().filter(is_kept) == spots.filter(is_kept).reversed()

  if spots.size > 0 {
    (first, rest) = (spots[..1], spots[1..])
    filter_backwards(rest, is_kept)
  }
}

spec fn step_up(from: Int?, to: Int?) -> Int {
  if from is some(low) and to is some(high) { max(high - low, 0) } else { 0 }
}

spec fn gain(values: [Int?]) -> Int {
  last = values.size - 1
  if last < 1 {
    0
  } else {
    gain(values[..last]) + step_up(values[last - 1], values[last])
  }
}

spec fn loss(values: [Int?]) -> Int {
  last = values.size - 1
  if last < 1 {
    0
  } else {
    loss(values[..last]) + step_up(values[last], values[last - 1])
  }
}

proof fn gain_from_front(values: [Int?]) {
  require values.size >= 2
  claim gain(values) == step_up(values[0], values[1]) + gain(values[1..])

  if values.size > 2 { gain_from_front(values[..values.size - 1]) }
}

proof fn gain_backwards(values: [Int?]) {
  claim gain(values.reversed()) == loss(values)

  if values.size >= 2 {
    gain_backwards(values[..values.size - 1])
    gain_from_front(values.reversed())
  }
}
