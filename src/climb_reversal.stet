// The proof that walking a route backwards swaps its ascent and descent. Its distance and
// slopes are in slope_reversal.stet.
part of walk

// This holds for any route on any sketch. It's only here to be proved.
pub fn reversing_swaps_the_climb(cells: [Cell], sketch: Sketch, survey: Survey) -> Bool {
  require cells.size > 0
  claim result

  backwards = cells.reversed()
  (there, back) = (spots_along(cells, sketch, survey), spots_along(backwards, sketch, survey))
  proof grid.points_reverse(cells, backwards)
  prove back == there.reversed()

  (outward, homeward) =
    (climb_over(there, sketch.page.interval), climb_over(back, sketch.page.interval))
  proof counted_backwards(there, back, sketch.page.interval)
  outward.ascent == homeward.descent and outward.descent == homeward.ascent
}

proof fn counted_backwards(there: [Spot], back: [Spot], interval: Int) {
  require there.size > 0, back == there.reversed()
  claim counted(:uphill, back, interval) == counted(:downhill, there, interval)
  claim counted(:downhill, back, interval) == counted(:uphill, there, interval)

  filter_backwards(there, spot => spot.line is none)
  filter_backwards(there, spot => spot.line is not none)
  totals_swap(all_stations(there), all_stations(back))
  totals_swap(datums_before(there, there.size), datums_before(back, back.size))
  lists_add_up(:uphill, there, interval)
  lists_add_up(:downhill, there, interval)
  lists_add_up(:uphill, back, interval)
  lists_add_up(:downhill, back, interval)
}

proof fn totals_swap(there: [Int?], back: [Int?]) {
  require back == there.reversed()
  claim gain(back) == loss(there) and loss(back) == gain(there)

  gain_backwards(there)
}

proof fn filter_backwards(spots: [Spot], is_kept: fn(Spot) -> Bool) {
  claim spots.reversed().filter(is_kept) == spots.filter(is_kept).reversed()

  if spots.size > 0 {
    (first, rest) = (spots[..1], spots[1..])
    filter_backwards(rest, is_kept)
  }
}

proof fn gain_from_front(values: [Int?]) {
  require values.size >= 2
  claim gain(values) == step_up(values[0], values[1]) + gain(values[1..])

  if values.size > 2 { gain_from_front(values[..values.size - 1]) }
}

proof fn gain_backwards(values: [Int?]) {
  claim gain(values.reversed()) == loss(values)

  if values.size >= 2 {
    gain_backwards(values[..values.size - 1])
    gain_from_front(values.reversed())
  }
}
