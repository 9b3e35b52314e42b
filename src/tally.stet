// How much a route climbs, as a walker would tally it from one spot to the next, and the proof that
// `climb_over` agrees. A function that takes `end` looks at the spots before that position.
part of walk

pub type Way = uphill | downhill

// How much of a change in height goes this way.
pub spec fn Way.share(self, rise: Int) -> Int {
  if self is :uphill { max(rise, 0) } else { max(-rise, 0) }
}

// The whole ascent or descent.
pub spec fn counted(way: Way, spots: [Spot], interval: Int) -> HalfMetres {
  require spots.size > 0

  last_leg = spots[spots.size - 1].halves - footing(spots, spots.size)
  (halves_walked(way, spots, spots.size) + way.share(last_leg)) * interval
    + in_half_metres(metres_unseen(way, spots, spots.size))
}

// The height of the latest ground, or else of the start.
pub spec fn footing(spots: [Spot], end: Int) -> HalfIntervals {
  require spots.size > 0, 0 <= end <= spots.size

  if end == 0 { return spots[0].halves }
  if spots[end - 1].line is none { spots[end - 1].halves } else { footing(spots, end - 1) }
}

pub spec fn halves_walked(way: Way, spots: [Spot], end: Int) -> HalfIntervals {
  require 0 <= end <= spots.size

  if end == 0 { return 0 }
  spot = spots[end - 1]
  rise = if spot.line is none { spot.halves - footing(spots, end - 1) } else { 0 }
  halves_walked(way, spots, end - 1) + way.share(rise)
}

pub spec fn latest_datum(spots: [Spot], end: Int) -> Metres? {
  require 0 <= end <= spots.size

  if end == 0 { return none }
  if spots[end - 1].line is some(line) { line.datum } else { latest_datum(spots, end - 1) }
}

spec fn first_datum(spots: [Spot], end: Int) -> Metres? {
  require 0 <= end <= spots.size

  if end == 0 { none } else { first_datum(spots, end - 1) else spots[end - 1].line?.datum }
}

pub spec fn metres_unseen(way: Way, spots: [Spot], end: Int) -> Metres {
  require 0 <= end <= spots.size

  if end == 0 { return 0 }
  so_far = metres_unseen(way, spots, end - 1)
  (some(from), some(to)) =
    (latest_datum(spots, end - 1), spots[end - 1].line?.datum) else return so_far
  so_far + way.share(to - from)
}

// What the rises between neighbours add up to, where both are known.
spec fn gain(values: [Int?]) -> Int {
  last = values.size - 1
  if last < 1 {
    0
  } else {
    gain(values[..last]) + step_up(values[last - 1], values[last])
  }
}

// The same for the falls.
spec fn loss(values: [Int?]) -> Int {
  last = values.size - 1
  if last < 1 {
    0
  } else {
    loss(values[..last]) + step_up(values[last], values[last - 1])
  }
}

spec fn step_up(from: Int?, to: Int?) -> Int {
  if from is some(low) and to is some(high) { max(high - low, 0) } else { 0 }
}

spec fn Way.total(self, values: [Int?]) -> Int {
  if self is :uphill { gain(values) } else { loss(values) }
}

spec fn stations_before(spots: [Spot], end: Int) -> [Int?] {
  require spots.size > 0, 0 <= end <= spots.size

  ([spots[0]] + spots[..end].filter(spot => spot.line is none)).map(spot => some(spot.halves))
}

proof fn ground_adds_up(way: Way, spots: [Spot], end: Int) {
  require spots.size > 0, 0 <= end <= spots.size
  claim way.total(stations_before(spots, end)) == halves_walked(way, spots, end)
  claim stations_before(spots, end).last() == some(some(footing(spots, end)))

  if end > 0 { ground_adds_up(way, spots, end - 1) }
}

spec fn all_stations(spots: [Spot]) -> [Int?] {
  require spots.size > 0

  stations_before(spots, spots.size) + [some(spots[spots.size - 1].halves)]
}

spec fn datums_before(spots: [Spot], end: Int) -> [Int?] {
  require 0 <= end <= spots.size

  spots[..end].filter(spot => spot.line is not none).map(spot => spot.line?.datum)
}

proof fn datums_add_up(way: Way, spots: [Spot], end: Int) {
  require 0 <= end <= spots.size
  claim way.total(datums_before(spots, end)) == metres_unseen(way, spots, end)
  claim (datums_before(spots, end).last() else none) == latest_datum(spots, end)

  if end > 0 { datums_add_up(way, spots, end - 1) }
}

proof fn lists_add_up(way: Way, spots: [Spot], interval: Int) {
  require spots.size > 0
  claim counted(way, spots, interval)
    == way.total(all_stations(spots)) * interval
      + in_half_metres(way.total(datums_before(spots, spots.size)))

  ground_adds_up(way, spots, spots.size)
  datums_add_up(way, spots, spots.size)
}

proof fn tallies_balance(spots: [Spot], end: Int) {
  require spots.size > 0, 0 <= end <= spots.size
  claim halves_walked(:uphill, spots, end) - halves_walked(:downhill, spots, end)
    == footing(spots, end) - spots[0].halves

  spec net = metres_unseen(:uphill, spots, end) - metres_unseen(:downhill, spots, end)
  claim if every spot in spots { spot.line?.datum is none } { net == 0 }
  claim if every spot in spots {
    if spot.line is some(line) { line.datum is not none }
  } {
    match (first_datum(spots, end), latest_datum(spots, end)) {
      (some(first), some(latest)) => net == latest - first
      (none, none) => net == 0
      else => false
    }
  }

  if end > 0 { tallies_balance(spots, end - 1) }
}
