test "1000 m of distance, 100 m of ascent and 150 m of steep descent are each a kilometre" {
  effort = each(
    Effort { distance: 4 * 1000 },
    Effort { ascent: 2 * 100 },
    Effort { steep_descent: 2 * 150 },
  )
  expect effort.tenths_of_km() == 10 and effort.minutes(120) == 120
}

test "a half rounds up" {
  expect Effort { distance: 4 * 250 }.tenths_of_km() == 3
  expect Effort { distance: 4 * 249 }.tenths_of_km() == 2
  expect Effort { distance: 4 * 300 }.minutes(15) == 5
}

test "time comes from the exact effort, and not the rounded one" {
  effort = Effort { distance: 4 * 299 }
  expect effort.tenths_of_km() == 3 and effort.minutes(15) == 4
}

expect Effort { ascent: 200 * 10.pow(16) }.minutes(120) == 120 * 10.pow(16)
