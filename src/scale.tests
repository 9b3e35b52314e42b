test "a diagonal step is the hypotenuse, to the nearest metre" (scale: Scale) {
  exact = (F64(scale.across).powi(2) + F64(scale.down).powi(2)).sqrt()
  expect F64(scale.diagonal()) == exact.round()
}

expect Scale { across: 50, down: 100 }.diagonal() == 112
expect Scale { across: 10_000, down: 100 }.diagonal() == 10_000  // It's 10000.49999.
expect unit.diagonal() == 1

test "each kind of step has its own length, and a half step is half of it" {
  cells = [(5, 5), (5, 4), (4, 3), (3, 3)].map(((line, column)) => Cell { line, column })
  scale = Scale { across: 3, down: 4 }
  expect scale.distances_along(cells) == [0, 3, 6, 9, 12, 17, 22, 27, 32, 36, 40, 44, 48]
  expect scale.distances_along(cells[..1]) == [0]
}
