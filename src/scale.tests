test "a diagonal step is the hypotenuse, to the nearest metre" (scale: Scale) {
  exact = (F64(scale.across).powi(2) + F64(scale.down).powi(2)).sqrt()
  expect F64(scale.diagonal()) == exact.round()
}

expect Scale { across: 50, down: 100 }.diagonal() == 112
expect Scale { across: 10_000, down: 100 }.diagonal() == 10_000  // It's 10000.49999.
