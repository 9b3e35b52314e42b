import ./drawings { across_range }

fn march_along(route: Str, step: Int) -> March {
  spots = across_range(route)
  March.of(Logbook.of(spots, 10), List.filled_by(spots.size, at => step * at), 10)
}

fn March.steep_metres(self) -> List<Int> { @stages.map(stage => stage.effort.steep_descent / 2) }

test "the first row's fall is never steep, and open ground takes the next row's slope" {
  // It crosses down at 150 m, falls 50 m, and crosses up at 100 m three steps later.
  route = "          aaaaaaA"
  expect march_along(route, 83).steep_metres() == [0, 50, 50]
  expect march_along(route, 84).steep_metres() == [0, 0, 0]
}

test "an effort is a minimum only after open ground of unknown climb" {
  march = march_along("                Aaaaaaaaa", 50)
  expect march.stages.map(stage => stage.effort.is_minimum) == [false, true, true, true]
  expect march.total == Effort { distance: 4 * 400, ascent: 2 * 10, is_minimum: true }
}

test "a route that meets no contour still has a distance" {
  expect march_along("            Aa", 50) == March { stages: [], total: Effort { distance: 200 } }
}
