import ./drawings { page_of }
import ./tracing

fn nesting_of(rows: [Str]) -> Nesting {
  loops = tracing.find_loops(page_of(rows))
  Nesting.of(loops.map(found => found.cells))
}

const bay = [
  `+-------------------+`,
  `|+--------+ .-.     |   /\`,
  `|| /\ .-. | '-' +---+  //\\`,
  `|| \/ '-' |     | .-. //  \\`,
  `|+--------+     | '-' \\  //`,
  `1200            +---+  \\//`,
  `|                   |   \/`,
  `+-------------------+`,
]

test "a loop in another's bay isn't inside it" {
  expect nesting_of(bay).parents == [none, 0, 0, none, 1, 1, 3, none]
}

// Casts a ray upwards, just to the right of the point, where the real code sweeps sideways.
fn is_within(outline: [Point], point: Point) -> Bool {
  var crossings = 0
  for at in 1..outline.size {
    (a, b) = (outline[at - 1], outline[at])
    left = if a.x < b.x { a } else { b }
    if a.x != b.x and left.x == point.x and left.y < point.y { crossings += 1 }
  }

  crossings % 2 == 1
}

test "every point's place agrees with ray casting" {
  loops = tracing.find_loops(page_of(bay))
  outlines = loops.map(found => grid.points_along(found.cells + [found.cells[0]]))
  nesting = nesting_of(bay)
  for y in 0..44 {
    for x in 0..120 {
      point = Point { y, x }
      var expected = Place.open_ground
      if outlines.find_last_where(outline => is_within(outline, point)) is some(found) {
        expected = :inside(found)
      }

      if outlines.find_where(outline => outline.has(point)) is some(found) { expected = :on(found) }
      expect nesting.place(point) == expected
    }
  }
}

expect grid.points_along([Cell { line: 1, column: 2 }, Cell { line: 2, column: 1 }])
    .map(point => (point.y, point.x))
  == [(4, 8), (5, 7), (6, 6), (7, 5), (8, 4)]
