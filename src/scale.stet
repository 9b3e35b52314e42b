// How far a step on the page is on the ground.
import ./grid { Cell, points_per_step }

// In metres.
pub type StepLength = Int where 1 <= it <= 10_000

pub data Scale { across: StepLength, down: StepLength }

// Every step has a length of 1 on this scale, even a diagonal one, so it counts steps.
pub const unit = Scale { across: 1, down: 1 }

// The hypotenuse, to the nearest metre.
pub fn Scale.diagonal(self) -> Int {
  claim is_nearest_root(result, @across * @across + @down * @down)

  half_metres = (4 * (@across * @across + @down * @down)).isqrt()
  (half_metres + 1) / 2
}

spec fn is_nearest_root(root: Int, square: Int) -> Bool {
  root > 0 and (2 * root - 1) * (2 * root - 1) <= 4 * square < (2 * root + 1) * (2 * root + 1)
}

fn Scale.step(self, from: Cell, to: Cell) -> Int {
  spec east = (to.column - from.column) * @across
  spec south = (to.line - from.line) * @down
  claim result > 0
  claim if max((to.column - from.column).abs(), (to.line - from.line).abs()) == 1 {
    is_nearest_root(result, east * east + south * south)
  }

  if from.line == to.line { return @across }
  if from.column == to.column { @down } else { @diagonal() }
}

// Returns how far each point of a route is from its start. A point is a quarter of a step from the
// next, so distances are in quarter metres.
pub fn Scale.distances_along(self, cells: [Cell]) -> List<Int> {
  require cells.size > 0
  claim result.size == (cells.size - 1) * points_per_step + 1
  claim result[0] == 0 and result.is_sorted()
  claim every at in 0..result.size - 1 {
    result[at + 1] - result[at] == @step(cells[at / 4], cells[at / 4 + 1])
  }

  var distances: List<Int> = [0]
  for at in 0..(cells.size - 1) * points_per_step {
    from = at / points_per_step
    distances.push(distances[at] + @step(cells[from], cells[from + 1]))
  }

  distances
}
