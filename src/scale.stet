// How far a step on the page is on the ground.
import ./grid { Cell, points_per_step }
import ./units { HalfMetres, Metres, QuarterMetres, halves_per_metre }

// In metres.
pub type StepLength = Int where 1 <= it <= 10_000

pub data Scale { across: StepLength, down: StepLength }

// Every step has a length of 1 on this scale, even a diagonal one, so it counts steps.
pub const unit = Scale { across: 1, down: 1 }

// The hypotenuse, to the nearest metre.
pub fn Scale.diagonal(self) -> Metres {
  claim is_nearest_root(result, @across * @across + @down * @down)

  (across, down) = (halves_per_metre * @across, halves_per_metre * @down)
  length: HalfMetres = (across * across + down * down).isqrt()
  length.ceil_div(halves_per_metre)
}

// The exact root is within a half of this one. Both sides are doubled, and then squared.
spec fn is_nearest_root(root: Int, square: Int) -> Bool {
  root > 0 and (2 * root - 1) * (2 * root - 1) <= 4 * square < (2 * root + 1) * (2 * root + 1)
}

fn Scale.step(self, from: Cell, to: Cell) -> Metres {
  spec east = (to.column - from.column) * @across
  spec south = (to.line - from.line) * @down
  claim result > 0
  claim if max((to.column - from.column).abs(), (to.line - from.line).abs()) == 1 {
    is_nearest_root(result, east * east + south * south)
  }

  if from.line == to.line { return @across }
  if from.column == to.column { @down } else { @diagonal() }
}

// Which of a route's steps leads on from this point. Each step has four.
spec fn step_from(point: Int) -> Int { point / 4 }

// Returns how far each point of a route is from its start.
pub fn Scale.distances_along(self, cells: [Cell]) -> List<QuarterMetres> {
  require cells.size > 0
  claim result.size == (cells.size - 1) * points_per_step + 1
  claim result[0] == 0 and result.is_sorted()
  claim every at in 0..result.size - 1 {
    result[at + 1] - result[at] == @step(cells[step_from(at)], cells[step_from(at) + 1])
  }

  var distances: List<QuarterMetres> = [0]
  for at in 0..(cells.size - 1) * points_per_step {
    from = at / points_per_step
    distances.push(distances[at] + @step(cells[from], cells[from + 1]))
  }

  distances
}
