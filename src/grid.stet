// Positions on a typed page.

// Where a character is in its file. Both numbers count from 1, as an editor's do.
pub data Cell { line: Int, column: Int }

pub Cell is Ordered  // In reading order.

pub Cell is Shown {
  fn text(self) -> Text { "{@line}:{@column}" }
}

// A move to one of a cell's eight neighbours.
pub data Step { down: Int, right: Int }

pub fn Step.is_diagonal(self) -> Bool { @down != 0 and @right != 0 }

pub fn Step.reversed(self) -> Step { Step { down: -@down, right: -@right } }

pub fn Cell.after(self, step: Step) -> Cell {
  Cell { line: @line + step.down, column: @column + step.right }
}

// Whether two cells share an edge, and not just a corner.
pub fn Cell.is_beside(self, other: Cell) -> Bool {
  (@line - other.line).abs() + (@column - other.column).abs() == 1
}

// A position in quarters of a cell. Paths run from one cell's centre to the next, so two of them
// can only meet at a centre or halfway between two. The quarters show the ground in between.
pub data Point { y: Int, x: Int }

pub Point is Ordered

pub const points_per_step = 4

pub fn Cell.centre(self) -> Point {
  Point { y: @line * points_per_step, x: @column * points_per_step }
}

// Returns every point of a path whose cells are each next to the one before.
pub fn points_along(cells: [Cell]) -> List<Point> {
  require cells.size > 0
  claim result.size == (cells.size - 1) * points_per_step + 1

  List.filled_by((cells.size - 1) * points_per_step + 1, at => point_along(cells, at))
}

fn point_along(cells: [Cell], at: Int) -> Point {
  (from, to) = (cells[at / points_per_step], cells[at.ceil_div(points_per_step)])
  done = at % points_per_step
  Point { y: between(from.line, to.line, done), x: between(from.column, to.column, done) }
}

fn between(from: Int, to: Int, done: Int) -> Int { from * (points_per_step - done) + to * done }

pub proof fn points_reverse(there: [Cell], back: [Cell]) {
  require there.size > 0, back == there.reversed()
  claim points_along(back) == points_along(there).reversed()
}
