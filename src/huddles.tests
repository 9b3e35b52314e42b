// Draws loops that are packed so closely that they touch, inside and beside one another.
import random
import ./drawings { page_of }
import ./grid { Cell, Step }
import ./landscape { Chart, compass, origin }
import ./page { Page }
import ./tracing

const extent = 32

// A box whose corners may be cut off. The cuts are in cells, clockwise from the top right.
type Ring { top_left: Cell, height: Int, width: Int, cuts: List<Int> }

// Returns none if the cuts leave no room for one of the sides.
fn Ring.cells(self) -> List<Cell>? {
  var cells = List<Cell>(), cell = @top_left.after(Step { down: 0, right: @cuts[3] })
  for side in 0..4 {
    length = (if side % 2 == 0 { @width } else { @height }) - @cuts[(side + 3) % 4] - @cuts[side]
    if length < 0 or (length == 0 and min(@cuts[(side + 3) % 4], @cuts[side]) == 0) { return none }
    for at in 0..length + @cuts[side] {
      cells.push(cell)
      cell = cell.after(compass[if at < length { 2 * side } else { 2 * side + 1 }])
    }
  }

  cells
}

// Most rings lie just inside the one before, and the rest may be anywhere.
fn make_ring(before: Ring?, edit rng: random.Rng) -> Ring {
  usual = rng.below(4)
  cuts = List.filled_by(4, _ => if rng.chance(0.7) { usual } else { rng.below(4) })
  if before is some(outer) and rng.chance(0.6) {
    inset = Step { down: rng.between(1, 2), right: rng.between(1, 3) }
    height = outer.height - inset.down - rng.between(1, 2)
    width = outer.width - inset.right - rng.between(1, 3)
    if min(height, width) > 0 {
      return Ring { top_left: outer.top_left.after(inset), height, width, cuts }
    }
  }

  top_left = origin.after(Step { down: rng.below(8), right: rng.below(14) })
  Ring { top_left, height: rng.between(1, 9), width: rng.between(2, 14), cuts }
}

// Returns up to three loops that don't meet.
fn make_loops(edit rng: random.Rng) -> List<List<Cell>> {
  var loops = List<List<Cell>>(), taken = Set<grid.Point>(), before: Ring? = none
  for _ in 0..40 {
    ring = make_ring(before, edit rng)
    cells = ring.cells() else continue
    points = grid.points_along(cells + [cells[0]])
    if loops.size == 3 or points.any(point => taken.has(point)) { continue }
    taken.extend(points)
    loops.push(cells)
    before = ring
  }

  loops
}

type Style = boxed | dotted | rounded

// The character for a line that leaves its cell in these two directions of the compass.
table symbol(first: Int, second: Int, style: Style) -> u8 {
  0          | 4     | _        => '-'
  1          | 5     | _        => '\\'
  2          | 6     | _        => '|'
  3          | 7     | _        => '/'
  _          | _     | :boxed   => '+'
  _          | 1..=4 | _        => '.'
  0 or 4..=7 | _     | _        => '\''
  _          | _     | :dotted  => '+'
  1          | 7     | :rounded => '('
  3          | 5     | :rounded => ')'
  _          | _     | :rounded => '|'
}

fn draw(loops: [List<Cell>], style: Style) -> Chart {
  var chart = Chart.blank(extent)
  for cells in loops {
    for at, cell in cells {
      beside = [cells[(at - 1).floor_mod(cells.size)], cells[(at + 1) % cells.size]]
      ways = [0, 1, 2, 3, 4, 5, 6, 7].filter(way => beside.has(cell.after(compass[way])))
      chart.type_over(cell, [symbol(ways[0], ways[1], style)])
    }
  }

  chart
}

fn are_touching(first: [Cell], second: [Cell]) -> Bool {
  first.any(cell => compass.any(step => second.has(cell.after(step))))
}

// Returns the cells of each loop that's found, or none if the drawing is refused.
fn traced(chart: Chart) -> List<List<Cell>>? {
  loops = tracing.find_loops(Page.read(chart.text(10))) catch _ { return none }
  loops.map(found => found.cells.sorted()).sorted()
}

test "loops that touch are traced as they were drawn, or else are refused" (seed: u32) {
  var rng = random.new(seed)
  for _ in 0..10 {
    loops = make_loops(edit rng)
    found = traced(draw(loops, Style.all[rng.below(3)])) else continue
    expect found == loops.map(cells => cells.sorted()).sorted()
  }
}

test "loops with a space between them are traced as they were drawn" (seed: u32) {
  var rng = random.new(seed), loops = List<List<Cell>>()
  for cells in make_loops(edit rng) {
    // A ring around a single cell can have corners that tie with one another, and a tie is refused.
    if cells.size > 6 and not loops.any(other => are_touching(cells, other)) { loops.push(cells) }
  }

  expect traced(draw(loops, each(Style.all))) == loops.map(cells => cells.sorted()).sorted()
}

// Unlike the rings, most of these turn without a corner character.
const hills = [
  `  _18_     __      __     ___    --    /--\    .-.    .--.`,
  ` /    \   /  \    /  \   |   |  /  \   |  |   /   \  (    )`,
  ` \____/  |    |  (    )  |___|  \  /   \--/   \   /   '--'`,
  `         |    |   \__/           --            '-'`,
  `          \__/`,
]

// Moves the cells so that the first is at `first`.
fn moved(cells: [Cell], first: Cell) -> List<Cell> {
  step = Step { down: first.line - cells[0].line, right: first.column - cells[0].column }
  cells.map(cell => cell.after(step))
}

// Whether one loop is wholly to the left or the right of the other, in each row that they share.
fn are_apart(first: [Cell], second: [Cell]) -> Bool {
  [-1, 1].any(side => {
    first.all(a => second.all(b => a.line != b.line or (a.column - b.column).sign() == side))
  })
}

test "two hills are traced as they were drawn, or else are refused, wherever they touch" {
  drawing = page_of(hills)
  shapes = tracing.find_loops(drawing).map(found => found.cells.sorted())
  pair = [shapes[each(0..8)], shapes[each(0..8)]]
  middle = origin.after(Step { down: 6, right: 12 })
  for down in 0..=5 {
    for right in -9..=9 {
      loops = [moved(pair[0], middle), moved(pair[1], middle.after(Step { down, right }))]
      if not are_apart(loops[0], loops[1]) or not are_touching(loops[0], loops[1]) { continue }

      var chart = Chart.blank(extent)
      for which, cells in loops {
        for at, cell in cells { chart.type_over(cell, "{drawing.at(pair[which][at])}") }
      }

      found = traced(chart) else continue
      expect found == loops.sorted()
    }
  }
}

test "a hill that runs off any edge of the sketch is refused at one of its loose ends" (seed: u32) {
  var rng = random.new(seed)
  outward = compass[each(0, 2, 4, 6)]
  loops = List.filled_by(rng.between(2, 4), inset => {
    (top_left, size) = (origin.after(Step { down: inset, right: inset }), 20 - 2 * inset)
    Ring { top_left, height: size, width: size, cuts: [0, 0, 0, 0] }.cells()
      else panic("a square has room for its sides")
  })

  var chart = draw(loops, Style.all[rng.below(3)])
  expect traced(chart) == loops.map(cells => cells.sorted())

  // Each side of each ring stops near the middle of the hill, so the edge is ragged.
  var ends = List<Cell>()
  for cells in loops {
    stops = [rng.below(3), rng.below(3)]
    for cell in cells {
      (down, right) = (cell.line - origin.line - 10, cell.column - origin.column - 10)
      along = down * outward.down + right * outward.right
      stop = stops[if down * outward.right + right * outward.down < 0 { 0 } else { 1 }]
      if along == stop { ends.push(cell) }
      if along > stop { chart.type_over(cell, " ") }
    }
  }

  _ = tracing.find_loops(Page.read(chart.text(10))) catch e {
    expect e.problem == :open_line and ends.has(e.cell)
    return
  }

  panic("open lines were read as a loop")
}
