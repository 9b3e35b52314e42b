// Draws loops that are packed so closely that they touch, inside and beside one another.
import random
import ./drawings { page_of }
import ./grid { Cell, Step }
import ./landscape { Chart, are_touching, origin }
import ./rings { Ring, Style, draw, extent, traced }
import ./tracing

// Most rings lie just inside the one before, and the rest may be anywhere.
fn make_ring(before: Ring?, edit rng: random.Rng) -> Ring {
  usual = rng.below(4)
  cuts = List.filled_by(4, _ => if rng.chance(0.7) { usual } else { rng.below(4) })
  if before is some(outer) and rng.chance(0.6) {
    inset = Step { down: rng.between(1, 2), right: rng.between(1, 3) }
    height = outer.height - inset.down - rng.between(1, 2)
    width = outer.width - inset.right - rng.between(1, 3)
    if min(height, width) > 0 {
      return Ring { top_left: outer.top_left.after(inset), height, width, cuts }
    }
  }

  top_left = origin.after(Step { down: rng.below(8), right: rng.below(14) })
  Ring { top_left, height: rng.between(1, 9), width: rng.between(2, 14), cuts }
}

// Returns up to three loops that don't meet.
fn make_loops(edit rng: random.Rng) -> List<List<Cell>> {
  var loops = List<List<Cell>>(), taken = Set<grid.Point>(), before: Ring? = none
  for _ in 0..40 {
    ring = make_ring(before, edit rng)
    cells = ring.cells() else continue
    points = grid.points_along(cells + [cells[0]])
    if loops.size == 3 or points.any(point => taken.has(point)) { continue }
    taken.extend(points)
    loops.push(cells)
    before = ring
  }

  loops
}

fn loops_touch(first: [Cell], second: [Cell]) -> Bool {
  first.any(a => second.any(b => are_touching(a, b)))
}

test "loops that touch are traced as they were drawn, or else are refused" (seed: u32) {
  var rng = random.new(seed)
  for _ in 0..10 {
    loops = make_loops(edit rng)
    found = traced(draw(loops, Style.all[rng.below(3)])) else continue
    expect found == loops.map(cells => cells.sorted()).sorted()
  }
}

test "loops with a space between them are traced as they were drawn" (seed: u32) {
  var rng = random.new(seed), loops = List<List<Cell>>()
  for cells in make_loops(edit rng) {
    // A ring around a single cell can have corners that tie with one another, and a tie is refused.
    if cells.size > 6 and not loops.any(other => loops_touch(cells, other)) { loops.push(cells) }
  }

  expect traced(draw(loops, each(Style.all))) == loops.map(cells => cells.sorted()).sorted()
}

// Unlike the rings, most of these turn without a corner character.
const hills = [
  `  _18_     __      __     ___    --    /--\    .-.    .--.`,
  ` /    \   /  \    /  \   |   |  /  \   |  |   /   \  (    )`,
  ` \____/  |    |  (    )  |___|  \  /   \--/   \   /   '--'`,
  `         |    |   \__/           --            '-'`,
  `          \__/`,
]

// Moves the cells so that the first is at `first`.
fn moved(cells: [Cell], first: Cell) -> List<Cell> {
  step = Step { down: first.line - cells[0].line, right: first.column - cells[0].column }
  cells.map(cell => cell.after(step))
}

// Whether one loop is wholly to the left or the right of the other, in each row that they share.
fn are_apart(first: [Cell], second: [Cell]) -> Bool {
  [-1, 1].any(side => {
    first.all(a => second.all(b => a.line != b.line or (a.column - b.column).sign() == side))
  })
}

test "two hills are traced as they were drawn, or else are refused, wherever they touch" {
  drawing = page_of(hills)
  shapes = tracing.find_loops(drawing).map(found => found.cells.sorted())
  pair = [shapes[each(0..8)], shapes[each(0..8)]]
  middle = origin.after(Step { down: 6, right: 12 })
  for down in 0..=5 {
    for right in -9..=9 {
      loops = [moved(pair[0], middle), moved(pair[1], middle.after(Step { down, right }))]
      if not are_apart(loops[0], loops[1]) or not loops_touch(loops[0], loops[1]) { continue }

      var chart = Chart.blank(extent)
      for which, cells in loops {
        for at, cell in cells { chart.type_over(cell, "{drawing.at(pair[which][at])}") }
      }

      found = traced(chart) else continue
      expect found == loops.sorted()
    }
  }
}
