import random
import ./drawings { page_of, sketch_of }
import ./landscape { Landscape }

test "heights go where there's room, and a route never hides a label" {
  sketch = sketch_of([
    `+-----------+  .---.  .-.`,
    `|+---------+|  '---'  '-'`,
    `|| .-15-.  ||`,
    `|| '----'  ||`,
    `|+---------+|`,
    `+-----------+`,
  ])
  trail = page_of([`     A`, `     a`, `     a`, `aaaaa`, `a`, `a`, `a`])
  routes = overlay.read_routes(trail, sketch.page)
  expect draw(sketch, sketch.survey(), routes).lines() == [
    `2  +----A------+  .-?-.  .?.`,
    `3  |+---a-----+|  '---'  '-'`,
    `4  || .-15-.  ||`,
    `5  aaaaa---'  ||`,
    `6  a+----5----+|`,
    `7  a---[-5]----+`,
    `8  a`,
  ]
}

test "a hollow mark shows through a route, even at its start" {
  sketch = sketch_of([`.-10-.`, `| v  |`, `'----'`])
  (trail, expected) = each(("Aaaaaaa", "3  Aavaaaa"), ("  Aaaaa", "3  | vaaaa"))
  routes = overlay.read_routes(page_of(["", trail]), sketch.page)
  expect draw(sketch, sketch.survey(), routes).lines()[1] == expected
}

// Reads a completed sketch back, without the numbers of its lines.
fn read_back(text: Str) -> Page {
  lines = text.lines()
  margin = "{lines.size + 1}  ".size
  page_of(lines.map(line => line[min(margin, line.size)..]))
}

test "every hollow mark and label stays in its place, whatever routes cover it" (seed: u32) {
  var rng = random.new(seed)
  land = Landscape.new(edit rng)
  sketch = Sketch.read(Page.read(land.chart(edit rng).text(land.interval)))
  marks = sketch.page.cells_where(char => char == 'v')
  kept = marks + sketch.page.cells_where(char => char.is_digit())

  // Over each of them, a route starts, passes or ends.
  routes = kept.map(cell => {
    (first, down) = (-rng.below(3), rng.between(-1, 1))
    cells = List.filled_by(3, at => Cell {
      line: cell.line + down * (first + at),
      column: cell.column + first + at,
    })

    Route { name: 'A', cells }
  })

  shown = read_back(draw(sketch, sketch.survey(), routes))
  expect shown.cells_where(char => char == 'v') == marks
  expect kept.all(cell => shown.at(cell) == sketch.page.at(cell))
}

test "a height is left out, rather than run into a label" {
  rows = [` .--------.`, ` |  .-.   |`, ` | /   \  |`, ` | '---'900`, ` |        |`, ` '--------'`]
  sketch = sketch_of(rows)
  expect draw(sketch, sketch.survey(), []).lines().map(line => line[3..]) == rows
}
