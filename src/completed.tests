import random
import ./drawings { page_of, sketch_of, without_margin }
import ./exercises { Exercise }
import ./landscape { Landscape }

test "heights go where there's room, and a route never hides a label" {
  sketch = sketch_of([
    `+-----------+  .---.  .-.`,
    `|+---------+|  '---'  '-'`,
    `|| .-15-.  ||`,
    `|| '----'  ||`,
    `|+---------+|`,
    `+-----------+`,
  ])
  trail = page_of([`     A`, `     a`, `     a`, `aaaaa`, `a`, `a`, `a`])
  routes = overlay.read_routes(trail, sketch.page)
  expect draw(sketch, sketch.survey(), routes).lines() == [
    `2  +----A------+  .-?-.  .?.`,
    `3  |+---a-----+|  '---'  '-'`,
    `4  || .-15-.  ||`,
    `5  aaaaa---'  ||`,
    `6  a+----5----+|`,
    `7  a---[-5]----+`,
    `8  a`,
  ]
}

test "a hollow mark shows through a route, even at its start" {
  sketch = sketch_of([`.-10-.`, `| v  |`, `'----'`])
  (trail, expected) = each(("Aaaaaaa", "3  Aavaaaa"), ("  Aaaaa", "3  | vaaaa"))
  routes = overlay.read_routes(page_of(["", trail]), sketch.page)
  expect draw(sketch, sketch.survey(), routes).lines()[1] == expected
}

test "every hollow mark and label stays in its place, whatever routes cover it" (seed: u32) {
  var rng = random.new(seed)
  land = Landscape.new(edit rng)
  sketch = Sketch.read(Page.read(land.chart(edit rng).text(land.interval)))
  marks = sketch.page.cells_where(char => char == 'v')
  kept = marks + sketch.page.cells_where(char => char.is_digit())

  // Over each of them, a route starts, passes or ends.
  routes = kept.map(cell => {
    (first, down) = (-rng.below(3), rng.between(-1, 1))
    cells = List.filled_by(3, at => Cell {
      line: cell.line + down * (first + at),
      column: cell.column + first + at,
    })

    Route { name: 'A', cells }
  })

  shown = page_of(without_margin(draw(sketch, sketch.survey(), routes)))
  expect shown.cells_where(char => char == 'v') == marks
  expect kept.all(cell => shown.at(cell) == sketch.page.at(cell))
}

test "a height is left out, rather than run into a label" {
  rows = [` .--------.`, ` |  .-.   |`, ` | /   \  |`, ` | '---'900`, ` |        |`, ` '--------'`]
  sketch = sketch_of(rows)
  expect without_margin(draw(sketch, sketch.survey(), [])) == rows
}

const non_digits = ascii_set_where(char => not char.is_digit())

// Returns the numbers that a reader sees in a completed sketch.
fn numbers_in(text: Str) -> List<Text> {
  drawing = without_margin(text).join(" ")
  joined = drawing.replace("'", "").replace(",", "").replace(".", "")
  joined.split_in(non_digits).filter(word => word != "").map(word => "{word}").sorted()
}

test "a height is written exactly if it fits clear of the labels at its line's corners" {
  (width, corner) = (each(1..=7), each(".", ","))
  walls = List.filled_by(4, _ => each("|", "900"))
  (dashes, ground) = ("-".repeat(width), " ".repeat(width))
  sketch = sketch_of([
    "  +-{dashes}-+",
    "900 {ground} |",
    "  | {ground} |",
    "{walls[0].pad_start(3)}{corner}{dashes}{corner}{walls[1]}",
    "  ||{ground}||",
    "{walls[2].pad_start(3)}'{dashes}'{walls[3]}",
    "  | {ground} |",
    "  +-{dashes}-+",
  ])

  var expected: List<Text> = List.filled(1 + walls.count(wall => wall == "900"), "900")
  has_room = walls.chunks(2).any(row => width - row.count(wall => wall == "900") >= 3)
  if has_room { expected.push("910") }
  expect numbers_in(draw(sketch, sketch.survey(), [])) == expected
}

test "a negative height keeps clear of a label too, but a ? needn't" {
  sketch = sketch_of([`+------+`, `|.----.5`, `||    ||`, `|'----'|`, `+------+`])
  negative = draw(sketch, Survey { heights: [5, -5], conflicts: [], given: Set() }, []).lines()
  expect negative[1] == "3  |.----.5" and negative[3] == "5  |'[-5]'|"

  conflicting = sketch_of([`+-7-+`, `|.-.5`, `|| ||`, `|'-'|`, `+---+`])
  expect draw(conflicting, conflicting.survey(), []).lines()[1] == "3  |.?.5"
}

test "a completed sketch can be read again, and has the land's heights on its lines" (seed: u32) {
  var rng = random.new(seed)
  exercise = Exercise.new(edit rng)
  if exercise.chart.outlines.is_empty() { return }

  rows = without_margin(exercise.sections(" 2\n")[0])
  again = Sketch.read(Page.read("interval: 1\n" + rows.join("\n").replace("?", "-")))
  expect again.loops.size == exercise.chart.outlines.size
  for at, outline in exercise.chart.outlines {
    drawn = again.loops[at]
    expect drawn.labels.all(label => "{label.height} m" == exercise.height(outline.line))
    has_room = drawn.cells.any(cell => {
      [0, 1, 2].all(right => again.page.at(Cell { ..cell, column: cell.column + right }) == '-')
    })

    if has_room and exercise.is_known(outline.line) { expect not drawn.labels.is_empty() }
  }
}
