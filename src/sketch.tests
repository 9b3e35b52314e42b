import random
import ./drawings { sketch_of }
import ./exercises { Exercise }

test "a mark makes a hollow of only the innermost loop around it" {
  contours = sketch_of([
    `+------------------------+  .---.`,
    `| +----------------+ .-. |  | v |`,
    `| | v .---. .-.  v | '-' |  '---'`,
    `| |   | v | '-'    |     |`,
    `| |   '---'        |     |`,
    `| +----------------+     |`,
    `+------------------------+`,
  ]).terrain.contours
  expect contours.map(contour => contour.is_hollow) == [false, true, true, false, true, false]
  expect contours.map(contour => contour.group) == [0, 1, 0, 0, 0, 0]
  expect contours.map(contour => contour.level) == [1, 0, 1, 2, 0, 1]
}

expect sketch_of([`.-. v`, `'-'`]) fails Mistake { problem: :loose_hollow_mark, .. }

expect sketch_of([`  ü`]) fails Mistake {
  cell: Cell { line: 2, column: 3 },
  problem: :stray_character,
}

// Any failure but a Mistake, such as a panic, fails this test.
test "a scribble is refused, or has each of its characters in one loop" (picks: [u8; 12]) {
  alphabet = `    -|/\+.'#`
  var rows: List<Text> = ["", "", ""]
  for at, pick in picks {
    rows[at / 4].push_char(Char(alphabet[Int(pick) % alphabet.size]))
  }

  sketch = sketch_of(rows.map(row => row[..])) catch _ { return }
  traced = sketch.loops.flat_map(found => found.cells).sorted()
  expect traced == sketch.page.cells_where(char => char != ' ')
}

test "a landscape with a gap in a line is refused, beside the gap" (seed: u32) {
  var rng = random.new(seed)
  var chart = Exercise.new(edit rng).chart
  lines = Page.read(chart.text(10)).cells_where(char => char is '-' | '|' | '/' | '\\')
  gap = rng.choice(lines) else return
  chart.type_over(gap, " ")
  expect Sketch.read(Page.read(chart.text(10))) fails mistake
    and (mistake.cell.line - gap.line).abs() <= 1
    and (mistake.cell.column - gap.column).abs() <= 3  // A label is named by its first digit.
}
