import random
import ./drawings { page_of }
import ./landscape { compass, origin }
import ./rings { Ring, Style }

fn loops_in(rows: [Str]) -> List<Loop> { find_loops(page_of(rows)) }
fn lengths(rows: [Str]) -> List<Int> { loops_in(rows).map(found => found.cells.size) }

fn mistake_in(rows: [Str]) -> Text {
  _ = loops_in(rows) catch e { return "{e.problem.name} at {e.cell}" }
  "no mistake"
}

test "loops may be drawn in the usual styles" {
  expect lengths([
    `+--+  .--.  /--\   __   ----   /\    ###   ,-. `,
    `|  |  |  |  |  |  /  \  |  |  /  \  #  ## (   )`,
    `+--+  '--'  \--/  \__/  ----  \  /  #   #  '-' `,
    `                               \/    ###`,
  ]) == [10, 10, 10, 8, 10, 8, 11, 8]
}

test "a line may slope gently" {
  expect lengths([`    .--.__`, ` .-'      '.`, `|      _.-'`, ` '----'`]) == [22]
}

test "a loop may come to a point" {
  expect lengths([` ____    ____    ___`, `/____\  -____-  (___)`]) == [10, 10, 8]
}

test "lines may run side by side without a gap" {
  expect lengths([
    `+----+  /----\    /\    .-..-.`,
    `|+--+|  |/--\|   //\\   | || |`,
    `||  ||  ||  ||  //  \\  '-''-'`,
    `|+--+|  |\--/|  \\  //`,
    `+----+  \----/   \\//`,
    `                  \/`,
  ]) == [18, 18, 12, 8, 8, 10, 10, 8]
}

test "lines that touch are refused, rather than run into one another" {
  expect mistake_in([
    `    .-1800-------.`,
    `   /.----------.  \`,
    `  /|  .-----.   |  |`,
    ` | |  '-----'   |  |`,
    ` |  '----------'   |`,
    `  '---------------'`,
  ]) == "forked_line at 2:5"
  expect mistake_in([
    ` .-1800-.`,
    `(        )`,
    ` '------'.-----.`,
    `        (       )`,
    `         '-----'`,
  ]) == "forked_line at 4:9"
  expect mistake_in([
    `   1800----.`,
    `  /.1820-. |`,
    ` /|       ||`,
    `| |       ||`,
    `|  '-----' |`,
    `'----------'`,
  ]) == "forked_line at 2:4"
}

test "two hills that touch aren't read as one" {
  expect mistake_in([
    `  _1800_`,
    ` /      \ ____`,
    ` \______//    \`,
    `        |      |`,
    `        |      |`,
    `         \____/`,
  ]) == "forked_line at 5:9"
  expect lengths([
    `  _1800_`,
    ` /      \  ____`,
    ` \______/ /    \`,
    `         |      |`,
    `         |      |`,
    `          \____/`,
  ]) == [16, 16]
}

test "a loop may have a narrow neck" {
  expect lengths([
    ` __    +---+     ____`,
    `/  \   |   |    /    \`,
    `\  |   +-+ +-+  \    /`,
    ` \ |     +-+ |   \  /`,
    ` //        +-+    )(`,
    `| \              /  \`,
    `\_/              \__/`,
  ]) == [15, 20, 18]
}

test "lines that run off the sketch aren't joined into a loop" {
  expect mistake_in([
    `   .--1800-----`,
    `  /  .--------`,
    ` |  |`,
    `  \  '--------`,
    `   '-----------`,
  ]) == "open_line at 2:15"
  expect mistake_in([`.-----1800-`, `| .-------`, `| '-------`, `'-----1800-`])
    == "open_line at 2:11"
}

test "a hill that runs off any edge of the sketch is refused at one of its loose ends" (seed: u32) {
  var rng = random.new(seed)
  outward = compass[each(0, 2, 4, 6)]
  loops = List.filled_by(rng.between(2, 4), inset => {
    (top_left, size) = (origin.after(Step { down: inset, right: inset }), 20 - 2 * inset)
    Ring { top_left, height: size, width: size, cuts: [0, 0, 0, 0] }.cells()
      else panic("a square has room for its sides")
  })

  var chart = rings.draw(loops, Style.all[rng.below(3)])
  expect rings.traced(chart) == loops.map(cells => cells.sorted())

  // Each side of each ring stops near the middle of the hill, so the edge is ragged.
  var ends = List<Cell>()
  for cells in loops {
    stops = [rng.below(3), rng.below(3)]
    for cell in cells {
      (down, right) = (cell.line - origin.line - 10, cell.column - origin.column - 10)
      along = down * outward.down + right * outward.right
      stop = stops[if down * outward.right + right * outward.down < 0 { 0 } else { 1 }]
      if along == stop { ends.push(cell) }
      if along > stop { chart.type_over(cell, " ") }
    }
  }

  _ = find_loops(Page.read(chart.text(10))) catch e {
    expect e.problem == :open_line and ends.has(e.cell)
    return
  }

  panic("open lines were read as a loop")
}

test "a label is part of its line, whichever way that runs" {
  loops = loops_in([
    `     .-100--.`,
    `    / .-50-. \`,
    `  200 |    | |`,
    `  /   '----' |`,
    ` |          300`,
    ` |           |`,
    ` '----------400`,
  ])
  expect loops.map(found => found.labels.map(label => label.height)) == [[100, 200, 300, 400], [50]]
  expect loops[1].labels[0].cell == Cell { line: 3, column: 9 }
}

test "a label may sit where its line turns without a corner" {
  expect loops_in([`  ______`, ` 1800   \`, ` \______/`])[0].labels[0].height == 1800
  expect loops_in([` ____`, `|    |`, `|    |`, `|1800|`])[0].labels[0].height == 1800
}

// A row of # has no direction, so a label that lies along one is a fork, and that style is left
// out.
const styles = [
  `   +------+  .------.  /------\   ______    ______   --------    .----.`,
  `   |      |  |      |  |      |  /      \  |      |  |      |   /      \`,
  `   |      |  |      |  |      |  |      |  |      |  |      |  (        )`,
  `   |      |  |      |  |      |  |      |  |      |  |      |   \      /`,
  `   +------+  '------'  \------/  \______/  |______|  --------    '----'`,
]

// Copies one loop to a page of its own, and types 1800 from the given cell.
fn with_label(drawing: Page, cells: [Cell], first: Cell) -> Page {
  var page = page_of([])
  for cell in cells { page.put(cell, drawing.at(cell)) }
  for right, digit in "1800".char_list() {
    page.put(Cell { ..first, column: first.column + right }, digit)
  }

  page
}

test "a label may be typed anywhere on a loop of strokes, in any style" {
  drawing = page_of(styles)
  for drawn in find_loops(drawing) {
    for cell in drawn.cells {
      for overhang in 0..4 {
        first = Cell { ..cell, column: cell.column - overhang }
        page = with_label(drawing, drawn.cells, first)
        loops = find_loops(page)
        expect loops.size == 1 and loops[0].labels == [Label { cell: first, height: 1800 }]
        expect page
          .cells_where(char => char != ' ' and not char.is_digit())
          .all(inked => loops[0].cells.has(inked))
      }
    }
  }
}

expect lengths([]) == []
expect mistake_in([`+- -+`, `|   |`, `+---+`]) == "open_line at 2:2"
expect mistake_in([`  1200`]) == "open_line at 2:3"
expect mistake_in([`+-+-+`, `| | |`, `+-+-+`]) == "forked_line at 2:3"
expect mistake_in([`  ####`, `1800  #`, ` #    #`, `  ####`]) == "forked_line at 2:4"
expect mistake_in([`/-\/-\`, `\-/\-/`]) == "crossed_lines at 2:4"

expect mistake_in([`+-4294967296-+`, `|            |`, `+------------+`])
  == "label_too_large at 2:3"
