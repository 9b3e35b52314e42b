// Draws rings whose cells are known, for the tests to trace.
import ./grid { Cell, Step }
import ./landscape { Chart, compass, origin }
import ./page { Page }
import ./tracing

pub const extent = 32

// A box whose corners may be cut off. The cuts are in cells, clockwise from the top right.
pub data Ring { top_left: Cell, height: Int, width: Int, cuts: List<Int> }

// Returns none if the cuts leave no room for one of the sides.
pub fn Ring.cells(self) -> List<Cell>? {
  var cells = List<Cell>(), cell = @top_left.after(Step { down: 0, right: @cuts[3] })
  for side in 0..4 {
    length = (if side % 2 == 0 { @width } else { @height }) - @cuts[(side + 3) % 4] - @cuts[side]
    if length < 0 or (length == 0 and min(@cuts[(side + 3) % 4], @cuts[side]) == 0) { return none }
    for at in 0..length + @cuts[side] {
      cells.push(cell)
      cell = cell.after(compass[if at < length { 2 * side } else { 2 * side + 1 }])
    }
  }

  cells
}

pub type Style = boxed | dotted | rounded

// The character for a line that leaves its cell in these two directions of the compass.
table symbol(first: Int, second: Int, style: Style) -> u8 {
  0          | 4     | _        => '-'
  1          | 5     | _        => '\\'
  2          | 6     | _        => '|'
  3          | 7     | _        => '/'
  _          | _     | :boxed   => '+'
  _          | 1..=4 | _        => '.'
  0 or 4..=7 | _     | _        => '\''
  _          | _     | :dotted  => '+'
  1          | 7     | :rounded => '('
  3          | 5     | :rounded => ')'
  _          | _     | :rounded => '|'
}

pub fn draw(loops: [List<Cell>], style: Style) -> Chart {
  var chart = Chart.blank(extent)
  for cells in loops {
    for at, cell in cells {
      beside = [cells[(at - 1).floor_mod(cells.size)], cells[(at + 1) % cells.size]]
      ways = [0, 1, 2, 3, 4, 5, 6, 7].filter(way => beside.has(cell.after(compass[way])))
      chart.type_over(cell, [symbol(ways[0], ways[1], style)])
    }
  }

  chart
}

// Returns the cells of each loop that's found, or none if the drawing is refused.
pub fn traced(chart: Chart) -> List<List<Cell>>? {
  loops = tracing.find_loops(Page.read(chart.text(10))) catch _ { return none }
  loops.map(found => found.cells.sorted()).sorted()
}
