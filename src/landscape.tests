// Made-up land whose corners are cut off, so that its contours also run diagonally. It knows the
// height at every point without tracing or nesting anything, and shares no logic with the program.
import random
import ./blocks { make_land, patches, side }
import ./grid { Cell, Step }

const block_size = 6
pub const extent = side * block_size

// The drawing's top left corner.
pub const origin = Cell { line: 2, column: 1 }

// Clockwise, from the right.
pub const compass = [
  Step { down: 0, right: 1 },
  Step { down: 1, right: 1 },
  Step { down: 1, right: 0 },
  Step { down: 1, right: -1 },
  Step { down: 0, right: -1 },
  Step { down: -1, right: -1 },
  Step { down: -1, right: 0 },
  Step { down: -1, right: 1 },
]

// Whether two cells are the same, or share an edge or a corner.
pub fn are_touching(a: Cell, b: Cell) -> Bool {
  (a.line - b.line).abs() <= 1 and (a.column - b.column).abs() <= 1
}

// A small move, in sixteenths of a cell, that's just clockwise of each direction of the compass.
const nudges = [(1, 2), (2, 1), (2, -1), (1, -2), (-1, -2), (-2, -1), (-2, 1), (-1, 2)]

// A flat is a patch of level ground, and is named by its first block. Flat 0 is the open ground.
// Each of the others has a contour as its outer edge. These lists have an item for each block.
pub data Landscape {
  interval: Int,
  levels: List<Int>,
  flats: List<Int>,
  groups: List<Int>,
  bases: List<Int>,  // At a group's first block: the height of its level 0, in metres.
  cuts: List<Int>,   // How many cells are cut off if a line turns at the block's top left corner.
}

pub fn Landscape.new(edit rng: random.Rng) -> Landscape {
  levels = make_land(edit rng)
  flats = patches((a, b) => levels[a] == levels[b])
  interval = rng.between(1, 9)
  Landscape {
    interval,
    levels,
    flats,
    groups: patches((a, b) => flats[a] != 0 and flats[b] != 0),
    bases: List.filled_by(side * side, _ => 500 + interval * rng.between(-2, 2)),
    cuts: List.filled_by(side * side, _ => min(rng.below(block_size), block_size / 2)),
  }
}

// The position is in sixteenths of a cell from the origin, and mustn't be on a line.
fn Landscape.flat_at(self, y: Int, x: Int) -> Int {
  size = 16 * block_size
  (row, column) = ((y + size / 2) / size, (x + size / 2) / size)  // The nearest corner.
  if not (0 < row < side and 0 < column < side) { return 0 }

  (down, right) = (y - row * size, x - column * size)
  block = (y / size) * side + x / size
  (beside, across) = (@flats[block - right.sign()], @flats[block - side * down.sign()])
  is_cut_off = beside == across and down.abs() + right.abs() < 16 * @cuts[row * side + column]
  if is_cut_off { beside } else { @flats[block] }
}

// Returns the flats all around the point that's some quarters of the way from one cell to the next.
fn Landscape.around(self, from: Cell, to: Cell, quarters: Int) -> List<Int> {
  y = 16 * (from.line - origin.line) + 4 * quarters * (to.line - from.line)
  x = 16 * (from.column - origin.column) + 4 * quarters * (to.column - from.column)
  nudges.map(((down, right)) => @flat_at(y + down, x + right))
}

// The flats on either side of a line. Where there's no line, they're the same.
pub data Ground { outer: Int, inner: Int }

pub fn Landscape.ground(self, from: Cell, to: Cell, quarters: Int) -> Ground {
  flats = @around(from, to, quarters)
  other = flats.first_where(flat => flat != flats[0]) else flats[0]
  Ground { outer: min(flats[0], other), inner: max(flats[0], other) }
}

pub fn Ground.is_line(self) -> Bool { @outer != @inner }

pub fn Landscape.height_of(self, line: Ground) -> Int {
  @bases[@groups[line.inner]] + @interval * max(@levels[line.outer], @levels[line.inner])
}

// In metres. A line is halfway between the flats on its two sides.
pub fn Landscape.above_base(self, ground: Ground) -> F64 {
  F64(@interval * (@levels[ground.outer] + @levels[ground.inner])) / 2.0
}

pub fn Landscape.is_hollow(self, line: Ground) -> Bool { @levels[line.inner] < @levels[line.outer] }

// The character for a line that leaves its cell in these two directions of the compass.
table symbol(first: Int, second: Int) -> u8 {
  0      | 4     => '-'
  1      | 5     => '\\'
  2      | 6     => '|'
  3      | 7     => '/'
  0..=3  | 1..=4 => '.'
  0 or 4 | 5..=7 => '\''
  _      | _     => '+'
}

pub data Outline { first: Cell, line: Ground }
pub data Number { cell: Cell, height: Int, line: Ground }

// A sketch of the land, and what's in it. Both lists are in reading order.
pub data Chart { rows: List<List<u8>>, outlines: List<Outline> = [], labels: List<Number> = [] }

pub fn Chart.blank(size: Int) -> Chart {
  Chart { rows: List.filled(size, List.filled(size, u8(' '))) }
}

pub fn Chart.type_over(edit self, cell: Cell, text: [u8]) {
  for right, char in text {
    @rows[cell.line - origin.line][cell.column - origin.column + right] = char
  }
}

pub fn Chart.text(self, interval: Int) -> Text {
  "interval: {interval}\n" + @rows.map(row => row.utf8_lossy()).join("\n")
}

pub fn Landscape.chart(self, edit rng: random.Rng) -> Chart {
  var chart = Chart.blank(extent)
  var inked = List<(Cell, Ground)>()
  for at in 0..extent * extent {
    cell = origin.after(Step { down: at / extent, right: at % extent })
    line = @ground(cell, cell, 0)
    if not line.is_line() { continue }
    flats = @around(cell, cell, 0)
    ways = [0, 1, 2, 3, 4, 5, 6, 7].filter(way => flats[way] != flats[(way + 7) % 8])
    chart.type_over(cell, [symbol(ways[0], ways[1])])
    inked.push((cell, line))
    if chart.outlines.any(outline => outline.line == line) { continue }

    chart.outlines.push(Outline { first: cell, line })
    if @is_hollow(line) { chart.type_over(middle_of(line.inner), "v") }
  }

  // A label goes in the middle of a block's edge, if the line is straight there.
  odds = rng.float() / 2.0
  for (cell, line) in inked {
    (y, x) = (cell.line - origin.line, cell.column - origin.column)
    is_straight = chart.rows[y][x] is '-' | '|' and (y + x) % block_size == block_size / 2
    if is_straight and rng.chance(odds) {
      label = Number { cell: cell.after(compass[4]), height: @height_of(line), line }
      chart.type_over(label.cell, "{label.height}")
      chart.labels.push(label)
    }
  }

  chart
}

fn middle_of(block: Int) -> Cell {
  (down, right) = (block / side * block_size, block % side * block_size)
  origin.after(Step { down: down + block_size / 2, right: right + block_size / 2 })
}
