// The layout that sketches and overlays share: a title, the interval and any scale, and then a
// drawing.
import unicode
import ./grid { Cell }
import ./mistake { Mistake }
import ./scale { Scale, StepLength }

// The height between one contour and the next, in metres.
pub type Interval = Int where 1 <= it <= 4_294_967_295

pub data Page {
  title: List<Text>,
  interval: Interval,
  scale: Scale?,
  interval_line: Int,
  rows: List<List<Char>>,  // The drawing, which is all the lines below the interval's.
}

const keyword = "interval:"

pub fn Page.read(text: Str) -> Page {
  lines = text.trim_prefix("\u{feff}").lines()
  header = lines.find_where(line => line.trim().lower_ascii().starts_with(keyword))
    else fail Mistake { cell: Cell { line: 1, column: 1 }, problem: :no_interval }
  interval_line = header + 1
  (interval, scale) = read_header(lines[header], Cell { line: interval_line, column: 1 })

  var title = List<Text>()
  for line in lines[..header] {
    if not line.is_blank() { title.push(unicode.trim(line)) }
  }

  rows = lines[header + 1..].map(line => line.replace("\u{a0}", " ").char_list())
  page = Page { title, interval, scale, interval_line, rows }
  if page.cells_where(char => char == '\t').first() is some(cell) {
    fail Mistake { cell, problem: :tab }
  }

  page
}

fn read_header(line: Str, cell: Cell) -> (Interval, Scale?) {
  lower = line.trim().lower_ascii()
  values = lower.trim_prefix(keyword)

  // Any other comma, as in 2,5, is a fault in the interval.
  (first, rest) = if values.contains("scale") { values.cut(',') } else { (values, none) }
  interval = read_interval(first) else fail Mistake { cell, problem: :bad_interval }
  second = rest else return (interval, none)
  scale = read_scale(second) else fail Mistake { cell, problem: :bad_scale }
  (interval, scale)
}

fn read_interval(text: Str) -> Interval? { Interval.of(try read_metres(text)) }

fn read_scale(text: Str) -> Scale? {
  (across, down) = (try text.trim().strip_prefix("scale:")).cut_text("by")
  Scale { across: try read_step(across), down: try read_step(try down) }
}

fn read_step(text: Str) -> StepLength? { StepLength.of(try read_metres(text)) }

fn read_metres(text: Str) -> Int? { text.trim().trim_suffix("m").trim().to_int() }

pub spec fn Page.typed(self, line: Int, column: Int) -> Char {
  (down, across) = (line - @interval_line - 1, column - 1)
  if 0 <= down < @rows.size and 0 <= across < @rows[down].size { @rows[down][across] } else { ' ' }
}

// The page is blank beyond what was typed.
pub fn Page.at(self, cell: Cell) -> Char {
  claim result == @typed(cell.line, cell.column)

  row = @rows.get(cell.line - @interval_line - 1) else return ' '
  row.get(cell.column - 1) else ' '
}

// The drawing grows to reach the cell.
pub fn Page.put(edit self, cell: Cell, char: Char) {
  require cell.line > @interval_line and cell.column >= 1

  @rows.grow_to(cell.line - @interval_line, [])
  edit row = @rows[cell.line - @interval_line - 1]
  row.grow_to(cell.column, ' ')
  row[cell.column - 1] = char
}

// Returns the drawing's matching cells, in reading order.
pub fn Page.cells_where(self, matches: fn(Char) -> Bool) -> List<Cell> {
  claim every cell: Cell {
    if @has_match(cell, matches) { result.has(cell) }
  }

  var cells = List<Cell>()
  for down, row in @rows {
    line = @interval_line + down + 1
    for across, char in row {
      invariant every cell: Cell {
        if (cell.line < line or (cell.line == line and cell.column <= across))
            and @has_match(cell, matches) {
          cells.has(cell)
        }
      }

      if matches(char) { cells.push(Cell { line, column: across + 1 }) }
    }
  }

  cells
}

spec fn Page.has_match(self, cell: Cell, matches: fn(Char) -> Bool) -> Bool {
  char = @typed(cell.line, cell.column)
  char != ' ' and matches(char)
}
