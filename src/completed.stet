// Redraws a sketch with its routes on top, and the missing heights written into its lines.
import ./grid { Cell }
import ./heights { Survey }
import ./numbers { is_clear, is_in_label }
import ./overlay { Route }
import ./page { Page }
import ./sketch { Sketch, hollow_mark }

const unknown = "?"

pub fn draw(sketch: Sketch, survey: Survey, routes: [Route]) -> Text {
  var page = copy sketch.page
  for route in routes {
    for cell in route.cells { page.put(cell, route.name.lower_ascii()) }
  }

  // Starts go on top, and labels and hollow marks over those. Part of a number would read as
  // another height, and a hollow without its mark as a hill.
  for route in routes { page.put(route.cells[0], route.name) }
  for cell in sketch.page.cells_where(char => char != ' ') {
    typed = sketch.page.at(cell)
    if typed == hollow_mark or is_in_label(sketch.page, cell) { page.put(cell, typed) }
  }

  for index, drawn in sketch.loops {
    if not drawn.labels.is_empty() { continue }
    label = if survey.heights[index] is some(metres) { numbers.written(metres) } else { unknown }
    start = room_for(label, drawn.cells, page) else continue
    for right, char in label.char_list() {
      page.put(Cell { ..start, column: start.column + right }, char)
    }
  }

  numbered(page)
}

// Returns where a label starts: in the loop's longest row of dashes that has room, and as near to
// its middle as other numbers allow.
fn room_for(label: Str, cells: [Cell], page: Page) -> Cell? {
  for row in rows_of_dashes(cells, page).sorted_by(row => -row.size) {
    spare = row.size - label.size
    if spare < 0 { break }
    starts = row[..spare + 1].filter(start => label == unknown or is_clear(page, start, label.size))
    middle = row[spare / 2].column
    if starts.min_by(start => (start.column - middle).abs()) is some(start) { return start }
  }

  none
}

fn rows_of_dashes(cells: [Cell], page: Page) -> List<List<Cell>> {
  var rows = List<List<Cell>>()
  dashes = cells.filter(cell => page.at(cell) is '-' | '_').sorted()
  for at, cell in dashes {
    if at == 0 or dashes[at - 1] != Cell { ..cell, column: cell.column - 1 } { rows.push([]) }
    rows[rows.size - 1].push(cell)
  }

  rows
}

fn numbered(page: Page) -> Text {
  margin = "{page.interval_line + page.rows.size}".size
  var text = ""
  for down, row in page.rows {
    var line = "{page.interval_line + down + 1}".pad_start(margin) + "  "
    for char in row { line.push_char(char) }
    text.add("{line.trim_end()}\n")
  }

  text
}
