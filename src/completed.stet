// Redraws a sketch with its routes on top, and the missing heights written into its lines.
import ./grid { Cell }
import ./heights { Survey }
import ./ink { is_in_label }
import ./overlay { Route }
import ./page { Page }
import ./sketch { Sketch, hollow_mark }

pub fn draw(sketch: Sketch, survey: Survey, routes: [Route]) -> Text {
  var page = copy sketch.page
  for route in routes {
    for cell in route.cells { page.put(cell, route.name.lower_ascii()) }
  }

  // Starts go on top, and labels and hollow marks over those. Part of a number would read as
  // another height, and a hollow without its mark as a hill.
  for route in routes { page.put(route.cells[0], route.name) }
  for cell in sketch.page.cells_where(char => char != ' ') {
    typed = sketch.page.at(cell)
    if typed == hollow_mark or is_in_label(sketch.page, cell) { page.put(cell, typed) }
  }

  for index, drawn in sketch.loops {
    if not drawn.labels.is_empty() { continue }
    label = if survey.heights[index] is some(metres) { label_for(metres) } else { "?" }
    start = room_for(label.size, drawn.cells, page) else continue
    for right, char in label.char_list() {
      page.put(Cell { ..start, column: start.column + right }, char)
    }
  }

  numbered(page)
}

// A bare minus sign would pass for part of the line.
fn label_for(metres: Int) -> Text {
  if metres < 0 { "[{metres}]" } else { "{metres}" }
}

// Returns where a label starts if it's centred in the loop's longest row of dashes, or none if that
// row is too short.
fn room_for(width: Int, cells: [Cell], page: Page) -> Cell? {
  dashes = cells.filter(cell => page.at(cell) is '-' | '_').sorted()
  var best: Cell? = none, longest = width - 1, run = 0
  for at, cell in dashes {
    run = if at > 0 and dashes[at - 1] == Cell { ..cell, column: cell.column - 1 } {
      run + 1
    } else {
      1
    }

    if run > longest {
      longest = run
      best = Cell { ..cell, column: cell.column - run + 1 + (run - width) / 2 }
    }
  }

  best
}

fn numbered(page: Page) -> Text {
  margin = "{page.interval_line + page.rows.size}".size
  var text = ""
  for down, row in page.rows {
    var line = "{page.interval_line + down + 1}".pad_start(margin) + "  "
    for char in row { line.push_char(char) }
    text.add("{line.trim_end()}\n")
  }

  text
}
