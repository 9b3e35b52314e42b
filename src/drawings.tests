// Helpers for tests that start from a drawing.
import ./overlay
import ./page { Page }
import ./sketch { Sketch }
import ./walk { Spot }

// The first row is line 2.
pub fn page_of(rows: [Str]) -> Page { Page.read("interval: 10\n" + rows.join("\n")) }

pub fn sketch_of(rows: [Str]) -> Sketch { Sketch.read(page_of(rows)) }

// Returns the rows of a completed sketch, without the numbers of its lines. The first is line 2.
pub fn without_margin(completed: Str) -> List<Str> {
  lines = completed.lines()
  margin = "{lines.size + 1}  ".size
  lines.map(line => line[min(margin, line.size)..])
}

// Returns the spots of an overlay's first route.
pub fn spots_of(sketch: Sketch, overlay_rows: [Str]) -> List<Spot> {
  routes = overlay.read_routes(page_of(overlay_rows), sketch.page)
  walk.spots_along(routes[0].cells, sketch, sketch.survey())
}

// A hill with a crater, a higher knoll, and a knoll with no label.
pub const range = [
  ` +---100---+`,
  ` | +-----+ |`,
  ` | | .-. | |  .150.  .-.`,
  ` | | |v| | |  |   |  | |`,
  ` | | '-' | |  '---'  '-'`,
  ` | +-----+ |`,
  ` +---------+`,
]

// Returns the spots of a route along the middle row of `range`.
pub fn across_range(route: Str) -> List<Spot> { spots_of(sketch_of(range), ["", "", "", route]) }
