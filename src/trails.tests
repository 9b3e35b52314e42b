// Makes up routes that bend and cross, and types them on overlays by the rules in README.md.
import random
import ./grid { Cell, Step }
import ./landscape { Chart, are_touching, compass, origin }
import ./overlay { Route }

// The routes stay in a square of this many cells.
pub fn make_routes(count: Int, extent: Int, edit rng: random.Rng) -> List<Route> {
  List.filled_by(count, at => {
    Route { name: Char("ABCDEF"[at]), cells: wander(extent, edit rng, are_touching) }
  })
}

// This route may touch itself, but is never in the same cell twice.
pub fn make_careless_route(extent: Int, edit rng: random.Rng) -> Route {
  Route { name: 'A', cells: wander(extent, edit rng, (a, b) => a == b) }
}

// Takes up to 8 straight legs, cutting one short before it leaves the square or nears the route.
fn wander(extent: Int, edit rng: random.Rng, is_too_near: fn(Cell, Cell) -> Bool) -> List<Cell> {
  start = origin.after(Step { down: rng.below(extent), right: rng.below(extent) })
  var cells: List<Cell> = [start], heading = rng.below(8)
  for _ in 0..8 {
    turned = (heading + rng.between(-2, 2)).floor_mod(8)
    for _ in 0..rng.between(1, extent / 2) {
      next = cells[cells.size - 1].after(compass[turned])
      is_inside =
        0 <= next.line - origin.line < extent and 0 <= next.column - origin.column < extent
      earlier = cells[..max(cells.size - 2, 0)]
      if not is_inside or earlier.any(cell => is_too_near(cell, next)) { break }
      cells.push(next)
      heading = turned
    }
  }

  cells
}

// Two cells with just one between them may touch, as they do at a corner.
pub fn touches_itself(route: [Cell]) -> Bool {
  any at in 3..route.size { route[..at - 2].any(cell => are_touching(cell, route[at])) }
}

fn is_straight_at(route: [Cell], at: Int) -> Bool {
  0 < at < route.size - 1
    and route[at - 1].line + route[at + 1].line == 2 * route[at].line
    and route[at - 1].column + route[at + 1].column == 2 * route[at].column
}

// Routes, and the name of the one that's on top in each of their cells.
type Sheet { routes: List<Route> = [], top: Map<Cell, Char> = Map() }

// A new overlay is started only where README.md asks for one. At a crossing, either may be on top.
pub fn overlays_for(routes: [Route], extent: Int, edit rng: random.Rng) -> List<Chart> {
  var done = List<Chart>(), sheet = Sheet {}
  for route in routes {
    fuller = sheet.plus(route, edit rng)
    if fuller.routes.all(drawn => fuller.is_legible(drawn)) {
      sheet = fuller
    } else {
      done.push(sheet.chart(extent))
      sheet = Sheet {}.plus(route, edit rng)
    }
  }

  done + [sheet.chart(extent)]
}

fn Sheet.plus(self, route: Route, edit rng: random.Rng) -> Sheet {
  var top = copy @top
  for cell in route.cells {
    if not top.has(cell) or rng.chance(0.5) { top[cell] = route.name }
  }

  Sheet { routes: @routes + [route], top }
}

fn Sheet.chart(self, extent: Int) -> Chart {
  var chart = Chart.blank(extent)
  for cell, name in @top { chart.type_over(cell, "{name.lower_ascii()}") }
  for route in @routes { chart.type_over(route.cells[0], "{route.name}") }
  chart
}

// A route may not start, end or bend on another. Nor may it do so just before it goes under one, if
// it could then come out at two of its loose ends.
fn Sheet.is_legible(self, route: Route) -> Bool {
  for at, cell in route.cells {
    if is_straight_at(route.cells, at) { continue }
    if @routes.any(other => other.name != route.name and other.cells.has(cell)) { return false }
    if @hides(route, at + 1) and compass.count(step => @has_exit(route, at, step)) > 1 {
      return false
    }
  }

  true
}

fn Sheet.hides(self, route: Route, at: Int) -> Bool {
  route.cells.get(at) is some(cell) and @top.get(cell) != route.name
}

fn Sheet.has_exit(self, route: Route, from: Int, step: Step) -> Bool {
  var cell = route.cells[from].after(step)
  while @top.get(cell) != route.name {
    other = @routes.first_where(drawn => @top.get(cell) == drawn.name) else return false
    at = other.cells.find(cell) else panic("a route is on top only of its own cells")
    runs_along =
      other.cells.get(at - 1) == cell.after(step) or other.cells.get(at + 1) == cell.after(step)
    if runs_along or not is_straight_at(other.cells, at) { return false }
    cell = cell.after(step)
  }

  exit = route.cells.find(cell) else panic("a route is on top only of its own cells")
  exit > from
    and (exit == route.cells.size - 1 or @hides(route, exit - 1) or @hides(route, exit + 1))
}
