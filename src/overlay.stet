// Reads the routes on an overlay. A route is a capital letter and a trail of the same small letter.
import ./grid { Cell, Step }
import ./mistake { Mistake }
import ./page { Page }
import ./sketch { hollow_mark }

// Each cell is next to the one before it.
pub data Route { name: Char, cells: List<Cell> } where cells.size > 0

const all_steps = [
  Step { down: -1, right: -1 },
  Step { down: -1, right: 0 },
  Step { down: -1, right: 1 },
  Step { down: 0, right: -1 },
  Step { down: 0, right: 1 },
  Step { down: 1, right: -1 },
  Step { down: 1, right: 0 },
  Step { down: 1, right: 1 },
]

// Returns the routes in alphabetical order.
pub fn read_routes(overlay: Page, sketch: Page) -> List<Route> {
  check_match(overlay, sketch)

  var routes = List<Route>(), visited = Set<Cell>()
  for start in overlay.cells_where(char => is_route(char) and char is 'A'..='Z') {
    name = overlay.at(start)
    if routes.any(route => route.name == name) {
      fail Mistake { cell: start, problem: :second_start }
    }

    routes.push(Route { name, cells: follow(overlay, start, edit visited) })
  }

  if overlay.cells_where(is_route).first_where(cell => not visited.has(cell)) is some(stray) {
    fail Mistake { cell: stray, problem: :detached_route }
  }

  if routes.is_empty() {
    fail Mistake { cell: header_of(overlay), problem: :no_routes }
  }

  routes.sorted_by(route => Int(route.name))
}

fn is_route(char: Char) -> Bool {
  char.lower_ascii() is 'a'..='z' and char.lower_ascii() != hollow_mark
}

fn header_of(page: Page) -> Cell { Cell { line: page.interval_line, column: 1 } }

// An overlay that has slipped would give a plausible but wrong key. So the interval's line serves
// as a register mark, and so does whatever else the overlay has kept of the sketch.
fn check_match(overlay: Page, sketch: Page) {
  if overlay.interval != sketch.interval or overlay.interval_line != sketch.interval_line {
    fail Mistake { cell: header_of(overlay), problem: :different_header }
  }

  if overlay.scale is not none and overlay.scale != sketch.scale {
    fail Mistake { cell: header_of(overlay), problem: :different_scale }
  }

  for cell in overlay.cells_where(char => char != ' ' and not is_route(char)) {
    typed = overlay.at(cell)
    if typed == sketch.at(cell) { continue }
    is_mark = typed.lower_ascii() == hollow_mark
    fail Mistake { cell, problem: if is_mark { :reserved_letter } else { :different_drawing } }
  }
}

fn follow(overlay: Page, start: Cell, edit visited: Set<Cell>) -> List<Cell> {
  letter = overlay.at(start).lower_ascii()
  var cells: List<Cell> = [start]
  loop {
    here = cells[cells.size - 1]
    visited.add(here)
    match ways_on(overlay, cells, letter, visited) {
      [] => return cells
      [way] => cells.extend(way)
      else => fail Mistake { cell: here, problem: :forked_route }
    }
  }
}

// Returns the cells of each way that the route could go on. It prefers a neighbour to passing under
// other routes.
fn ways_on(overlay: Page, trail: [Cell], letter: Char, visited: Set<Cell>) -> List<List<Cell>> {
  here = trail[trail.size - 1]
  free = neighbours(overlay, here, letter).filter(next => not visited.has(next))
  if not free.is_empty() {
    // A diagonal neighbour isn't a way of its own if a straight one leads round the corner to it.
    ways = free.filter(next => next.is_beside(here) or not free.any(other => other.is_beside(next)))
    return ways.map(next => List.filled(1, next))
  }

  var passes = List<Pass>()
  for step in all_steps {
    cells = reach(overlay, here, step, letter)
    (hidden, exit) = (cells[..cells.size - 1], cells[cells.size - 1])
    if overlay.at(exit) != letter or visited.has(exit) { continue }
    doubts = Doubts {
      joins_midway: not is_loose_end(overlay, exit),
      shares_a_path: not hidden.all(cell => runs_across(overlay, cell, step)),
      turns: trail.size == 1 or trail[trail.size - 2].after(step) != here,
      is_diagonal: step.is_diagonal(),
    }

    passes.push(Pass { cells, doubts })
  }

  fewest = passes.map(pass => pass.doubts).min()
  passes.filter(pass => pass.doubts == fewest).map(pass => pass.cells)
}

// A way under other routes, to a letter of this one.
type Pass { cells: List<Cell>, doubts: Doubts }

// The reasons to think that a pass wasn't meant, weightiest first.
type Doubts { joins_midway: Bool, shares_a_path: Bool, turns: Bool, is_diagonal: Bool }

Doubts is Ordered

fn neighbours(overlay: Page, cell: Cell, letter: Char) -> List<Cell> {
  all_steps.map(step => cell.after(step)).filter(next => overlay.at(next) == letter)
}

// Returns the cells in one direction, up to and including the first that isn't another route's.
fn reach(overlay: Page, from: Cell, step: Step, letter: Char) -> List<Cell> {
  var cells = List<Cell>(), next = from
  loop {
    next = next.after(step)
    cells.push(next)
    if not is_route(overlay.at(next)) or overlay.at(next).lower_ascii() == letter { return cells }
  }
}

// An end has two neighbours only if its route turns a corner at the very next letter.
fn is_loose_end(overlay: Page, cell: Cell) -> Bool {
  match neighbours(overlay, cell, overlay.at(cell)) {
    [] | [_] => true
    [first, second] => first.is_beside(second)
    else => false
  }
}

// Whether the route on top of this cell goes straight through it, at an angle to `step`.
fn runs_across(overlay: Page, cell: Cell, step: Step) -> Bool {
  all_steps.any(way => way != step and way != step.reversed() and runs_through(overlay, cell, way))
}

fn runs_through(overlay: Page, cell: Cell, way: Step) -> Bool {
  (letter, both_ways) = (overlay.at(cell).lower_ascii(), [way, way.reversed()])

  // A letter off to the side means a bend, unless it's just round a corner in the next cell.
  is_bend = all_steps.any(side => {
    is_aside = not both_ways.has(side) and (way.is_diagonal() or not side.is_diagonal())
    is_aside and overlay.at(cell.after(side)).lower_ascii() == letter
  })

  not is_bend and both_ways.all(step => {
    reach(overlay, cell, step, letter).any(next => overlay.at(next).lower_ascii() == letter)
  })
}
