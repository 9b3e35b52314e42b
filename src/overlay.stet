// Reads the routes on an overlay. A route is a capital letter and a trail of the same small letter.
import ./grid { Cell, Step }
import ./mistake { Mistake }
import ./page { Page }
import ./sketch { hollow_mark }

// Each cell is next to the one before it.
pub data Route { name: Char, cells: List<Cell> } where cells.size > 0

const straight_steps = [
  Step { down: -1, right: 0 },
  Step { down: 0, right: -1 },
  Step { down: 0, right: 1 },
  Step { down: 1, right: 0 },
]

const diagonal_steps = [
  Step { down: -1, right: -1 },
  Step { down: -1, right: 1 },
  Step { down: 1, right: -1 },
  Step { down: 1, right: 1 },
]

// Returns the routes in alphabetical order.
pub fn read_routes(overlay: Page, sketch: Page) -> List<Route> {
  check_match(overlay, sketch)

  var routes = List<Route>(), visited = Set<Cell>()
  for start in overlay.cells_where(char => is_route(char) and char is 'A'..='Z') {
    name = overlay.at(start)
    if routes.any(route => route.name == name) {
      fail Mistake { cell: start, problem: :second_start }
    }

    routes.push(Route { name, cells: follow(overlay, start, edit visited) })
  }

  if overlay.cells_where(is_route).first_where(cell => not visited.has(cell)) is some(stray) {
    fail Mistake { cell: stray, problem: :detached_route }
  }

  if routes.is_empty() {
    fail Mistake { cell: header_of(overlay), problem: :no_routes }
  }

  routes.sorted_by(route => Int(route.name))
}

fn is_route(char: Char) -> Bool {
  char.lower_ascii() is 'a'..='z' and char.lower_ascii() != hollow_mark
}

fn header_of(page: Page) -> Cell { Cell { line: page.interval_line, column: 1 } }

// An overlay that has slipped would give a plausible but wrong key. So the interval's line serves
// as a register mark, and so does whatever else the overlay has kept of the sketch.
fn check_match(overlay: Page, sketch: Page) {
  if overlay.interval != sketch.interval or overlay.interval_line != sketch.interval_line {
    fail Mistake { cell: header_of(overlay), problem: :different_header }
  }

  for cell in overlay.cells_where(char => char != ' ' and not is_route(char)) {
    typed = overlay.at(cell)
    if typed == sketch.at(cell) { continue }
    is_mark = typed.lower_ascii() == hollow_mark
    fail Mistake { cell, problem: if is_mark { :reserved_letter } else { :different_drawing } }
  }
}

fn follow(overlay: Page, start: Cell, edit visited: Set<Cell>) -> List<Cell> {
  letter = overlay.at(start).lower_ascii()
  var cells: List<Cell> = [start]
  loop {
    here = cells[cells.size - 1]
    visited.add(here)
    match ways_on(overlay, here, letter, visited) {
      [] => return cells
      [way] => cells.extend(way)
      else => fail Mistake { cell: here, problem: :forked_route }
    }
  }
}

// Returns the cells of each way that the route could go on. It prefers a neighbour to passing under
// other routes, and a straight step to a diagonal one.
fn ways_on(overlay: Page, here: Cell, letter: Char, visited: Set<Cell>) -> List<List<Cell>> {
  for may_pass_under in [false, true] {
    for steps in [straight_steps, diagonal_steps] {
      var ways = List<List<Cell>>()
      for step in steps {
        var hidden = List<Cell>(), next = here.after(step)
        while may_pass_under
            and is_route(overlay.at(next))
            and overlay.at(next).lower_ascii() != letter {
          hidden.push(next)
          next = next.after(step)
        }

        if overlay.at(next) == letter and not visited.has(next) { ways.push(hidden + [next]) }
      }

      if not ways.is_empty() { return ways }
    }
  }

  []
}
