import random
import ./drawings { page_of }
import ./trails

const pit = [`.---.`, `| v |`, `'---'`]

fn routes_in(rows: [Str]) -> Text {
  routes = read_routes(page_of(rows), page_of(pit)) catch e {
    return "{e.problem.name} at {e.cell}"
  }

  routes.map(route => "{route.name} " + route.cells.map(cell => "{cell}").join(" ")).join(", ")
}

test "a route follows its letters round corners and along diagonals" {
  expect routes_in([`Aa  a`, ` a a`, `  a`]) == "A 2:1 2:2 3:2 4:3 3:4 2:5"
  expect routes_in([`aB`, `Ab C`]) == "A 3:1 2:1, B 2:2 3:2, C 3:4"
}

test "a route goes straight on under others" {
  expect routes_in([` BC`, `Abcaa`, ` b`]) == "A 3:1 3:2 3:3 3:4 3:5, B 2:2 3:2 4:2, C 2:3 3:3"
  expect routes_in([`A`, `Bbb`, `  a`]) == "A 2:1 3:2 4:3, B 3:1 3:2 3:3"
}

fn end_of(name: Char, rows: [Str]) -> Text {
  routes = read_routes(page_of(rows), page_of([]))
  route = routes.first_where(found => found.name == name) else return "no such route"
  "{route.cells[route.cells.size - 1]}"
}

test "a route crosses another rather than running along under it" {
  expect end_of('B', [`aaaaaa`, `     a`, ` A   a`, ` a b a`, ` ab ba`, ` b   a`, `baaaaabB`])
    == "8:1"
}

test "a route comes out at a loose end, and not in its own middle" {
  expect end_of('C', [`  d`, ` Cdc`, `Ddd c`, `ccccc`]) == "5:1"
  expect end_of('A', [`    b`, `   Abaa`, `Bbbbb a`, ` aaaaaa`]) == "5:2"
}

test "a route doesn't pass under another's bend if it can cross a straight leg" {
  expect end_of('F', [`ffff`, `f  f`, ` feeee`, ` feF`, ` e`, `E`]) == "5:2"
  expect end_of('B', [`  aaaab`, `  a  a`, `  Baba`, `  a ba`, ` Ab ba`, `  b baa`, `   b`])
    == "2:7"
}

test "a hairpin keeps its heading under another route, even on a diagonal" {
  expect end_of('A', [`A`, ` a`, `Bbbbb`, ` a a`, ` a a`, ` aaa`]) == "5:2"
}

test "a route that starts between two ways under takes the straight one, or else is refused" {
  expect end_of('A', [` A`, `Bbbbb`, ` a a`, ` a a`, ` aaa`]) == "4:4"
  expect routes_in([`  A`, `Bbbbb`, `a   a`, ` a a`, `  a`]) == "forked_route at 2:3"
}

test "a round trip that touches its start is refused, since it could be walked either way" {
  expect routes_in([` aaa`, `A   a`, `a   a`, ` aaa`]) == "forked_route at 3:1"
  expect routes_in([`  aaa`, `Aa   a`, ` a   a`, `  aaa`]) == "forked_route at 3:2"
}

test "routes that bend and cross are read back as they were typed" (seed: u32) {
  var rng = random.new(seed)
  extent = rng.between(6, 20)
  routes = trails.make_routes(6, extent, edit rng)
  found = trails.overlays_for(routes, extent, edit rng)
    .flat_map(sheet => read_routes(Page.read(sheet.text(10)), page_of([])))
  expect found == routes
}

test "a route is refused if it touches itself, and is otherwise read as it was typed" (seed: u32) {
  var rng = random.new(seed)
  for _ in 0..10 {
    extent = rng.between(4, 12)
    route = trails.make_careless_route(extent, edit rng)
    overlay = Page.read(trails.overlays_for([route], extent, edit rng)[0].text(10))
    if trails.touches_itself(route.cells) {
      expect read_routes(overlay, page_of([])) fails Mistake { problem: :forked_route, .. }
    } else {
      expect read_routes(overlay, page_of([])) == [route]
    }
  }
}

test "an overlay may be a copy of the sketch, if nothing has moved" {
  expect routes_in([`.-Aa.`, `| v |`, `'---'`]) == "A 2:3 2:4"
  expect routes_in([`.-Aa--.`, `| v |`, `'---'`]) == "different_drawing at 2:5"
  expect read_routes(
    Page.read(each("\ninterval: 10\nAa", "interval: 20\nAa")),
    page_of(pit),
  ) fails Mistake { problem: :different_header, .. }
}

expect routes_in(pit) == "no_routes at 1:1"
expect routes_in([`Vvv`]) == "reserved_letter at 2:1"
expect routes_in([`AaA`]) == "second_start at 2:3"
expect routes_in([`aAa`]) == "forked_route at 2:2"
expect routes_in([`Aaa`, ` a`]) == "forked_route at 2:2"
expect routes_in([`Aa a`]) == "detached_route at 2:4"
expect routes_in([`aaa`]) == "detached_route at 2:1"

test "an overlay may leave the scale out, but any it gives must be the sketch's" {
  scales = ["", ", scale: 50 by 100", ", scale: 100 by 50", ", scale: 50 by 101"]
  (drawn, given) = (each(scales), each(scales))
  (map, sheet) = (Page.read("interval: 10{drawn}"), Page.read("interval: 10{given}\nAa"))
  if given == "" or given == drawn {
    expect read_routes(sheet, map).size == 1
  } else {
    expect read_routes(sheet, map) fails Mistake {
      cell: Cell { line: 1, column: 1 },
      problem: :different_scale,
    }
  }
}
