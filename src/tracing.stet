// Follows the lines of a drawing into closed loops.
//
// Every character of a line joins exactly two others. The firmest bonds are made first, and a
// character that has both its joins takes no more, so lines can run side by side without a gap.
import ./grid { Cell, Step }
import ./ink { Bond, ink_at, ink_of, is_in_label }
import ./mistake { Mistake }
import ./page { Page }

// A height that's typed into a line, in metres.
pub data Label { cell: Cell, height: u32 }

pub data Loop {
  cells: List<Cell>,  // Each is next to the one before it, and the first is next to the last.
  labels: List<Label>,
}

// One character of a line, or all the digits of a label.
type Piece { cell: Cell, width: Int = 1, joins: List<Join> = [] }

// A join's ends name their cells too, since a label has several.
type End { piece: Int, cell: Cell }
type Join { from: End, to: End }

// From these four, every pair of neighbours is seen once.
const forward_steps = [
  Step { down: 0, right: 1 },
  Step { down: 1, right: -1 },
  Step { down: 1, right: 0 },
  Step { down: 1, right: 1 },
]

// Returns loops that neither cross nor share a cell. They're in the reading order of their first
// characters, so each comes after all that enclose it.
pub fn find_loops(page: Page) -> List<Loop> {
  var pieces = find_pieces(page)
  for joins in possible_joins(page, pieces) { join_free_ends(edit pieces, joins) }
  if pieces.first_where(piece => piece.joins.size < 2) is some(loose) {
    fail Mistake { cell: loose.cell, problem: :open_line }
  }

  refuse_crossings(pieces)

  var loops = List<Loop>(), is_traced = List.filled(pieces.size, false)
  for start in 0..pieces.size {
    if not is_traced[start] { loops.push(follow(page, pieces, start, edit is_traced)) }
  }

  loops
}

fn find_pieces(page: Page) -> List<Piece> {
  var pieces = List<Piece>()
  for cell in page.cells_where(char => ink_of(char) is not none) {
    if is_in_label(page, cell) and is_in_label(page, Cell { ..cell, column: cell.column - 1 }) {
      pieces[pieces.size - 1].width += 1
    } else {
      pieces.push(Piece { cell })
    }
  }

  pieces
}

fn Piece.cells(self) -> List<Cell> {
  List.filled_by(@width, right => Cell { ..@cell, column: @cell.column + right })
}

fn Piece.spans(self, column: Int) -> Bool { @cell.column <= column < @cell.column + @width }

// Returns a list for each kind of bond, firmest first.
fn possible_joins(page: Page, pieces: [Piece]) -> List<List<Join>> {
  var owners = Map<Cell, Int>()
  for index, piece in pieces {
    for cell in piece.cells() { owners[cell] = index }
  }

  var by_bond = List.filled(Bond.all.size, List<Join>())
  for cell, piece in owners {
    here = ink_at(page, cell) else panic("pieces are made of ink")
    for step in forward_steps {
      next = cell.after(step)
      there = ink_at(page, next) else continue
      bond = ink.bond(here, there, step) else continue
      other = owners.get(next) else panic("all ink is in a piece")

      // A label is joined only at its nearest digit.
      is_stacked = pieces[piece].spans(next.column) or pieces[other].spans(cell.column)
      if step.is_diagonal() and is_stacked { continue }
      by_bond[Int(bond)].push(Join {
        from: End { piece, cell },
        to: End { piece: other, cell: next },
      })
    }
  }

  by_bond
}

// The joins are equally firm, so if a piece is offered more than it can take, there's no telling
// which were meant.
fn join_free_ends(edit pieces: [Piece], joins: [Join]) {
  free = joins.filter(
    join => pieces[join.from.piece].joins.size < 2 and pieces[join.to.piece].joins.size < 2
  )
  for join in free {
    for way in [join, Join { from: join.to, to: join.from }] {
      edit piece = pieces[way.from.piece]
      if piece.joins.size == 2 { fail Mistake { cell: way.from.cell, problem: :forked_line } }
      piece.joins.push(way)
    }
  }
}

// Two diagonal joins can cross without sharing a cell, and then they have the same midpoint.
fn refuse_crossings(pieces: [Piece]) {
  var midpoints = Set<(Int, Int)>()
  for piece in pieces {
    for join in piece.joins {
      (upper, lower) = (join.from.cell, join.to.cell)
      if lower.line <= upper.line or lower.column == upper.column { continue }
      midpoint = (upper.line + lower.line, upper.column + lower.column)
      if midpoints.has(midpoint) { fail Mistake { cell: upper, problem: :crossed_lines } }
      midpoints.add(midpoint)
    }
  }
}

fn follow(page: Page, pieces: [Piece], start: Int, edit is_traced: [Bool]) -> Loop {
  var cells = List<Cell>(), labels = List<Label>(), arrival = pieces[start].joins[0]
  while not is_traced[arrival.to.piece] {
    is_traced[arrival.to.piece] = true
    piece = pieces[arrival.to.piece]
    departure = piece.joins.first_where(join => join.to != arrival.from)
      else panic("a piece joins two others")

    // A line runs through a label only from where it arrives to where it leaves.
    var cell = arrival.to.cell
    cells.push(cell)
    while cell != departure.from.cell {
      cell.column += (departure.from.cell.column - cell.column).sign()
      cells.push(cell)
    }

    if is_in_label(page, piece.cell) { labels.push(read_label(page, piece)) }
    arrival = departure
  }

  labels.sort_by(label => label.cell)
  Loop { cells, labels }
}

fn read_label(page: Page, piece: Piece) -> Label {
  var digits = ""
  for cell in piece.cells() { digits.push_char(page.at(cell)) }
  too_large = Mistake { cell: piece.cell, problem: :label_too_large }
  number = digits.replace("'", "").to_int() else fail too_large
  Label { cell: piece.cell, height: u32.of(number) else fail too_large }
}
