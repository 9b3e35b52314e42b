// Cuts a drawing into pieces, and joins each piece to two of its neighbours.
//
// The firmest bonds are made first, and a piece that has both its joins takes no more, so lines can
// run side by side without a gap.
part of tracing

// One character of a line, or all the digits of a label.
type Piece { cell: Cell, width: Int = 1, joins: List<Join> = [] }

// A join's ends name their cells too, since a label has several.
type End { piece: Int, cell: Cell }
type Join { from: End, to: End, bond: Bond, has_gap: Bool }

fn Piece.cells(self) -> List<Cell> {
  List.filled_by(@width, right => Cell { ..@cell, column: @cell.column + right })
}

fn Piece.spans(self, column: Int) -> Bool { @cell.column <= column < @cell.column + @width }

fn Join.reversed(self) -> Join { Join { ..self, from: @to, to: @from } }

fn find_pieces(page: Page) -> List<Piece> {
  claim every cell: Cell {
    if starts_label(page, cell) {
      any piece in result { piece.cell == cell }
    }
  }

  claim every piece in result { piece.is_on(page) and piece.joins.is_empty() }

  var pieces = List<Piece>()
  inked = page.cells_where(char => ink_of(char) is not none)

  for at, cell in inked {
    invariant every seen in inked[..at] {
      if starts_label(page, seen) {
        any piece in pieces { piece.cell == seen }
      }
    }

    if not is_in_label(page, cell) {
      pieces.push(Piece { cell })
    } else if not is_in_label(page, Cell { ..cell, column: cell.column - 1 }) {
      pieces.push(Piece { cell, width: numbers.label_width(page, cell) })
    }
  }

  pieces
}

// From these four, every pair of neighbours is seen once.
const forward_steps = [
  Step { down: 0, right: 1 },
  Step { down: 1, right: -1 },
  Step { down: 1, right: 0 },
  Step { down: 1, right: 1 },
]

// Returns a list for each kind of bond, firmest first.
fn possible_joins(page: Page, pieces: [Piece]) -> List<List<Join>> {
  claim every joins in result {
    every join in joins { join.is_in(pieces) }
  }

  var owners = Map<Cell, Int>()
  for index, piece in pieces {
    invariant are_owners(owners, pieces)

    for cell in piece.cells() { owners[cell] = index }
  }

  var by_bond = List.filled(Bond.all.size, List<Join>())
  for cell, piece in owners {
    invariant every joins in by_bond {
      every join in joins { join.is_in(pieces) }
    }

    here = ink_at(page, cell) else panic("pieces are made of ink")
    for step in forward_steps {
      next = cell.after(step)
      there = ink_at(page, next) else continue
      if ink.are_parallel(page, cell, step) { continue }
      bond = ink.bond(here, there, step) else continue
      other = owners.get(next) else panic("all ink is in a piece")

      // A label is joined only at its nearest digit.
      if step.is_diagonal()
          and (pieces[piece].spans(next.column) or pieces[other].spans(cell.column)) {
        continue
      }

      by_bond[Int(bond)].push(Join {
        from: End { piece, cell },
        to: End { piece: other, cell: next },
        bond,
        has_gap: ink.has_gap(here, there, step),
      })
    }
  }

  by_bond
}

// The joins are equally firm, so if a piece is offered more than it can take, there's no telling
// which were meant.
fn join_free_ends(edit pieces: [Piece], joins: [Join]) {
  proved require are_joined_in_place(pieces) and every join in joins { join.is_in(pieces) }
  claim if succeeds {
    have_same_cells(pieces, old pieces) and are_joined_in_place(pieces)
  }

  free = joins.filter(
    join => pieces[join.from.piece].joins.size < 2 and pieces[join.to.piece].joins.size < 2
  )
  for join in free {
    for way in [join, join.reversed()] {
      edit piece = pieces[way.from.piece]
      if piece.joins.size == 2 { fail Mistake { cell: way.from.cell, problem: :forked_line } }
      piece.joins.push(way)
    }
  }
}
