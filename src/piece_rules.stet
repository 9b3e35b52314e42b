// What stays true of the pieces while they're joined and traced, for the proof that no label is
// lost.
part of tracing

// A piece is a whole number, or one character of a line.
spec fn Piece.is_on(self, page: Page) -> Bool {
  if is_numeral(page, @cell.line, @cell.column) {
    is_number(page, @cell, @width)
  } else {
    @width == 1
  }
}

spec fn owns(pieces: [Piece], owner: Int, cell: Cell) -> Bool {
  0 <= owner < pieces.size
    and cell.line == pieces[owner].cell.line
    and 0 <= cell.column - pieces[owner].cell.column < pieces[owner].width
}

spec fn are_owners(owners: Map<Cell, Int>, pieces: [Piece]) -> Bool {
  every cell, owner in owners { owns(pieces, owner, cell) }
}

spec fn Join.is_in(self, pieces: [Piece]) -> Bool {
  owns(pieces, @from.piece, @from.cell) and owns(pieces, @to.piece, @to.cell)
}

// Each join leads from the piece that holds it, and its ends name their own pieces' cells.
spec fn are_joined_in_place(pieces: [Piece]) -> Bool {
  every at in 0..pieces.size {
    every join in pieces[at].joins { join.from.piece == at and join.is_in(pieces) }
  }
}

spec fn have_same_cells(pieces: [Piece], others: [Piece]) -> Bool {
  pieces.size == others.size and every at in 0..pieces.size {
    pieces[at].cell == others[at].cell and pieces[at].width == others[at].width
  }
}
