// Refuses joins that leave a line open, or that may not be the ones that were meant.
part of tracing

fn refuse_loose_ends(pieces: [Piece]) {
  if pieces.first_where(piece => piece.joins.size < 2) is some(loose) {
    fail Mistake { cell: loose.cell, problem: :open_line }
  }
}

// Two diagonal joins can cross without sharing a cell, and then they have the same midpoint.
fn refuse_crossings(pieces: [Piece]) {
  var midpoints = Set<(Int, Int)>()
  for piece in pieces {
    for join in piece.joins {
      (upper, lower) = (join.from.cell, join.to.cell)
      if lower.line <= upper.line or lower.column == upper.column { continue }
      midpoint = (upper.line + lower.line, upper.column + lower.column)
      if midpoints.has(midpoint) { fail Mistake { cell: upper, problem: :crossed_lines } }
      midpoints.add(midpoint)
    }
  }
}

// Returns the joins that weren't made, but that both pieces could switch to. Each is listed from
// both its ends.
fn find_rivals(pieces: [Piece], offers: [List<Join>]) -> List<Join> {
  var rivals = List<Join>()
  for joins in offers {
    for join in joins {
      ways = [join, join.reversed()]
      if not join.is_tenuous() and ways.all(way => pieces[way.from.piece].could_switch_to(way)) {
        rivals.extend(ways)
      }
    }
  }

  rivals
}

// Whether the two characters' ink doesn't really meet.
fn Join.is_tenuous(self) -> Bool { @has_gap or @bond == :against_label }

fn Piece.could_switch_to(self, other: Join) -> Bool {
  not @joins.has(other) and [0, 1].any(at => @could_replace(at, other))
}

// Whether another join could replace this one of the piece's two, without breaking a straight line
// or making a sharp turn.
fn Piece.could_replace(self, at: Int, other: Join) -> Bool {
  @joins[at].bond != :in_line and not other.doubles_back(@joins[1 - at])
}

// Whether two joins of one piece make a turn that's sharper than a right angle.
fn Join.doubles_back(self, other: Join) -> Bool {
  @from.cell == other.from.cell and @to.cell.is_beside(other.to.cell)
}

// Where two lines touch, the firmest bond may lead from one into the other. What's left of them
// then often has to double back or jump a gap. So a line may do those only where it has no cleaner
// way to go.
fn refuse_strained_lines(pieces: [Piece], rivals: [Join]) {
  if rivals.first_where(rival => pieces[rival.from.piece].is_strained()) is some(rival) {
    fail Mistake { cell: rival.from.cell, problem: :forked_line }
  }
}

fn Piece.is_strained(self) -> Bool {
  @joins[0].doubles_back(@joins[1]) or @joins.any(join => join.is_tenuous())
}

// Two loops that touch may also run into each other with no strain, and become one loop with a
// waist. So a loop is refused if two rivals would cut it in two, and a stroke points along one of
// them. Without that, it's just a narrow neck.
fn refuse_merged_loops(pieces: [Piece], rivals: [Join], loops: [Loop]) {
  pointed = rivals.filter(rival => rival.bond is :pointing | :pointing_diagonally | :right_angle)
  if pointed.is_empty() { return }

  between = Map.of(rivals, rival => ((rival.from.piece, rival.to.piece), rival))
  owners = steps_from(Set.of(rivals.map(rival => rival.from.cell)), loops)
  for near in pointed {
    for out in near.replaces(pieces) {
      owner = owners.get((out.from.cell, out.to.cell)) else continue
      for back in near.reversed().replaces(pieces) {
        // The same loop goes out along one side of the waist, and comes back along the other.
        if owners.get((back.to.cell, back.from.cell)) != owner { continue }
        far = between.get((out.to.piece, back.to.piece)) else continue
        if far.replaces(pieces).has(out.reversed())
            and far.reversed().replaces(pieces).has(back.reversed()) {
          fail Mistake { cell: near.from.cell, problem: :forked_line }
        }
      }
    }
  }
}

// Returns the joins of its first piece that this one could replace.
fn Join.replaces(self, pieces: [Piece]) -> List<Join> {
  piece = pieces[@from.piece]
  [0, 1].filter(at => piece.could_replace(at, self)).map(at => piece.joins[at])
}

// Returns the steps that loops take from these cells, each with the index of its loop.
fn steps_from(starts: Set<Cell>, loops: [Loop]) -> Map<(Cell, Cell), Int> {
  var steps = Map<(Cell, Cell), Int>()
  for index, found in loops {
    for at, cell in found.cells {
      if starts.has(cell) {
        steps[(cell, found.cells[(at + 1) % found.cells.size])] = index
      }
    }
  }

  steps
}
