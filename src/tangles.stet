// Refuses joins that leave a line open, or that may not be the ones that were meant.
part of tracing

fn refuse_loose_ends(pieces: [Piece]) {
  if pieces.first_where(piece => piece.joins.size < 2) is some(loose) {
    fail Mistake { cell: loose.cell, problem: :open_line }
  }
}

// Two diagonal joins can cross without sharing a cell, and then they have the same midpoint.
fn refuse_crossings(pieces: [Piece]) {
  var midpoints = Set<(Int, Int)>()
  for piece in pieces {
    for join in piece.joins {
      (upper, lower) = (join.from.cell, join.to.cell)
      if lower.line <= upper.line or lower.column == upper.column { continue }
      midpoint = (upper.line + lower.line, upper.column + lower.column)
      if midpoints.has(midpoint) { fail Mistake { cell: upper, problem: :crossed_lines } }
      midpoints.add(midpoint)
    }
  }
}

// A rival is a join that wasn't made, but that both its pieces would accept in place of one that
// was. Each is listed from both its ends.
fn find_rivals(pieces: [Piece], offers: [List<Join>]) -> List<Join> {
  var rivals = List<Join>()
  for joins in offers {
    for join in joins {
      ways = [join, join.reversed()]
      if not join.is_tenuous() and ways.all(way => pieces[way.from.piece].would_accept(way)) {
        rivals.extend(ways)
      }
    }
  }

  rivals
}

fn Piece.would_accept(self, offer: Join) -> Bool {
  not @joins.has(offer) and [0, 1].any(at => @can_spare(at, offer))
}

// Whether the piece could give up this one of its two joins for the offer, without breaking a
// straight line or making a sharp turn.
fn Piece.can_spare(self, at: Int, offer: Join) -> Bool {
  @joins[at].bond != :in_line and not offer.doubles_back(@joins[1 - at])
}

// Whether the two characters' ink doesn't really meet.
fn Join.is_tenuous(self) -> Bool { @has_gap or @bond == :against_label }

// Whether two joins of one piece make a turn that's sharper than a right angle.
fn Join.doubles_back(self, other: Join) -> Bool {
  @from.cell == other.from.cell and @to.cell.is_beside(other.to.cell)
}

// Where two lines touch, the firmest bond may lead from one into the other. What's left of them
// then often has to double back or jump a gap. So a line may do those only where it has no cleaner
// way to go.
fn refuse_strained_lines(pieces: [Piece], rivals: [Join]) {
  if rivals.first_where(rival => pieces[rival.from.piece].is_strained()) is some(rival) {
    fail Mistake { cell: rival.from.cell, problem: :forked_line }
  }
}

fn Piece.is_strained(self) -> Bool {
  @joins[0].doubles_back(@joins[1]) or @joins.any(join => join.is_tenuous())
}

// Two loops that touch may also run into each other with no strain, and become one loop with a
// waist. So a loop is refused if two rivals would cut it in two, and a stroke points along one of
// them. Without that, it's just a narrow neck.
fn refuse_merged_loops(pieces: [Piece], rivals: [Join], loops: [Loop]) {
  pointed = rivals.filter(rival => rival.bond is :pointing | :pointing_diagonally | :right_angle)

  // This is only for speed. Boxes that touch at their corners have many rivals but no pointed one,
  // and the maps below would double the memory that a page of them takes.
  if pointed.is_empty() { return }

  rival_between = Map.of(rivals, rival => ((rival.from.piece, rival.to.piece), rival))
  loop_taking = steps_from(Set.of(rivals.map(rival => rival.from.cell)), loops)
  for rival in pointed {
    if cuts_a_waist(rival, pieces, rival_between, loop_taking) {
      fail Mistake { cell: rival.from.cell, problem: :forked_line }
    }
  }
}

// Whether this rival and a second one would cut a loop in two. At a waist, one loop goes from piece
// a to piece b, and later comes back from c to d. The rivals, which are dotted here, would close it
// off on either side:
//
//     -> a -> b ->
//        :    :
//     <- d <- c <-
fn cuts_a_waist(
  a_to_d: Join,
  pieces: [Piece],
  rival_between: Map<(Int, Int), Join>,
  loop_taking: Map<(Cell, Cell), Int>,
) -> Bool {
  for a_to_b in displaced_by(a_to_d, pieces) {
    outward_loop = loop_taking.get((a_to_b.from.cell, a_to_b.to.cell)) else continue
    for d_to_c in displaced_by(a_to_d.reversed(), pieces) {
      c_to_d = d_to_c.reversed()
      if loop_taking.get((c_to_d.from.cell, c_to_d.to.cell)) != outward_loop { continue }
      b_to_c = rival_between.get((a_to_b.to.piece, c_to_d.from.piece)) else continue
      if displaced_by(b_to_c, pieces).has(a_to_b.reversed())
          and displaced_by(b_to_c.reversed(), pieces).has(c_to_d) {
        return true
      }
    }
  }

  false
}

// Returns the joins that the rival's first piece could give up for it.
fn displaced_by(rival: Join, pieces: [Piece]) -> List<Join> {
  piece = pieces[rival.from.piece]
  [0, 1].filter(at => piece.can_spare(at, rival)).map(at => piece.joins[at])
}

// Returns the steps that loops take from these cells, each with the index of its loop.
fn steps_from(starts: Set<Cell>, loops: [Loop]) -> Map<(Cell, Cell), Int> {
  var steps = Map<(Cell, Cell), Int>()
  for index, found in loops {
    for at, cell in found.cells {
      if starts.has(cell) {
        steps[(cell, found.cells[(at + 1) % found.cells.size])] = index
      }
    }
  }

  steps
}
