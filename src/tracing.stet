// Follows the lines of a drawing into closed loops.
//
// Every character of a line joins exactly two others. The firmest bonds are made first, and a
// character that has both its joins takes no more, so lines can run side by side without a gap.
part piece_rules

import ./grid { Cell, Step }
import ./ink { Bond, ink_at, ink_of, is_in_label, is_number, is_numeral, number_in, starts_label }
import ./mistake { Mistake }
import ./page { Page }

// A height that's typed into a line, in metres.
pub data Label { cell: Cell, height: u32 }

pub data Loop {
  cells: List<Cell>,  // Each is next to the one before it, and the first is next to the last.
  labels: List<Label>,
}

// One character of a line, or all the digits of a label.
type Piece { cell: Cell, width: Int = 1, joins: List<Join> = [] }

// A join's ends name their cells too, since a label has several.
type End { piece: Int, cell: Cell }
type Join { from: End, to: End, bond: Bond, has_gap: Bool }

fn Join.reversed(self) -> Join { Join { ..self, from: @to, to: @from } }

// Whether the two characters' ink doesn't really meet.
fn Join.is_tenuous(self) -> Bool { @has_gap or @bond == :against_label }

// Whether two joins of one piece make a turn that's sharper than a right angle.
fn Join.doubles_back(self, other: Join) -> Bool {
  @from.cell == other.from.cell and @to.cell.is_beside(other.to.cell)
}

// From these four, every pair of neighbours is seen once.
const forward_steps = [
  Step { down: 0, right: 1 },
  Step { down: 1, right: -1 },
  Step { down: 1, right: 0 },
  Step { down: 1, right: 1 },
]

pub spec fn has_label_at(loops: [Loop], cell: Cell) -> Bool {
  any found in loops {
    any label in found.labels { label.cell == cell }
  }
}

// Each label has the value of a whole number on the page, and the line runs through that number.
pub spec fn runs_through(page: Page, cells: [Cell], labels: [Label]) -> Bool {
  every label in labels {
    any width: Int {
      is_number(page, label.cell, width)
        and label.height == number_in(page, label.cell, width)
        and any cell in cells {
          cell.line == label.cell.line and 0 <= cell.column - label.cell.column < width
        }
    }
  }
}

// Returns loops that neither cross nor share a cell. They're in the reading order of their first
// characters, so each comes after all that enclose it.
pub fn find_loops(page: Page) -> List<Loop> {
  // Every number on the page becomes a label, and only of a loop that runs through it.
  claim if succeeds {
    every cell: Cell {
      if starts_label(page, cell) { has_label_at(result, cell) }
    }
  }

  claim if succeeds {
    every found in result { runs_through(page, found.cells, found.labels) }
  }

  var pieces = find_pieces(page)
  offers = possible_joins(page, pieces)
  for joins in offers { join_free_ends(edit pieces, joins) }

  if pieces.first_where(piece => piece.joins.size < 2) is some(loose) {
    fail Mistake { cell: loose.cell, problem: :open_line }
  }

  refuse_crossings(pieces)
  rivals = find_rivals(pieces, offers)
  refuse_strained_lines(pieces, rivals)

  var loops = List<Loop>(), is_traced = List.filled(pieces.size, false)
  for start in 0..pieces.size {
    invariant is_traced.size == pieces.size and every at in 0..start { is_traced[at] }
    invariant every at in 0..pieces.size {
      if is_traced[at] and starts_label(page, pieces[at].cell) {
        has_label_at(loops, pieces[at].cell)
      }
    }

    if not is_traced[start] { loops.push(follow(page, pieces, start, edit is_traced)) }
  }

  refuse_merged_loops(pieces, rivals, loops)
  loops
}

fn find_pieces(page: Page) -> List<Piece> {
  claim every cell: Cell {
    if starts_label(page, cell) {
      any piece in result { piece.cell == cell }
    }
  }

  claim every piece in result { piece.is_on(page) and piece.joins.is_empty() }

  var pieces = List<Piece>()
  inked = page.cells_where(char => ink_of(char) is not none)

  for at, cell in inked {
    invariant every seen in inked[..at] {
      if starts_label(page, seen) {
        any piece in pieces { piece.cell == seen }
      }
    }

    if not is_in_label(page, cell) {
      pieces.push(Piece { cell })
    } else if not is_in_label(page, Cell { ..cell, column: cell.column - 1 }) {
      pieces.push(Piece { cell, width: label_width(page, cell) })
    }
  }

  pieces
}

fn label_width(page: Page, first: Cell) -> Int {
  claim result >= 1 and not is_numeral(page, first.line, first.column + result)
  claim every column in first.column + 1..first.column + result {
    is_numeral(page, first.line, column)
  }

  var width = 1
  while is_in_label(page, Cell { ..first, column: first.column + width }) { width += 1 }
  width
}

fn Piece.cells(self) -> List<Cell> {
  List.filled_by(@width, right => Cell { ..@cell, column: @cell.column + right })
}

fn Piece.spans(self, column: Int) -> Bool { @cell.column <= column < @cell.column + @width }

// Returns a list for each kind of bond, firmest first.
fn possible_joins(page: Page, pieces: [Piece]) -> List<List<Join>> {
  claim every joins in result {
    every join in joins { join.is_in(pieces) }
  }

  var owners = Map<Cell, Int>()
  for index, piece in pieces {
    invariant are_owners(owners, pieces)

    for cell in piece.cells() { owners[cell] = index }
  }

  var by_bond = List.filled(Bond.all.size, List<Join>())
  for cell, piece in owners {
    invariant every joins in by_bond {
      every join in joins { join.is_in(pieces) }
    }

    here = ink_at(page, cell) else panic("pieces are made of ink")
    for step in forward_steps {
      next = cell.after(step)
      there = ink_at(page, next) else continue
      bond = ink.bond(here, there, step) else continue
      other = owners.get(next) else panic("all ink is in a piece")

      if step.is_diagonal() {
        // A label is joined only at its nearest digit, and parallel lines not even at their ends.
        if pieces[piece].spans(next.column) or pieces[other].spans(cell.column) { continue }
        if ink.runs_past(page, cell, next) or ink.runs_past(page, next, cell) { continue }
      }

      by_bond[Int(bond)].push(Join {
        from: End { piece, cell },
        to: End { piece: other, cell: next },
        bond,
        has_gap: ink.has_gap(here, there, step),
      })
    }
  }

  by_bond
}

// The joins are equally firm, so if a piece is offered more than it can take, there's no telling
// which were meant.
fn join_free_ends(edit pieces: [Piece], joins: [Join]) {
  proved require are_joined_in_place(pieces) and every join in joins { join.is_in(pieces) }
  claim if succeeds {
    have_same_cells(pieces, old pieces) and are_joined_in_place(pieces)
  }

  free = joins.filter(
    join => pieces[join.from.piece].joins.size < 2 and pieces[join.to.piece].joins.size < 2
  )
  for join in free {
    for way in [join, join.reversed()] {
      edit piece = pieces[way.from.piece]
      if piece.joins.size == 2 { fail Mistake { cell: way.from.cell, problem: :forked_line } }
      piece.joins.push(way)
    }
  }
}

// Two diagonal joins can cross without sharing a cell, and then they have the same midpoint.
fn refuse_crossings(pieces: [Piece]) {
  var midpoints = Set<(Int, Int)>()
  for piece in pieces {
    for join in piece.joins {
      (upper, lower) = (join.from.cell, join.to.cell)
      if lower.line <= upper.line or lower.column == upper.column { continue }
      midpoint = (upper.line + lower.line, upper.column + lower.column)
      if midpoints.has(midpoint) { fail Mistake { cell: upper, problem: :crossed_lines } }
      midpoints.add(midpoint)
    }
  }
}

// Returns the joins that weren't made, but that both pieces could switch to. Each is listed from
// both its ends.
fn find_rivals(pieces: [Piece], offers: [List<Join>]) -> List<Join> {
  var rivals = List<Join>()
  for joins in offers {
    for join in joins {
      ways = [join, join.reversed()]
      if not join.is_tenuous() and ways.all(way => pieces[way.from.piece].could_switch_to(way)) {
        rivals.extend(ways)
      }
    }
  }

  rivals
}

fn Piece.could_switch_to(self, other: Join) -> Bool {
  not @joins.has(other) and [0, 1].any(at => @could_replace(at, other))
}

// Whether another join could replace this one of the piece's two, without breaking a straight line
// or making a sharp turn.
fn Piece.could_replace(self, at: Int, other: Join) -> Bool {
  @joins[at].bond != :in_line and not other.doubles_back(@joins[1 - at])
}

// Where two lines touch, the firmest bond may lead from one into the other. What's left of them
// then often has to double back or jump a gap. So a line may do those only where it has no cleaner
// way to go.
fn refuse_strained_lines(pieces: [Piece], rivals: [Join]) {
  if rivals.first_where(rival => pieces[rival.from.piece].is_strained()) is some(rival) {
    fail Mistake { cell: rival.from.cell, problem: :forked_line }
  }
}

fn Piece.is_strained(self) -> Bool {
  @joins[0].doubles_back(@joins[1]) or @joins.any(join => join.is_tenuous())
}

// Two loops that touch may also run into each other with no strain, and become one loop with a
// waist. So a loop is refused if two rivals would cut it in two, and a stroke points along one of
// them. Without that, it's just a narrow neck.
fn refuse_merged_loops(pieces: [Piece], rivals: [Join], loops: [Loop]) {
  pointed = rivals.filter(rival => rival.bond is :pointing | :pointing_diagonally | :right_angle)
  if pointed.is_empty() { return }

  between = Map.of(rivals, rival => ((rival.from.piece, rival.to.piece), rival))
  owners = steps_from(Set.of(rivals.map(rival => rival.from.cell)), loops)
  for near in pointed {
    for out in near.replaces(pieces) {
      owner = owners.get((out.from.cell, out.to.cell)) else continue
      for back in near.reversed().replaces(pieces) {
        // The same loop goes out along one side of the waist, and comes back along the other.
        if owners.get((back.to.cell, back.from.cell)) != owner { continue }
        far = between.get((out.to.piece, back.to.piece)) else continue
        if far.replaces(pieces).has(out.reversed())
            and far.reversed().replaces(pieces).has(back.reversed()) {
          fail Mistake { cell: near.from.cell, problem: :forked_line }
        }
      }
    }
  }
}

// Returns the joins of its first piece that this one could replace.
fn Join.replaces(self, pieces: [Piece]) -> List<Join> {
  piece = pieces[@from.piece]
  [0, 1].filter(at => piece.could_replace(at, self)).map(at => piece.joins[at])
}

// Returns the steps that loops take from these cells, each with the index of its loop.
fn steps_from(starts: Set<Cell>, loops: [Loop]) -> Map<(Cell, Cell), Int> {
  var steps = Map<(Cell, Cell), Int>()
  for index, found in loops {
    for at, cell in found.cells {
      if starts.has(cell) {
        steps[(cell, found.cells[(at + 1) % found.cells.size])] = index
      }
    }
  }

  steps
}

fn follow(page: Page, pieces: [Piece], start: Int, edit is_traced: [Bool]) -> Loop {
  proved require is_traced.size == pieces.size and are_joined_in_place(pieces)
  proved require every piece in pieces { piece.is_on(page) }
  claim if succeeds {
    is_traced[start] and runs_through(page, result.cells, result.labels)
  }

  claim if succeeds {
    every at in 0..pieces.size {
      if (old is_traced)[at] {
        is_traced[at]
      } else if is_traced[at] and starts_label(page, pieces[at].cell) {
        any label in result.labels { label.cell == pieces[at].cell }
      }
    }
  }

  var cells = List<Cell>(), labels = List<Label>(), arrival = pieces[start].joins[1].reversed()
  while not is_traced[arrival.to.piece] {
    invariant (is_traced[start] or arrival.to.piece == start) and arrival.is_in(pieces)
    invariant runs_through(page, cells, labels)

    is_traced[arrival.to.piece] = true
    piece = pieces[arrival.to.piece]
    departure = piece.joins.first_where(join => join.to != arrival.from)
      else panic("a piece joins two others")

    // A line runs through a label only from where it arrives to where it leaves.
    var cell = arrival.to.cell
    cells.push(cell)
    while cell != departure.from.cell {
      cell.column += (departure.from.cell.column - cell.column).sign()
      cells.push(cell)
    }

    if is_in_label(page, piece.cell) { labels.push(read_label(page, piece)) }
    arrival = departure
  }

  labels.sort_by(label => label.cell)
  Loop { cells, labels }
}

fn read_label(page: Page, piece: Piece) -> Label {
  claim if succeeds {
    result.cell == piece.cell and result.height == number_in(page, piece.cell, piece.width)
  }

  var height: u32 = 0
  for cell in piece.cells() {
    digit = page.at(cell).to_digit(10) else continue
    height = u32.of(10 * Int(height) + digit)
      else fail Mistake { cell: piece.cell, problem: :label_too_large }
  }

  Label { cell: piece.cell, height }
}
