// Follows the lines of a drawing into closed loops, in four steps:
//
// 1. pieces.stet cuts the drawing into pieces, and joins each to two others. It refuses a fork.
// 2. tangles.stet refuses loose ends, lines that cross, and lines that are strained.
// 3. This file follows the joins round each loop, and collects its labels.
// 4. tangles.stet refuses a loop that could as well be two loops that touch.
part pieces, tangles, piece_rules

import ./grid { Cell, Step }
import ./ink { Bond, ink_at, ink_of }
import ./mistake { Mistake }
import ./numbers { Label, is_in_label, is_number, is_numeral, number_in, starts_label }
import ./page { Page }

pub data Loop {
  cells: List<Cell>,  // Each is next to the one before it, and the first is next to the last.
  labels: List<Label>,
}

pub spec fn has_label_at(loops: [Loop], cell: Cell) -> Bool {
  any found in loops {
    any label in found.labels { label.cell == cell }
  }
}

// Each label has the value of a whole number on the page, and the line runs through that number.
pub spec fn runs_through(page: Page, cells: [Cell], labels: [Label]) -> Bool {
  every label in labels {
    any width: Int {
      is_number(page, label.cell, width)
        and label.height == number_in(page, label.cell, width)
        and any cell in cells {
          cell.line == label.cell.line and 0 <= cell.column - label.cell.column < width
        }
    }
  }
}

// Returns loops that neither cross nor share a cell. They're in the reading order of their first
// characters, so each comes after all that enclose it.
pub fn find_loops(page: Page) -> List<Loop> {
  // Every number on the page becomes a label, and only of a loop that runs through it.
  claim if succeeds {
    every cell: Cell {
      if starts_label(page, cell) { has_label_at(result, cell) }
    }
  }

  claim if succeeds {
    every found in result { runs_through(page, found.cells, found.labels) }
  }

  var pieces = find_pieces(page)
  offers = possible_joins(page, pieces)
  for joins in offers { join_free_ends(edit pieces, joins) }

  refuse_loose_ends(pieces)
  refuse_crossings(pieces)
  rivals = find_rivals(pieces, offers)
  refuse_strained_lines(pieces, rivals)

  var loops = List<Loop>(), is_traced = List.filled(pieces.size, false)
  for start in 0..pieces.size {
    invariant is_traced.size == pieces.size and every at in 0..start { is_traced[at] }
    invariant every at in 0..pieces.size {
      if is_traced[at] and starts_label(page, pieces[at].cell) {
        has_label_at(loops, pieces[at].cell)
      }
    }

    if not is_traced[start] { loops.push(follow(page, pieces, start, edit is_traced)) }
  }

  refuse_merged_loops(pieces, rivals, loops)
  loops
}

fn follow(page: Page, pieces: [Piece], start: Int, edit is_traced: [Bool]) -> Loop {
  proved require is_traced.size == pieces.size and are_joined_in_place(pieces)
  proved require every piece in pieces { piece.is_on(page) }
  claim if succeeds {
    is_traced[start] and runs_through(page, result.cells, result.labels)
  }

  claim if succeeds {
    every at in 0..pieces.size {
      if (old is_traced)[at] {
        is_traced[at]
      } else if is_traced[at] and starts_label(page, pieces[at].cell) {
        any label in result.labels { label.cell == pieces[at].cell }
      }
    }
  }

  var cells = List<Cell>(), labels = List<Label>(), arrival = pieces[start].joins[1].reversed()
  while not is_traced[arrival.to.piece] {
    invariant (is_traced[start] or arrival.to.piece == start) and arrival.is_in(pieces)
    invariant runs_through(page, cells, labels)

    is_traced[arrival.to.piece] = true
    piece = pieces[arrival.to.piece]
    departure = piece.joins.first_where(join => join.to != arrival.from)
      else panic("a piece joins two others")

    // A line runs through a label only from where it arrives to where it leaves.
    var cell = arrival.to.cell
    cells.push(cell)
    while cell != departure.from.cell {
      cell.column += (departure.from.cell.column - cell.column).sign()
      cells.push(cell)
    }

    if is_in_label(page, piece.cell) {
      labels.push(numbers.read_label(page, piece.cell, piece.width))
    }

    arrival = departure
  }

  labels.sort_by(label => label.cell)
  Loop { cells, labels }
}
