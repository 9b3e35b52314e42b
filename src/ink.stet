// The characters that lines are drawn with, and how firmly two neighbours hold together.
import ./grid { Cell, Step }
import ./page { Page }

pub type Ink =
  | stroke(Step)  // It runs along this step and its opposite.
  | corner
  | low_corner
  | high_corner
  | digit

pub table ink_of(char: Char) -> Ink? {
  '-' or '_'        => :stroke(Step { down: 0, right: 1 })
  '|' or '(' or ')' => :stroke(Step { down: 1, right: 0 })
  '/'               => :stroke(Step { down: 1, right: -1 })
  '\\'              => :stroke(Step { down: 1, right: 1 })
  '+' or '#' or '*' => :corner
  '.' or ','        => :low_corner
  '\'' or '`'       => :high_corner
  '0'..='9'         => :digit
  else              => none
}

// The apostrophe in a Swiss number such as 1'250 is part of the label, and not a corner.
pub fn ink_at(page: Page, cell: Cell) -> Ink? {
  char = page.at(cell)
  separates_thousands = char == '\''
    and [-1, 1, 2, 3].all(right => page.at(Cell { ..cell, column: cell.column + right }).is_digit())
  if separates_thousands { :digit } else { ink_of(char) }
}

pub fn is_in_label(page: Page, cell: Cell) -> Bool {
  claim result == is_numeral(page, cell.line, cell.column)

  ink_at(page, cell) is some(:digit)
}

// A digit, or an apostrophe that has a digit before it and three after it.
pub spec fn is_numeral(page: Page, line: Int, column: Int) -> Bool {
  page.typed(line, column) is '0'..='9'
    or (page.typed(line, column) == '\''
      and page.typed(line, column - 1) is '0'..='9'
      and every right in 1..=3 { page.typed(line, column + right) is '0'..='9' })
}

pub spec fn starts_label(page: Page, cell: Cell) -> Bool {
  is_numeral(page, cell.line, cell.column) and not is_numeral(page, cell.line, cell.column - 1)
}

// Between two digits, a reader takes one of these for part of the number.
pub fn is_separator(char: Char) -> Bool { char is '\'' | ',' | '.' }

// A label starts at this cell, though it reads as the rest of the number before it.
pub spec fn starts_midway(page: Page, cell: Cell) -> Bool {
  starts_label(page, cell)
    and is_separator(page.typed(cell.line, cell.column - 1))
    and is_numeral(page, cell.line, cell.column - 2)
}

// These cells hold all of one number, and nothing else.
pub spec fn is_number(page: Page, first: Cell, width: Int) -> Bool {
  starts_label(page, first)
    and width >= 1
    and not is_numeral(page, first.line, first.column + width)
    and every column in first.column + 1..first.column + width {
      is_numeral(page, first.line, column)
    }
}

// The value of the digits in these cells.
pub spec fn number_in(page: Page, first: Cell, width: Int) -> Int {
  if width <= 0 { return 0 }
  (before, last) =
    (number_in(page, first, width - 1), page.typed(first.line, first.column + width - 1))
  if last is '0'..='9' { 10 * before + Int(last) - Int('0') } else { before }
}

// The ways that two neighbours can join, firmest first.
pub type Bond =
  | in_line              // --
  | pointing             // -+
  | pointing_diagonally  // a / that leads up to a corner
  | right_angle          // a | under the end of a row of -
  | touching             // /\
  | touching_diagonally
  | apart          // a ' above its neighbour, or a . below it
  | against_label  // a _ over a digit, or a | beside one

// How a character lies towards a neighbour.
type Aim = straight | loose | sideways

fn Ink.aim(self, step: Step) -> Aim {
  :stroke(along) = self else return :loose
  if along.down * step.right == along.right * step.down { return :straight }
  if along.down * step.down + along.right * step.right == 0 { :sideways } else { :loose }
}

// Returns none if the two can't join. They're in reading order, and `step` leads from the first to
// the second. Strokes that `are_parallel` don't join either, whatever their bond.
pub fn bond(first: Ink, second: Ink, step: Step) -> Bond? {
  // Stacked numbers belong to different lines on a steep slope.
  if first is :digit and second is :digit { return none }
  found = bond_of_aims(first.aim(step), second.aim(step), step.is_diagonal()) else {
    // A label may have replaced the very stroke that the line turned into.
    hides_stroke = (first is :digit or second is :digit) and not step.is_diagonal()
    return if hides_stroke { :against_label } else { none }
  }

  is_weak = found is :touching | :touching_diagonally
  if is_weak and has_gap(first, second, step) { :apart } else { found }
}

// Whether paper shows between two neighbours in reading order, as it does under a ' or over a .
pub fn has_gap(first: Ink, second: Ink, step: Step) -> Bool {
  step.down == 1 and (first is :high_corner or second is :low_corner)
}

table bond_of_aims(first: Aim, second: Aim, is_diagonal: Bool) -> Bond? {
  :straight           | :straight           | _     => :in_line
  :loose              | :loose              | false => :touching
  :loose              | :loose              | true  => :touching_diagonally
  :straight or :loose | :straight or :loose | false => :pointing
  :straight or :loose | :straight or :loose | true  => :pointing_diagonally
  :sideways or :loose | :sideways or :loose | _     => none
  _                   | _                   | false => :right_angle
  _                   | _                   | true  => :touching_diagonally
}

// Whether a cell and its neighbour are strokes of two lines that run side by side, as on a steep
// slope. They are if they're abreast, or if one's level or upright line runs on past the other.
pub fn are_parallel(page: Page, cell: Cell, step: Step) -> Bool {
  next = cell.after(step)
  kind = ink_of(page.at(cell)) else return false
  :stroke(along) = kind else return false
  if ink_of(page.at(next)) != kind or kind.aim(step) == :straight { return false }
  if not step.is_diagonal() { return true }
  not along.is_diagonal()
    and (runs_past(page, cell, next, along) or runs_past(page, next, cell, along))
}

// Whether the line through `cell` goes on to be abreast of `other`, which is diagonally next to it.
// A character that differs from both its neighbours draws a turn instead, as a - does after two
// rows of _.
fn runs_past(page: Page, cell: Cell, other: Cell, along: Step) -> Bool {
  char = page.at(cell)
  is_level = along.down == 0
  abreast = page.at(
    if is_level { Cell { ..cell, column: other.column } } else { Cell { ..cell, line: other.line } }
  )
  (ink_of(abreast) == ink_of(char) or abreast.is_digit())
    and (char == abreast or char == page.at(other))
}
