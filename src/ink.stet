// The characters that lines are drawn with, and how firmly two neighbours hold together.
import ./grid { Cell, Step }
import ./numbers
import ./page { Page }

pub type Ink =
  | stroke(Step)  // It runs along this step and its opposite.
  | corner
  | low_corner
  | high_corner
  | digit

pub table ink_of(char: Char) -> Ink? {
  '-' or '_'        => :stroke(Step { down: 0, right: 1 })
  '|' or '(' or ')' => :stroke(Step { down: 1, right: 0 })
  '/'               => :stroke(Step { down: 1, right: -1 })
  '\\'              => :stroke(Step { down: 1, right: 1 })
  '+' or '#' or '*' => :corner
  '.' or ','        => :low_corner
  '\'' or '`'       => :high_corner
  '0'..='9'         => :digit
  else              => none
}

// Every character of a label counts as a digit, even a thousands mark that looks like a corner.
pub fn ink_at(page: Page, cell: Cell) -> Ink? {
  claim (result is some(:digit)) == numbers.is_numeral(page, cell.line, cell.column)

  if numbers.is_in_label(page, cell) { :digit } else { ink_of(page.at(cell)) }
}

// The ways that two neighbours can join, firmest first.
pub type Bond =
  | in_line              // --
  | pointing             // -+
  | pointing_diagonally  // a / that leads up to a corner
  | right_angle          // a | under the end of a row of -
  | touching             // /\
  | touching_diagonally
  | apart          // a ' above its neighbour, or a . below it
  | against_label  // a _ over a digit, or a | beside one

// How a character lies towards a neighbour.
type Aim = straight | loose | sideways

fn Ink.aim(self, step: Step) -> Aim {
  :stroke(along) = self else return :loose
  if along.down * step.right == along.right * step.down { return :straight }
  if along.down * step.down + along.right * step.right == 0 { :sideways } else { :loose }
}

// Returns none if the two can't join. They're in reading order, and `step` leads from the first to
// the second. Strokes that `are_parallel` don't join either, whatever their bond.
pub fn bond(first: Ink, second: Ink, step: Step) -> Bond? {
  // Stacked numbers belong to different lines on a steep slope.
  if first is :digit and second is :digit { return none }
  found = bond_of_aims(first.aim(step), second.aim(step), step.is_diagonal()) else {
    // A label may have replaced the very stroke that the line turned into.
    hides_stroke = (first is :digit or second is :digit) and not step.is_diagonal()
    return if hides_stroke { :against_label } else { none }
  }

  is_weak = found is :touching | :touching_diagonally
  if is_weak and has_gap(first, second, step) { :apart } else { found }
}

// Whether paper shows between two neighbours in reading order, as it does under a ' or over a .
pub fn has_gap(first: Ink, second: Ink, step: Step) -> Bool {
  step.down == 1 and (first is :high_corner or second is :low_corner)
}

table bond_of_aims(first: Aim, second: Aim, is_diagonal: Bool) -> Bond? {
  :straight           | :straight           | _     => :in_line
  :loose              | :loose              | false => :touching
  :loose              | :loose              | true  => :touching_diagonally
  :straight or :loose | :straight or :loose | false => :pointing
  :straight or :loose | :straight or :loose | true  => :pointing_diagonally
  :sideways or :loose | :sideways or :loose | _     => none
  _                   | _                   | false => :right_angle
  _                   | _                   | true  => :touching_diagonally
}

// Whether a cell and its neighbour are strokes of two lines that run side by side, as on a steep
// slope. They are if they're abreast, or if one's level or upright line runs on past the other.
pub fn are_parallel(page: Page, cell: Cell, step: Step) -> Bool {
  next = cell.after(step)
  kind = ink_of(page.at(cell)) else return false
  :stroke(along) = kind else return false
  if ink_of(page.at(next)) != kind or kind.aim(step) == :straight { return false }
  if not step.is_diagonal() { return true }
  not along.is_diagonal()
    and (runs_past(page, cell, next, along) or runs_past(page, next, cell, along))
}

// Whether the line through `cell` goes on to be abreast of `other`, which is diagonally next to it.
// A character that differs from both its neighbours draws a turn instead, as a - does after two
// rows of _.
fn runs_past(page: Page, cell: Cell, other: Cell, along: Step) -> Bool {
  char = page.at(cell)
  is_level = along.down == 0
  abreast = page.at(
    if is_level { Cell { ..cell, column: other.column } } else { Cell { ..cell, line: other.line } }
  )
  (ink_of(abreast) == ink_of(char) or abreast.is_digit())
    and (char == abreast or char == page.at(other))
}
