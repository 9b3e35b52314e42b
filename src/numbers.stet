// What makes a number, both as it's read from a sketch and as it's written into the completed one.
//
// A label is a row of digits, which may have Swiss thousands marks, as in 1'250. A person sees more
// than that as one number, such as 1,200 or [-20]. So a sketch mustn't have two labels that look
// like one, and a height mustn't be written where it would look like part of another.
part number_rules

import ./grid { Cell, Step }
import ./mistake { Mistake }
import ./page { Page }

// A height that's typed into a line, in metres.
pub data Label { cell: Cell, height: u32 }

// Whether the program reads this cell of a sketch as part of a label.
pub fn is_in_label(page: Page, cell: Cell) -> Bool {
  claim result == is_numeral(page, cell.line, cell.column)

  char = page.at(cell)
  is_thousands_mark = char == '\''
    and [-1, 1, 2, 3].all(right => page.at(Cell { ..cell, column: cell.column + right }).is_digit())
  char.is_digit() or is_thousands_mark
}

pub fn label_width(page: Page, first: Cell) -> Int {
  claim result >= 1 and not is_numeral(page, first.line, first.column + result)
  claim every column in first.column + 1..first.column + result {
    is_numeral(page, first.line, column)
  }

  var width = 1
  while is_in_label(page, Cell { ..first, column: first.column + width }) { width += 1 }
  width
}

pub fn read_label(page: Page, first: Cell, width: Int) -> Label {
  claim if succeeds {
    result.cell == first and result.height == number_in(page, first, width)
  }

  var height: u32 = 0
  for right in 0..width {
    digit = page.at(Cell { ..first, column: first.column + right }).to_digit(10) else continue
    height = u32.of(10 * Int(height) + digit)
      else fail Mistake { cell: first, problem: :label_too_large }
  }

  Label { cell: first, height }
}

// Between two digits, a person takes one of these for part of the number.
fn is_separator(char: Char) -> Bool { char is '\'' | ',' | '.' }

// A separator between two digits has to be a thousands mark.
pub fn refuse_broken_numbers(page: Page) {
  claim if succeeds {
    every cell: Cell { not starts_midway(page, cell) }
  }

  (left, right) = (Step { down: 0, right: -1 }, Step { down: 0, right: 1 })
  var cell = page.cells_where(is_separator).first_where(mark => {
    page.at(mark.after(left)).is_digit()
      and page.at(mark.after(right)).is_digit()
      and not is_in_label(page, mark)
  }) else return

  while is_in_label(page, cell.after(left)) { cell = cell.after(left) }
  fail Mistake { cell, problem: :broken_number }
}

// How the completed sketch writes a height. A bare minus sign would pass for part of the line.
pub fn written(metres: Int) -> Text {
  if metres < 0 { "[{metres}]" } else { "{metres}" }
}

// Whether a height that's written in these cells wouldn't run into a number on either side.
pub fn is_clear(page: Page, first: Cell, width: Int) -> Bool {
  [(-1, -2), (width, width + 1)].all(((near, far)) => {
    next = page.at(Cell { ..first, column: first.column + near })
    beyond = page.at(Cell { ..first, column: first.column + far })
    not can_end_a_number(next) and not (is_separator(next) and can_end_a_number(beyond))
  })
}

// Whether a number in the completed sketch can start or end with this. Unlike `is_in_label`, it
// counts the brackets of a written height, and not a thousands mark, which is never at an end.
fn can_end_a_number(char: Char) -> Bool { char is '0'..='9' | '[' | ']' }
