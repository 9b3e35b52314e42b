// What a number is, in the terms that claims use. These share no code with the reading of labels.
part of numbers

// A digit, or an apostrophe that has a digit before it and three after it.
pub spec fn is_numeral(page: Page, line: Int, column: Int) -> Bool {
  page.typed(line, column) is '0'..='9'
    or (page.typed(line, column) == '\''
      and page.typed(line, column - 1) is '0'..='9'
      and every right in 1..=3 { page.typed(line, column + right) is '0'..='9' })
}

pub spec fn starts_label(page: Page, cell: Cell) -> Bool {
  is_numeral(page, cell.line, cell.column) and not is_numeral(page, cell.line, cell.column - 1)
}

// A label starts at this cell, though it reads as the rest of the number before it.
pub spec fn starts_midway(page: Page, cell: Cell) -> Bool {
  starts_label(page, cell)
    and page.typed(cell.line, cell.column - 1) is '\'' | ',' | '.'
    and is_numeral(page, cell.line, cell.column - 2)
}

// These cells hold all of one number, and nothing else.
pub spec fn is_number(page: Page, first: Cell, width: Int) -> Bool {
  starts_label(page, first)
    and width >= 1
    and not is_numeral(page, first.line, first.column + width)
    and every column in first.column + 1..first.column + width {
      is_numeral(page, first.line, column)
    }
}

// The value of the digits in these cells.
pub spec fn number_in(page: Page, first: Cell, width: Int) -> Int {
  if width <= 0 { return 0 }
  (before, last) =
    (number_in(page, first, width - 1), page.typed(first.line, first.column + width - 1))
  if last is '0'..='9' { 10 * before + Int(last) - Int('0') } else { before }
}
