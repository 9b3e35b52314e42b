// Positions on a typed page.

// Where a character is in its file. Both numbers count from 1, as an editor's do.
pub data Cell { line: Int, column: Int }

pub Cell is Shown {
  fn text(self) -> Text { "{@line}:{@column}" }
}

// A move to one of a cell's eight neighbours.
pub data Step { down: Int, right: Int }

pub fn Step.is_diagonal(self) -> Bool { @down != 0 and @right != 0 }

pub fn Cell.after(self, step: Step) -> Cell {
  Cell { line: @line + step.down, column: @column + step.right }
}
