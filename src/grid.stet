// Positions on a typed page.

// Where a character is in its file. Both numbers count from 1, as an editor's do.
pub data Cell { line: Int, column: Int }

pub Cell is Shown {
  fn text(self) -> Text { "{@line}:{@column}" }
}
