import ./drawings { sketch_of }

// Surveys a crater in a hill, and two separate knolls. Each argument is three characters of a line.
fn survey(
  foot: Str,
  rim: Str,
  crater: Str,
  knoll: Str = "---",
  other: Str = "---",
  given: [(Int, u32)] = [],
) -> Survey {
  sketch_of([
    "+---{foot}-----+",
    "| +-{rim}---+ |",
    "| | .{crater}. | |",
    "| | | v | | |  .{knoll}.  .{other}.",
    "| | '---' | |  '---'  '---'",
    "| +-------+ |",
    "+-----------+",
  ]).survey(Map.of(given, pair => pair))
}

fn Survey.quarrels(self) -> List<Text> {
  @conflicts.map(conflict => match conflict {
    :within_group(clues) => "within {clues.map(clue => clue.height)}"
    :between_groups(clues) => "between {clues.map(clue => clue.height)}"
  })
}

test "any one label settles its own group and no other" {
  found =
    each(survey("105", "---", "---"), survey("---", "115", "---"), survey("---", "---", "115"))
  expect found == Survey { heights: [105, 115, 115, none, none], conflicts: [], given: Set() }
}

test "a majority doesn't overrule a label, and other groups keep their heights" {
  found = survey("100", "110", "100", "300")
  expect found.heights == [none, none, none, 300, none]
  expect found.quarrels() == ["within [100, 110, 100]"]
}

test "separate groups must be whole intervals apart" {
  found = survey("100", "---", "---", "305")
  expect found.heights == [none, none, none, none, none]
  expect found.quarrels() == ["between [100, 305]"]
  expect survey("100", "100", "---", "305", "300").quarrels()
    == ["within [100, 100]", "between [305, 300]"]
}

test "each disputed group has its own conflict, and a sound one between them is in neither" {
  found = sketch_of([`.-10-. .-35-. .-50-.`, `'-20-' '-35-' '-61-'`]).survey()
  expect found.heights == [none, 35, none]
  expect found.quarrels() == ["within [10, 20]", "within [50, 61]"]
}

test "two labels on one line can conflict" {
  expect sketch_of([`.-10-.`, `'-20-'`]).survey().quarrels() == ["within [10, 20]"]
  expect sketch_of([`.-10-.`, `'-10-'`]).survey()
    == Survey { heights: [10], conflicts: [], given: Set() }
}

test "a given height settles its own group and no other" {
  pair: (Int, u32) = each((0, 105), (1, 115), (2, 115))
  expect survey("---", "---", each("---", "115"), given: [pair])
    == Survey { heights: [105, 115, 115, none, none], conflicts: [], given: Set.of([pair.0]) }
}

test "a given height overrules no label, and no other given height" {
  found = survey("100", "---", "---", "300", given: [(0, 110)])
  expect found.heights == [none, none, none, 300, none]
  expect found.quarrels() == ["within [100, 110]"]
  expect survey("100", "---", "---", given: [(2, 120)]).quarrels() == ["within [100, 120]"]
  expect survey("---", "---", "---", given: [(2, 120), (1, 130)]).quarrels()
    == ["within [130, 120]"]
}

test "a given height doesn't settle a conflict between labels" {
  found = survey("100", "100", "---", given: [(0, 100)])
  expect found.heights == [none, none, none, none, none]
  expect found.quarrels() == ["within [100, 100, 100]"]
}

test "a given height must be whole intervals from other groups" {
  found = each(
    survey("100", "---", "---", given: [(3, 305)]),
    survey("---", "---", "---", given: [(3, 305), (0, 100)]),
  )
  expect found.heights == [none, none, none, none, none]
  expect found.quarrels() == ["between [100, 305]"]
}

expect survey("---", "---", "---").heights.all(height => height is none)
expect survey("---", "-3-", "---").heights[0] == -7
