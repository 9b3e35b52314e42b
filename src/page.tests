test "a page has a title, an interval and a drawing" {
  page = Page.read("Übung 1\n\ninterval: 20 m\n +\n")
  expect page.title == ["Übung 1"] and page.interval == 20
  expect page.cells_where(char => char != ' ') == [Cell { line: 4, column: 2 }]
  expect page.at(Cell { line: 4, column: 2 }) == '+'
  expect page.at(Cell { line: each(1, 3, 5), column: each(0, 2, 9) }) == ' '
}

test "the interval may be spelled in several ways" {
  expect Page.read(each("interval:25", " Interval: 25m ", "\u{feff}INTERVAL: 25 M\r\n")).interval
    == 25
}

test "an interval is a positive whole number of metres" {
  value = each("", "0", "-20", "2.5", "20 ft", "4294967296", "99999999999999999999")
  expect Page.read("Title\ninterval: {value}") fails Mistake {
    cell: Cell { line: 2, column: 1 },
    problem: :bad_interval,
  }
}

expect Page.read("") fails Mistake { problem: :no_interval, .. }

expect Page.read("interval: 5\n \t+") fails Mistake {
  cell: Cell { line: 2, column: 2 },
  problem: :tab,
}

expect Page.read("interval: 5\r\n\u{a0}+\r\n") == Page.read("interval: 5\n +")
