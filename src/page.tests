test "a page has a title, an interval and a drawing" {
  page = Page.read("Übung 1\n\ninterval: 20 m\n +\n")
  expect page.title == ["Übung 1"] and page.interval == 20
  expect page.cells_where(char => char != ' ') == [Cell { line: 4, column: 2 }]
  expect page.at(Cell { line: 4, column: 2 }) == '+'
  expect page.at(Cell { line: each(1, 3, 5), column: each(0, 2, 9) }) == ' '
}

test "the interval may be spelled in several ways" {
  expect Page.read(each("interval:25", " Interval: 25m ", "\u{feff}INTERVAL: 25 M\r\n")).interval
    == 25
}

test "an interval is a positive whole number of metres" {
  value = each("", "0", "-20", "2.5", "20 ft", "4294967296", "99999999999999999999")
  expect Page.read("Title\ninterval: {value}") fails Mistake {
    cell: Cell { line: 2, column: 1 },
    problem: :bad_interval,
  }
}

test "a scale may follow the interval, and is spelled as freely" {
  page = Page.read(
    each(
      "interval: 20 m, scale: 1 m by 10000 m",
      "interval:20,scale:1by10000",
      " INTERVAL: 20M ,  Scale:  1M  BY  10000 M \r\n",
    )
  )
  expect page.interval == 20 and page.scale == Scale { across: 1, down: 10_000 }
}

expect Page.read("scale: 50 by 100\ninterval: 20").scale is none

test "a scale is two whole numbers of metres, up to 10000" {
  bad = each("", "0", "-50", "2.5", "2,5", "50 ft", "50 mm", "10001", "99999999999999999999")
  value = each("{bad} by 100", "50 by {bad}", "50", "50 x 100", "5 by 5 by 5", "5 by 5,")
  expect Page.read("Title\ninterval: 20, scale: {value}") fails Mistake {
    cell: Cell { line: 2, column: 1 },
    problem: :bad_scale,
  }
}

test "a comma doesn't hide a bad interval" {
  value = each("2,5", "20,", "0, scale: 5 by 5", "20 scale: 5 by 5")
  expect Page.read("interval: {value}") fails Mistake { problem: :bad_interval, .. }
}

expect Page.read("") fails Mistake { problem: :no_interval, .. }

expect Page.read("interval: 5\n \t+") fails Mistake {
  cell: Cell { line: 2, column: 2 },
  problem: :tab,
}

expect Page.read("interval: 5\r\n\u{a0}+\r\n") == Page.read("interval: 5\n +")
