import ./drawings { page_of, sketch_of }

test "heights go where there's room, and a route never hides a label" {
  sketch = sketch_of([
    `+-----------+  .---.  .-.`,
    `|+---------+|  '---'  '-'`,
    `|| .-15-.  ||`,
    `|| '----'  ||`,
    `|+---------+|`,
    `+-----------+`,
  ])
  trail = page_of([`     A`, `     a`, `     a`, `aaaaa`, `a`, `a`, `a`])
  routes = overlay.read_routes(trail, sketch.page)
  expect draw(sketch, sketch.survey(), routes).lines() == [
    `2  +----A------+  .-?-.  .?.`,
    `3  |+---a-----+|  '---'  '-'`,
    `4  || .-15-.  ||`,
    `5  aaaaa---'  ||`,
    `6  a+----5----+|`,
    `7  a---[-5]----+`,
    `8  a`,
  ]
}

test "a hollow mark shows through a route, even at its start" {
  sketch = sketch_of([`.-10-.`, `| v  |`, `'----'`])
  (trail, expected) = each(("Aaaaaaa", "3  Aavaaaa"), ("  Aaaaa", "3  | vaaaa"))
  routes = overlay.read_routes(page_of(["", trail]), sketch.page)
  expect draw(sketch, sketch.survey(), routes).lines()[1] == expected
}
