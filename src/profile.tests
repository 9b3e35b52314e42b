import ./drawings { across_range, sketch_of, spots_of }

fn picture(spots: [Spot]) -> Text { draw(spots, crossings.meetings(spots), 10).trim() }

test "a profile shows the crater, the open slope, and an unknown hill apart" {
  expect picture(across_range("A" + "a".repeat(24)))
    == [
      `Profile, metres against steps`,
      `160 |               ___`,
      `150 |              /   \_`,
      `140 |             /`,
      `130 |            /`,
      `120 |    _   _   /`,
      `110 |  _/ \_/ \_ /`,
      `100 |_/         \/`,
      `     +---------+---------`,
      `     0         10`,
      "",
      `Profile, metres against steps (h is the unknown height of contour 5)`,
      `h+10 |   _`,
      `   h |__/ \_`,
      `      +-----`,
      `      19`,
    ].join("\n")
}

test "following a line is level, at the line's height" {
  knoll = sketch_of([` .100.`, ` '---'`])
  expect picture(spots_of(knoll, [" Aaa"])).lines()[1] == `100 |---`
  expect picture(spots_of(knoll, ["Aaaaaaa"])).lines()[1] == `100 |_/---\_`
}

test "a long route is scaled down without losing a narrow ridge or gully" {
  route = "A" + "a".repeat(299)
  ridge = picture(spots_of(sketch_of([`    ++`, `    ||`, `    ++`]), ["", route]))
  gully = picture(spots_of(sketch_of([`    +-+`, `    |v|`, `    +-+`]), ["", route]))
  expect ridge.lines()[1] == "h |_^" + "_".repeat(73)
  expect gully.lines()[2] == "   h | v"
}

test "a huge rise is scaled down" {
  land = sketch_of([`.0.   .4294967290.`, `| |   |          |`, `'-'   '----------'`])
  expect picture(spots_of(land, ["", " Aaaaaaaa"])).lines().size <= max_rows + 5
}

expect picture(across_range("A")) == ""
