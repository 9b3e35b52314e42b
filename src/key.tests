// Works the other way round from the program: it makes up land whose heights are known, draws its
// contours, and expects the key to recover the land.
import random
import ./blocks { make_land, patches, side }
import ./contour_model
import ./drawings { page_of, sketch_of }
import ./exercises { Exercise }

// Returns the drawing, and the blocks on either side of its labels. A block takes 2 lines of 4.
fn draw_land(land: [Int], flats: [Int], edit rng: random.Rng) -> (List<Text>, List<Int>) {
  var rows: List<Text> = List.filled(2 * side, ""), labelled = List<Int>()
  for at in side..land.size {
    (here, above, left) = (land[at], land[at - side], land[at - 1])
    has_corner = at > side and not (here == above == left == land[at - side - 1])
    var edge = if here == above { "   " } else { "---" }
    if here != above and rng.chance(0.05) {
      edge = "{500 + 10 * max(here, above)}"
      labelled.extend([at, at - side])
    }

    // The block above a patch's first is in the patch that surrounds it.
    is_hollow = flats[at] == at and here < above
    rows[at / side * 2].add("{if has_corner { "+" } else { " " }}{edge}")
    rows[at / side * 2 + 1].add(
      "{if here == left { " " } else { "|" }} {if is_hollow { "v" } else { " " }} "
    )
  }

  (rows, labelled)
}

test "the key for made-up land gives that land's heights and climb" (seed: u32) {
  var rng = random.new(seed)
  land = make_land(edit rng)
  flats = patches((a, b) => land[a] == land[b])
  groups = patches((a, b) => flats[a] != 0 and flats[b] != 0)
  (rows, labelled) = draw_land(land, flats, edit rng)
  sketch = sketch_of(rows.map(row => row[..]))

  for row in 1..side - 1 {
    var expected = List<Text>(), climb = 0
    for at in row * side + 1..(row + 1) * side {
      (from, to) = (land[at - 1], land[at])
      if from == to { continue }
      group = groups[if flats[at] == 0 { at - 1 } else { at }]
      is_known = labelled.any(block => groups[block] == group)
      height = if is_known { "{500 + 10 * max(from, to)}" } else { "unknown" }
      expected.push("{at % side * 4} {if to > from { "up" } else { "down" }} {height}")
      if to > from { climb += 10 }
    }

    trail = "\n".repeat(2 * row + 1) + "A" + "a".repeat(4 * side - 1)
    text = write(sketch, sketch.survey(), overlay.read_routes(page_of([trail]), sketch.page), 15)
    crossings = text.lines().filter(line => line.contains("crosses")).map(line => {
      words = line.words().list()
      "{words[0]} {words[3]} {words[5]}"
    })

    expect crossings == expected and not text.contains("Conflict")
    expect text.contains("Ascent {climb} m, descent {climb} m")
  }
}

test "the contour table of a landscape gives its nesting and heights" (seed: u32) {
  var rng = random.new(seed)
  exercise = Exercise.new(edit rng)
  expect exercise.printed("Contour  ") == [contour_model.contour_table(exercise)]
  expect exercise.printed("Conflict") == []
}

test "a wrong label puts all of its group's labels in one conflict, and no others" (seed: u32) {
  var rng = random.new(seed)
  var exercise = Exercise.new(edit rng)
  exercise.mislabel(edit rng)
  expect exercise.printed("Contour  ") == [contour_model.contour_table(exercise)]
  expect exercise.printed("Conflict").map(lines => lines[2..].sorted()).sorted()
    == contour_model.conflicts(exercise)
}

test "the key says which heights were given, even in a conflict" {
  sketch = sketch_of([`.-10-. .----. .-50-. .----.`, `'----' '----' '----' '----'`])
  given: heights.GivenHeights = Map.of_pairs([(0, 10), (1, 30), (2, 60)])
  expect write(sketch, sketch.survey(given), [], 15) == """
    Contour interval: 10 m

    Conflict: these labels can't all be right for the lines as drawn.
    Label  At        Contour  Puts contour 3 at
       50  2:17            3               50 m
       60  --height        3               60 m

    2  .-10-. .-30-. .-50-. .-?--.
    3  '----' '----' '----' '----'

    Contour  At    Inside  Kind   Height  Source
          1  2:1        -  rise     10 m  given
          2  2:8        -  rise     30 m  given
          3  2:15       -  rise  unknown  given in conflict
          4  2:22       -  rise  unknown  no label settles it

    """
}
