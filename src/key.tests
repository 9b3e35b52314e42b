// Works the other way round from the program: it makes up land whose heights are known, draws its
// contours, and expects the key to recover the land.
import random
import ./drawings { page_of, sketch_of }

// The land is a square of flat blocks, row by row. A block's height is in intervals above 500 m.
const side = 12

// Contours mustn't touch, so there are no cliffs, and no saddles at a single corner.
fn is_drawable(land: [Int]) -> Bool {
  for at in 0..land.size - side - 1 {
    (a, b, c, d) = (land[at], land[at + 1], land[at + side], land[at + side + 1])
    if max(max(a, b), max(c, d)) - min(min(a, b), min(c, d)) > 1 { return false }
    if a == d and b == c and a != b { return false }
  }

  true
}

// Starts from nested terraces, and then raises and lowers rectangles. The border stays at 0.
fn make_land(edit rng: random.Rng) -> List<Int> {
  var rings: List<Int> = [0]
  for ring in 0..rng.below(side / 2) {
    rings.push(rings[ring] + if rng.chance(0.6) { 1 } else { -1 })
  }

  var land = List.filled_by(side * side, at => {
    (row, column) = (at / side, at % side)
    rings[min(min(min(row, column), side - 1 - max(row, column)), rings.size - 1)]
  })

  for attempt in 0..100 {
    largest = side - 2 - attempt / 10
    (height, width) =
      (rng.between(max(largest - 3, 1), largest), rng.between(max(largest - 3, 1), largest))
    corner = (1 + rng.below(side - 1 - height)) * side + 1 + rng.below(side - 1 - width)
    change = if rng.chance(0.6) { 1 } else { -1 }
    var changed = copy land
    for at in 0..height * width { changed[corner + at / width * side + at % width] += change }
    if is_drawable(changed) { land = changed }
  }

  land
}

// Returns, for each block, the first block that it's connected to.
fn patches(are_joined: fn(Int, Int) -> Bool) -> List<Int> {
  var firsts = List.filled(side * side, -1)
  for first in 0..side * side {
    var due: List<Int> = [first]
    while due.pop() is some(at) {
      if firsts[at] >= 0 { continue }
      firsts[at] = first
      for next in [at - side, at - 1, at + 1, at + side] {
        if 0 <= next < side * side and are_joined(at, next) { due.push(next) }
      }
    }
  }

  firsts
}

// Returns the drawing, and the blocks on either side of its labels. A block takes 2 lines of 4.
fn draw_land(land: [Int], flats: [Int], edit rng: random.Rng) -> (List<Text>, List<Int>) {
  var rows: List<Text> = List.filled(2 * side, ""), labelled = List<Int>()
  for at in side..land.size {
    (here, above, left) = (land[at], land[at - side], land[at - 1])
    has_corner = at > side and not (here == above == left == land[at - side - 1])
    var edge = if here == above { "   " } else { "---" }
    if here != above and rng.chance(0.05) {
      edge = "{500 + 10 * max(here, above)}"
      labelled.extend([at, at - side])
    }

    // The block above a patch's first is in the patch that surrounds it.
    is_hollow = flats[at] == at and here < above
    rows[at / side * 2].add("{if has_corner { "+" } else { " " }}{edge}")
    rows[at / side * 2 + 1].add(
      "{if here == left { " " } else { "|" }} {if is_hollow { "v" } else { " " }} "
    )
  }

  (rows, labelled)
}

test "the key for made-up land gives that land's heights and climb" (seed: u32) {
  var rng = random.new(seed)
  land = make_land(edit rng)
  flats = patches((a, b) => land[a] == land[b])
  groups = patches((a, b) => flats[a] != 0 and flats[b] != 0)
  (rows, labelled) = draw_land(land, flats, edit rng)
  sketch = sketch_of(rows.map(row => row[..]))

  for row in 1..side - 1 {
    var expected = List<Text>(), climb = 0
    for at in row * side + 1..(row + 1) * side {
      (from, to) = (land[at - 1], land[at])
      if from == to { continue }
      group = groups[if flats[at] == 0 { at - 1 } else { at }]
      is_known = labelled.any(block => groups[block] == group)
      height = if is_known { "{500 + 10 * max(from, to)}" } else { "unknown" }
      expected.push("{at % side * 4} {if to > from { "up" } else { "down" }} {height}")
      if to > from { climb += 10 }
    }

    trail = "\n".repeat(2 * row + 1) + "A" + "a".repeat(4 * side - 1)
    text = write(sketch, sketch.survey(), overlay.read_routes(page_of([trail]), sketch.page))
    crossings = text.lines().filter(line => line.contains("crosses")).map(line => {
      words = line.words().list()
      "{words[0]} {words[3]} {words[5]}"
    })

    expect crossings == expected and not text.contains("Conflict")
    expect text.contains("Ascent {climb} m, descent {climb} m")
  }
}
