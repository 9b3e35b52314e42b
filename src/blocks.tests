// Makes up land for the tests to draw.
import random

// The land is a square of flat blocks, row by row. A block's height is in intervals above 500 m.
pub const side = 12

// Contours mustn't touch, so there are no cliffs, and no saddles at a single corner.
fn is_drawable(land: [Int]) -> Bool {
  for at in 0..land.size - side - 1 {
    (a, b, c, d) = (land[at], land[at + 1], land[at + side], land[at + side + 1])
    if max(max(a, b), max(c, d)) - min(min(a, b), min(c, d)) > 1 { return false }
    if a == d and b == c and a != b { return false }
  }

  true
}

// Starts from nested terraces, and then raises and lowers rectangles. The border stays at 0.
pub fn make_land(edit rng: random.Rng) -> List<Int> {
  var rings: List<Int> = [0]
  for ring in 0..rng.below(side / 2) {
    rings.push(rings[ring] + if rng.chance(0.6) { 1 } else { -1 })
  }

  var land = List.filled_by(side * side, at => {
    (row, column) = (at / side, at % side)
    rings[min(min(min(row, column), side - 1 - max(row, column)), rings.size - 1)]
  })

  for attempt in 0..100 {
    largest = side - 2 - attempt / 10
    (height, width) =
      (rng.between(max(largest - 3, 1), largest), rng.between(max(largest - 3, 1), largest))
    corner = (1 + rng.below(side - 1 - height)) * side + 1 + rng.below(side - 1 - width)
    change = if rng.chance(0.6) { 1 } else { -1 }
    var changed = copy land
    for at in 0..height * width { changed[corner + at / width * side + at % width] += change }
    if is_drawable(changed) { land = changed }
  }

  land
}

// Returns, for each block, the first block that it's connected to.
pub fn patches(are_joined: fn(Int, Int) -> Bool) -> List<Int> {
  var firsts = List.filled(side * side, -1)
  for first in 0..side * side {
    var due: List<Int> = [first]
    while due.pop() is some(at) {
      if firsts[at] >= 0 { continue }
      firsts[at] = first
      for next in [at - side, at - 1, at + 1, at + side] {
        if 0 <= next < side * side and are_joined(at, next) { due.push(next) }
      }
    }
  }

  firsts
}
