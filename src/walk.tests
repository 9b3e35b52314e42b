import random
import ./drawings { across_range, range, sketch_of, spots_of }
import ./landscape { compass }

fn metres(spots: [Spot]) -> (F64, F64) {
  climb = climb_over(spots, 10)
  (F64(climb.ascent) / 2.0, F64(climb.descent) / 2.0)
}

test "each line crossed counts one interval, and a hollow's counts downhill" {
  expect metres(across_range("Aaaaa")) == (20.0, 0.0)
  expect metres(across_range("Aaaaaaa")) == (20.0, 10.0)
  expect metres(across_range("aaaaaaA")) == (10.0, 20.0)
  expect metres(across_range("Aaaaaaaaaaaaa")) == (30.0, 30.0)
  expect metres(across_range(each("A", " A"))) == (0.0, 0.0)
}

test "from open ground, a hill's first line is one interval up and a hollow's is one down" {
  land = sketch_of([` .-. .-.`, ` | | |v|`, ` '-' '-'`])
  expect metres(spots_of(land, ["", "  aaA"])) == (10.0, 0.0)
  expect metres(spots_of(land, ["", "    Aaa"])) == (0.0, 10.0)
  expect metres(spots_of(land, ["", "    Aa"])) == (0.0, 5.0)
}

test "starting or ending on a line counts half" {
  expect metres(across_range(" Aa")) == (5.0, 0.0)
  expect metres(across_range(" Aaa")) == (10.0, 0.0)
}

test "touching or following a line counts nothing" {
  expect metres(spots_of(sketch_of(range), ["A", " a", " a", "a"])) == (0.0, 0.0)
}

test "open ground counts only between known heights" {
  expect metres(across_range("          Aaaaaaa")) == (60.0, 10.0)
  expect metres(across_range("                Aaaaaaa")) == (10.0, 10.0)
}

test "a route can't slip between the characters of a diagonal line" {
  diamond = sketch_of([` /\`, `/  \`, `\  /`, ` \/`])
  expect metres(spots_of(diamond, ["A", " a"])) == (10.0, 0.0)
}

test "a ridge with no cell inside it is still climbed" {
  ridge = sketch_of([` ++`, ` ||`, ` ++`])
  expect metres(spots_of(ridge, ["", "Aaaa"])) == (10.0, 10.0)
}

test "a line adjoins only the ground on its two sides" {
  terrain = sketch_of(range).terrain
  inwards: List<Place> = [:open_ground, :on(0), :inside(0), :on(1), :inside(1)]
  (from, to) = (each(0..inwards.size), each(0..inwards.size))
  expect adjoin(inwards[from], inwards[to], terrain) == ((from - to).abs() <= 1)
}

// Small scribbles have the tightest turns, and lines that run through only part of a label.
test "on any scribble that can be read, every step meets the lines that it crosses" (seed: u32) {
  var rng = random.new(seed), found = 0
  alphabet = `      -|/\+.'#17`
  while found < 3 {
    rows = List.filled_by(
      3,
      _ => List.filled_by(4, _ => alphabet[rng.below(alphabet.size)]).utf8_lossy(),
    )
    sketch = sketch_of(rows.map(row => row[..])) catch _ { continue }
    found += 1
    for at in 0..5 * 6 {
      start = Cell { line: 1 + at / 6, column: at % 6 }
      for step in compass {
        spots = spots_along([start, start.after(step)], sketch, sketch.survey())
        expect every next in 1..spots.size {
          (spots[next].halves - spots[next - 1].halves).abs() <= 1
        }
      }
    }
  }
}
