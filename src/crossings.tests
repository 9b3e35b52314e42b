import ./drawings { across_range, range, sketch_of, spots_of }
import ./grid { Cell, Step }
import ./profile
import ./scale { unit }
import ./walk { Climb }

fn actions(spots: [Spot]) -> List<Action> { meetings(spots).map(meeting => meeting.action) }

expect actions(across_range(" Aaaaaaa")) == [:start, :up, :down, :end]
expect actions(spots_of(sketch_of(range), ["A", " a", " a", "a"])) == [:touch]
expect actions(spots_of(sketch_of(range), ["A", " a", " a", "  a"])) == [:up]
expect actions(spots_of(sketch_of(range), [" Aaaaaaaaa"])) == [:stay]

type Move = Int where -1 <= it <= 1
type Stride = Int where 1 <= it <= 12

test "on any wander, the crossings add up to the climb, and reversing swaps it" (
  start: u8,
  legs: List<(Move, Move, Stride)>,
) {
  var cells: List<Cell> = [Cell { line: 5, column: Int(start) % 25 }]
  for (down, right, stride) in legs {
    for _ in 0..stride {
      cells.push(cells[cells.size - 1].after(Step { down, right }))
    }
  }

  sketch = sketch_of(range)
  spots = walk.spots_along(cells, sketch, sketch.survey())
  met = meetings(spots)
  var rises = met.map(meeting => meeting.rise(10))
  for at in 1..met.size {
    if unseen_rise(met[at - 1].line, met[at].line) is some(metres) { rises.push(2 * metres) }
  }

  (ascent, descent) = (rises.sum(rise => max(rise, 0)), rises.sum(rise => max(-rise, 0)))
  expect walk.climb_over(spots, 10) == Climb { ascent, descent }
  back = walk.spots_along(cells.reversed(), sketch, sketch.survey())
  expect walk.climb_over(back, 10) == Climb { ascent: descent, descent: ascent }
  expect profile.draw(spots, unit.distances_along(cells), met, 10, none).is_empty()
    == met.is_empty()
}
