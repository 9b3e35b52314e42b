// Works out which loops enclose which, and what lies at any point of the page.
import ./grid { Cell, Point }

// Loops are named by their positions in the list that the Nesting was made from.
pub type Place =
  | open_ground
  | on(Int)
  | inside(Int)  // This is the innermost loop around the point.

pub type Nesting {
  pub readonly parents: List<Int?>,  // The innermost loop around each loop.
  marks: List<Mark>,                 // In reading order.
}

// A point of a loop, and the innermost loop around the ground to its right.
type Mark { point: Point, owner: Int, leads_down: Bool, beyond: Int? = none }

// The loops must not meet, and must be in the reading order of their first cells.
//
// This sweeps just below each row of points, entering or leaving a loop at every edge it passes.
pub fn Nesting.of(loops: [List<Cell>]) -> Nesting {
  var marks = List<Mark>()
  for owner, cells in loops { marks.append(marks_of(owner, cells)) }
  marks.sort_by(mark => mark.point)

  var parents = List<Int?>(), around: Int? = none
  for edit mark in marks {
    if mark.owner == parents.size { parents.push(around) }
    if mark.leads_down {
      around = if around == mark.owner { parents[mark.owner] } else { mark.owner }
    }

    mark.beyond = around
  }

  Nesting { parents, marks }
}

fn marks_of(owner: Int, cells: [Cell]) -> List<Mark> {
  points = grid.points_along(cells + [cells[0]])
  count = points.size - 1
  List.filled_by(count, at => {
    (before, point, after) = (points[(at - 1).floor_mod(count)], points[at], points[at + 1])

    // If both edges lead down, the sweep passes both, and they cancel.
    Mark { point, owner, leads_down: (before.y > point.y) != (after.y > point.y) }
  })
}

pub fn Nesting.place(self, point: Point) -> Place {
  passed = @marks.partition_point(mark => mark.point <= point)
  mark = @marks[..passed].last() else return :open_ground
  if mark.point == point { return :on(mark.owner) }

  // Every row ends on open ground, so a mark from an earlier row gives the right answer too.
  if mark.beyond is some(around) { :inside(around) } else { :open_ground }
}
