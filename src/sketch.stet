// Reads a whole sketch: its contours, their labels and its hollow marks.
import ./grid { Cell }
import ./heights { Clue, GivenHeights, Survey }
import ./ink { ink_of }
import ./mistake { Mistake }
import ./nesting { Nesting }
import ./numbers { Label, starts_label }
import ./page { Page }
import ./terrain { Outline, Terrain }
import ./tracing { Loop }

// A contour has the same index in `loops`, `nesting` and `terrain`.
pub type Sketch {
  pub readonly page: Page,
  pub readonly loops: List<Loop>,
  pub readonly nesting: Nesting,
  pub readonly terrain: Terrain,
} where loops.size == terrain.contours.size
  // Every number on the page is a label, and only of a loop that runs through it.
  claim every cell: Cell {
    if starts_label(@page, cell) { tracing.has_label_at(@loops, cell) }
  }
  claim every found in @loops { tracing.runs_through(@page, found.cells, found.labels) }
  // What reads as one number is never taken for two labels.
  claim every cell: Cell { not numbers.starts_midway(@page, cell) }

pub const hollow_mark: Char = 'v'

pub fn Sketch.read(page: Page) -> Sketch {
  claim if succeeds { result.page == page }

  strays = page.cells_where(char => char != ' ' and char != hollow_mark and ink_of(char) is none)
  if strays.first() is some(cell) { fail Mistake { cell, problem: :stray_character } }
  numbers.refuse_broken_numbers(page)

  loops = tracing.find_loops(page)
  nesting = Nesting.of(loops.map(found => found.cells))
  var outlines = nesting.parents.map(parent => Outline { parent, is_hollow: false })
  for cell in page.cells_where(char => char == hollow_mark) {
    :inside(contour) = nesting.place(cell.centre())
      else fail Mistake { cell, problem: :loose_hollow_mark }
    outlines[contour].is_hollow = true
  }

  Sketch { page, loops, nesting, terrain: Terrain.of(outlines) }
}

// A group's heights are all unknown, or else are as far apart as its contours' levels say.
pub spec fn Sketch.has_shape_of(self, survey: Survey) -> Bool {
  contours = @terrain.contours
  survey.heights.size == contours.size and every a in 0..contours.size {
    every b in 0..contours.size {
      if contours[a].group == contours[b].group and survey.heights[a] is some(from) {
        survey.heights[b] is some(to)
          and to - contours[b].level * @page.interval == from - contours[a].level * @page.interval
      }
    }
  }
}

pub fn Sketch.survey(self, given: GivenHeights = Map()) -> Survey {
  claim result.heights.size == @loops.size
  claim @has_shape_of(result)

  // No label is ignored: either its contour has its height, or it's listed in a conflict.
  claim every index in 0..@loops.size {
    every label in @loops[index].labels {
      if result.heights[index] is some(height) {
        height == label.height
      } else {
        heights.is_listed(@clue(index, label), result.conflicts)
      }
    }
  }

  // Nor is a given height.
  claim every index in 0..@loops.size {
    if given.get(index) is some(metres) {
      if result.heights[index] is some(height) {
        height == metres
      } else {
        heights.is_listed(@given_clue(index, metres), result.conflicts)
      }
    }
  }

  // No height is guessed: a contour gets one only if its group has a label or a given height.
  claim every at in 0..@loops.size {
    if result.heights[at] is not none { @has_clue_in(@terrain.contours[at].group, given) }
  }

  // Any two heights differ by a whole number of intervals, even on separate hills.
  claim every first in result.heights {
    every second in result.heights {
      if first is some(a) and second is some(b) { (a - b) % @page.interval == 0 }
    }
  }

  heights.deduce(@terrain.contours, @clues(given), @page.interval)
}

spec fn Sketch.has_clue_in(self, group: Int, given: GivenHeights) -> Bool {
  any index in 0..@loops.size {
    @terrain.contours[index].group == group
      and (not @loops[index].labels.is_empty() or given.has(index))
  }
}

spec fn Sketch.clue(self, index: Int, label: Label) -> Clue {
  require 0 <= index < @terrain.contours.size

  Clue { cell: label.cell, height: label.height, index, contour: @terrain.contours[index] }
}

spec fn Sketch.given_clue(self, index: Int, height: u32) -> Clue {
  require 0 <= index < @terrain.contours.size

  Clue { cell: none, height, index, contour: @terrain.contours[index] }
}

fn Sketch.clues(self, given: GivenHeights) -> List<Clue> {
  // Every label and given height is a clue, with the contour that it's on, and nothing else is.
  claim every index in 0..@loops.size {
    every label in @loops[index].labels { result.has(@clue(index, label)) }
  }

  claim every index in 0..@loops.size {
    if given.get(index) is some(height) { result.has(@given_clue(index, height)) }
  }

  claim every clue in result {
    0 <= clue.index < @loops.size
      and if clue.cell is none {
        given.get(clue.index) is some(height) and clue == @given_clue(clue.index, height)
      } else {
        any label in @loops[clue.index].labels { clue == @clue(clue.index, label) }
      }
  }

  var clues = List<Clue>()
  for index, contour in @terrain.contours {
    for label in @loops[index].labels {
      clues.push(Clue { cell: label.cell, height: label.height, index, contour })
    }

    if given.get(index) is some(height) { clues.push(Clue { cell: none, height, index, contour }) }
  }

  clues
}
