// Reads a whole sketch: its contours, their labels and its hollow marks.
import ./grid { Cell }
import ./heights { Clue, Survey }
import ./ink { ink_of }
import ./mistake { Mistake }
import ./nesting { Nesting }
import ./page { Page }
import ./terrain { Outline, Terrain }
import ./tracing { Loop }

// A contour has the same index in `loops`, `nesting` and `terrain`.
pub data Sketch { page: Page, loops: List<Loop>, nesting: Nesting, terrain: Terrain }

pub const hollow_mark: Char = 'v'

pub fn Sketch.read(page: Page) -> Sketch {
  strays = page.cells_where(char => char != ' ' and char != hollow_mark and ink_of(char) is none)
  if strays.first() is some(cell) { fail Mistake { cell, problem: :stray_character } }

  loops = tracing.find_loops(page)
  nesting = Nesting.of(loops.map(found => found.cells))
  var outlines = nesting.parents.map(parent => Outline { parent, is_hollow: false })
  for cell in page.cells_where(char => char == hollow_mark) {
    :inside(contour) = nesting.place(cell.centre())
      else fail Mistake { cell, problem: :loose_hollow_mark }
    outlines[contour].is_hollow = true
  }

  Sketch { page, loops, nesting, terrain: Terrain.of(outlines) }
}

pub fn Sketch.survey(self) -> Survey {
  var clues = List<Clue>()
  for index, contour in @terrain.contours {
    for label in @loops[index].labels {
      clues.push(Clue { cell: label.cell, height: label.height, index, contour })
    }
  }

  heights.deduce(@terrain.contours, clues, @page.interval)
}
