// contours SKETCH [OVERLAY...] [--reverse] [--pace N] [--height N=H]...
//
// Reads the files and prints the answer key. No other module uses a port.
import cli
import io
import system
import ./effort { Pace, default_pace }
import ./given { Given }
import ./key
import ./mistake { Mistake }
import ./overlay { Route }
import ./page { Page }
import ./sketch { Sketch }

// Prints the answer key for a typed contour sketch.
data Options {
  sketch: cli.File,          // an interval, and contours drawn as closed loops
  overlays: List<cli.File>,  // routes across the sketch, drawn like Aaaaa
  reverse: Bool,             // walk every route from its end to its start
  pace: Pace?,               // minutes per effort km, 15 by default; needs a scale
  heights: List<Given>,      // give contour N of the key a height of H metres
}

Options is cli.Cli {
  sketch as "SKETCH", overlays as "OVERLAY", heights as "--height N=H"
}

type BadInput { message: Text }

// Reads a file as a page and interprets it, naming the file in any failure.
fn load<T: Owned>(file: cli.File, interpret: fn(Page) -> T fails Mistake) -> T {
  text = io.read_text(file.path()) catch e { fail BadInput { message: "{e.unquoted()}" } }
  interpret(Page.read(text)) catch e {
    fail BadInput { message: "{file.path()}:{e.cell}: {e.problem.message}" }
  }
}

fn run(options: Options) -> u8 {
  sketch = load(options.sketch, page => Sketch.read(page))
  if options.pace is not none and sketch.page.scale is none {
    place = "{options.sketch.path()}:{sketch.page.interval_line}:1"
    example = "interval: 20 m, scale: 50 m by 100 m"
    fail BadInput { message: "{place}: --pace needs a scale, as in `{example}`" }
  }

  given_heights = given.by_contour(options.heights, sketch.loops.size) catch e {
    fail BadInput { message: "--height {e.message()}" }
  }

  var routes = List<Route>()
  for file in options.overlays {
    routes.append(load(file, page => overlay.read_routes(page, sketch.page)))
  }

  if options.reverse {
    for edit route in routes { route.cells.reverse() }
  }

  survey = sketch.survey(given_heights)
  pace = options.pace else default_pace
  io.with_stdout(add => add(key.write(sketch, survey, routes, pace))) catch e {
    return io.report(3, "contours: the key is incomplete: {e}")
  }

  if survey.conflicts.is_empty() { return 0 }
  io.report(1, "contours: some labels conflict, and the key lists them")
}

fn main() -> u8 {
  options = cli.read<Options>("contours") catch e { return cli.report(e) }
  run(options) catch e { io.report(2, "contours: {system.unquoted_line(e.message)}") }
}
