// Sets exercises on made-up land, and reads the program's key for them. The key that they should
// get comes from contour_model.tests, route_model.tests and march_model.tests.
import random
import ./effort { Pace }
import ./grid { Cell }
import ./heights { GivenHeights }
import ./key
import ./landscape { Chart, Ground, Landscape }
import ./overlay { Route }
import ./page { Page }
import ./scale { Scale }
import ./sketch { Sketch }

pub data Exercise {
  land: Landscape,
  chart: Chart,
  scale: Scale? = none,
  pace: Pace = 15,
  given: GivenHeights = Map(),
}

pub fn Exercise.new(edit rng: random.Rng) -> Exercise {
  land = Landscape.new(edit rng)
  Exercise { chart: land.chart(edit rng), land }
}

// Returns the key's sections that start with `title`.
pub fn Exercise.sections(self, title: Str, routes: [Route] = []) -> List<Text> {
  sketch = Sketch.read(Page { ..Page.read(@chart.text(@land.interval)), scale: @scale })
  text = key.write(sketch, sketch.survey(@given), routes, @pace)
  text.split_text("\n\n").filter(section => section.starts_with(title)).map(section => "{section}")
}

// Returns those sections' lines, without their padding.
pub fn Exercise.printed(self, title: Str, routes: [Route] = []) -> List<List<Text>> {
  @sections(title, routes)
    .map(section => section.lines().map(line => line.words().list().join(" ")))
}

pub fn Exercise.number(self, flat: Int) -> Text {
  at = @chart.outlines.find_where(outline => outline.line.inner == flat) else return "-"
  "{at + 1}"
}

pub fn Exercise.group(self, line: Ground) -> Int { @land.groups[line.inner] }

pub fn Exercise.is_known(self, line: Ground) -> Bool {
  labels = @chart.labels.map(label => (label.line, label.height))
  given = @given.map((at, height) => (@chart.outlines[at].line, Int(height)))
  stated = (labels + given).filter(((other, _)) => @group(other) == @group(line))
  not stated.is_empty() and stated.all(((other, height)) => height == @land.height_of(other))
}

pub fn Exercise.height(self, line: Ground) -> Text {
  if @is_known(line) { "{@land.height_of(line)} m" } else { "unknown" }
}

// Returns what's underfoot at each quarter of a step.
pub fn Exercise.underfoot(self, cells: [Cell]) -> List<Ground> {
  List.filled_by(
    4 * cells.size - 3,
    at => @land.ground(cells[at / 4], cells[at.ceil_div(4)], at % 4),
  )
}

// Changes one label in some of the groups that have another to contradict it.
pub fn Exercise.mislabel(edit self, edit rng: random.Rng) {
  for _, labels in @chart.labels.group_by(label => @group(label.line)) {
    if labels.size < 2 or rng.chance(0.5) { continue }
    chosen = labels[rng.below(labels.size)]
    height = chosen.height + [-@land.interval, -1, 1, @land.interval][rng.below(4)]
    @chart.type_over(chosen.cell, "{height}")
    for edit label in @chart.labels {
      if label.cell == chosen.cell { label.height = height }
    }
  }
}

// Gives some contours their heights, a few of them wrongly if there's another to contradict them.
pub fn Exercise.give_heights(edit self, edit rng: random.Rng) {
  odds = rng.float()
  for at, outline in @chart.outlines {
    if not rng.chance(odds) { continue }
    is_wrong = @is_known(outline.line) and rng.chance(0.1)
    error = if is_wrong { [-@land.interval, -1, 1, @land.interval][rng.below(4)] } else { 0 }
    @given[at] = u32(@land.height_of(outline.line) + error)
  }
}

pub fn both_ways(routes: [Route]) -> List<Route> {
  routes + routes.map(route => Route { ..route, cells: route.cells.reversed() })
}

// Short steps are likeliest, since they give slopes on both sides of 20%.
pub fn make_scale(edit rng: random.Rng) -> Scale {
  longest = [5, 5, 30, 10_000][rng.below(4)]
  Scale { across: rng.between(1, longest), down: rng.between(1, longest) }
}
