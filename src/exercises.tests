// Sets exercises on made-up landscapes, and compares the printed key with the land itself.
import random
import ./key
import ./landscape { Chart, Ground, Landscape }
import ./page { Page }
import ./sketch { Sketch }

type Exercise { land: Landscape, chart: Chart }

fn Exercise.new(edit rng: random.Rng) -> Exercise {
  land = Landscape.new(edit rng)
  Exercise { chart: land.chart(edit rng), land }
}

// Returns the lines of each of the key's sections that start with `title`, without their padding.
fn Exercise.printed(self, title: Str) -> List<List<Text>> {
  sketch = Sketch.read(Page.read(@chart.text(@land.interval)))
  text = key.write(sketch, sketch.survey(), [])
  text.split_text("\n\n")
    .filter(section => section.starts_with(title))
    .map(section => { section.lines().map(line => line.words().list().join(" ")) })
}

fn Exercise.number(self, flat: Int) -> Text {
  at = @chart.outlines.find_where(outline => outline.line.inner == flat) else return "-"
  "{at + 1}"
}

fn Exercise.group(self, line: Ground) -> Int { @land.groups[line.inner] }

fn Exercise.is_known(self, line: Ground) -> Bool {
  labels = @chart.labels.filter(label => @group(label.line) == @group(line))
  not labels.is_empty() and labels.all(label => label.height == @land.height_of(label.line))
}

fn Exercise.height(self, line: Ground) -> Text {
  if @is_known(line) { "{@land.height_of(line)} m" } else { "unknown" }
}

fn Exercise.contour_table(self) -> List<Text> {
  var rows: List<Text> = ["Contour At Inside Kind Height Source"]
  for outline in @chart.outlines {
    line = outline.line
    kind = if @land.is_hollow(line) { "hollow" } else { "rise" }
    source = match (@is_known(line), @chart.labels.any(label => label.line == line)) {
      (true, true) => "label"
      (true, false) => "deduced"
      (false, true) => "label in conflict"
      (false, false) => "no label settles it"
    }

    place = "{outline.first} {@number(line.outer)}"
    rows.push("{@number(line.inner)} {place} {kind} {@height(line)} {source}")
  }

  rows
}

test "the contour table of a landscape gives its nesting and heights" (seed: u32) {
  var rng = random.new(seed)
  exercise = Exercise.new(edit rng)
  expect exercise.printed("Contour  ") == [exercise.contour_table()]
  expect exercise.printed("Conflict") == []
}

// Changes one label in some of the groups that have another to contradict it.
fn Exercise.mislabel(edit self, edit rng: random.Rng) {
  for _, labels in @chart.labels.group_by(label => @group(label.line)) {
    if labels.size < 2 or rng.chance(0.5) { continue }
    chosen = labels[rng.below(labels.size)]
    height = chosen.height + [-@land.interval, -1, 1, @land.interval][rng.below(4)]
    @chart.type_over(chosen.cell, "{height}")
    for edit label in @chart.labels {
      if label.cell == chosen.cell { label.height = height }
    }
  }
}

test "a wrong label puts all of its group's labels in one conflict, and no others" (seed: u32) {
  var rng = random.new(seed)
  var exercise = Exercise.new(edit rng)
  exercise.mislabel(edit rng)
  expect exercise.printed("Contour  ") == [exercise.contour_table()]

  disputed = exercise.chart.labels.filter(label => not exercise.is_known(label.line))
  var expected = List<List<Text>>()
  for group, labels in disputed.group_by(label => exercise.group(label.line)) {
    foot = exercise.land.height_of(Ground { outer: 0, inner: group })
    rows = labels.map(label => {
      error = label.height - exercise.land.height_of(label.line)
      "{label.height} {label.cell} {exercise.number(label.line.inner)} {foot + error} m"
    })

    expected.push(rows.sorted())
  }

  expect exercise.printed("Conflict").map(lines => lines[2..].sorted()).sorted()
    == expected.sorted()
}
