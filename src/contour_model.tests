// What the key should say of an exercise's contours, worked out from the land itself.
import ./exercises { Exercise }
import ./landscape { Ground }

pub fn contour_table(exercise: Exercise) -> List<Text> {
  var rows: List<Text> = ["Contour At Inside Kind Height Source"]
  for at, outline in exercise.chart.outlines {
    line = outline.line
    kind = if exercise.land.is_hollow(line) { "hollow" } else { "rise" }
    has_label = exercise.chart.labels.any(label => label.line == line)
    source = match (exercise.is_known(line), has_label) {
      (true, _) if exercise.given.has(at) => "given"
      (false, _) if exercise.given.has(at) => "given in conflict"
      (true, true) => "label"
      (true, false) => "deduced"
      (false, true) => "label in conflict"
      (false, false) => "no label settles it"
    }

    place = "{outline.first} {exercise.number(line.outer)}"
    rows.push("{exercise.number(line.inner)} {place} {kind} {exercise.height(line)} {source}")
  }

  rows
}

// Returns the rows of each conflict, sorted. It doesn't cover given heights.
pub fn conflicts(exercise: Exercise) -> List<List<Text>> {
  disputed = exercise.chart.labels.filter(label => not exercise.is_known(label.line))
  var tables = List<List<Text>>()
  for group, labels in disputed.group_by(label => exercise.group(label.line)) {
    foot = exercise.land.height_of(Ground { outer: 0, inner: group })
    rows = labels.map(label => {
      error = label.height - exercise.land.height_of(label.line)
      "{label.height} {label.cell} {exercise.number(label.line.inner)} {foot + error} m"
    })

    tables.push(rows.sorted())
  }

  tables.sorted()
}
