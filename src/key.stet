// Writes the answer key. Its sections each end with a newline, and contours are numbered from 1.
import printf
import unicode
import ./completed
import ./effort { Pace }
import ./figures { height_text }
import ./heights { Clue, Conflict, Survey }
import ./overlay { Route }
import ./page { Page }
import ./route_key
import ./sketch { Sketch }

pub fn write(sketch: Sketch, survey: Survey, routes: [Route], pace: Pace) -> Text {
  proved require sketch.has_shape_of(survey)

  var sections: List<Text> = [heading(sketch.page, pace)]
  for conflict in survey.conflicts { sections.push(conflict_table(conflict, sketch)) }
  if not sketch.loops.is_empty() { sections.push(completed.draw(sketch, survey, routes)) }
  sections.push(contour_table(sketch, survey))
  for route in routes { sections.push(route_key.write(route, sketch, survey, pace)) }
  sections.join("\n")
}

fn heading(page: Page, pace: Pace) -> Text {
  title = page.title.map(line => "{printf.replace_control_chars(line)}\n").join("")
  opening = "{title}Contour interval: {page.interval} m\n"
  scale = page.scale else return opening
  opening
    + "Scale: {scale.across} m across, {scale.down} m down, {scale.diagonal()} m diagonally\n"
    + "Pace: {pace} min per effort km\n"
}

fn contour_table(sketch: Sketch, survey: Survey) -> Text {
  if sketch.loops.is_empty() { return "The sketch has no contours.\n" }

  var rows: List<List<Text>> = [["Contour", "At", "Inside", "Kind", "Height", "Source"]]
  for index, contour in sketch.terrain.contours {
    drawn = sketch.loops[index]
    first = drawn.cells.min() else panic("a loop has cells")
    height = survey.heights[index]
    rows.push([
      "{index + 1}",
      "{first}",
      if contour.parent is some(parent) { "{parent + 1}" } else { "-" },
      if contour.is_hollow { "hollow" } else { "rise" },
      height_text(height),
      source(height is not none, survey.given.has(index), not drawn.labels.is_empty()),
    ])
  }

  unicode.format_table(rows, [:right, :left, :right, :left, :right])
}

table source(is_known: Bool, is_given: Bool, has_label: Bool) -> Str {
  true  | true  | _     => "given"
  true  | false | true  => "label"
  true  | false | false => "deduced"
  false | true  | _     => "given in conflict"
  false | false | true  => "label in conflict"
  false | false | false => "no label settles it"
}

fn conflict_table(conflict: Conflict, sketch: Sketch) -> Text {
  interval = sketch.page.interval
  match conflict {
    :within_group(clues) => {
      group = clues[0].contour.group
      above_datum = sketch.terrain.contours[group].level * interval
      "Conflict: these labels can't all be right for the lines as drawn.\n" + clue_table(
        clues,
        "Puts contour {group + 1} at",
        clue => clue.datum(interval) + above_datum,
      )
    }
    :between_groups(clues) => {
      "Conflict: these labels aren't all a whole number of intervals apart.\n"
        + clue_table(clues, "Above a multiple of {interval} m by", clue => clue.height % interval)
    }
  }
}

// Labels that agree have the same value in the last column, so the odd one out is easy to see.
fn clue_table(clues: [Clue], title: Str, value: fn(Clue) -> Int) -> Text {
  var rows: List<List<Text>> = [["Label", "At", "Contour", title]]
  for clue in clues {
    place = if clue.cell is some(cell) { "{cell}" } else { "--height" }
    rows.push(["{clue.height}", place, "{clue.index + 1}", "{value(clue)} m"])
  }

  unicode.format_table(rows, [:right, :left, :right, :right])
}
