// Helpers for tests that start from a drawing.
import ./page { Page }
import ./sketch { Sketch }

// The first row is line 2.
pub fn page_of(rows: [Str]) -> Page { Page.read("interval: 10\n" + rows.join("\n")) }

pub fn sketch_of(rows: [Str]) -> Sketch { Sketch.read(page_of(rows)) }
