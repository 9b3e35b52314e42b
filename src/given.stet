// The heights that `--height` gives to contours.
import ./heights { GivenHeights }

// The number is the contour's in the key, which counts from 1. The height is in metres.
pub data Given { number: u64, height: u32 }

pub Given is Shown {
  fn text(self) -> Text { "{@number}={@height}" }
}

pub Given is FromText {
  misfit = "must be like 3=1880: a contour's number, and whole metres from 0 to 4294967295"

  fn read(text: Str) -> Given? {
    (number, height) = text.cut('=')
    Given { number: try number.to_u64(), height: try u32.of(try (try height).to_u64()) }
  }
}

pub type Refusal = no_such_contour(u64) | named_twice(u64)

pub fn Refusal.message(self) -> Text {
  match self {
    :no_such_contour(number) => "names contour {number}, which the sketch doesn't have"
    :named_twice(number) => "names contour {number} twice"
  }
}

pub fn by_contour(all: [Given], contour_count: Size) -> GivenHeights {
  var heights = GivenHeights()
  for given in all {
    if not (1 <= given.number <= contour_count) { fail Refusal.no_such_contour(given.number) }
    index = Int(given.number) - 1
    if heights.has(index) { fail Refusal.named_twice(given.number) }
    heights[index] = given.height
  }

  heights
}
