// The heights that `--height` gives to contours.
import ./heights { GivenHeights }

// The number is the contour's in the key, which counts from 1. The height is in metres.
pub data Given { number: u64, height: u32 }

pub Given is Shown {
  fn text(self) -> Text { "{@number}={@height}" }
}

pub Given is FromText {
  misfit = "must be like 3=1880: a contour's number, and whole metres from 0 to 4294967295"

  fn read(text: Str) -> Given? {
    (number, height) = text.cut('=')
    Given { number: try number.to_u64(), height: try u32.of(try (try height).to_u64()) }
  }
}

pub type Refusal = no_such_contour(u64) | named_twice(u64)

pub fn Refusal.message(self) -> Text {
  match self {
    :no_such_contour(number) => "names contour {number}, which the sketch doesn't have"
    :named_twice(number) => "names contour {number} twice"
  }
}

pub fn by_contour(all: [Given], contour_count: Size) -> GivenHeights {
  // It's refused exactly if a contour isn't in the sketch, or is named twice.
  claim succeeds == every at in 0..all.size {
    1 <= all[at].number <= contour_count
      and every earlier in 0..at { all[earlier].number != all[at].number }
  }

  // Each height goes to the contour that it names, and to no other.
  claim if succeeds {
    every given in all { result.get(Int(given.number) - 1) == given.height }
  }

  claim if succeeds {
    every index, _ in result {
      any given in all { given.number == index + 1 }
    }
  }

  var heights = GivenHeights()
  for at, given in all {
    invariant every index, _ in heights {
      any earlier in 0..at { all[earlier].number == index + 1 }
    }

    if not (1 <= given.number <= contour_count) { fail Refusal.no_such_contour(given.number) }
    index = Int(given.number) - 1
    if heights.has(index) { fail Refusal.named_twice(given.number) }
    heights[index] = given.height
  }

  heights
}
