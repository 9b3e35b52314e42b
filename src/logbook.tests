import ./drawings { across_range, sketch_of, spots_of }

fn Logbook.rises(self) -> List<Int?> { @entries.map(entry => entry.rise) }

test "open ground has its own row, whether it rises, falls or is unknown" {
  there = Logbook.of(across_range("          Aaaaaaaaaaaaa"), 10)
  expect there.rises() == [-20, 100, 20, -20, none, 20] and not there.is_complete()
  expect there.climb == Climb { ascent: 140, descent: 40 }

  back = Logbook.of(across_range("          aaaaaaA"), 10)
  expect back.rises() == [-20, -100, 20] and back.is_complete()
}

test "level open ground has no row, even beside a hill of unknown height" {
  twins = sketch_of([`.10. .10.`, `|  | |  |`, `'--' '--'`])
  expect Logbook.of(spots_of(twins, ["", "  Aaaaa"]), 10).rises() == [-20, 20]

  horseshoe = sketch_of([`+-+ +-+`, `| | | |`, `| +-+ |`, `+-----+`])
  expect Logbook.of(spots_of(horseshoe, ["", " Aaaaa"]), 10).rises() == [-20, 20]
}
