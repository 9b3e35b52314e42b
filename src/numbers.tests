import server/scenarios { CommandResult, run_command, write_file }
import ./drawings { page_of }
import ./tool { refusal, with_tool }
import ./tracing

test "a label may have a Swiss thousands mark" {
  loops = tracing.find_loops(page_of([`.-1'250-.`, `'1250---'`]))
  expect loops[0].labels.map(label => label.height) == [1250, 1250]
}

test "a label may have leading zeros, and be as large as the limit" {
  loops =
    tracing.find_loops(page_of([`.-4'294'967'295-----------.`, `'-00000000000000000000070-'`]))
  expect loops[0].labels.map(label => label.height) == [4_294_967_295, 70]
}

test "a height with a comma, a point or a misplaced ' is refused" with scenarios {
  with_tool(() => {
    for number in ["1,200", "12.5", "18'00", "1'200.5", "1'200'00"] {
      write_file("map", "interval: 20\n .-{number}-.\n '-{"-".repeat(number.size)}-'\n")
      expect run_command("map")
        == refusal("map:2:4: a height is in whole metres, written as `1200` or `1'200`")
    }
  })
}

test "a title may hold any number, and a label may sit between corners" with scenarios {
  with_tool(() => {
    write_file(
      "map",
      """
        Sheet 1,200, part 2.5
        interval: 20 m
         .1200.   .-1'240-.
         |    |   |       |
         '----'   '-------'
        """,
    )
    expect run_command("map") == CommandResult {
      stdout: """
        Sheet 1,200, part 2.5
        Contour interval: 20 m

        3   .1200.   .-1'240-.
        4   |    |   |       |
        5   '----'   '-------'

        Contour  At    Inside  Kind  Height  Source
              1  3:2        -  rise  1200 m  label
              2  3:11       -  rise  1240 m  label

        """,
    }
  })
}
