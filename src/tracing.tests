import ./drawings { page_of }

fn loops_in(rows: [Str]) -> List<Loop> { find_loops(page_of(rows)) }
fn lengths(rows: [Str]) -> List<Int> { loops_in(rows).map(found => found.cells.size) }

fn mistake_in(rows: [Str]) -> Text {
  _ = loops_in(rows) catch e { return "{e.problem.name} at {e.cell}" }
  "no mistake"
}

test "loops may be drawn in the usual styles" {
  expect lengths([
    `+--+  .--.  /--\   __   ----   /\    ###   ,-. `,
    `|  |  |  |  |  |  /  \  |  |  /  \  #  ## (   )`,
    `+--+  '--'  \--/  \__/  ----  \  /  #   #  '-' `,
    `                               \/    ###`,
  ]) == [10, 10, 10, 8, 10, 8, 11, 8]
}

test "a line may slope gently" {
  expect lengths([`    .--.__`, ` .-'      '.`, `|      _.-'`, ` '----'`]) == [22]
}

test "lines may run side by side without a gap" {
  expect lengths([
    `+----+  /----\    /\    .-..-.`,
    `|+--+|  |/--\|   //\\   | || |`,
    `||  ||  ||  ||  //  \\  '-''-'`,
    `|+--+|  |\--/|  \\  //`,
    `+----+  \----/   \\//`,
    `                  \/`,
  ]) == [18, 18, 12, 8, 8, 10, 10, 8]
}

test "lines that touch are refused, rather than run into one another" {
  expect mistake_in([
    `    .-1800-------.`,
    `   /.----------.  \`,
    `  /|  .-----.   |  |`,
    ` | |  '-----'   |  |`,
    ` |  '----------'   |`,
    `  '---------------'`,
  ]) == "forked_line at 2:5"
  expect mistake_in([
    ` .-1800-.`,
    `(        )`,
    ` '------'.-----.`,
    `        (       )`,
    `         '-----'`,
  ]) == "forked_line at 4:9"
  expect mistake_in([
    `   1800----.`,
    `  /.1820-. |`,
    ` /|       ||`,
    `| |       ||`,
    `|  '-----' |`,
    `'----------'`,
  ]) == "forked_line at 2:4"
}

test "a label is part of its line, whichever way that runs" {
  loops = loops_in([
    `     .-100--.`,
    `    / .-50-. \`,
    `  200 |    | |`,
    `  /   '----' |`,
    ` |          300`,
    ` |           |`,
    ` '----------400`,
  ])
  expect loops.map(found => found.labels.map(label => label.height)) == [[100, 200, 300, 400], [50]]
  expect loops[1].labels[0].cell == Cell { line: 3, column: 9 }
}

test "a label may sit where its line turns without a corner" {
  expect loops_in([`  ______`, ` 1800   \`, ` \______/`])[0].labels[0].height == 1800
  expect loops_in([` ____`, `|    |`, `|    |`, `|1800|`])[0].labels[0].height == 1800
}

test "a label may have a Swiss thousands mark" {
  loops = loops_in([`.-1'250-.`, `'1250---'`])
  expect loops[0].labels.map(label => label.height) == [1250, 1250]
}

test "a label may have leading zeros, and be as large as the limit" {
  loops = loops_in([`.-4'294'967'295-----------.`, `'-00000000000000000000070-'`])
  expect loops[0].labels.map(label => label.height) == [4_294_967_295, 70]
}

expect lengths([]) == []
expect mistake_in([`+- -+`, `|   |`, `+---+`]) == "open_line at 2:2"
expect mistake_in([`  1200`]) == "open_line at 2:3"
expect mistake_in([`+-+-+`, `| | |`, `+-+-+`]) == "forked_line at 2:3"
expect mistake_in([`/-\/-\`, `\-/\-/`]) == "crossed_lines at 2:4"

expect mistake_in([`+-4294967296-+`, `|            |`, `+------------+`])
  == "label_too_large at 2:3"
