# Notes

## Rules that must always hold
1. Any two heights in the key differ by a whole number of intervals.
2. A height is never guessed. It's known when the labels and given heights determine it, and is
   unknown otherwise.
3. Labels and given heights that contradict each other are shown together, and none is overruled,
   even by a majority.
4. Walking a route backwards exactly swaps its ascent and descent, keeps its distance, and turns
   each slope between two lines into its exact opposite.
5. Every line that a route crosses is in the key, in order, and the climb is what they add up to.
6. A drawing that can't be read is refused with the place to mend, and gets no key.
7. A route's time comes from the same ascent that the key prints. Steep descent never exceeds
   descent, and times never fall down the table or exceed the total.
8. `--height` never changes which lines a route meets, their distances, or the climb counted for
   crossing each one.
9. The completed sketch shows every hollow mark, and never runs a height that it writes into another
   number.

## Other rules

### Lines
- A line may turn more sharply than a right angle, or join across a gap (under a `'`, over a `.`, or
  side on to a label), only where it touches nothing that it could join more cleanly.
- Two level lines, or two upright ones, that lie side by side don't join where one runs on past the
  other. A last character that differs from both lines, as a `-` after two rows of `_`, joins them.
- A loop is refused if changing two of its joins would make two loops of it, with no sharp turn, gap
  or broken straight line, and a stroke points along one of the new joins.
- A line runs through a label only from where it arrives to where it leaves. Digits that stick out
  beyond that are ground.

### Heights
- Labels and the interval are whole numbers up to 4294967295, and a label needn't be a multiple of
  the interval.
- A deduced height can be negative, and the completed sketch shows it as `[-20]`.
- A `'` after a digit is a thousands mark if three or more digits follow, so `1'2000` is 12000 m.
  Any character but `'`, `,` or `.` parts two labels.
- Both numbers in `--height N=H` are plain digits, with no sign, space, `'` or unit. Leading zeros
  are allowed.

### Routes
- A route goes round a corner of its letters rather than cutting it. Anywhere else, even a diagonal
  neighbour counts as touching itself. A lone capital is a route of 0 steps.
- If a route could pass under others in several ways, it prefers one that comes out at a loose end,
  then one that crosses them where they run straight, then one that keeps its heading, and then one
  that isn't diagonal. A tie is refused.
- Lines and routes run from one character's centre to the next. A route can therefore cross a
  diagonal line at a half step, and the key then gives the cell before the crossing.
- The ground between two lines counts as halfway between their heights. A route's climb within a
  group is counted from the lines, even if their heights are unknown.
- Without a scale, distance is in steps of one character, diagonal or not.
- A fall with no slope (in the first row) or an unknown one isn't steep. A slope that rounds to zero
  is `0%`, even if it's slightly downhill.

### The printed key
- A conflict lists a given height after its contour's labels, with `--height` in place of a
  position.
- A contour with both a label and a given height has the Source `given`. If a conflict leaves a
  given contour unknown, its Source is `given in conflict`, and the completed sketch doesn't show
  the given height.
- The completed sketch writes a height, or `?`, in its line's longest row of dashes that has room,
  as near to the middle as it can. A negative height's brackets count as part of the number, so they
  keep clear of other numbers too. A `?` isn't a number, and needn't.
- Routes are listed by overlay, and then alphabetically. Separate overlays may reuse a letter.
- A profile is scaled down to about 80 columns and 24 rows, and `^` or `v` marks a ridge or gully
  narrower than a column. Open ground is drawn as an even slope, or splits the profile in two if its
  climb is unknown. A route that meets no contour has no profile.
- With a scale, a crossing that's exactly between two of a profile's columns is in the earlier one,
  as a half step is without a scale. The axis leaves out a number that would run into the one before
  it.
