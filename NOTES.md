# Notes

## Open questions about the spec
None.

## Rules that must always hold
1. Any two heights in the key differ by a whole number of intervals.
2. A height is never guessed. It's known when the labels and given heights determine it, and is
   unknown otherwise.
3. Labels and given heights that contradict each other are shown together, and none is overruled.
4. Walking a route backwards exactly swaps its ascent and descent.
5. Every line that a route crosses is in the key, in order, and the climb is what they add up to.
6. A drawing that can't be read is refused with the place to mend, and gets no key.
7. Walking a route backwards keeps its distance, and turns each slope between two lines into its
   exact opposite.
8. A route's time comes from the same ascent that the key prints. Steep descent never exceeds
   descent, and times never fall down the table or exceed the total.
9. Scales change nothing in the key of a sketch that has none.
10. `--height` changes nothing in a key that's made without it.
11. `--height` never changes which lines a route meets, their distances, or the climb counted for
    crossing each one.
12. The completed sketch shows every hollow mark, and never runs a height that it writes into another
    number.
13. The refusals of merged and unclosed loops don't change the key of closed loops that keep clear
    of each other, or just run side by side.

## Other rules
The owner has settled the first five, those about scales, and the first about `--height`.
- Separate hills don't share a height, since the open ground between them may slope unseen. A label
  settles only its own *group*: an outermost loop and all that it encloses.
- Climb is one interval for each line crossed. The ground between two lines is halfway between their
  heights, so starting or ending on a line counts half an interval, and touching one counts nothing.
- A majority of labels doesn't win a conflict. The whole group stays unknown.
- A route with two fair readings gets the likelier one (see below), with no warning. If an end or a
  corner is hidden under another route, it's read as stopping short or cutting the corner. README.md
  has to tell the user of this limit.
- A label may touch another line, and can then, rarely, be joined to the wrong one with no warning.
  README.md has to tell the user of this limit too.
- Labels needn't be multiples of the interval. But if separate groups aren't whole intervals apart,
  that's a conflict, and every height is unknown. A group whose own labels conflict is left out of
  that comparison.
- A route's climb within a group is counted from the lines, even if their heights are unknown.
- Labels and the interval are whole numbers up to 4294967295. A dash before a label is part of the
  line, so a label can't be negative. A deduced height can, and the sketch shows it as `[-20]`.
- A `'` after a digit is a thousands mark if three or more digits follow, so `1'2000` is 12000 m. Any
  character but `'`, `,` or `.` parts two labels.
- A `--height` that contradicts a label or another given height is a conflict, and replaces neither.
- Both numbers in `--height N=H` are plain digits, with no sign, space, `'` or unit. Leading zeros
  are allowed. A contour that's named twice is refused even if both heights are the same.
- A contour with both a label and a given height has the Source `given`. If a conflict leaves a
  given contour unknown, its Source is `given in conflict`, and the completed sketch doesn't show
  the given height.
- A conflict lists a given height after its contour's labels, with `--height` in place of a position.
- The completed sketch writes a height, or `?`, in its line's longest row of dashes that has room, as
  near to the middle as it can. A negative height's brackets count as part of the number, so they
  keep clear of other numbers too. A `?` isn't a number, and needn't.
- Lines and routes run from one character's centre to the next. A route can therefore cross a
  diagonal line at a half step, and the key then gives the cell before the crossing.
- Without a scale, distance is in steps of one character, diagonal or not.
- An overlay that gives a scale is refused if its sketch has none.
- A fall with no slope (in the first row) or an unknown one isn't steep. A slope that rounds to zero
  is `0%`, even if it's slightly downhill.
- A line may turn more sharply than a right angle, or join across a gap (under a `'`, over a `.`, or
  side on to a label), only where it touches nothing that it could join more cleanly.
- Two level lines, or two upright ones, that lie side by side don't join where one runs on past the
  other. A last character that differs from both lines, as a `-` after two rows of `_`, joins them.
- A loop is refused if changing two of its joins would make two loops of it, with no sharp turn, gap
  or broken straight line, and a stroke points along one of the new joins.
- A line runs through a label only from where it arrives to where it leaves. Digits that stick out
  beyond that are ground.
- A route goes round a corner of its letters rather than cutting it. If it touches itself anywhere
  else, even diagonally, it's refused. A lone capital is a route of 0 steps.
- If a route could pass under others in several ways, it prefers one that comes out at a loose end,
  then one that crosses them where they run straight, then one that keeps its heading, and then one
  that isn't diagonal. A tie is refused.
- Routes are listed by overlay, and then alphabetically. Separate overlays may reuse a letter.
- A profile is scaled down to about 80 columns and 24 rows, and `^` or `v` marks a ridge or gully
  narrower than a column. Open ground is drawn as an even slope, or splits the profile in two if its
  climb is unknown. A route that meets no contour has no profile.
- With a scale, a profile's column is a whole number of steps across. A crossing that's exactly
  between two columns is in the earlier one, as a half step is without a scale. The axis leaves out
  a number that would run into the one before it.
