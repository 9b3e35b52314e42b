# Notes

## Open questions about the spec
- **Do separate hills share a height?** Taken as no. A sketch has only closed lines, so the open
  ground outside them all may slope unseen. A label settles only its own *group*: an outermost loop
  and all that it encloses. To tie two hills together, draw a loop around both.
- **How is climb counted?** Taken as in the field: one interval for each line crossed. That puts
  the ground between two lines halfway between their heights, so starting or ending on a line counts
  half an interval, and touching a line without crossing it counts nothing.
- **Does a majority of labels win a conflict?** Taken as no. The fault may as well be a missing
  line or hollow mark, so the whole group stays unknown.
- **Should a route with two fair readings be refused?** Taken as no. The likelier one is taken (see
  below) with no warning, and the key says where the route ends. Below, A is read as ending at the
  left, though it may as well go straight down under B and end at the right. The alternative is to
  refuse such an overlay, even when the likelier reading was meant. An end or a corner that's hidden
  under another route can't be seen, so the route is read as stopping short or cutting the corner.

      A
       a
      Bbbbb
       a a
       a a
       aaa

- **Should a label that touches another line be refused?** Taken as no, since a steep slope has no
  other room for one. Digits have no direction, so such a label can, rarely, be joined to the wrong
  line with no warning. The alternative is to require a space around every label.

## Rules that must always hold
1. Any two heights in the key differ by a whole number of intervals.
2. A height is never guessed. It's given when the labels determine it, and is unknown otherwise.
3. Labels that contradict each other are shown together, and none of them is overruled.
4. Walking a route backwards exactly swaps its ascent and descent.
5. Every line that a route crosses is in the key, in order, and the climb is what they add up to.
6. A drawing that can't be read is refused with the place to mend, and gets no key.

## Other rules
- Labels needn't be multiples of the interval. But if separate groups aren't whole intervals apart,
  that's a conflict, and every height is unknown. A group whose own labels conflict is left out of
  that comparison.
- A route's climb within a group is counted from the lines, even if their heights are unknown.
- Labels and the interval are whole numbers up to 4294967295. A dash before a label is part of the
  line, so a label can't be negative. A deduced height can, and the sketch shows it as `[-20]`.
- The completed sketch writes a height, or `?`, only where a row of dashes has room for it.
- Lines and routes run from one character's centre to the next. A route can therefore cross a
  diagonal line at a half step, and the key then gives the cell before the crossing.
- A sketch has no horizontal scale. Distance is in steps of one character, diagonal or not.
- A line may turn more sharply than a right angle, or join across a gap (under a `'`, over a `.`, or
  side on to a label), only where it touches nothing that it could join more cleanly.
- A line runs through a label only from where it arrives to where it leaves. Digits that stick out
  beyond that are ground.
- A route goes round a corner of its letters rather than cutting it. If it touches itself anywhere
  else, even diagonally, it's refused. A lone capital is a route of 0 steps.
- If a route could pass under others in several ways, it prefers one that comes out at a loose end,
  then one that crosses them where they run straight, then one that keeps its heading, and then one
  that isn't diagonal. A tie is refused.
- Routes are listed by overlay, and then alphabetically. Separate overlays may reuse a letter.
- A profile is scaled down to about 80 columns and 24 rows, and `^` or `v` marks a ridge or gully
  narrower than a column. Open ground is drawn as an even slope, or splits the profile in two if its
  climb is unknown. A route that meets no contour has no profile.
