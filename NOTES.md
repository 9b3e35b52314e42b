# Notes

## Open questions about the spec
- **Do separate hills share a height?** Taken as no. A sketch has only closed lines, so the open
  ground outside them all may slope unseen. A label settles only its own *group*: an outermost loop
  and all that it encloses. To tie two hills together, draw a loop around both.
- **How is climb counted?** Taken as in the field: one interval for each line crossed. That puts
  the ground between two lines halfway between their heights, so starting or ending on a line counts
  half an interval, and touching a line without crossing it counts nothing.
- **Does a majority of labels win a conflict?** Taken as no. The fault may as well be a missing
  line or hollow mark, so the whole group stays unknown.
- **Should a route with two fair readings be refused?** Taken as no, or a hairpin across another
  route would be. The likelier one is taken (see below), and the key says where the route ends.

## Rules that must always hold
1. Any two heights in the key differ by a whole number of intervals.
2. A height is never guessed. It's given when the labels determine it, and is unknown otherwise.
3. Labels that contradict each other are shown together, and none of them is overruled.
4. Walking a route backwards exactly swaps its ascent and descent.
5. Every line that a route crosses is in the key, in order, and the climb is what they add up to.
6. A drawing that can't be read is refused with the place to mend, and gets no key.

## Other rules
- Labels needn't be multiples of the interval. But if separate groups aren't whole intervals apart,
  that's a conflict, and every height is unknown. A group whose own labels conflict is left out of
  that comparison.
- A route's climb within a group is counted from the lines, even if their heights are unknown.
- Labels and the interval are whole numbers up to 4294967295. A dash before a label is part of the
  line, so a label can't be negative. A deduced height can, and the sketch shows it as `[-20]`.
- The completed sketch writes a height, or `?`, only where a row of dashes has room for it.
- Lines and routes run from one character's centre to the next. A route can therefore cross a
  diagonal line at a half step, and the key then gives the cell before the crossing.
- A sketch has no horizontal scale. Distance is in steps of one character, diagonal or not.
- Between neighbouring letters, a route takes a straight step in preference to a diagonal one. A lone
  capital is a route of 0 steps.
- If a route could pass under others in several ways, it prefers one that comes out at a loose end,
  then one that crosses them where they run straight, then one that keeps its heading, and then one
  that isn't diagonal. A tie is refused.
- Routes are listed by overlay, and then alphabetically. Separate overlays may reuse a letter.
- A profile is scaled down to about 80 columns and 24 rows, and `^` or `v` marks a ridge or gully
  narrower than a column. Open ground is drawn as an even slope, or splits the profile in two if its
  climb is unknown. A route that meets no contour has no profile.
