# Notes

## Open questions about the spec
- **Do separate hills share a height?** Taken as no. A sketch has only closed lines, so the open
  ground outside them all may slope unseen. A label settles only its own *group*: an outermost loop
  and all that it encloses. To tie two hills together, draw a loop around both.
- **How is climb counted?** Taken as in the field: one interval for each line crossed. That puts
  the ground between two lines halfway between their heights, so starting or ending on a line counts
  half an interval, and touching a line without crossing it counts nothing.
- **Does a majority of labels win a conflict?** Taken as no. The fault may as well be a missing
  line or hollow mark, so the whole group stays unknown.

## Rules that must always hold
1. Any two heights in the key differ by a whole number of intervals.
2. A height is never guessed. It's given when the labels determine it, and is unknown otherwise.
3. Labels that contradict each other are shown together, and none of them is overruled.
4. Walking a route backwards exactly swaps its ascent and descent.
5. Every line that a route crosses is in the key, in order, and the climb is what they add up to.
6. A drawing that can't be read is refused with the place to mend, and gets no key.
