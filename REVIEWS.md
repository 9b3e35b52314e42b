# Reviews

## 2027-01-08, of 6010a09

### Bug: two hills that touch are read as one contour, with no warning

    interval: 20 m
      _1800_
     /      \ ____
     \______//    \
            |      |
            |      |
             \____/

**Right answer:** two contours, one at 1800 m and one unknown, as the key has if the second hill is
moved a column to the right. Or a refusal that asks for a space between them. README.md allows only
those two for lines that touch, and NOTES.md says that a height is never guessed and separate hills
don't share one. The label touches no other line, so the known limit on labels doesn't apply.

**What it did:** it exits with 0 and lists one contour, at 1800 m. So:
- A route from one hill to the other gets `Ascent 20 m, descent 20 m` as its whole climb, though
  the open ground between them is unknown.
- With a `v` in the second loop, the first is a hollow too. A route up it (`Aaaaa` on line 3 of an
  overlay) gets `crosses down` and `Ascent 0 m, descent 20 m`.
- With `\1900/` as the last row, the key reports a conflict between two labels that agree.
- `--height 2=1900` is refused, as a contour that the sketch doesn't have.

It also happens mirrored, without labels, and inside another contour. About 1 in 100 random drawings
of touching loops in this style were misread.

### For the owner to decide

These are named limits, or follow from the rules in NOTES.md, but each could spoil a key.

1. **A route straight through a small knoll climbs nothing.** Draw `__` above `(__)`, and walk along
   the lower row. The key says `touches` and 0 m, since a `_` counts as the middle of its cell.
2. **One unknown knoll hides a known climb.** A route from a hill at 1000 m, over an unlabelled
   knoll, to a hill at 2000 m gets `Ascent 40 m` and `0:17+`. The key does say that it leaves out
   the open ground, but the labels show that the ascent is at least 1000 m.
3. **One `--height` that's off the interval makes every height unknown.** `--height 9=1850` does so
   for examples/gemshorn.txt, with a conflict and exit code 1. This is NOTES.md's open question.
4. **A label that touches another loop can merge the two,** which is more than README.md warns of.
   This is read as one contour at 900 m, with exit code 0:

        __
       /  \
       \__/900
          |   |
          |   |
          |___|

5. **A route stops short, with no warning, if its end is under another letter.** That includes
   `AaaaaB` for "from A to B", where B becomes a route of its own. If B is just inside a contour,
   A loses half an interval of climb.
6. **A label of `-20` is read as 20 m,** with no warning. Only NOTES.md says so.
7. **Closed loops that touch can be refused with "this line stops here",** which sends the user
   looking for a gap. The cure is a space between them:

         ____
        /  __\
       /  /  \\
       \  \__//
        \____/

### What was tried

- 240,000 drawings of touching loops in seven styles, some with a label, against the loops as drawn.
  That found the bug, and items 4 and 7.
- 20,000 overlays of routes that cross. Three were refused and one misread, all where routes bend or
  start close to a crossing, which README.md warns of.
- 10,000 keys with hills, hollows, `--height`, `--reverse`, and extreme scales and paces, against an
  exact model of the heights, climb, distances, slopes and times. All matched.
- 10,000 wandering routes, both ways, with heights up to 4294967295. None panicked, and each swapped
  its ascent and descent.
- Odd values of `--height`, odd labels, spot heights, Latin-1, CR LF, links, pipes, a full disk, the
  same overlay twice, and the key as input. All were read sensibly or refused.
- The example's files cut off at every byte. None panicked.
- A route over 50,000 hills, with 25,000 given heights. It took about a second.

Profiles were only checked by eye, on the small cases.

## 2027-01-08, of 9c353ef

This looked where the review above didn't. The code is the same, so that review's bug is still open.

### Bug: two unclosed contours are joined into one loop, and a climb is printed as a descent

A hill that runs off the right of the sketch, and an overlay with `Aaaaaaaa` on line 4:

    interval: 20 m
       .--1800-----
      /  .--------
     |  |
      \  '--------
       '-----------

**Right answer:** a refusal, with "this line stops here, but a contour must be a closed loop", as it
gives if the inner rows are one dash longer. SPEC.md and README.md ask for closed loops, and by rule
6 in NOTES.md such a drawing gets no key. NOTES.md does let a line turn sharply, but no turn is drawn
here: the ends are level dashes on different rows.

**What it did:** it exits with 0, with no warning, and lists one contour, at 1800 m. So:
- The route `crosses down` at the inner line, and gets `Ascent 20 m, descent 20 m` and the profile of
  a ridge. With the loops closed, it gets `Ascent 40 m, descent 0 m`.
- With `1820` typed in the inner line, the key reports a conflict between two labels that agree.

A file of two nested contours that's cut short like this also gets a key with one contour:

    interval: 20 m
       .--1800--.
      /.--------.\

Nearly all contours that are cut off along one straight edge are refused (all but 2 of 11,000).

### Bug, a small one: the completed sketch runs a deduced height into a label

    interval: 20 m
     .--------.
     |  .-.   |
     | /   \  |
     | '---'900
     |        |
     '--------'

**Right answer:** a completed sketch in which 900 still reads as 900, with 920 kept clear of it or
left out. The input is allowed, and the table rightly has 900 m and 920 m.

**What it did:** it prints `| '920'900`. README.md makes `'` a thousands mark, so that's one height
of 920900 m. The program itself refuses that drawing as a sketch.

### For the owner to decide

1. **A profile can be read up to an interval too high.** Ground between 1800 m and 1820 m is a `_` in
   the row marked 1820, and neither the key nor README.md says so. The example's route seems to end
   at 1920 m, though its highest line is 1900 m, and its climb is counted to 1910 m.
2. **A route over a `v` erases it from the completed sketch,** so a crater is drawn as a hill. The
   table still says `hollow`.
3. **A steep side drawn with one `/` straight above another is refused** with "this line stops here",
   even in a closed loop that touches nothing. README.md doesn't say to avoid it.
4. **Whatever is above the `interval:` line is a title, with no warning.** A hill there is left out
   of the table. A `scale: 50 m by 100 m` there is printed in the heading, but gives no times.
5. **Map symbols can become contours.** A hut of `##` over `##`, or scree of `.` over `...`, is listed
   as a rise with a height, and can shift the numbers that `--height` uses.

### What was tried

- The profiles of 18,000 routes against their own tables, with and without a scale, reversed, split
  and scaled down. None had a gap, and each line of known height that had a row was in its column.
- 79,000 single loops with bays and narrow necks, in five styles. None was read as two, and a tenth
  were refused.
- 59,000 drawings of closely nested, winding loops, a third with a label. That found the second bug.
  Over 40% were refused. One was misread, with a label that touched another line (item 4 of the
  review above).
- Drawings that should be refused, which led to the first bug. Of 20,000 with one character missing,
  2 got a key with too few contours. Of 14,000 with loops that cross, 13 got a key.
- Every one-route overlay that fits in 3 rows by 4 columns, against a model. Each was refused, or
  walked to the right end, as NOTES.md says.
- Odd headers and options, `1,800` as a label, and two exercises in one file. None got a wrong key
  with exit code 0.
- 40,000 labels on one line, 40,000 conflicts, two routes that cross 80,000 times, a route of 400,000
  steps along a line, and 2,000 overlays. None took much over a second.
