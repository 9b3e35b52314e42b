# Reviews

## 2027-01-08, of 6010a09

### Bug: two hills that touch are read as one contour, with no warning

    interval: 20 m
      _1800_
     /      \ ____
     \______//    \
            |      |
            |      |
             \____/

**Right answer:** two contours, one at 1800 m and one unknown, as the key has if the second hill is
moved a column to the right. Or a refusal that asks for a space between them. README.md allows only
those two for lines that touch, and NOTES.md says that a height is never guessed and separate hills
don't share one. The label touches no other line, so the known limit on labels doesn't apply.

**What it did:** it exits with 0 and lists one contour, at 1800 m. So:
- A route from one hill to the other gets `Ascent 20 m, descent 20 m` as its whole climb, though
  the open ground between them is unknown.
- With a `v` in the second loop, the first is a hollow too. A route up it (`Aaaaa` on line 3 of an
  overlay) gets `crosses down` and `Ascent 0 m, descent 20 m`.
- With `\1900/` as the last row, the key reports a conflict between two labels that agree.
- `--height 2=1900` is refused, as a contour that the sketch doesn't have.

It also happens mirrored, without labels, and inside another contour. About 1 in 100 random drawings
of touching loops in this style were misread.

### For the owner to decide

These are named limits, or follow from the rules in NOTES.md, but each could spoil a key.

1. **A route straight through a small knoll climbs nothing.** Draw `__` above `(__)`, and walk along
   the lower row. The key says `touches` and 0 m, since a `_` counts as the middle of its cell.
2. **One unknown knoll hides a known climb.** A route from a hill at 1000 m, over an unlabelled
   knoll, to a hill at 2000 m gets `Ascent 40 m` and `0:17+`. The key does say that it leaves out
   the open ground, but the labels show that the ascent is at least 1000 m.
3. **One `--height` that's off the interval makes every height unknown.** `--height 9=1850` does so
   for examples/gemshorn.txt, with a conflict and exit code 1. This is NOTES.md's open question.
4. **A label that touches another loop can merge the two,** which is more than README.md warns of.
   This is read as one contour at 900 m, with exit code 0:

        __
       /  \
       \__/900
          |   |
          |   |
          |___|

5. **A route stops short, with no warning, if its end is under another letter.** That includes
   `AaaaaB` for "from A to B", where B becomes a route of its own. If B is just inside a contour,
   A loses half an interval of climb.
6. **A label of `-20` is read as 20 m,** with no warning. Only NOTES.md says so.
7. **Closed loops that touch can be refused with "this line stops here",** which sends the user
   looking for a gap. The cure is a space between them:

         ____
        /  __\
       /  /  \\
       \  \__//
        \____/

### What was tried

- 240,000 drawings of touching loops in seven styles, some with a label, against the loops as drawn.
  That found the bug, and items 4 and 7.
- 20,000 overlays of routes that cross. Three were refused and one misread, all where routes bend or
  start close to a crossing, which README.md warns of.
- 10,000 keys with hills, hollows, `--height`, `--reverse`, and extreme scales and paces, against an
  exact model of the heights, climb, distances, slopes and times. All matched.
- 10,000 wandering routes, both ways, with heights up to 4294967295. None panicked, and each swapped
  its ascent and descent.
- Odd values of `--height`, odd labels, spot heights, Latin-1, CR LF, links, pipes, a full disk, the
  same overlay twice, and the key as input. All were read sensibly or refused.
- The example's files cut off at every byte. None panicked.
- A route over 50,000 hills, with 25,000 given heights. It took about a second.

Profiles were only checked by eye, on the small cases.
