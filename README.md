# Contour Sketch Height Reader

Prints the answer key for a map-reading exercise. It traces the contours of a typed sketch, deduces
their missing heights, and gives each route's crossings, climb and side profile. If the sketch has a
scale, it also gives the route's distance, slopes and marching time.

    stet build
    tmp/main examples/gemshorn.txt examples/gemshorn-routes.txt
    tmp/main examples/gemshorn.txt examples/gemshorn-routes.txt --reverse

Name a sketch, and then any number of overlays. `--reverse` walks every route backwards,
`--pace N` sets the marching pace, and `--height N=H` gives a contour its height. Positions in the
key and in messages are `line:column`, as in your editor.

It exits with 0, or with 1 if labels or given heights conflict (the key is still printed), 2 if an
input can't be read or an option is wrong, and 3 if the key can't be written.

## The sketch

    Exercise 1: the Gemshorn
    interval: 20 m
         .-------1800---------------------.
        /  .----------------------------.  \     .---------.
       /  /  .---------.     .--------.  \  \   /  .1900-.  \
      |  |  /  .-----.  \   / v .----. \  |  |  | |       | |
      |  | |  (       )  |  |   | v  | |  |  |  \  '-----'  /
      |  |  \  '-----'  /   \   '----' /  |  |   '---------'
       \  \  '---------'     '--------'  /  /
        \  '----------------------------'  /       .-----.
         '--------------------------------'       (       )
                                                   '-----'

- The `interval:` line gives the contour interval in whole metres. Anything above it is the title.
- Draw closed loops with the strokes `- _ | / \ ( )` and the corners ``+ . , ' ` # *``. Lines may run
  side by side, but may not fork or cross. Where they touch at a bend, you may be asked to leave a
  space between them.
- Type a height into its line in whole metres, as `1800` or `1'800`. `1,800`, `12.5` and `18'00` are
  refused. Keep it clear of other heights, and of bends in other lines. One that touches another
  line is allowed, but can, rarely, be joined to the wrong line with no warning.
- The ground rises into a loop, unless there's a `v` directly inside it, which makes it a hollow.
  Each ring of a deep hollow needs its own `v`. As on a real map, a hollow's first ring repeats the
  height of the rise around it.
- One label settles its *group*: an outermost loop and all inside it. A separate hill needs its own.

Two loops that touch can, rarely, be read as one with no warning, mostly where one touches a
corner character or a label of the other, as below. So leave a space, or check that the key lists
both.

          +--+
     ___ /    \
    /   \+----+
    \___/

A line that runs off the sketch is refused. But open lines can still pass for one loop, with no
warning, if every loose end touches another and a corner, a label or a stroke of another kind could
be the turn between them. This file of two contours is cut short, and is read as one:

       .--1800--.
      /.--------.\

## Giving a height

If a line has no room for a label, or its height belongs in the question, give it as an option:

    tmp/main examples/gemshorn.txt --height 9=1840

That puts contour 9 of the key's table at 1840 m, and its Source is then `given`. The height is in
whole metres, from 0 to 4294967295. Repeat the option for other contours, but name each only once.

A given height counts as a label. It settles its group, and routes, slopes, times and profiles use
it. It doesn't replace a label: if it contradicts one or another given height, or isn't a whole
number of intervals from those on other hills, the key lists them as a conflict. To change a height
from class to class, leave its group unlabelled.

## The overlay

Copy the sketch, and type each route over it: a capital letter at the start, and then a trail of the
same small letter. Any letter but V will do. You may blank out the sketch, but leave the interval
on its line.

    Routes for exercise 1, typed over a copy of its sketch
    interval: 20 m
         .-------1800---------------------.
        /  .----------------------------.  \     .---------.
       /  /  .---------.     .--------.  \  \   /  .1900-.  \
      |  |  /  .-----.  \   / v .----. \  |  | aaaaaaaa   | |
    Aaaaaaaaaaaaaaaaaaaaaaaaaaaaaaaaaaaaaaaaaaa \  '-----'  /
      |  |  \  '-----'  /   \   '----' /  |  |   '---------'
       \  \  '---------'     '--------'  /  /
        \  '----------------------------'  /       .-----.
         '--------------------------------'       (       )
                                                   '-----'

Where two routes cross, either letter may be on top. Put routes that share a start, an end or a bend
on separate overlays. Do the same if a route starts or bends just before it goes under another, and
could come out at two of its loose ends. A route can't touch itself, so end a round trip a space
short of its start.

A route with two fair readings gets the likelier one, with no warning, so check where the key says
it ends. Below, A is read as ending at the left, though it may as well go straight down under B and
end at the right. An end or a corner that's hidden under another route can't be seen, so the route
is read as stopping short or cutting the corner.

    A
     a
    Bbbbb
     a a
     a a
     aaa

## The key

It has any conflicts, the sketch with its heights filled in, a table of the contours, and then each
route.

In that completed sketch, labels and each `v` are on top of the routes, even of a route's capital.
A height is never written next to another number, or with just a `'`, `,` or `.` between them. It
goes elsewhere on its line, or is left out if there's no room. The table still gives it.

Every line crossed counts one interval, starting or ending on a line counts half, and touching one
counts nothing. The open ground between two separate hills counts if both heights are known, and is
marked unknown otherwise. The example's key ends:

      41  7:42  crosses down        1  1800 m  -20 m
                open ground                    +80 m
      44  6:45  crosses up          3  1880 m  +20 m
      46  6:47  crosses up          6  1900 m  +20 m
    Ascent 240 m, descent 120 m

    Profile, metres against steps
    1920 |                                               ____
    1900 |                                             _/
    1880 |           _______                          /
    1860 |        __/       \__                      /
    1840 |      _/             \__            __    /
    1820 |   __/                  \___      _/  \__ /
    1800 |__/                         \____/       \/
          +---------+---------+---------+---------+---------+
          0         10        20        30        40        50

## Distance, slopes and time

To get these, give the sketch a scale on its interval's line:

    interval: 20 m, scale: 50 m by 100 m

That's a step across, and then a step up or down, in whole metres from 1 to 10000. A diagonal step
is their hypotenuse, rounded to a metre. An overlay may leave the scale out, but any it gives must
be the sketch's. With that scale, the example's table ends:

    Step  At    Route         Contour  Height  Climb  Distance  Slope  Time
      41  7:42  crosses down        1  1800 m  -20 m    2050 m   -13%  0:49
                open ground                    +80 m
      44  6:45  crosses up          3  1880 m  +20 m    2262 m   +38%  1:07
      46  6:47  crosses up          6  1900 m  +20 m    2362 m   +20%  1:11
    Ascent 240 m, descent 120 m
    Distance 2562 m, steep descent 0 m, effort 5.0 km, time 1:14

- *Distance* is from the start to where the route reaches the line.
- *Slope* is the line's height above the last one met, over the distance from leaving that one to
  reaching this one. It's `unknown` across open ground of unknown climb.
- *Effort* is a kilometre for each 1000 m of distance, each 100 m of ascent and each 150 m of steep
  descent. A row's fall is steep if its slope is downhill by more than 20% before rounding. Open
  ground takes the next row's slope.
- *Time* is the effort so far, including the row's own climb, times the pace. `--pace N` gives whole
  minutes per effort kilometre, from 1 to 120. It's 15 by default, and is refused without a scale.
  After open ground of unknown climb a time is only a minimum, and ends in `+`.

Each figure is rounded once, with halves away from zero. The profile is then drawn against metres
walked. A column is one step across, or as many as it takes to fit in 80 columns.

## What's proved and what's tested

The proofs are about the numbers that the key is printed from, in every run that prints one.

They take the input as the program has read it, and most of that reading is only tested: the
interval, the scale and the options, which characters join into which loop, which loop holds each
loop and hollow mark, and where each route goes and what lies under it. So a misread drawing can get
a wrong key, as in the limits given under "The sketch".

**Labels.** Every number in the drawing becomes a label, with the value of its digits, and only of a
loop that runs through it. Digits with just one `'`, `,` or `.` between them are never taken for two
labels. No label is ignored: either its contour gets that height, or it's listed in a conflict.

**Given heights.**
- A contour's number is refused exactly if the sketch doesn't have it, or it's named twice.
- A given height counts as a label of the contour that it names, and of no other. Either that
  contour gets the height, or it's listed in a conflict. Below, "labels" includes given heights.
- Given heights never change which lines a route meets, where along the route it meets them, or the
  climb counted for each line. They can change the climb over open ground, and so the totals.

**Heights.**
- Each contour is one interval above or below the one around it, or level with it, by the rule for
  rises and hollows. An outermost one is half an interval above the open ground, or below it if
  it's a hollow.
- Any two heights differ by a whole number of intervals.
- A contour gets a height only from labels in its own group, and it agrees with all of them.
- A group whose labels agree gets all its heights, even if another group's labels don't. But if two
  such groups aren't whole intervals apart, no contour gets a height.

**Conflicts.**
- A conflict is reported exactly when two labels contradict each other.
- If a group's labels disagree, one conflict lists all of them, and no others.
- Labels of the remaining groups are listed together if they aren't whole intervals apart.
- Each label in a conflict contradicts at least one other in it.

**Routes.**
- A route's table has one row for each time that it meets a line, in order.
- A crossing counts one interval, starting or ending on a line half, and a touch nothing.
- The ascent and descent are what the table's rises and falls add up to, open ground included.
- A table has an unknown climb exactly if the route goes between two groups and lacks the heights
  of one or both.
- Ascent minus descent is how far the route's end is above its start, if every line that it meets
  has a height.
- Walking a route backwards exactly swaps its ascent and descent.

The total climb over open ground is proved. That each `open ground` row is in the right place, with
its own part of that climb, is only tested. Steep descent and times depend on that too.

**Distance, slopes and time.**
- Each step adds its length on the ground, to the nearest metre, and a half step half of that.
- Distances, slopes, steep descent and times follow from the table's rows by the rules above,
  rounding included. A time is a minimum exactly if it comes after a row of unknown climb.
- A route's time comes from the same ascent as its key has. Steep descent never exceeds descent, and
  times never fall down the table or exceed the total.
- Walking a route backwards keeps its distance, and turns each slope between two lines into its
  exact opposite. An unknown one stays unknown.

**Checked at run time.** A route never gets from one side of a line to the other without meeting
it, and the proofs about routes rest on that. Indexes, overflow and that a slope's distance is above
zero are checked too. If a check failed, the command would stop with no key.

**Only tested,** besides the above:
- That `--height`, `--reverse`, `--pace` and the scale are applied when they're given, and change
  nothing when they're not.
- Other refusals, and exit codes.
- All the printing, including the completed sketch and the profile.

The tests make up land of known heights, with upright, level and diagonal lines, and some wrong
labels and given heights. They walk routes that bend and cross over it, both ways, and compare the
printed tables with that land, with and without a scale. They type a label at every place on a loop.
They also draw rings that touch, and pairs of hills in eight styles at every place where they touch,
which must be traced as drawn or refused. Hills that are cut off at any edge must be refused. In the
completed sketch, they put routes over every hollow mark and label, and labels at a line's corners.

Only fixed examples check labels that touch other lines, conflicts between groups, profiles that are
split or scaled down in height, and given heights in a profile or the completed sketch.
