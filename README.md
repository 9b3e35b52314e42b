# Contour Sketch Height Reader

This command prints the answer key for a map-reading exercise. An instructor types a sketch of
contour lines in a text file, labels a few of them, and draws routes over a copy. The command
deduces the missing heights, and gives each route's crossings, climb and side profile. If the sketch
has a scale, it also gives the route's distance, slopes and marching time.

## Running it

Build the command, and give it a sketch and then any number of overlays, which hold the routes:

    stet build
    tmp/main examples/gemshorn.txt examples/gemshorn-routes.txt

That prints this key:

    Exercise 1: the Gemshorn
    Contour interval: 20 m

     3       .-------1800---------------------.
     4      /  .------------1820------------.  \     .--1880---.
     5     /  /  .--1840---.     .--1820--.  \  \   /  .1900-.  \
     6    |  |  /  .1860-.  \   / v .1800. \  |  | aaaaaaaa   | |
     7  Aaaaaaaaaaaaaaaaaaaaaaaaaaaaaavaaaaaaaaaaaa \  '-----'  /
     8    |  |  \  '-----'  /   \   '----' /  |  |   '---------'
     9     \  \  '---------'     '--------'  /  /
    10      \  '----------------------------'  /       .--?--.
    11       '--------------------------------'       (       )
    12                                                 '-----'

    Contour  At     Inside  Kind     Height  Source
          1  3:6         -  rise     1800 m  label
          2  4:8         1  rise     1820 m  deduced
          3  4:46        -  rise     1880 m  deduced
          4  5:10        2  rise     1840 m  deduced
          5  5:26        2  hollow   1820 m  deduced
          6  5:48        3  rise     1900 m  label
          7  6:12        4  rise     1860 m  deduced
          8  6:29        5  hollow   1800 m  deduced
          9  10:48       -  rise    unknown  no label settles it

    Route A: 50 steps from 7:1 to 6:51
    Step  At    Route         Contour  Height  Climb
       2  7:3   crosses up          1  1800 m  +20 m
       5  7:6   crosses up          2  1820 m  +20 m
       7  7:8   crosses up          4  1840 m  +20 m
      10  7:11  crosses up          7  1860 m  +20 m
      18  7:19  crosses down        7  1860 m  -20 m
      21  7:22  crosses down        4  1840 m  -20 m
      24  7:25  crosses down        5  1820 m  -20 m
      28  7:29  crosses down        8  1800 m  -20 m
      33  7:34  crosses up          8  1800 m  +20 m
      35  7:36  crosses up          5  1820 m  +20 m
      38  7:39  crosses down        2  1820 m  -20 m
      41  7:42  crosses down        1  1800 m  -20 m
                open ground                    +80 m
      44  6:45  crosses up          3  1880 m  +20 m
      46  6:47  crosses up          6  1900 m  +20 m
    Ascent 240 m, descent 120 m

    Profile, metres against steps
    1920 |                                               ____
    1900 |                                             _/
    1880 |           _______                          /
    1860 |        __/       \__                      /
    1840 |      _/             \__            __    /
    1820 |   __/                  \___      _/  \__ /
    1800 |__/                         \____/       \/
          +---------+---------+---------+---------+---------+
          0         10        20        30        40        50

`--reverse` walks every route backwards, `--pace N` sets the marching pace, and `--height N=H` gives
a contour its height. Positions in the key and in messages are `line:column`, as in your editor.

The command exits with 0 if all is well. It exits with 1 if labels or given heights conflict, though
it still prints the key, with 2 if an input can't be read or an option is wrong, and with 3 if the
key can't be written.

Some drawings are misread with no warning, so see [Limits](#limits) before you hand out a key.

## The sketch

This is examples/gemshorn.txt:

    Exercise 1: the Gemshorn
    interval: 20 m
         .-------1800---------------------.
        /  .----------------------------.  \     .---------.
       /  /  .---------.     .--------.  \  \   /  .1900-.  \
      |  |  /  .-----.  \   / v .----. \  |  |  | |       | |
      |  | |  (       )  |  |   | v  | |  |  |  \  '-----'  /
      |  |  \  '-----'  /   \   '----' /  |  |   '---------'
       \  \  '---------'     '--------'  /  /
        \  '----------------------------'  /       .-----.
         '--------------------------------'       (       )
                                                   '-----'

- The `interval:` line gives the contour interval in whole metres. Anything above it is the title.
- Draw closed loops with the strokes `- _ | / \ ( )` and the corners ``+ . , ' ` # *``. Lines may
  run side by side, but may not fork or cross. Where they touch at a bend, you may be asked to leave
  a space between them.
- Type a height into its line in whole metres, as `1800` or `1'800`. `1,800`, `12.5` and `18'00` are
  refused. Keep it clear of other heights, and of bends in other lines.
- The ground rises into a loop, unless there's a `v` directly inside it, which makes it a hollow.
  Each ring of a deep hollow needs its own `v`. As on a real map, a hollow's first ring repeats the
  height of the rise around it.
- One label settles its *group*: an outermost loop and all inside it. A separate hill needs its own,
  since the open ground between two hills may slope unseen.

## Giving a height

If a line has no room for a label, or its height belongs in the question, give it as an option:

    tmp/main examples/gemshorn.txt --height 9=1840

That puts contour 9 of the key's table at 1840 m, and its Source is then `given`. The height is in
whole metres, from 0 to 4294967295. Repeat the option for other contours, but name each only once.

A given height counts as a label. It settles its group, and routes, slopes, times and profiles use
it. It doesn't replace a label: if it contradicts one or another given height, or isn't a whole
number of intervals from those on other hills, the key lists them as a conflict. To change a height
from class to class, leave its group unlabelled.

## The overlay

Copy the sketch, and type each route over it: a capital letter at the start, and then a trail of the
same small letter. Any letter but V will do. You may blank out the sketch, but leave the interval
on its line. This is examples/gemshorn-routes.txt:

    Routes for exercise 1, typed over a copy of its sketch
    interval: 20 m
         .-------1800---------------------.
        /  .----------------------------.  \     .---------.
       /  /  .---------.     .--------.  \  \   /  .1900-.  \
      |  |  /  .-----.  \   / v .----. \  |  | aaaaaaaa   | |
    Aaaaaaaaaaaaaaaaaaaaaaaaaaaaaaaaaaaaaaaaaaa \  '-----'  /
      |  |  \  '-----'  /   \   '----' /  |  |   '---------'
       \  \  '---------'     '--------'  /  /
        \  '----------------------------'  /       .-----.
         '--------------------------------'       (       )
                                                   '-----'

Where two routes cross, either letter may be on top. Put routes that share a start, an end or a bend
on separate overlays. Do the same if a route starts or bends just before it goes under another, and
could come out at two of its loose ends. A route can't touch itself, so end a round trip a space
short of its start.

## The key

The key has any conflicts, the sketch with its heights filled in, a table of the contours, and then
each route. If a group's labels conflict, all of its heights are unknown.

In that completed sketch, labels and each `v` are on top of the routes, even of a route's capital.
A height is never written next to another number, or with just a `'`, `,` or `.` between them. It
goes elsewhere on its line, or is left out if there's no room. The table still gives it.

Every line crossed counts one interval, starting or ending on a line counts half, and touching one
counts nothing. The open ground between two separate hills counts if both heights are known, and is
marked unknown otherwise.

## Distance, slopes and time

To get distances, slopes and times, give the sketch a scale on its interval's line:

    interval: 20 m, scale: 50 m by 100 m

That's a step across, and then a step up or down, in whole metres from 1 to 10000. A diagonal step
is their hypotenuse, rounded to a metre. An overlay may leave the scale out, but any it gives must
be the sketch's, and is refused if the sketch has none. With that scale, the example's table has
three more columns, and its last rows are these:

    Step  At    Route         Contour  Height  Climb  Distance  Slope  Time
      41  7:42  crosses down        1  1800 m  -20 m    2050 m   -13%  0:49
                open ground                    +80 m
      44  6:45  crosses up          3  1880 m  +20 m    2262 m   +38%  1:07
      46  6:47  crosses up          6  1900 m  +20 m    2362 m   +20%  1:11
    Ascent 240 m, descent 120 m
    Distance 2562 m, steep descent 0 m, effort 5.0 km, time 1:14

- *Distance* is from the start to where the route reaches the line.
- *Slope* is the line's height above the last one met, over the distance from leaving that one to
  reaching this one. It's `unknown` across open ground of unknown climb.
- *Effort* is a kilometre for each 1000 m of distance, each 100 m of ascent and each 150 m of steep
  descent. A row's fall is steep if its slope is downhill by more than 20% before rounding. Open
  ground takes the next row's slope.
- *Time* is the effort so far, including the row's own climb, times the pace. `--pace N` gives whole
  minutes per effort kilometre, from 1 to 120. It's 15 by default, and is refused without a scale.
  After open ground of unknown climb a time is only a minimum, and ends in `+`.

Each figure is rounded once, with halves away from zero. The profile is then drawn against metres
walked. A column is one step across, or as many as it takes to fit in 80 columns.

## Limits

### Sketches that are misread with no warning

- Anything above the interval's line is only a title, even a scale or a hill.
- A label of `-20` reads as 20 m, since the dash is part of the line.
- Map symbols that are made of line characters, such as a hut of `##` over `##`, can become
  contours.
- A label that touches another line is allowed, but can, rarely, be joined to the wrong one.
- A winding loop can, rarely, be traced as two. Issue 23 reports about 20 in 300,000.

Two loops that touch can, rarely, be read as one, mostly where one touches a corner character or a
label of the other, as below. So leave a space, or check that the key lists both.

          +--+
     ___ /    \
    /   \+----+
    \___/

A line that runs off the sketch is refused. But open lines can still pass for one loop, if every
loose end touches another and a corner, a label or a stroke of another kind could be the turn
between them. These two contours are cut short, and are read as one:

       .--1800--.
      /.--------.\

### Sound sketches that are refused

A closed loop can be refused with "this line stops here", where it touches another or has one `/`
straight above another. Leave a space between the loops, or draw the steep side with `|`.

### Routes that are misread with no warning

- `AaaaaB` is two routes, and not one from A to B, since every capital starts a route.
- A route along the `_` of `(__)` only touches that contour, since a line runs through the middle of
  its characters.
- An end or a corner that's hidden under another route can't be seen, so the route is read as
  stopping short or cutting the corner.

A route with two fair readings gets the likelier one, so check where the key says it ends. Below, A
is read as ending at the left, though it may as well go straight down under B and end at the right.

    A
     a
    Bbbbb
     a a
     a a
     aaa

### Reading the key

- A route over an unlabelled hill leaves out the open ground on both sides, even between two known
  heights. The key says so, and a label or `--height` for that hill brings it back.
- In a profile, `_` is ground half an interval below its row's height. So the example's route ends
  at 1910 m, in the row that's marked 1920.

## What's proved and what's tested

The proofs are about the numbers that the key is printed from, in every run that prints one.

They take the input as the program has read it, and most of that reading is only tested: the
interval, the scale and the options, which characters join into which loop, which loop holds each
loop and hollow mark, and where each route goes and what lies under it. So a misread drawing can get
a wrong key, as [Limits](#limits) shows.

**Labels.** Every number in the drawing becomes a label, with the value of its digits, and only of a
loop that runs through it. Digits with just one `'`, `,` or `.` between them are never taken for two
labels. No label is ignored: either its contour gets that height, or it's listed in a conflict.

**Given heights.**
- A contour's number is refused exactly if the sketch doesn't have it, or it's named twice.
- A given height counts as a label of the contour that it names, and of no other. Either that
  contour gets the height, or it's listed in a conflict. Below, "labels" includes given heights.
- Given heights never change which lines a route meets, where along the route it meets them, or the
  climb counted for each line. They can change the climb over open ground, and so the totals.

**Heights.**
- Each contour is one interval above or below the one around it, or level with it, by the rule for
  rises and hollows. An outermost one is half an interval above the open ground, or below it if
  it's a hollow.
- Any two heights differ by a whole number of intervals.
- A contour gets a height only from labels in its own group, and it agrees with all of them.
- A group whose labels agree gets all its heights, even if another group's labels don't. But if two
  such groups aren't whole intervals apart, no contour gets a height.

**Conflicts.**
- A conflict is reported exactly when two labels contradict each other.
- If a group's labels disagree, one conflict lists all of them, and no others.
- Labels of the remaining groups are listed together if they aren't whole intervals apart.
- Each label in a conflict contradicts at least one other in it.

**Routes.**
- A route's table has one row for each time that it meets a line, in order.
- A crossing counts one interval, starting or ending on a line half, and a touch nothing.
- The ascent and descent are what the table's rises and falls add up to, open ground included.
- A table has an unknown climb exactly if the route goes between two groups and lacks the heights
  of one or both.
- Ascent minus descent is how far the route's end is above its start, if every line that it meets
  has a height.
- Walking a route backwards exactly swaps its ascent and descent.

The total climb over open ground is proved. That each `open ground` row is in the right place, with
its own part of that climb, is only tested. Steep descent and times depend on that too.

**Distance, slopes and time.**
- Each step adds its length on the ground, to the nearest metre, and a half step half of that.
- Distances, slopes, steep descent and times follow from the table's rows by the rules above,
  rounding included. A time is a minimum exactly if it comes after a row of unknown climb.
- A route's time comes from the same ascent as its key has. Steep descent never exceeds descent, and
  times never fall down the table or exceed the total.
- Walking a route backwards keeps its distance, and turns each slope between two lines into its
  exact opposite. An unknown one stays unknown.

**Checked at run time.** A route never gets from one side of a line to the other without meeting
it, and the proofs about routes rest on that. Indexes, overflow and that a slope's distance is above
zero are checked too. If a check failed, the command would stop with no key.

**Only tested.** Besides the reading of the input, these are tested but not proved:
- `--height`, `--reverse`, `--pace` and the scale are applied when they're given, and change nothing
  when they're not.
- Other faults in the input are refused, and the exit codes are right.
- The key is printed rightly, including its Source column, the completed sketch and the profile.

The tests make up land of known heights, with upright, level and diagonal lines, and some wrong
labels and given heights. They walk routes that bend and cross over it, both ways, and compare the
printed tables with that land, with and without a scale. They type a label at every place on a loop.
They also draw rings that touch, and pairs of hills in eight styles at every place where they touch,
which must be traced as drawn or refused. Hills that are cut off at any edge must be refused. In the
completed sketch, they put routes over every hollow mark and label, and labels at a line's corners.

Only fixed examples check labels that touch other lines, conflicts between groups, profiles that are
split or scaled down in height, and given heights in a profile or the completed sketch.

**Where the proofs are.** Most claims are at the top of the function that they're about. These files
in src/ hold the longer arguments, and `stet prove` checks them all.
- number_rules.stet defines a number, and piece_rules.stet helps to show that no label is lost.
- tally.stet shows that the climb is what a walker would count, from one point to the next.
- logbook_sums.stet shows that a table's rows add up to that climb.
- climb_reversal.stet shows that walking backwards swaps the ascent and the descent.
- slope_reversal.stet shows that walking backwards keeps the distance and negates each slope.
- same_lines.stet shows that given heights don't change the lines that a route meets.
