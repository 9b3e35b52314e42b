#!/bin/sh
# A page of a million characters, filled by 500 nested contours, and a route right across it.
set -e

awk 'BEGIN {
  print "interval: 5"
  for (y = 0; y <= 1000; y++) {
    down = y < 500 ? y : 1000 - y
    for (x = 0; x <= 1000; x++) {
      across = x < 500 ? x : 1000 - x
      if (y == 0 && x == 9) printf "7"
      else if (across == down) printf "%s", across == 500 ? " " : "+"
      else printf "%s", (across < down) ? "|" : "-"
    }
    print ""
  }
}' > sketch

awk 'BEGIN {
  print "interval: 5"
  for (y = 0; y < 500; y++) print ""
  printf "A"
  for (x = 0; x <= 1000; x++) printf "a"
}' > overlay

"$PROGRAM" sketch overlay > key
grep -Eq '^ +500 +501:500 +499 +rise +2502 m +deduced$' key
test "$(grep -c crosses key)" = 999
grep -qx 'Ascent 2497.5 m, descent 2500 m' key

# The same with no label, and a height given to every contour, from the top down.
sed 's/7/-/' sketch > unlabelled
heights=$(awk 'BEGIN { for (n = 500; n >= 1; n--) print "--height", n "=" 5 * n }')
"$PROGRAM" unlabelled overlay $heights > key
test "$(grep -c ' m  given$' key)" = 500
grep -Eq '^ +500 +501:500 +499 +rise +2500 m +given$' key
grep -qx 'Ascent 2497.5 m, descent 2500 m' key

# The first with a scale, and then a route down it that's 10 million steps across in length.
(echo 'interval: 5, scale: 1 by 10000'; tail -n +2 sketch) > scaled
"$PROGRAM" scaled overlay --pace 120 > key
grep -qx 'Distance 1001 m, steep descent 2495 m, effort 42.6 km, time 85:13' key

awk 'BEGIN {
  print "interval: 5"
  for (y = 0; y <= 1001; y++) printf "%501s\n", y == 0 ? "A" : "a"
}' > overlay

"$PROGRAM" scaled overlay --pace 120 > key
grep -qx 'Distance 10010000 m, steep descent 0 m, effort 10035.0 km, time 20069:57' key
test "$(sed -n '/^Profile/,$p' key | awk 'length > 86' | wc -l)" -eq 0
