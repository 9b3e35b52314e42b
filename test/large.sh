#!/bin/sh
# A page of a million characters, filled by 500 nested contours, and a route right across it.
set -e

awk 'BEGIN {
  print "interval: 5"
  for (y = 0; y <= 1000; y++) {
    down = y < 500 ? y : 1000 - y
    for (x = 0; x <= 1000; x++) {
      across = x < 500 ? x : 1000 - x
      if (y == 0 && x == 9) printf "7"
      else if (across == down) printf "%s", across == 500 ? " " : "+"
      else printf "%s", (across < down) ? "|" : "-"
    }
    print ""
  }
}' > sketch

awk 'BEGIN {
  print "interval: 5"
  for (y = 0; y < 500; y++) print ""
  printf "A"
  for (x = 0; x <= 1000; x++) printf "a"
}' > overlay

"$PROGRAM" sketch overlay > key
grep -Eq '^ +500 +501:500 +499 +rise +2502 m +deduced$' key
test "$(grep -c crosses key)" = 999
grep -qx 'Ascent 2497.5 m, descent 2500 m' key
