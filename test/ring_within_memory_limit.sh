#!/bin/sh
# Runs the built program, $PROGRAM, on a plan that needs a third of the limit on memory, and so would be
# refused if that were reckoned too harshly: a ring of eight sections that overlap.
set -eu

awk 'BEGIN {
  print "topics: t\nrates: taught 80%; untaught 10%\ngroup All:\nplan Heavy: pass 70%"
  for (q = 0; q < 32; q++)
    printf "question %d: marks 1; pool u%d; taught %d%%\n", q, q / 4, 95 - q % 12 * 5
  for (at = 0; at < 8; at++)
    printf "section: marks 1; from u%d, u%d; draw 3; answer 2\n", at, (at + 1) % 8
}' > heavy.exam

"$PROGRAM" heavy.exam --exact > out

# This is what the program printed before it had a limit.
chance=1458362018792670670852777108679/2076814121893888000000000000000
grep -qxF "Worst placed under it: All, at $chance" out
