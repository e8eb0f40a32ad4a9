#!/bin/sh
# Runs the built program, $PROGRAM, on other plans with a section for each of a few large pools, and a
# free choice. Each is too costly in one order of drawing but not in another, so none may be refused.
set -eu

# Takes the number of pools, their size, the draw from each, the free section, and its place.
report() {
  awk -v pools=$1 -v size=$2 -v draw=$3 -v free="$4" -v place=$5 'BEGIN {
    print "topics: t\nrates: taught 80%; untaught 10%\ngroup All: covered t\nplan Free: pass 70%"
    for (q = 0; q < pools * size; q++)
      printf "question %d: marks 1; pool u%d; taught %d%%\n", q, q / size, 95 - q % 12 * 5
    for (pool = 0; pool <= pools; pool++) {
      if (pool == place) print "section: marks 1; " free
      if (pool < pools) print "section: marks 1; from u" pool "; draw " draw
    }
  }' > pools.exam

  "$PROGRAM" pools.exam --exact | cksum
}

# These checksums are of the whole reports, drawn in the costly order with the limit on memory lifted.
test "$(report 2 48 21 'draw 10; answer 2' 0)" = "2461708166 2492"
test "$(report 3 40 9 'draw 9; answer 5' 1)" = "3414988638 2194"

# Here the costly order looks quicker, so it's tried first.
test "$(report 2 50 20 'draw 10; answer 5' 2)" = "3545915567 2596"
