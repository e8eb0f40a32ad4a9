#!/bin/sh
# Runs the built program, $PROGRAM, on ten pools of ten questions with a dozen rates. Each pool has a
# section, and one more offers a choice from them all, first, in the middle or last.
set -eu

# This was worked out apart from the program, in Python's exact fractions, by the method of
# src/pool_model.tests.
chance=1570323955277805435286748018345291510194565813957295259177/2128178367387014434652160000000000000000000000000000000000

for place in 0 5 10; do
  awk -v place=$place 'BEGIN {
    print "topics: t\nrates: taught 80%; untaught 10%\ngroup All:\nplan Free: pass 70%"
    for (q = 0; q < 100; q++)
      printf "question %d: marks 2; pool u%d; taught %d%%\n", q, q / 10, 95 - q % 12 * 5
    for (pool = 0; pool <= 10; pool++) {
      if (pool == place) print "section: marks 2; draw 6; answer 3"
      if (pool < 10) print "section: marks 2; from u" pool "; draw 3; answer 2"
    }
  }' > pools.exam

  timeout 60 "$PROGRAM" pools.exam --exact > out
  grep -qxF "Worst placed under it: All, at $chance" out
done
