#!/bin/sh
# Runs the built program, $PROGRAM, on three pools of 30 questions with a dozen rates. Each pool has a
# section, and one more offers a choice from them all. The owner asks for half a minute at most.
# Scripts run side by side, so this limits the processor's time and not the clock's.
set -eu

# Takes how many to draw from each pool, and prints the luck table's row.
luck() {
  awk -v draw=$1 'BEGIN {
    print "topics: t\nrates: taught 80%; untaught 10%\ngroup All:\nplan Free: pass 70%"
    for (q = 0; q < 90; q++)
      printf "question %d: marks 1; pool u%d; taught %d%%\n", q, q / 30, 95 - q % 12 * 5
    for (pool = 0; pool < 3; pool++) print "section: marks 1; from u" pool "; draw " draw
    print "section: marks 1; draw 10; answer 5"
  }' > free.exam

  (ulimit -t 30 && "$PROGRAM" free.exam) | tr -s ' ' | grep '^All [^(]'
}

test "$(luck 9)" = "All 0.9% 52.6% 99.6% 0.0% 8.9%"
test "$(luck 8)" = "All 0.8% 51.9% 99.6% 0.0% 9.3%"
test "$(luck 10)" = "All 1.0% 53.3% 99.6% 0.0% 8.5%"
