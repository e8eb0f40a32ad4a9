#!/bin/sh
# Runs the built program, $PROGRAM, on a long paper: 60 of 600 questions with a dozen rates, for 40
# topics and 30 groups. The owner asks for half a minute on four cores. Scripts run side by side, so
# this limits the time on all cores together.
set -eu

awk 'BEGIN {
  for (topic = 0; topic < 40; topic++) print "topics: t" topic
  print "rates: taught 80%; untaught 10%\nplan Long: pass 50%\nsection: marks 1; draw 60"
  for (q = 0; q < 600; q++)
    printf "question %d: marks 1; needs t%d; taught %d%%\n", q, q / 15, 95 - q % 12 * 5
  for (group = 0; group < 30; group++) {
    printf "group g%d: covered ", group
    for (topic = 0; topic < 40; topic++) if ((topic + group) % (3 + group % 7)) printf "t%d, ", topic
    print ""
  }
}' > long.exam

(ulimit -t 120 && "$PROGRAM" long.exam --exact > out)
grep -qxF "Best catch-up lesson: t24" out

# This is the whole report as a slower version printed it, with 38.8% for the worst placed.
test "$(cksum < out)" = "3992618569 91729"
