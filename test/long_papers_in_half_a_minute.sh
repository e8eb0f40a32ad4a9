#!/bin/sh
# Runs the built program, $PROGRAM, on long papers from 600 questions on 40 topics. A paper of 60 may
# take half a minute on four cores, for 30 groups. Scripts run side by side, so this limits the time on
# all cores together, to four seconds a group.
set -eu

# Takes the number of groups, the marks, the number of rates, the step between them, and the sections.
report() {
  awk -v groups=$1 -v marks=$2 -v rates=$3 -v step=$4 -v sections="$5" 'BEGIN {
    for (topic = 0; topic < 40; topic++) print "topics: t" topic
    print "rates: taught 80%; untaught 10%\nplan Long: pass 50%"
    for (at = split(sections, fields, "+"); at > 0; at--) print "section: marks " marks "; " fields[at]
    for (q = 0; q < 600; q++)
      printf "question %d: marks %d; pool u%d; needs t%d; taught %.2f%%\n",
        q, marks, q / 300, q / 15, 95 - q % rates * step
    for (group = 0; group < groups; group++) {
      printf "group g%d: covered ", group
      for (topic = 0; topic < 40; topic++) if ((topic + group) % (3 + group % 7)) printf "t%d, ", topic
      print ""
    }
  }' > long.exam

  (ulimit -t $((4 * $1)) && "$PROGRAM" long.exam --exact) | cksum
}

# These checksums are of the whole reports, as a slower version of the program printed them. The first
# has 38.8% for the worst placed, and t24 as the best lesson.
test "$(report 30 1 12 5 'draw 60')" = "3992618569 91729"
test "$(report 6 3 5 7.31 'draw 70')" = "4167555860 73131"
test "$(report 6 1 40 1.01 'draw 60')" = "1189555036 66467"
test "$(report 6 2 12 5 'draw 66; answer 60')" = "710561372 38368"
test "$(report 6 1 12 5 'from u0; draw 50+from u1; draw 50')" = "10531829 51603"
