#!/bin/sh
# Runs the built program, $PROGRAM, with --hours: on 24 topics, 200 questions with a dozen rates,
# three plans of eight sections and six groups that each missed eight topics, and then on as many
# courses as are allowed.
set -eu
. "$(dirname "$0")/helpers.sh"

awk 'BEGIN {
  for (topic = 0; topic < 24; topic++) print "topics: t" topic
  for (topic = 0; topic < 20; topic += 4) printf "lesson t%d: needs t%d\n", topic, topic + 5
  print "rates: taught 80%; untaught 10%"
  for (q = 0; q < 200; q++)
    printf "question %d: marks %d; pool u%d; needs t%d, t%d; taught %d%%\n",
      q, 1 + int(q / 50), q / 25, q % 24, q * 7 % 23, 95 - q % 12 * 3
  for (group = 0; group < 6; group++) {
    printf "group g%d: pupils %d; covered ", group, group + 2
    for (topic = 0; topic < 24; topic++) if ((topic * 5 + group * 4) % 24 >= 8) printf "t%d, ", topic
    print ""
  }
  for (plan = 0; plan < 3; plan++) {
    print "plan p" plan ": pass 55%"
    for (pool = 0; pool < 8; pool++)
      printf "section: marks %d; from u%d; draw %d; answer %d\n", 1 + pool / 2, pool, plan + 2, plan + 1
  }
}' > class.exam

timeout 60 "$PROGRAM" class.exam --hours 4 > out

# These rows were worked out apart from the program, in Python's exact fractions, by trying every
# course under every plan.
expect_rows <<END
(none) 0 p0 61.5% 17.3
t1 1 p0 61.8% 18.3
t2, t5 2 p0 65.7% 19.2
t1, t3, t14 3 p0 71.7% 20.0
t1, t3, t5, t19 4 p0 72.6% 20.4
g0 61.5% 80.3%
g1 62.0% 78.5%
g2 71.6% 79.3%
g3 65.7% 75.3%
g4 61.8% 72.6%
g5 62.3% 74.1%
END

# These lessons make exactly 200,000 courses, as in src/courses.tests. Only the 17 short ones help.
awk 'BEGIN {
  split("92 96 98 99 100 100 100 100 100 100", hours)
  for (at = 1; at <= 10; at++) printf "topics: long%d\nlesson long%d: hours %d\n", at, at, hours[at]
  for (at = 1; at <= 17; at++) printf "topics: %d\nquestion %d: marks 1; needs %d\n", at, at, at
  print "rates: taught 80%; untaught 10%\ngroup All:\nplan One: pass 1\nsection: marks 1; draw 1"
}' > most.exam

timeout 60 "$PROGRAM" most.exam --hours 100 > out
expect_rows <<END
1, 2, 3, 4, 5, 6, 7, 8, 9 9 One 47.1% 0.5
Best course: 1, 2, 3, 4, 5, 6, 7, 8, 9, 10, 11, 12, 13, 14, 15, 16, 17
END
