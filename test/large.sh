#!/bin/sh
# Runs the built program, $PROGRAM, on a large exam: 600 questions with a dozen different rates,
# 40 topics, 30 groups, and plans whose sections do and don't share questions.
set -eu

awk 'BEGIN {
  for (topic = 0; topic < 40; topic++) print "topics: t" topic
  print "rates: taught 80%; untaught 10%"
  for (q = 0; q < 600; q++)
    printf "question %d: marks %d; needs t%d, t%d; taught %d%%\n",
      q, 1 + int(q / 200), q % 40, q * 7 % 37, 95 - q % 12 * 5
  for (group = 0; group < 30; group++) {
    printf "group g%d: covered ", group
    for (topic = 0; topic < 40; topic++) if ((topic + group) % (3 + group % 7)) printf "t%d, ", topic
    print ""
  }
  print "plan Separate: pass 60%"
  print "section: marks 1; draw 30; answer 20"
  print "section: marks 2; draw 12; answer 8"
  print "section: marks 3; draw 6; answer 4"
  print "plan Shared: pass 60%"
  print "section: marks 1; draw 10"
  print "section: marks 1; draw 8; answer 5"
}' > large.exam

"$PROGRAM" large.exam --scores --exact > out
grep -q '^Recommended plan: Separate$' out
grep -q '^Best catch-up lesson: t' out

# Each group's chances, however long their fractions, add up to exactly one.
test "$(grep -c '^Total  *1$' out)" = 30
