#!/bin/sh
# Runs the built program, $PROGRAM, on a large exam: 600 questions with a dozen different rates,
# 40 topics, 30 groups, and plans whose sections do and don't share questions.
set -eu
. "$(dirname "$0")/helpers.sh"

awk 'BEGIN {
  for (topic = 0; topic < 40; topic++) print "topics: t" topic
  print "rates: taught 80%; untaught 10%"
  for (q = 0; q < 600; q++)
    printf "question %d: marks %d; needs t%d, t%d; taught %d%%\n",
      q, 1 + int(q / 200), q % 40, q * 7 % 37, 95 - q % 12 * 5
  for (group = 0; group < 30; group++) {
    printf "group g%d: covered ", group
    for (topic = 0; topic < 40; topic++) if ((topic + group) % (3 + group % 7)) printf "t%d, ", topic
    print ""
  }
  print "plan Separate: pass 60%"
  print "section: marks 1; draw 30; answer 20"
  print "section: marks 2; draw 12; answer 8"
  print "section: marks 3; draw 6; answer 4"
  print "plan Shared: pass 60%"
  print "section: marks 1; draw 10"
  print "section: marks 1; draw 8; answer 5"
}' > large.exam

"$PROGRAM" large.exam --scores --exact > out
grep -q '^Recommended plan: Separate$' out

# Each group's chances, however long their fractions, add up to exactly one.
test "$(grep -c '^Total  *1$' out)" = 30

# These rows were worked out apart from the program, in Python's exact fractions, by the method of
# src/walk_model.tests. The expected passes add up all 30 groups' chances under each plan.
expect_rows <<END
g29 (1) 19469551404002072866180843843525566340401643085407621831428351763710786127258692809453851277365863108541/36901592761247343853506312099317731848154116903272296142125773776486400000000000000000000000000000000000 47850808180068973115225571294346751723067817669/158863581513231616268768054476800000000000000000
Worst-placed 25017868758180703680522294177278012968802462559367553071407252339210013099316320027683202191578910208943/257452972752888445489578921623146966382470583046085787038086793789440000000000000000000000000000000000000 160762440942629486292825061956145104388265573639/2224090141185242627762752762675200000000000000000
Expected passes 4285109877790890368383142754789790235448232538931679320674520507377278728621484730668398908553042057456089/225928118946412309307181502648884072539719083081258955972198614958080000000000000000000000000000000000000 165179519534354202461309438463672191504766006881/13331209637473981784791724851200000000000000000
t3 24220876155689297059306213187393363387593809165832029203424006825324540344439838580835604464696258082858729/1230053092041578128450210403310591061605137230109076538070859125882880000000000000000000000000000000000000 6380386023168470401194140432457059381399430560078787588996972343767152987688467390381025326089964087/46378206235333905136371569458715205506687201805537029085202061721600000000000000000000000000000000000
Best catch-up lesson: t3
END
