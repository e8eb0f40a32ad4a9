# Reviews

## 2027-01-08, at b1b6fa7

**What I tried.** I compared the `--exact --scores --hours` report with a separate model in Python,
which lists every paper and course, on 22,000 small exams. They had setbacks, shared and equal
sections, ties, lesson needs and `--plan`, and none differed. I also tried about 110 odd files and
commands (percentages, separators, Ukrainian names, encodings, the largest numbers, a pipe), and timed
about 2,000 larger exams. Nothing panicked, and none of the runs that I measured took over 850 MB.
Times are for `stet build`, on four cores.

### Bug 1: a plan that's promised in seconds is refused as too costly

```sh
awk 'BEGIN {
  print "topics: t\nrates: taught 80%; untaught 10%\ngroup All:\nplan Free: pass 70%"
  for (q = 0; q < 90; q++)
    printf "question %d: marks 1; pool u%d; taught %d%%\n", q, q / 30, 95 - q % 12 * 5
  for (p = 0; p < 3; p++) print "section: marks 1; from u" p "; draw 9"
  print "section: marks 1; draw 10; answer 5"
}' > three.exam
```

- **Right:** a report that gives All 52.6%. NOTES.md says that "a plan with a section for each pool,
  and one that spans them with a choice, is answered in seconds". A short Python script finds that
  chance exactly in 12 seconds.
- **Seen:** after 30 seconds, exit code 1 and "plan 'Free' is too costly to work out exactly".
- With `draw 8` for each pool, it gives the right 51.9%, but takes 90 seconds.
- Two pools of 50, with `draw 20` for each and the same last section, are refused too. The right
  chance is 49.8%.

### Bug 2: a field in brackets is lost in a name, and the chances are wrong with no warning

In examples/form-9.exam, change `group Abroad:` to `group Abroad (setback 15%):`.

- **Right:** exit code 1 and the line's number, as for `group Abroad setback 15%:`. NOTES.md says that
  a name is refused if the word for a field that its line lacks is in the middle of it.
- **Seen:** exit code 0, and the row `Abroad (setback 15%) (7)` has 81.2% under Free choice. That's the
  chance with no setback, under a label that says there is one. With the setback it's 59.8%.
- `question A10 (needs vectors): marks 1; untaught 25%` is accepted too, and counts as taught to
  everyone. Abroad goes from 55.8% to 60.8% under No choice, and nothing in the report shows why.
  `pool x (needs a)`, `pool x/needs a` and `group G setback=15%:` are also accepted.

### Bug 3: a long paper with one section and no choice takes minutes

```sh
awk 'BEGIN {
  for (t = 0; t < 40; t++) print "topics: t" t
  print "rates: taught 80%; untaught 10%\nplan Long: pass 50%\nsection: marks 1; draw 100"
  for (q = 0; q < 600; q++)
    printf "question %d: marks 1; needs t%d; taught %d%%\n", q, q / 15, 95 - q % 12 * 5
  for (g = 0; g < 30; g++) {
    printf "group g%d: covered ", g
    for (t = 0; t < 40; t++) if ((t + g) % (3 + g % 7)) printf "t%d, ", t
    print ""
  }
}' > long.exam
```

- **Right:** the report in seconds. This is the simplest kind of plan, on a bank of the size that
  README.md says "usually takes a few seconds". Python finds every group's exact chance, now and after
  each lesson, in 19 seconds on one core. That leaves out the luck table.
- **Seen:** 7 minutes on four cores, and 87 seconds with `draw 60`. The worst-placed chance (33.0%) and
  the best lesson (t24) are right. README.md does warn that a plan can take minutes, so this is the
  least of the three.

### For the owner to decide

Each of these is deliberate or already known, but could mislead a teacher.

- **A setback stops at the untaught rate, where the ticket says 0%.** With taught 40%, untaught 25% and
  a setback of 30%, a taught question gives 25%, and the ticket's rule gives 10%. The same question
  with no `needs` does give 10%. The report doesn't say when a setback was cut short. This is the open
  question in NOTES.md.
- **A mistyped question that fits another section isn't listed.** With `marks 1` on C5 in form-9.exam,
  Moved twice goes from 45.4% to 54.9% under No choice, and there's no "Left out" line.
- **`1,000%` is read as 1%** in a rate or a pass mark, though a setback refuses it. With `pass 1,000%`
  on No choice, that plan is recommended, with a pass mark of 1 of 12.
- **Commenting out just a `plan` line gives its sections to the plan above.** With `#` before
  `plan Choice by part`, No choice is out of 24 marks, and only the "Pass mark" row shows it.

## 2027-01-08, at e7478cb

**What I tried.** I looked where the review above didn't. The code hasn't changed, so its bugs stand.

- I compared the luck table and every row of `--exact --scores` with a new model in Python, on 2,158
  shuffled exams with up to 48 questions and nine sections, and none differed. Another 703 couldn't
  be filled, and were refused. I skipped 1,139 that were too large for the model.
- I timed about 900 exams that were built to have many luckiest papers, and none took 3 seconds. At the
  ticket's size, `--hours 4` took under 5 seconds, even with 96 answers on a paper.
- I changed things that shouldn't matter, such as unused rates and the order of sections. That found
  the first two bugs.
- I tried form-9.exam cut short at every byte, doubled and through a link, the report piped back in,
  byte-order marks, colons in topics, and 200,000 topics. None of those panicked.

I found no wrong chance. Times are for `stet build`, on four cores.

### Bug 1: a cheap plan is refused as too costly, for rates that apply to no group

```sh
awk 'BEGIN {
  split("0 10 20 25 33 50", guess)
  print "topics: core, vectors\nrates: taught 80%; untaught 10%\nplan Mixed: pass 70%"
  print "group Stayed: covered core, vectors\ngroup Abroad: covered core"
  for (q = 0; q < 100; q++)
    printf "question %d: marks 1; pool u%d; needs %s; untaught %d%%\n",
      q, q / 10, q < 3 ? "vectors" : "core", guess[1 + q % 6]
  for (p = 0; p < 10; p++) print "section: marks 1; from u" p "; draw 3"
  print "section: marks 1; draw 4; answer 2\nsection: marks 1; draw 2; answer 1"
}' > guess.exam
sed 's/needs core; untaught.*/needs core/' guess.exam > same.exam
```

- **Right:** the same report for both files, with Stayed at 89.3% and Abroad at 83.6%. Both groups
  covered `core`, so the untaught rates that `sed` removes are never anyone's. README.md says that a
  plan is refused if one group's chances would hold more than 240 MB, and these need almost nothing.
- **Seen:** same.exam gets that report in 0.01 seconds and under 15 MB. After 8 seconds, guess.exam
  gets exit code 1 and "line 3: plan 'Mixed' is too costly to work out exactly".
- It's refused even with Stayed as the only group. That group has 80% on every question, so its chance
  is just that of 24 or more right out of 33.

### Bug 2: the same plan is answered or refused, depending on the order of its sections

```sh
chain() {
  awk -v step=$1 'BEGIN {
    print "topics: t\nrates: taught 80%; untaught 10%\ngroup All:\nplan Chain: pass 70%"
    for (q = 0; q < 105; q++)
      printf "question %d: marks 1; pool u%d; taught %d%%\n", q, q / 5, 95 - q % 12 * 5
    for (first = 0; first < step; first++)
      for (p = first; p < 20; p += step) printf "section: marks 1; from u%d, u%d; draw 3\n", p, p + 1
  }'
}
chain 1 > in-order.exam; chain 2 > alternate.exam
```

- **Right:** 41.7% for both, as a Python script confirms. The files have the same lines, and so the same
  papers. Only the order of the sections differs.
- **Seen:** in-order.exam gets 41.7% in 0.1 seconds and under 15 MB. alternate.exam gets exit code 1
  and "plan 'Chain' is too costly to work out exactly". The message and README.md advise changing the
  exam, and neither says that moving lines would do.
- Six random orders were all answered, in 1 to 7 seconds. NOTES.md promises "any order of sections"
  only for another kind of plan, so this is less clear than bug 1.

### Bug 3: the program can take more memory than README.md says

```sh
awk 'BEGIN {
  print "topics: t\nrates: taught 80%; untaught 10%\nplan Doubling: pass 70%"
  for (g = 0; g < 4; g++) print "group " g ":"
  for (q = 0; q < 20; q++) printf "question %d: marks %d\nsection: marks %d; draw 1\n", q, 2 ^ q, 2 ^ q
}' > doubling.exam
```

- **Right:** "up to about 1 GB on four cores".
- **Seen:** a report, with 1.7 GB resident at the peak. With 21 questions it's refused, after 1.6 GB.
  No teacher would give such marks, and my other runs stayed under 350 MB, so this is minor.

### For the owner to decide

NOTES.md allows a field's word at either end of a name, so these slips in form-9.exam are accepted.

- **`question C5: marks 2; pool needs vectors`,** with the pool's name left out, counts as taught to
  everyone. Moved twice goes from 66.7% to 78.3% under Free choice. Only the other plans leave C5 out,
  so a file with just that plan would give no sign.
- **`group Abroad 7 pupils:`,** in place of the `pupils` field, is a group of one. Expected passes under
  Free choice go from 23.8 to 18.9, and the only sign is the row's label, `Abroad 7 pupils (1)`.
