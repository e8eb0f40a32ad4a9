# fair-exams

This program is for a teacher whose pupils were taught different parts of the syllabus, and who sets
an exam by drawing questions at random from a bank. It works out each group's exact chance of passing
under each plan for the exam, and recommends the plan that's best for the worst-placed group. It also
shows how much depends on the luck of the draw, and names the catch-up lesson that would help most.

## A first report

In this folder, build the program, and run it on the example exam:

```sh
stet release -o out/fair-exams
out/fair-exams examples/form-9.exam
```

That exam has four groups of pupils and three plans. This is its whole report:

```text
PASS CHANCES

Group (pupils)   No choice  Choice by part  Free choice
Stayed (12)          97.1%           97.9%        97.9%
Abroad (7)           55.8%           58.6%        81.2%
Online (6)           47.9%           71.6%        73.1%
Moved twice (3)      45.4%           65.0%        66.7%

Worst-placed         45.4%           58.6%        66.7%
Expected passes       19.8            22.1         23.8
Pass mark          6 of 12         6 of 12      6 of 12

Recommended plan: Free choice
Worst placed under it: Moved twice, at 66.7%

LUCK OF THE DRAW (Free choice)

Group        Unluckiest  Overall  Luckiest  Too little taught  Draw's share
Stayed            97.9%    97.9%     97.9%               0.0%          0.0%
Abroad             3.1%    81.2%     97.9%               3.1%         32.2%
Online             0.5%    73.1%     97.9%              10.1%         39.8%
Moved twice        0.5%    66.7%     97.9%              15.1%         37.3%

Unluckiest, luckiest: the pass chance on the group's worst and best paper.
Too little taught: papers on which taught questions alone can't earn a pass.
Draw's share: how much of the score's variance comes from which paper is drawn.

CATCH-UP LESSONS (Free choice)

Lesson       Expected passes  Worst-placed
vectors                 25.6         81.2%
circles                 25.5         66.7%
triangles               24.8         66.7%
quadratics              24.7         70.3%
functions               24.7         70.3%
equations               24.5         73.1%
(no lesson)             23.8         66.7%

Group          Now  After vectors  Its own best lesson  After that
Stayed       97.9%          97.9%
Abroad       81.2%          90.3%            triangles       95.1%
Online       73.1%          85.6%              circles       90.3%
Moved twice  66.7%          81.2%            equations       90.3%

Best catch-up lesson: vectors
```

The first table has each group's chance of passing under each plan. "Free choice" is recommended
because its worst-placed group has 66.7%, which the other plans can't match. The rest of the report
is about that plan. It shows that a pupil who was abroad has anything from 3.1% to 97.9%, depending
on which paper is drawn, and that one lesson on vectors would do the class the most good.

## A first exam file

An exam is a UTF-8 text file. Names may be in any language, and case doesn't matter. No pupil needs
to be named. Save this as `my.exam`:

```text
# A line that starts with # is a comment.
topics: дроби, рівняння, кути
rates: taught 80%; untaught 10%

question 1: marks 2; pool алгебра; needs дроби
question 2: marks 2; pool алгебра; needs дроби, рівняння; taught 65%
question 3: marks 2; needs кути
question 4: marks 2

group А: pupils 12; covered дроби, рівняння
group Б: pupils 5; covered кути; setback 15%

lesson рівняння: hours 2; needs дроби

plan З вибором: pass 50%
  section: marks 2; from алгебра; draw 1
  section: marks 2; draw 2; answer 1
```

It lists three topics, and assumes that a pupil gets a question right 80% of the time if all that it
needs was taught, and 10% of the time if not. Then come four questions, two groups, a line about one
catch-up lesson, and one plan. That plan draws one question from the pool алгебра, and then two more
from the whole bank, of which a pupil answers one. Group Б has a setback, which takes 15 points off
its chance on what it was taught.

Run `out/fair-exams my.exam`. Its report begins like this, and goes on to the luck of the draw and
the lessons:

```text
PASS CHANCES

Group (pupils)   З вибором
А (12)               94.0%
Б (5)                68.5%

Worst-placed         68.5%
Expected passes       14.7
Pass mark           2 of 4

Recommended plan: З вибором
Worst placed under it: Б, at 68.5%
```

To compare plans, add another `plan` line, with its sections below it. The table below has every kind
of line. Semicolons separate a line's fields, and commas separate the names in a list.

| Line | Must have | May have |
|-|-|-|
| `topics:` | the syllabus, on one such line or several | |
| `rates:` | the chance of a right answer when `taught` and when `untaught`, to two decimals | |
| `question NAME:` | `marks` | the topics that it `needs`, a `pool`, and its own `taught` and `untaught` rates |
| `group NAME:` | | how many `pupils` (else 1), the topics `covered` (else none), and a `setback` from 0% to 100%, to two decimals (else none) |
| `lesson TOPIC:`, anywhere, once at most for each topic | | its `hours`, from 1 to 100 (else 1), and the topics that it `needs` (else none), which can't go in a circle |
| `plan NAME:` | `pass`, as a mark or as a percentage, which is rounded up to a mark | |
| `section:`, below its plan | how many questions to `draw`, and the `marks` that each carries | pools to draw `from` (else the whole bank), and how many to `answer` (else all) |

## Options

- `--plan NAME` gives the details of that plan, in place of the recommended one.
- `--scores` adds each group's whole score distribution.
- `--exact` prints fractions in place of rounded numbers.
- `--hours N` adds the best catch-up course that fits into N hours, for N from 1 to 100.

The exit code is 1 for a mistake in the file, a plan that's too costly or too many courses. It's 2
for a wrong command or a file that can't be read.

## Planning a catch-up course

Without `--hours`, lessons are tried one at a time, so two topics that only help together aren't
suggested. A course is a set of lessons for the whole class. `--hours N` tries every course of at
most N hours under every plan, or under the one that `--plan` names, and shows what each amount of
time would buy. `out/fair-exams examples/form-9.exam --hours 2` adds this to the first report:

```text
CATCH-UP COURSE (hours: 2)

Course              Hours         Plan  Worst-placed  Expected passes
(none)                  0  Free choice         66.7%             23.8
vectors                 1  Free choice         81.2%             25.6
equations, circles      2  Free choice         90.3%             26.2

Group          Now  After the course
Stayed       97.9%             97.9%
Abroad       81.2%             90.3%
Online       73.1%             90.3%
Moved twice  66.7%             90.3%

Best course: equations, circles
Plan after it: Free choice
```

The best pairing of a course and a plan gives the highest chance to whichever group is then worst
placed. A tie goes to the most expected passes, then the fewest hours, then the course that has the
first syllabus topic on which the two differ, and then the earlier plan. If the plan changes, some
groups' chances may fall, as the second table will show.

A course is taught in the order that it's listed: each time, the first remaining lesson in the
syllabus that needs no other remaining one. A group gains a lesson's topic only if it has all that
the lesson needs, from what it covered or from earlier in the course. The advice on single lessons
follows needs too, but ignores hours.

## What the chances assume

Every paper that fits a plan without repeating a question is equally likely. Pupils choose the
questions that they're likeliest to get right. Each answer earns all its marks or none,
independently of the others. The results are exact under those assumptions, and only as good as the
rates that you give. If sections share questions, drawing them one after another can make some
papers likelier than others, and so give other chances than the report's.

A `setback` is for a group that does less well on what it was taught, as when it learned in another
language. It comes off the group's chance on each taught question, in percentage points, so 15% turns
80% into 65%. That includes questions that have their own rate, need no topic, or become taught
through a lesson or a course. Untaught questions and "Too little taught" stay as they are. **A setback
stops at the question's untaught rate,** so that covering a topic never does harm. On a question that
needs no topic, it stops at 0%.

## Slips that the program catches

A bank may serve other exams, so a question that fits none of a plan's sections isn't refused. It's
listed below the first table, where a mistyped pool or mark will show:

    Left out of No choice (marks 2; pool geometyr): C5

A mistyped question that still fits another section of the plan, such as one that draws from the
whole bank, isn't listed.

**A question's, group's, plan's or pool's name is refused if any word of it names a field that its
line may have but lacks.** A word is a run of letters, in any case. That catches slips such as
`group Abroad (setback 15%):` and `pool needs vectors`, but it also means that `group New pupils:`
needs its `pupils` field. A pool's line is that of each question in it. Topics' names are free.

To set a plan aside, comment out its sections as well as its line. **A file is refused if a
commented-out plan line stands between two sections that would go to the same plan.** That's a comment
that, after its # signs and any spaces, starts with the word `plan`, and has `pass` as the first word
after its first colon, in any case. Other comments are ignored.

## Time and memory

These times are for four cores, and a dozen rates. A bank of 600 questions with 40 topics and 30
groups usually takes a few seconds. It takes five to ten if one section draws 60 of them, and about
forty if it draws 100.

A section for each of ten pools of ten questions, and another section over them all, takes about a
second for one group if that section offers four questions. It takes about three seconds if the
section offers eight, and under twenty if it offers twenty. Drawing 8 to 10 from each of three pools
of 30, with a choice of 5 from 10 over them all, takes about ten seconds.

**A plan is refused if working out one group's chances under it would hold more than 240 MB.** The
program reckons that from the sizes of its numbers, so every machine refuses the same plans. It then
prints no report, and names the plan that's "too costly to work out exactly". It never estimates a
chance. This happens when many sections compete for questions that have many different rates, as
when two sections with a choice span many pools. It helps to give such sections pools of their own,
or to use fewer different rates.

The order of overlapping sections can decide whether a plan is too costly, so it helps to list each
next to those that it shares pools with. Take a chain of 30 sections, each drawing 3 from two
neighboring pools of five, with a dozen rates. It takes a tenth of a second in order, and is refused
in some shuffled orders.

Each core works on one group at a time, and no more than eight do at once. So the whole program
takes up to about 1 GB on four cores, and about 2 GB on eight or more. Time has no limit, and a
plan that fits in that memory can still take minutes.

`--hours 4` takes from under a second to several seconds for 24 topics, 200 questions, three plans of
eight sections that share no questions, and six groups that each missed eight topics. The search
keeps up to about 240 MB of chances, on top of the memory above.

**`--hours` is refused at once if more than 200,000 courses fit,** counting only topics that some
group missed. The program then prints no report, and says that there are "too many courses". Ask for
fewer hours. A plan that's too costly after some course also refuses the file.

## What's proved and what's tested

**The pass chances themselves are only tested.** So are reading the file and the options, and writing
out the report. The proofs below start from the exam as it was read, and go by the chances as they
were computed.

These are proved, for every exam that gets a report:
- **Taught questions.** A question counts as taught exactly when all its prerequisites were covered.
  Before any setback, it has the taught rate if so, and the untaught rate if not.
- **Setbacks.** A setback comes off just the taught rates. It stops at the question's untaught rate, or
  at 0% if the question needs no topic. A setback of 0% changes no rate, and a larger setback never
  raises a rate. A group keeps its setback after a lesson or a course. It changes neither "Too little
  taught" nor another group's chance under a plan.
- **Covering more topics,** in a lesson or otherwise, never lowers a group's rate on any question.
- **No repeats.** A pass chance is out of exactly as many papers as there are ways to fill the sections
  with questions of the right marks and pools, using none twice. Each paper has the same weight. A
  plan with no such paper is never accepted. The scores that those papers are credited with are only
  tested.
- **Questions left out.** The questions that are picked for a plan's "Left out" lines are exactly those
  that no paper of that plan can contain.
- **Totals.** The chances in a score distribution total exactly one, before they're printed.
- **Rounding.** A pass percentage becomes the lowest mark that's at least that share of full marks,
  and a number is rounded to its nearest tenth. Adding up the full marks is only tested.
- **Expected passes** are each group's pupils times its pass chance, added up, for every plan, every
  lesson and every course.
- **The plan.** No plan does better for its worst-placed group than the recommended one.
- **Lessons.** A lesson on every topic is tried, by adding just that topic for the groups that have its
  needs. No lesson gives more expected passes than the class's best, and none gives a group a better
  chance than that group's own best. A best lesson is picked exactly when some lesson would help.
- **Needs.** A course's lessons come after those that they need. A group gains a topic that it missed
  exactly when the course has it, and the group covered or gained all its needs. Looking up a
  lesson's needs and hours is only tested, as is the order of lessons that could swap places.
- **The course** that's picked for each number of hours fits into them. Its chances are those that the
  groups would have if they had covered the topics that they gain. No course that fits, under any
  plan compared, does better for its worst-placed group. Topics that every group covered aren't
  tried, since a lesson on one changes nothing that a group gains.
- **Ties** for the best plan and the best lessons are broken as NOTES.md says.
- **The advice.** "Recommended plan:" names the plan that was picked. "Best catch-up lesson:" names the
  best lesson under the plan that's detailed, or else the report says that none would help. That
  "Best course:" and "Plan after it:" name the course and the plan that were picked is only tested.

These are only tested:
- **The chances themselves,** including which questions a pupil chooses to answer, are compared with
  three models. The first lists every paper, choice and outcome, on hundreds of small exams. The
  second takes 200 exams with three to six sections and any rates, and banks of 300 questions. The
  third takes plans with ten to twelve pools and a choice that spans them. The chances also match
  answers that were worked out separately, for a lottery's odds, for ten pools with a free choice
  and for a bank of 600 questions.
- **The rest of the report** includes the unluckiest and luckiest papers, "Too little taught", the
  draw's share and the order of the lesson table. On small exams, every line that `--exact --scores`
  prints is compared with the first model.
- **Ties between courses, and the course's two tables,** are compared with a model that tries every
  set of topics, on small exams, and with an answer that was worked out separately for 24 topics.
- **The limits** are tried on a few examples, which show that just the searches with over 200,000
  courses are refused, which plans are too costly, and how long the others take. The memory that they
  really take was measured by hand, and the shuffled chain was tried by hand.
- **Rates that apply to no group** change neither the report nor whether a plan is too costly. An
  untaught rate does apply to a group whose setback stops at it.
- **A lesson never lowers a group's pass chance,** and a setback never raises it.
- **Reading the file** is tested along with its other refusals, such as of a field in a name or a
  commented-out plan line.
- **Writing out numbers** is tested, both rounded and as fractions in lowest terms.

Nothing proves that the program finishes, or that it never stops with a panic. Its arithmetic and
indexes are checked as it runs, where the compiler couldn't prove them safe.

## For programmers

NOTES.md has the rules that must always hold. A change has to pass `stet prove --thorough` and
`stet test --thorough --scripts`.

In src/, exam_file.stet reads an exam, and papers.stet, with its parts in papers/, works out what
all of a plan's papers add up to. The advice comes from plans.stet, lessons.stet and pairings.stet,
and report.stet writes it out. The lemmas are in src/proofs/, and the slow models are the `.tests`
files with "model" in their names. Each module's tests are beside it, and those of the whole command
are in src/command/, with a file for each subject. The scripts in test/ run the built program on
large exams.
