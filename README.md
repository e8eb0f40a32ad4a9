# fair-exams

Works out exact pass chances on a randomly assembled exam, for pupils who were taught different
parts of the syllabus. It compares exam plans, recommends the one that's best for the worst-placed
group, shows how much depends on the draw, and names the catch-up lesson that would help most.

## Running it

Build it with `stet release -o out/fair-exams`, and then try:

    out/fair-exams examples/form-9.exam
    out/fair-exams examples/form-9.exam --plan "No choice" --scores --exact

`--scores` adds each group's whole score distribution, `--exact` prints fractions in place of
rounded numbers, and `--plan` gives the details of another plan than the recommended one. The exit
code is 1 for a mistake in the file, and 2 for a wrong command or a file that can't be read.

The first command's report includes:

    Group (pupils)   No choice  Choice by part  Free choice
    Stayed (12)          97.1%           97.9%        97.9%
    Abroad (7)           55.8%           58.6%        81.2%
    Online (6)           47.9%           71.6%        73.1%
    Moved twice (3)      45.4%           65.0%        66.7%

    Recommended plan: Free choice

    Group        Unluckiest  Overall  Luckiest  Too little taught  Draw's share
    Stayed            97.9%    97.9%     97.9%               0.0%          0.0%
    Abroad             3.1%    81.2%     97.9%               3.1%         32.2%

    Best catch-up lesson: vectors

## Writing an exam

An exam is a UTF-8 text file. Names may be in any language, and case doesn't matter. No pupil needs
to be named.

```text
# A line that starts with # is a comment.
topics: дроби, рівняння, кути
rates: taught 80%; untaught 10%

question 1: marks 2; pool алгебра; needs дроби
question 2: marks 2; pool алгебра; needs дроби, рівняння; taught 65%
question 3: marks 2; needs кути
question 4: marks 2

group А: pupils 12; covered дроби, рівняння
group Б: pupils 5; covered кути

plan З вибором: pass 50%
  section: marks 2; from алгебра; draw 1
  section: marks 2; draw 2; answer 1
```

| Line | Must have | May have |
|-|-|-|
| `topics:` | the syllabus, on one such line or several | |
| `rates:` | the chance of a right answer when `taught` and when `untaught`, to two decimals | |
| `question NAME:` | `marks` | the topics that it `needs`, a `pool`, and its own `taught` and `untaught` rates |
| `group NAME:` | | how many `pupils` (else 1), and the topics `covered` (else none) |
| `plan NAME:` | `pass`, as a mark or as a percentage, which is rounded up to a mark | |
| `section:`, below its plan | how many questions to `draw`, and the `marks` that each carries | pools to draw `from` (else the whole bank), and how many to `answer` (else all) |

Every paper that fits a plan without repeating a question is equally likely. Pupils choose the
questions that they're likeliest to get right. Each answer earns all its marks or none,
independently of the others. The results are exact under those assumptions, and only as good as the
rates that you give.

A bank of 600 questions with 40 topics and 30 groups usually takes a few seconds. The exception is a
plan in which many different sections compete for questions that have many different rates. One
section for each of ten pools and another over them all is quick with two rates, takes minutes with
five, and may run out of memory with a dozen. Giving that last section its own pool avoids this.

## What's proved and what's tested

Proved, for every input:
- A question counts as taught exactly when all its prerequisites were covered, and gets the taught
  or untaught rate accordingly. A lesson never lowers the rate of any question.
- The chances in a score distribution total exactly one, before they're printed.
- Going by the computed pass chances, no plan does better for its worst-placed group than the
  recommended one.
- There's a lesson for every topic, and going by their computed effects, none gives more expected
  passes than the one that's picked. None is picked exactly when none would add any.

Only tested:
- That no paper repeats a question, and that the chances themselves are right. They're compared, on
  hundreds of small exams, with a model that lists every paper, choice and outcome. So are expected
  passes, each lesson's effect, the unluckiest and luckiest papers and the draw's share.
- That a lesson never lowers a group's pass chance.
- "Too little taught", how ties are broken, a group's own best lesson, reading the file, and printing
  the report.
