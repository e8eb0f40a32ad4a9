# Notes

## Rules that must always hold
1. A question counts as taught only when the group covered all its prerequisites.
2. No paper repeats a question, even when two sections draw from the same pool.
3. Each group's score chances are exact, and total exactly one.
4. No plan that was compared gives its worst-placed group a better chance than the recommended one.
5. No other single lesson would add more expected passes than the one that's named, whatever its
   hours. A lesson adds just its own topic, for everyone who missed it and has its needs. Expected
   passes are each group's pupils times its chance, added up.
6. Having covered more topics never lowers a group's chances.
7. A plan that's too costly refuses the whole file, even if it's only so for one group, after one
   lesson, after a course that fits or for the luck table. It's never left to exhaust the memory,
   and no chance is estimated.
8. A question is listed as left out of a plan exactly when no paper of that plan can contain it.
9. The course that's named fits the hours. No course that fits, under any plan compared, gives its
   worst-placed group a better chance.
10. No group is credited with a lesson whose needs it lacks, alone or in a course. What it covered
    always counts, even without that topic's own needs, and so does what it gained earlier in a course.
11. Each chance after a course is exactly what that plan would give if the topics gained were written
    into the group's covered list.
12. A setback changes only its own group's rates on taught questions, by which its pupils then choose.
    It never raises a pass chance or changes "Too little taught", and one of 0% changes nothing.
13. No accepted name hides a field: no run of letters in a question's, group's, plan's or pool's name
    is, in any case, a field that its line may have but lacks.
14. An untaught rate on a question that every group was taught changes neither the report nor whether
    a plan is too costly, unless some group's setback stops at that rate.

## Other rules
The report:
- Plans that tie for their worst-placed group are decided by expected passes, and then by their
  order in the file. The others in the tie are named.
- Lessons that tie are decided by the worst-placed group's chance, and then by the order of the
  topics. A tie for a group's own best lesson goes to the one that does more for the class, and
  then to the first.
- Questions that are left out are listed for every plan, whatever `--plan` says, with a line for each
  pairing of marks and pool. Plans, lines and questions go in file order, and a line spells its pool
  as its first question does.
- The luckiest and unluckiest papers are found for each mark separately.
- Rounding never shows a chance as 0.0% or 100.0% unless it's exactly that. It shows <0.1% or >99.9%.
- A score that can't occur isn't listed.
- A control character in a name is shown as U+FFFD, in the report and in error messages.

The file:
- A file is refused for an unknown topic or field, a section's pool that has no question, a repeated
  name, an untaught rate above the taught one, a pass mark above full marks, or a plan that the bank
  can't fill.
- Any of Unicode's line breaks ends a line.
- Names match whatever their spacing, and whether an apostrophe is typed as ', ’ or ʼ.
- A pool's name can't have `#` or `:` in it. A topic's can, even on its lesson line.
- A lesson that needs its own topic is a circle. A circle is reported at the first of its lines.
- A percentage needs its % sign, and may have a decimal comma. A rate or a pass percentage is read by
  its value, so 1e1% is 10% and 1,000% is 1%. A setback is refused for an exponent or a third decimal.

Limits:
- Single lessons and luck are only worked out for the plan that's detailed, so they can't make
  another plan too costly.
- A plan with a section for each pool, and one that spans them with a choice, takes at most half a
  minute at the sizes in README.md, in any order of sections. So does its paper of 60 from 600.
- The limit on courses counts the empty one, and those whose needs no group has.
