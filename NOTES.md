# Notes

## Open questions about the spec
- **May an untaught rate matter through a setback, on a question that every group was taught?** The
  owner asks that such a rate never changes the report, and has also settled that a setback stops at
  it. With taught 40%, untaught 25% and a setback of 30%, both can't hold. The group has 25%, as in the
  owner's own example, so rule 16 has that one exception.

## Rules that must always hold
1. A question counts as taught only when the group covered all its prerequisites.
2. No paper repeats a question, even when two sections draw from the same pool.
3. Each group's score chances are exact, and total exactly one.
4. No plan that was compared gives its worst-placed group a better chance than the recommended one.
5. No other catch-up lesson would raise pass chances more than the one that's named. A lesson adds
   just its own topic, and expected passes are each group's pupils times its chance, added up.
6. Having covered more topics never lowers a group's chances.
7. A plan that's too costly is refused, and never left to exhaust the memory. No chance is estimated.
8. A question is listed as left out of a plan exactly when no paper of that plan can contain it.
9. The course that's named fits the hours. No course that fits, under any plan compared, gives its
   worst-placed group a better chance.
10. No group is credited with a lesson whose needs it lacks, alone or in a course. What it covered
    always counts, even without that topic's own needs, and so does what it gained earlier in a course.
11. Each chance after a course is exactly what that plan would give if the topics gained were written
    into the group's covered list.
12. A group's setback never raises its own pass chance under a plan, and changes no other group's.
13. With no setback, or one of 0%, a group has the rates just as the file gives them.
14. A setback changes neither the chance on an untaught question nor "Too little taught".
15. No accepted name hides a field: no run of letters in a question's, group's, plan's or pool's name
    is, in any case, a field that its line may have but lacks.
16. An untaught rate on a question that every group was taught changes neither the report nor whether
    a plan is too costly, unless some group's setback stops at that rate.

## Other rules
- All of a section's questions carry the marks that it names, and there are no part marks.
- Pupils choose among questions by their chances after the setback.
- Every paper that fits a plan and repeats no question is equally likely.
- A lesson is one topic, given to everyone who missed it and has its needs. The best single lesson
  adds the most expected passes, whatever its hours.
- A plan is never refused just for being slow.
- A plan with a section for each pool, and one that spans them with a choice, takes at most half a
  minute at the sizes in README.md, in any order of sections. So does its paper of 60 from 600.
- Questions that are left out are listed for every plan, whatever `--plan` says, with a line for each
  pairing of marks and pool. Plans, lines and questions go in file order, and a line spells its pool
  as its first question does.
- A plan that's too costly refuses the whole file, even if it's only so for one group, after one
  lesson, after any course that fits or for the luck table. Single lessons and luck are only worked
  out for the plan that's detailed.
- The luckiest and unluckiest papers are found for each mark separately.
- Plans that tie for their worst-placed group are decided by expected passes, and then by their
  order in the file. The others in the tie are named.
- Lessons that tie are decided by the worst-placed group's chance, and then by the order of the
  topics. A tie for a group's own best lesson goes to the one that does more for the class, and
  then to the first.
- Without `--hours`, lessons are tried one at a time, so two topics that only help together aren't
  suggested.
- The limit on courses counts the empty one, and those whose needs no group has.
- A lesson that needs its own topic is a circle. A circle is reported at the first of its lines.
- Any topic may have a lesson line, even if its name has a colon or a field's word inside it.
- A file is refused for an unknown topic or field, a section's pool that has no question, a repeated
  name, an untaught rate above the taught one, a pass mark above full marks, or a plan that the bank
  can't fill.
- A pool's name can't have `#` or `:` in it.
- Any of Unicode's line breaks ends a line.
- A control character in a name is shown as U+FFFD, in the report and in error messages.
- Names match whatever their spacing, and whether an apostrophe is typed as ', ’ or ʼ.
- A percentage needs its % sign, and may have a decimal comma.
- A setback is refused for an exponent or a third decimal, even a zero, as in 1e1% or 1,000%. A rate
  or a pass percentage written that way is read by its value.
- Rounding never shows a chance as 0.0% or 100.0% unless it's exactly that. It shows <0.1% or >99.9%.
- A score that can't occur isn't listed.
