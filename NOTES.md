# Notes

## Open questions about the spec
- **May one section mix questions of different marks?** Taken as no: a section draws among the
  questions that carry the marks it names. Otherwise papers of one plan would have different totals,
  and a pupil's best choice would depend on their taste for risk.
- **How are sections drawn when they share questions?** Every paper that fits the plan and repeats
  no question is taken as equally likely.
- **Whose pass chances should the catch-up lesson raise most?** Taken as the whole class's: a lesson
  is one topic, given to everyone who missed it, and the best one adds the most expected passes.
- **Are there part marks?** Taken as no. An answer earns all its marks or none, independently of the
  other answers.
- **Should a question that no plan can draw be reported?** Taken as no, since a bank may serve other
  exams too. But a question whose pool or marks are mistyped then drops out of the draw unnoticed.
- **Should a plan that's too costly to work out be refused?** Taken as no, since the spec gives no
  limit. Such a plan runs until memory runs out. README.md says which plans those are.

## Rules that must always hold
1. A question counts as taught only when the group covered all its prerequisites.
2. No paper repeats a question, even when two sections draw from the same pool.
3. Each group's score chances are exact, and total exactly one.
4. No plan that was compared gives its worst-placed group a better chance than the recommended one.
5. No other catch-up lesson would raise pass chances more than the one that's named. A lesson adds
   just its own topic, and expected passes are each group's pupils times its chance, added up.
6. Having covered more topics never lowers a group's chances.

## Other rules
- Plans that tie for their worst-placed group are decided by expected passes, and then by their
  order in the file. The others in the tie are named.
- Lessons that tie are decided by the worst-placed group's chance, and then by the order of the
  topics. A tie for a group's own best lesson goes to the one that does more for the class, and
  then to the first.
- Lessons are tried one at a time, so two topics that only help together aren't suggested.
- A file is refused for an unknown topic or field, a section's pool that has no question, a repeated
  name, an untaught rate above the taught one, a pass mark above full marks, or a plan that the bank
  can't fill.
- A name is refused if a field seems to have run into it: if the word for a field that its line
  lacks is in the middle of a question's, group's, plan's or pool's name. A pool's name can't have
  `#` or `:` in it either.
- Any of Unicode's line breaks ends a line.
- A control character in a name is shown as U+FFFD, in the report and in error messages.
- Names match whatever their spacing, and whether an apostrophe is typed as ', ’ or ʼ.
- A percentage needs its % sign, and may have a decimal comma.
- Rounding never shows a chance as 0.0% or 100.0% unless it's exactly that. It shows <0.1% or >99.9%.
- A score that can't occur isn't listed.
