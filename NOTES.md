# Notes

## Open questions about the spec
- **May one section mix questions of different marks?** Taken as no: a section draws among the
  questions that carry the marks it names. Otherwise papers of one plan would have different totals,
  and a pupil's best choice would depend on their taste for risk.
- **How are sections drawn when they share questions?** Every paper that fits the plan and repeats
  no question is taken as equally likely.
- **Whose pass chances should the catch-up lesson raise most?** Taken as the whole class's: a lesson
  is one topic, given to everyone who missed it, and the best one adds the most expected passes.
- **Are there part marks?** Taken as no. An answer earns all its marks or none, independently of the
  other answers.

## Rules that must always hold
1. A question counts as taught only when the group covered all its prerequisites.
2. No paper repeats a question, even when two sections draw from the same pool.
3. Each group's score chances are exact, and total exactly one.
4. No plan that was compared gives its worst-placed group a better chance than the recommended one.
5. No other catch-up lesson would raise pass chances more than the one that's named.
6. Having covered more topics never lowers a group's chances.
