// Lets a section that offers a choice be drawn pool by pool, though it then meets its rates out of
// order.
//
// Each paper has one cutoff, which is the lowest rate that a pupil answers in that section. So the
// papers are drawn once for each cutoff. Questions above it are answered, and those below it
// aren't. Of those at the cutoff, the first few that are drawn are answered. A paper is kept only
// if that comes to the right number of answers, which it does in just one way.
part of papers

// How a partly drawn paper is being answered in such a section.
data Choice {
  section: Int,
  cutoff: Percent,
  answered: Int = 0,
  is_cut_off: Bool = false,  // True once the last answer at the cutoff has been given.
}

// The ways to answer `count` more questions that are drawn at one rate.
fn Choice.after_drawing(self, count: Int, rate: Percent) -> List<Choice> {
  require count >= 0
  claim @leads_to(result, count, rate)

  if rate < @cutoff or (rate == @cutoff and @is_cut_off) { return [self] }

  var choices: List<Choice> = [Choice { ..self, answered: @answered + count }]
  if rate > @cutoff { return choices }
  for more in 1..count + 1 {
    choices.push(Choice { ..self, answered: @answered + more, is_cut_off: true })
  }

  choices
}

// False if the section would end up with too many answers, or too few, or none at the cutoff.
fn Choice.can_be_finished(self, section: Section, drawn: Int, later: [Batch]) -> Bool {
  claim result == not @is_hopeless(section, drawn, later)

  if drawn - @answered > section.draw - section.answer { return false }
  if @is_cut_off { return @answered <= section.answer }
  @answered < section.answer
    and later.any(batch => batch.section == @section and batch.rate == @cutoff)
}

// Gathers papers that have just drawn `count` questions for the section with the cutoff, in any of
// some `ways`, once for each choice of answers that could still be finished.
// It's inline because a call here was measured to add an allocation for each choice.
inline fn gather_each_choice<S: Summary + Copy + Owned>(
  edit piles: Piles<S>,
  after: Progress,
  papers: S,
  ways: Nat,
  count: Int,
  step: Step<S>,
) {
  spec turn = step.turn()
  spec each = papers.extent().papers * ways.value()
  proved require count >= 0, not ways.is_zero(), after.choice?.section == turn.batch().section
  proved require turn.next().admits(after, papers.extent()), are_runs(step.answers)
  proved require piles.suit(turn.next())
  claim if succeeds { piles.suit(turn.next()) }
  claim if succeeds {
    piles.ahead(turn.next())
      == (old piles).ahead(turn.next()) + each * turn.kept_after(after, count)
  }

  choice = after.choice else panic("these papers are drawn by cutoff")
  section = step.schedule.sections[choice.section]
  later = step.schedule.batches[step.position + 1..]
  choices = choice.after_drawing(count, step.schedule.batches[step.position].rate)
  proof choices_share_out_the_papers(turn, after, count, choice, choices, choices.size)
  for at, next in choices {
    invariant piles.ahead(turn.next())
      == (old piles).ahead(turn.next()) + each * turn.next().kept_by_all(after, choices[..at])

    prove turn.next().kept_by_all(after, choices[..at + 1])
      == turn.next().kept_by_all(after, choices[..at])
        + turn.next().kept_by(step.schedule.draft(after), next)
    if not next.can_be_finished(section, after.drawn[choice.section], later) {
      proof a_hopeless_choice_keeps_nothing(turn.next(), after, next)
      continue
    }

    chosen = Progress { ..after, choice: next }
    proof a_choice_changes_no_draft(turn.next(), after, chosen, next)
    gather(
      edit piles,
      chosen,
      papers,
      Picks { ways, answered: next.answered - choice.answered },
      step,
    )
  }
}

// The lowest rate that a section meets, of those that are at least `floor` units.
fn Schedule.lowest_rate(self, section: Int, floor: Int) -> Percent? {
  claim if result is some(lowest) { lowest.units >= floor }
  claim every batch in @batches {
    if batch.section == section and batch.rate.units >= floor {
      result is some(lowest) and lowest <= batch.rate
    }
  }

  @batches
    .filter(batch => batch.section == section and batch.rate.units >= floor)
    .map(batch => batch.rate)
    .min()
}

fn draw_by_cutoff<S: Summary + Copy + Owned>(schedule: Schedule, section: Int) -> S? {
  spec start = schedule.turn(0)
  spec empty = schedule.empty_draft()
  proved require start.can_have(empty)
  proved require schedule.order == :by_cutoff(section)
  claim if succeeds {
    papers_in(result) == start.completions(empty) and answers_all(result, schedule.sections)
  }

  spec all = Quota { section, floor: 0, needed: schedule.sections[section].answer }
  proof some_completions_fill(start, empty, all)
  var found: S? = none, floor = 0
  while schedule.lowest_rate(section, floor) is some(cutoff) {
    invariant papers_in(found) + start.filling(empty, Quota { ..all, floor })
      == start.completions(empty)

    proof the_past_is_ignored(
      start,
      empty,
      empty,
      Quota { ..all, floor },
      Quota { ..all, floor: cutoff.units },
    )
    draw_papers(edit found, schedule, Choice { section, cutoff })
    floor = cutoff.units + 1
  }

  proof some_completions_fill(start, empty, Quota { ..all, floor })
  found
}
