// Lets a section that offers a choice be drawn pool by pool, though it then meets its rates out of
// order.
//
// Each paper has one cutoff, which is the lowest rate that a pupil answers in that section. So the
// papers are drawn once for each cutoff. Questions above it are answered, and those below it
// aren't. Of those at the cutoff, the first few that are drawn are answered. A paper is kept only
// if that comes to the right number of answers, which it does in just one way.
part of papers

// How a partly drawn paper is being answered in such a section.
data Choice {
  section: Int,
  cutoff: Percent,
  answered: Int = 0,
  is_cut_off: Bool = false,  // True once the last answer at the cutoff has been given.
}

// The ways to answer `count` more questions that are drawn at one rate.
fn Choice.after_drawing(self, count: Int, rate: Percent) -> List<Choice> {
  if rate < @cutoff or (rate == @cutoff and @is_cut_off) { return [self] }

  var choices: List<Choice> = [Choice { ..self, answered: @answered + count }]
  if rate > @cutoff { return choices }
  for more in 1..count + 1 {
    choices.push(Choice { ..self, answered: @answered + more, is_cut_off: true })
  }

  choices
}

// False if the section would end up with too many answers, or too few, or none at the cutoff.
fn Choice.can_be_finished(self, section: Section, drawn: Int, later: [Batch]) -> Bool {
  if drawn - @answered > section.draw - section.answer { return false }
  if @is_cut_off { return @answered <= section.answer }
  @answered < section.answer
    and later.any(batch => batch.section == @section and batch.rate == @cutoff)
}

// The lowest rate that a section meets, of those that are at least `floor` units.
fn Schedule.lowest_rate(self, section: Int, floor: Int) -> Percent? {
  @batches
    .filter(batch => batch.section == section and batch.rate.units >= floor)
    .map(batch => batch.rate)
    .min()
}

fn draw_by_cutoff<S: Summary + Copy + Owned>(
  schedule: Schedule,
  sections: [Section],
  section: Int,
) -> S? {
  var found: S? = none, floor = 0
  while schedule.lowest_rate(section, floor) is some(cutoff) {
    floor = cutoff.units + 1
    papers = draw_papers<S>(schedule, sections, Choice { section, cutoff }) else continue
    if edit found is some(others) {
      others.merge(papers)
      limit.check(others.bytes())
    } else {
      found = papers
    }
  }

  found
}
