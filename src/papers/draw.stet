// Goes through a schedule batch by batch, with one summary for all the partly drawn papers that
// have made the same progress.
part of papers

// All that the rest of a draw needs to know about a partly drawn paper.
data Progress {
  drawn: List<Int>,  // How many questions each section has.

  // For each drawn question that another section has yet to meet, the batch where it will. This is
  // what stops a question from being repeated. It's sorted, so that equal states are merged.
  used: List<Int>,

  choice: Choice?,  // This is only for drawing by cutoff.
}

fn Progress.bytes(self) -> Int { list_bytes(@drawn.size) + list_bytes(@used.size) }

fn sort_among_twins(edit drawn: List<Int>, twins: [Int]) {
  proved require twins.all_distinct(twin => twin)
  claim counting.is_shuffled_at(twins, old drawn, drawn)

  counts = twins.map(twin => drawn[twin]).sorted()
  for at, twin in twins {
    invariant every done in 0..at {
      0 <= twins[done] < drawn.size and drawn[twins[done]] == counts[done]
    }

    invariant every section in 0..drawn.size {
      twins.has(section) or drawn[section] == (old drawn)[section]
    }

    drawn[twin] = counts[at]
  }

  prove twins.map(twin => drawn[twin]) == counts
}

fn Progress.after_drawing(self, count: Int, batch: Batch, position: Int) -> Progress {
  proved require count >= 0, batch.twins.all_distinct(twin => twin)
  claim @leads_to(result, count, batch, position)

  var after = self
  after.drawn[batch.section] += count
  sort_among_twins(edit after.drawn, batch.twins)

  after.used.retain(at => at != position)
  spec kept = after.used
  prove kept.size == @used.size - @used_in(position)
  if batch.next is some(next) {
    after.used.grow_to(@used.size + count, next)
    after.used.sort()
  }

  after
}

fn Progress.is_finished(self, sections: [Section]) -> Bool {
  if @drawn != sections.map(section => Int(section.draw)) { return false }
  choice = @choice else return true
  choice.is_cut_off and choice.answered == sections[choice.section].answer
}

// The number of ways to pick `count` different questions.
fn choose(available: Int, count: Int) -> Nat {
  require 0 <= count <= available
  claim result.value() == binomial(available, count)

  var ways = nat(1)
  proof counting.one_way_to_pick_none(available)
  for picked in 0..count {
    invariant ways.value() == binomial(available, picked)

    proof counting.next_binomial(available, picked)
    ways = quotient(ways.mul(nat(available - picked)), nat(picked + 1))
  }

  ways
}

spec fn papers_in<S: Summary>(found: S?) -> Int { found?.extent().papers else 0 }

spec fn answers_all<S: Summary>(found: S?, sections: [Section]) -> Bool {
  if found is some(papers) { papers.extent().answers == answers_in(sections) }
}

// Adds the papers that `choice` keeps to those that have been found, or all papers if it's none.
fn draw_papers<S: Summary + Copy + Owned>(edit found: S?, schedule: Schedule, choice: Choice?) {
  spec start = schedule.turn(0)
  spec wanted = if choice is some(it) {
    start.kept_by(schedule.empty_draft(), it)
  } else {
    start.completions(schedule.empty_draft())
  }

  proved require start.can_have(schedule.empty_draft())
  proved require schedule.can_make(choice),
    (choice?.answered else 0) == 0,
    answers_all(found, schedule.sections)
  claim if succeeds {
    papers_in(found) == papers_in(old found) + wanted and answers_all(found, schedule.sections)
  }

  empty = Progress { drawn: List.filled(schedule.sections.size, 0), used: [], choice }
  prove schedule.draft(empty) == schedule.empty_draft()
  var partial = Map<Progress, S>()
  partial[empty] = S.blank(nat(1))
  for position in 0..schedule.batches.size {
    invariant every progress, summary in partial {
      schedule.turn(position).admits(progress, summary.extent())
    }

    invariant schedule.turn(position).papers_ahead(partial.entry_list()) == wanted

    partial = draw_batch(partial, schedule, position)
  }

  spec end = schedule.turn(schedule.batches.size)
  for progress, summary in partial {
    invariant papers_in(found) + end.papers_ahead(_rest.entry_list())
      == papers_in(old found) + wanted
    invariant answers_all(found, schedule.sections)

    proof only_full_papers_count(end, progress)
    if not progress.is_finished(schedule.sections) { continue }
    if edit found is some(others) {
      others.merge(summary, nat(1))
      limit.check(others.bytes(), schedule.plan_name)
    } else {
      found = copy summary
    }
  }
}

// The drawing of the batch at `position`. `answers[n]` is for answering n of its questions.
data Step<S> { schedule: read Schedule, position: Int, answers: [S] }
  where 0 <= position < schedule.batches.size

spec fn Step.turn<S: Summary>(self) -> Turn { @schedule.turn(@position) }

// Extends each partly drawn paper by every number of questions that it could take from a batch.
fn draw_batch<S: Summary + Copy + Owned>(
  take partial: Map<Progress, S>,
  schedule: Schedule,
  position: Int,
) -> Map<Progress, S> {
  require 0 <= position < schedule.batches.size
  spec turn = schedule.turn(position)
  proved require every progress, summary in partial { turn.admits(progress, summary.extent()) }
  claim if succeeds {
    every progress, summary in result { turn.next().admits(progress, summary.extent()) }
  }

  claim if succeeds {
    turn.next().papers_ahead(result.entry_list()) == turn.papers_ahead((old partial).entry_list())
  }

  batch = schedule.batches[position]
  section = schedule.sections[batch.section]
  var bytes = partial.map((progress, summary) => progress.bytes() + summary.bytes()).sum()
  var answers: List<S> = [S.blank(nat(1))]
  for count in 0..min(batch.size, section.answer) {
    answers.push(answers[count].followed_by(S.of_answer(section.marks, batch.rate)))
    bytes += answers[count + 1].bytes()
    limit.check(bytes, schedule.plan_name)
  }

  step = Step { schedule, position, answers }
  var piles = Piles { by_progress: Map<Progress, Pile<S>>(), bytes }
  spec entries = partial.entry_list()
  waiting = partial.into_list()

  // Each is dropped once it's been extended, which leaves more of the limit for the rest.
  for done, (progress, summary) in take waiting {
    invariant piles.suit(turn.next())
    invariant piles.ahead(turn.next()) == turn.papers_ahead(entries[..done])

    extend(edit piles, progress, summary, step)
    piles.bytes -= progress.bytes() + summary.bytes()
  }

  settle(piles, step)
}

// Extends the papers that have made one `progress` by every number of questions that they could
// take from the step's batch, and puts the results on the piles.
fn extend<S: Summary + Copy + Owned>(
  edit piles: Piles<S>,
  progress: Progress,
  summary: S,
  step: Step<S>,
) {
  spec turn = step.turn()
  proved require turn.admits(progress, summary.extent()), are_runs(step.answers)
  proved require piles.suit(turn.next())
  claim if succeeds { piles.suit(turn.next()) }
  claim if succeeds {
    piles.ahead(turn.next())
      == (old piles).ahead(turn.next()) + summary.extent().papers * turn.kept(progress)
  }

  batch = step.schedule.batches[step.position]
  section = step.schedule.sections[batch.section]
  available = batch.size - progress.used.count(at => at == step.position)
  to_draw = section.draw - progress.drawn[batch.section]
  to_answer = max(section.answer - progress.drawn[batch.section], 0)
  fewest = max(to_draw - batch.still_to_come, 0)
  most = min(to_draw, available)
  proof skipped_counts_keep_nothing(turn, progress, fewest, max(fewest, most + 1))
  for count in fewest..most + 1 {
    invariant piles.suit(turn.next())
    invariant piles.ahead(turn.next())
      == (old piles).ahead(turn.next()) + summary.extent().papers * turn.kept_below(progress, count)

    ways = choose(available, count)
    after = progress.after_drawing(count, batch, step.position)
    proof a_step_keeps_its_choices(turn, progress, count, after)
    proof a_step_adds_its_answers(turn, progress, count, after)
    if progress.choice?.section == batch.section {
      gather_each_choice(edit piles, after, summary, ways, count, step)
    } else {
      gather(edit piles, after, summary, Picks { ways, answered: min(count, to_answer) }, step)
    }
  }
}
