// Shows that each step of a draw keeps the number of complete papers that lie ahead.
part of papers

spec fn Schedule.draft(self, progress: Progress) -> Draft {
  Draft {
    drawn: progress.drawn,
    used: range_list(0, @batches.size).map(position => progress.used_in(position)),
  }
}

spec fn Progress.used_in(self, position: Int) -> Int { @used.count(at => at == position) }

spec fn Turn.allows(self, progress: Progress) -> Bool {
  opaque

  claim if result { progress.drawn.size == @agenda().demands.size }

  @can_have(@schedule.draft(progress))
    and every at in progress.used { @position <= at < @schedule.batches.size }
}

// How many of each section's drawn questions are answered.
spec fn Agenda.answered(self, drawn: [Int]) -> [Int] {
  range_list(0, @sections.size).map(at => min(drawn.get(at) else 0, @sections[at].answer))
}

// How many questions are answered on a partly drawn paper.
spec fn Agenda.answers_so_far(self, progress: Progress) -> Int {
  by_drawn = @answered(progress.drawn).sum()
  choice = progress.choice else return by_drawn
  by_drawn
    - min(progress.drawn.get(choice.section) else 0, @answers_in(choice.section))
    + choice.answered
}

spec fn Schedule.can_make(self, choice: Choice?) -> Bool {
  if choice is some(it) { @order == :by_cutoff(it.section) }
}

// True if an extent could be that of the papers that have made some progress by this turn.
spec fn Turn.admits(self, progress: Progress, extent: Extent) -> Bool {
  @allows(progress)
    and @schedule.can_make(progress.choice)
    and extent.answers == @agenda().answers_so_far(progress)
}

spec fn Turn.ahead(self, progress: Progress) -> Int {
  opaque
  @completions(@schedule.draft(progress))
}

// How many complete papers can grow out of some partly drawn ones.
spec fn Turn.papers_ahead<S: Summary>(self, partial: [MapEntry<Progress, S>]) -> Int {
  partial.sum(entry => entry.value.extent().papers * @kept(entry.key))
}

spec fn Turn.piled_ahead<S: Summary>(self, piles: [MapEntry<Progress, Pile<S>>]) -> Int {
  piles.sum(entry => entry.value.extent().papers * @kept(entry.key))
}

spec fn Progress.leads_to(self, after: Progress, count: Int, batch: Batch, position: Int) -> Bool {
  moved = @used_in(position) + count
  counting.is_shuffled_at(batch.twins, added_at(@drawn, batch.section, count), after.drawn)
    and after.choice == @choice
    and (every at in after.used { batch.next == at or (at != position and @used.has(at)) })
    and every later: Int {
      later == position
        or after.used_in(later) == @used_in(later) + if batch.next == later { moved } else { 0 }
    }
}

proof fn available_questions_can_be_drawn(turn: Turn, draft: Draft, count: Int) {
  require turn.left() > 0, turn.can_have(draft), 0 <= count <= turn.available(draft)
  decreases count
  claim turn.can_have(turn.drawing(draft, count))

  if count == 0 { return }

  available_questions_can_be_drawn(turn, draft, count - 1)
  prove every paper: Paper {
    if turn.describes(turn.drawing(draft, count - 1), paper) {
      turn.can_have(turn.drawing(draft, count))
    }
  } by {
    one_more_can_be_drawn(turn, draft, count - 1, paper)
  }
}

proof fn one_more_can_be_drawn(turn: Turn, draft: Draft, count: Int, paper: Paper) {
  require turn.left() > 0,
    turn.describes(turn.drawing(draft, count), paper),
    count < turn.available(draft)
  claim turn.can_have(turn.drawing(draft, count + 1))

  unused = turn.agenda().ids().find_where(id => turn.meets(id) and not paper.has(id))
  drawing_adds_a_new_question(turn, draft, count, paper, unused else -1)
}

proof fn twins_can_swap(turn: Turn, paper: Paper, drawn: [Int], swapped: [Int]) {
  require turn.left() > 0, drawn.size == turn.agenda().demands.size
  require counting.is_shuffled_at(turn.batch().twins, drawn, swapped)
  claim turn.next().ways_from(drawn, paper) == turn.next().ways_from(swapped, paper)

  agenda = turn.agenda()
  batch = turn.batch()
  unfold agenda.matches(batch, turn.position)
  a = turn.next().remaining(drawn, paper, agenda.bank_size)
  b = turn.next().remaining(swapped, paper, agenda.bank_size)
  wanted = agenda.demands[batch.section].wanted
  candidates = a[batch.section].candidates

  (before, after) = (batch.twins.map(at => drawn[at]), batch.twins.map(at => swapped[at]))
  prove batch.twins.map(at => a[at])
    == before.map(count => Demand { wanted: wanted - count, candidates })
  prove batch.twins.map(at => b[at])
    == after.map(count => Demand { wanted: wanted - count, candidates })
  permutation_map(before, after, count => Demand { wanted: wanted - count, candidates })
  counting.a_shuffle_is_a_permutation(batch.twins, a, b)
  counting.order_of_sections_is_ignored(agenda.bank_size, a, b)
}

// The completions of a paper that take fewer than `limit` questions from this batch.
spec fn Turn.ahead_below(self, progress: Progress, limit: Int) -> Int {
  opaque

  require @left() > 0

  draft = @schedule.draft(progress)
  available = @available(draft)
  counting.subsets_below(limit, available, 0, @completions_by_count(draft, available))
}

proof fn a_step_keeps_its_papers(turn: Turn, before: Progress, count: Int, after: Progress) {
  require turn.left() > 0,
    turn.allows(before),
    before.leads_to(after, count, turn.batch(), turn.position)

  available = turn.batch().size - before.used_in(turn.position)

  require 0 <= count <= available

  claim turn.next().allows(after)
  claim turn.ahead_below(before, count + 1)
    == turn.ahead_below(before, count) + binomial(available, count) * turn.next().ahead(after)

  start = turn.schedule.draft(before)
  closed = turn.closing(turn.drawing(start, count))
  stored = turn.schedule.draft(after)
  prove turn.available(start) == available

  available_questions_can_be_drawn(turn, start, count)
  prove every paper: Paper {
    if turn.describes(turn.drawing(start, count), paper) {
      turn.next().can_have(stored)
        and turn.next().completions(stored) == turn.next().completions(closed)
    }
  } by {
    closing_keeps_the_paper(turn, turn.drawing(start, count), paper)
    counts_are_enough(turn.next(), closed, paper)

    // Both drafts have their true counts, which differ only by a swap of twins.
    counts_are_enough(turn.next(), stored, paper)
    twins_can_swap(turn, paper, closed.drawn, stored.drawn)
  }

  completions_for_a_count(turn, start, count, available)
}

proof fn a_step_adds_its_answers(turn: Turn, before: Progress, count: Int, after: Progress) {
  require turn.left() > 0, turn.allows(before), count >= 0

  (agenda, batch) = (turn.agenda(), turn.batch())

  require before.leads_to(after, count, batch, turn.position),
    0 <= batch.section < before.drawn.size

  limit = agenda.sections[batch.section].answer
  to_answer = max(limit - before.drawn[batch.section], 0)
  claim agenda.answered(after.drawn).sum()
    == agenda.answered(before.drawn).sum() + min(count, to_answer)

  unfold agenda.matches(batch, turn.position)
  drawn = added_at(before.drawn, batch.section, count)
  (a, b) = (agenda.answered(drawn), agenda.answered(after.drawn))
  prove a == added_at(agenda.answered(before.drawn), batch.section, min(count, to_answer))
  (unsorted, sorted) = (batch.twins.map(at => drawn[at]), batch.twins.map(at => after.drawn[at]))
  prove batch.twins.map(at => a[at]) == unsorted.map(held => min(held, limit))
  prove batch.twins.map(at => b[at]) == sorted.map(held => min(held, limit))
  permutation_map(unsorted, sorted, held => min(held, limit))
  counting.a_shuffle_is_a_permutation(batch.twins, a, b)
  prove a.sum() == b.sum() by { permutation_sum(a, b, answered => answered) }
  prove a.sum() == agenda.answered(before.drawn).sum() + min(count, to_answer)
}

// True if a section that drew this many questions from a batch would be neither overfull, nor too
// short to fill from its later batches.
spec fn Turn.is_workable(self, draft: Draft, count: Int) -> Bool {
  require @left() > 0

  batch = @batch()
  wanted = @agenda().demands.get(batch.section)?.wanted else 0
  0 <= wanted - (draft.drawn.get(batch.section) else 0) - count <= batch.still_to_come
}

proof fn unworkable_counts_lead_nowhere(turn: Turn, draft: Draft, count: Int) {
  require turn.left() > 0,
    turn.can_have(draft),
    0 <= count <= turn.available(draft),
    not turn.is_workable(draft, count)
  claim turn.completions_by_count(draft, turn.available(draft)).get(count) == 0

  agenda = turn.agenda()
  section = turn.batch().section
  closed = turn.closing(turn.drawing(draft, count))
  available_questions_can_be_drawn(turn, draft, count)
  prove every paper: Paper {
    if turn.describes(turn.drawing(draft, count), paper) { turn.next().completions(closed) == 0 }
  } by {
    closing_keeps_the_paper(turn, turn.drawing(draft, count), paper)
    counts_are_enough(turn.next(), closed, paper)
    demands = turn.next().remaining(closed.drawn, paper, agenda.bank_size)
    counting.no_way_to_meet(agenda.bank_size, demands, section)
  }

  completions_for_a_count(turn, draft, count, turn.available(draft))
}

proof fn skipped_counts_lose_nothing(turn: Turn, progress: Progress, from: Int, to: Int) {
  require turn.left() > 0, turn.allows(progress), 0 <= from <= to

  draft = turn.schedule.draft(progress)
  available = turn.batch().size - progress.used_in(turn.position)

  require every count in 0..=available { from <= count < to or not turn.is_workable(draft, count) }

  claim turn.ahead_below(progress, from) == 0
  claim turn.ahead_below(progress, to) == turn.ahead(progress)

  unfold turn.allows(progress)
  prove turn.available(draft) == available

  values = turn.completions_by_count(draft, available)
  prove every count in 0..=available {
    if count < from or count >= to { values.get(count) == 0 }
  } by {
    unworkable_counts_lead_nowhere(turn, draft, count)
  }

  counting.zeros_add_nothing(0, from, available, values)
  counting.zeros_add_nothing(min(to, available + 1), max(to, available + 1), available, values)
}

proof fn only_full_papers_count(turn: Turn, progress: Progress) {
  require turn.left() == 0, turn.allows(progress), turn.schedule.can_make(progress.choice)

  agenda = turn.agenda()
  is_finished = progress.drawn == agenda.sections.map(section => Int(section.draw))
    and if progress.choice is some(choice) {
      choice.is_cut_off and choice.answered == agenda.answers_in(choice.section)
    }

  claim turn.kept(progress) == Int(is_finished)
  claim if is_finished {
    agenda.answers_so_far(progress) == answers_in(agenda.sections)
  }
}

proof fn order_changes_no_count(bank: [Question], a: [Section], b: [Section]) {
  require is_permutation(a, b)
  claim papers_without_repeats(bank, a) == papers_without_repeats(bank, b)
  claim answers_in(a) == answers_in(b)

  counting.order_of_sections_is_ignored(bank.size, demands_of(bank, a), demands_of(bank, b))
}
