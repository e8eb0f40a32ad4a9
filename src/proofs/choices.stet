// Shows that drawing once for each cutoff keeps each paper just once. The papers with a given
// cutoff are those that have enough questions to answer at that rate or above, less those that have
// enough above it. Over all the cutoffs, those differences add up to every paper.
part of papers

// That a section gets at least `needed` more questions whose rates are `floor` units or more.
spec data Quota { section: Int, floor: Int, needed: Int }

spec fn Quota.counts(self, batch: Batch) -> Bool {
  batch.section == @section and batch.rate.units >= @floor
}

spec fn Quota.after(self, batch: Batch, count: Int) -> Quota {
  if @counts(batch) { Quota { ..self, needed: @needed - count } } else { self }
}

spec fn Turn.step(self, draft: Draft, count: Int) -> Draft {
  require @left() > 0

  @closing(@drawing(draft, count))
}

// How many of a paper's completions fill a quota.
spec fn Turn.filling(self, draft: Draft, quota: Quota) -> Int {
  opaque

  decreases (@left(), 1, 0)

  if @left() > 0 { return @filling_below(draft, quota, @available(draft) + 1) }
  if quota.needed <= 0 { @completions(draft) } else { 0 }
}

// Those of them that take fewer than `limit` questions from this batch.
spec fn Turn.filling_below(self, draft: Draft, quota: Quota, limit: Int) -> Int {
  opaque

  require @left() > 0
  decreases (@left(), 0, max(limit, 0))

  if limit <= 0 { return 0 }
  count = limit - 1
  @filling_below(draft, quota, count)
    + binomial(@available(draft), count) * @next()
      .filling(@step(draft, count), quota.after(@batch(), count))
}

spec fn Turn.to_draw(self, draft: Draft, section: Int) -> Int {
  (@agenda().demands.get(section)?.wanted else 0) - (draft.drawn.get(section) else 0)
}

spec fn Turn.has_section(self, draft: Draft, section: Int) -> Bool {
  0 <= section < draft.drawn.size and draft.drawn.size == @agenda().demands.size
}

spec fn Turn.must_fill(self, draft: Draft, quota: Quota) -> Bool {
  quota.needed <= 0 or (quota.floor <= 0 and quota.needed <= @to_draw(draft, quota.section))
}

spec fn Turn.cannot_fill(self, draft: Draft, quota: Quota) -> Bool {
  quota.needed > @to_draw(draft, quota.section)
    or (quota.needed > 0
      and every at in @position..@schedule.batches.size { not quota.counts(@schedule.batches[at]) })
}

proof fn some_completions_fill(turn: Turn, draft: Draft, quota: Quota) {
  require turn.has_section(draft, quota.section)
  decreases (turn.left(), 1, 0)

  filling = turn.filling(draft, quota)
  claim 0 <= filling <= turn.completions(draft)
  claim if turn.must_fill(draft, quota) { filling == turn.completions(draft) }
  claim if turn.cannot_fill(draft, quota) { filling == 0 }

  if turn.left() > 0 {
    available = turn.available(draft)
    some_completions_fill_below(turn, draft, quota, available + 1)
  }
}

proof fn some_completions_fill_below(turn: Turn, draft: Draft, quota: Quota, limit: Int) {
  require turn.left() > 0,
    turn.has_section(draft, quota.section),
    limit <= turn.available(draft) + 1
  decreases (turn.left(), 0, max(limit, 0))

  available = turn.available(draft)
  filling = turn.filling_below(draft, quota, limit)
  all = counting.subsets_below(limit, available, 0, turn.completions_by_count(draft, available))
  claim 0 <= filling <= all
  claim if turn.must_fill(draft, quota) { filling == all }
  claim if turn.cannot_fill(draft, quota) { filling == 0 }

  if limit <= 0 { return }
  count = limit - 1
  (step, rest) = (turn.step(draft, count), quota.after(turn.batch(), count))
  some_completions_fill_below(turn, draft, quota, count)
  some_completions_fill(turn.next(), step, rest)
  completions_for_a_count(turn, draft, count, available)
}

// True if two drafts, and two quotas, differ in nothing that's still to come.
spec fn Turn.sees_alike(self, a: Draft, b: Draft, ours: Quota, theirs: Quota) -> Bool {
  batches = @schedule.batches
  a.drawn == b.drawn
    and a.used.size == batches.size
    and b.used.size == batches.size
    and ours.needed == theirs.needed
    and every at in @position..batches.size {
      a.used[at] == b.used[at] and ours.counts(batches[at]) == theirs.counts(batches[at])
    }
}

proof fn the_past_is_ignored(turn: Turn, a: Draft, b: Draft, ours: Quota, theirs: Quota) {
  require turn.sees_alike(a, b, ours, theirs)
  decreases (turn.left(), 1, 0)
  claim turn.filling(a, ours) == turn.filling(b, theirs)

  if turn.left() > 0 {
    the_past_is_ignored_below(turn, a, b, ours, theirs, turn.available(a) + 1)
  }
}

proof fn the_past_is_ignored_below(
  turn: Turn,
  a: Draft,
  b: Draft,
  ours: Quota,
  theirs: Quota,
  limit: Int,
) {
  require turn.left() > 0, turn.sees_alike(a, b, ours, theirs)
  decreases (turn.left(), 0, max(limit, 0))
  claim turn.filling_below(a, ours, limit) == turn.filling_below(b, theirs, limit)

  if limit <= 0 { return }
  (count, batch) = (limit - 1, turn.batch())
  the_past_is_ignored_below(turn, a, b, ours, theirs, count)
  the_past_is_ignored(
    turn.next(),
    turn.step(a, count),
    turn.step(b, count),
    ours.after(batch, count),
    theirs.after(batch, count),
  )
}

spec fn Agenda.answers_in(self, section: Int) -> Int { @sections.get(section)?.answer else 0 }

// A choice keeps the completions that fill this quota, but not the next one.
spec fn Agenda.enough(self, choice: Choice) -> Quota {
  Quota {
    section: choice.section,
    floor: choice.cutoff.units + Int(choice.is_cut_off),
    needed: @answers_in(choice.section) - choice.answered,
  }
}

spec fn Agenda.too_many(self, choice: Choice) -> Quota {
  Quota {
    section: choice.section,
    floor: choice.cutoff.units + 1,
    needed: @answers_in(choice.section) - choice.answered + Int(choice.is_cut_off),
  }
}

spec fn Turn.kept_by(self, draft: Draft, choice: Choice) -> Int {
  @filling(draft, @agenda().enough(choice)) - @filling(draft, @agenda().too_many(choice))
}

// How many of a paper's completions will be kept.
spec fn Turn.kept(self, progress: Progress) -> Int {
  opaque
  choice = progress.choice else return @ahead(progress)
  @kept_by(@schedule.draft(progress), choice)
}

// Those of them that take fewer than `limit` questions from this batch.
spec fn Turn.kept_below(self, progress: Progress, limit: Int) -> Int {
  opaque

  require @left() > 0

  choice = progress.choice else return @ahead_below(progress, limit)
  draft = @schedule.draft(progress)
  @filling_below(draft, @agenda().enough(choice), limit)
    - @filling_below(draft, @agenda().too_many(choice), limit)
}

proof fn skipped_counts_fill_nothing(turn: Turn, draft: Draft, quota: Quota, from: Int, to: Int) {
  require turn.left() > 0, turn.can_have(draft), turn.has_section(draft, quota.section)
  require 0 <= from <= to, turn.available(draft) >= 0
  require every count in from..to {
    count > turn.available(draft) or not turn.is_workable(draft, count)
  }

  decreases to
  claim turn.filling_below(draft, quota, to) == turn.filling_below(draft, quota, from)

  if from == to { return }
  count = to - 1
  skipped_counts_fill_nothing(turn, draft, quota, from, count)
  if count <= turn.available(draft) {
    unworkable_counts_lead_nowhere(turn, draft, count)
    completions_for_a_count(turn, draft, count, turn.available(draft))
    some_completions_fill(turn.next(), turn.step(draft, count), quota.after(turn.batch(), count))
  }
}

proof fn skipped_counts_keep_nothing(turn: Turn, progress: Progress, from: Int, to: Int) {
  require turn.left() > 0,
    turn.allows(progress),
    turn.schedule.can_make(progress.choice),
    0 <= from <= to

  draft = turn.schedule.draft(progress)
  available = turn.batch().size - progress.used_in(turn.position)

  require every count in 0..=available { from <= count < to or not turn.is_workable(draft, count) }

  claim turn.kept_below(progress, from) == 0
  claim turn.kept_below(progress, to) == turn.kept(progress)

  skipped_counts_lose_nothing(turn, progress, from, to)
  choice = progress.choice else return

  prove every quota in [turn.agenda().enough(choice), turn.agenda().too_many(choice)] {
    turn.filling_below(draft, quota, from) == 0
      and turn.filling_below(draft, quota, to) == turn.filling(draft, quota)
  } by {
    skipped_counts_fill_nothing(turn, draft, quota, 0, from)
    skipped_counts_fill_nothing(turn, draft, quota, min(to, available + 1), max(to, available + 1))
  }
}

// What's kept of the papers that draw `count` questions from this batch, and so come to `after`.
spec fn Turn.kept_after(self, after: Progress, count: Int) -> Int {
  require @left() > 0

  choice = after.choice else return @next().ahead(after)
  draft = @schedule.draft(after)
  @next().filling(draft, @agenda().enough(choice).after(@batch(), count))
    - @next().filling(draft, @agenda().too_many(choice).after(@batch(), count))
}

proof fn a_step_keeps_its_choices(turn: Turn, before: Progress, count: Int, after: Progress) {
  require turn.left() > 0,
    turn.allows(before),
    turn.schedule.can_make(before.choice),
    before.leads_to(after, count, turn.batch(), turn.position)

  available = turn.batch().size - before.used_in(turn.position)

  require 0 <= count <= available

  claim turn.next().allows(after)
  claim turn.kept_below(before, count + 1)
    == turn.kept_below(before, count) + binomial(available, count) * turn.kept_after(after, count)
  claim before.choice?.section == turn.batch().section
    or turn.kept_after(after, count) == turn.next().kept(after)

  a_step_keeps_its_papers(turn, before, count, after)
  choice = before.choice else return
  (start, stored) = (turn.schedule.draft(before), turn.schedule.draft(after))
  enough = turn.agenda().enough(choice)
  too_many = turn.agenda().too_many(choice)
  prove turn.available(start) == available
  (a, b) = (enough.after(turn.batch(), count), too_many.after(turn.batch(), count))
  the_past_is_ignored(turn.next(), turn.step(start, count), stored, a, a)
  the_past_is_ignored(turn.next(), turn.step(start, count), stored, b, b)
}

spec fn Turn.kept_by_all(self, after: Progress, choices: [Choice]) -> Int {
  choices.sum(choice => @kept_by(@schedule.draft(after), choice))
}

// True if these are the ways to answer `count` more questions that are drawn at one rate.
spec fn Choice.leads_to(self, choices: [Choice], count: Int, rate: Percent) -> Bool {
  is_open = rate == @cutoff and not @is_cut_off
  choices.size == (if is_open { count + 1 } else { 1 }) and every at, next in choices {
    next.section == @section
      and next.cutoff == @cutoff
      and next.is_cut_off == (@is_cut_off or at > 0)
      and next.answered - @answered
        == if at > 0 { at } else if is_open or rate > @cutoff { count } else { 0 }
  }
}

// At the cutoff, each choice but the first keeps the papers that need just that many answers there.
proof fn choices_share_out_the_papers(
  turn: Turn,
  after: Progress,
  count: Int,
  choice: Choice,
  choices: [Choice],
  done: Int,
) {
  require turn.left() > 0, after.choice == choice, choice.section == turn.batch().section
  require choice.leads_to(choices, count, turn.batch().rate), 1 <= done <= choices.size
  decreases done

  draft = turn.schedule.draft(after)
  above = turn.agenda().too_many(choice)
  unshared = turn.next()
      .filling(draft, Quota { ..above, needed: above.needed - (choices.size - 1) })
    - turn.next().filling(draft, Quota { ..above, needed: above.needed - (done - 1) })
  claim turn.next().kept_by_all(after, choices[..done]) + unshared == turn.kept_after(after, count)

  if done > 1 {
    choices_share_out_the_papers(turn, after, count, choice, choices, done - 1)
  }
}

spec fn Choice.is_hopeless(self, section: Section, drawn: Int, later: [Batch]) -> Bool {
  drawn - @answered > section.draw - section.answer
    or @answered + Int(not @is_cut_off) > section.answer
    or (not @is_cut_off
      and every batch in later { batch.section != @section or batch.rate != @cutoff })
}

proof fn a_hopeless_choice_keeps_nothing(turn: Turn, after: Progress, choice: Choice) {
  agenda = turn.agenda()
  draft = turn.schedule.draft(after)

  require turn.has_section(draft, choice.section)
  require choice.is_hopeless(
    agenda.sections[choice.section],
    after.drawn[choice.section],
    turn.schedule.batches[turn.position..],
  )

  claim turn.kept_by(draft, choice) == 0

  (enough, too_many) = (agenda.enough(choice), agenda.too_many(choice))
  some_completions_fill(turn, draft, enough)
  some_completions_fill(turn, draft, too_many)
  if not turn.cannot_fill(draft, enough) and too_many.needed > 0 {
    the_past_is_ignored(turn, draft, draft, enough, too_many)
  }
}

proof fn a_choice_changes_no_draft(turn: Turn, after: Progress, chosen: Progress, choice: Choice) {
  require turn.allows(after), chosen == Progress { ..after, choice }
  claim turn.allows(chosen)
    and turn.kept(chosen) == turn.kept_by(turn.schedule.draft(after), choice)
}
