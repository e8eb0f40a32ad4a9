// The program only knows how many of a batch's questions are on a paper already, and not which.
// This shows that those counts are enough to tell in how many ways the paper can be completed
// without a repeat.
part of papers

// The questions on a partly drawn paper, marked by their positions in the bank.
spec data Paper { questions: List<Bool> }

spec fn Paper.has(self, id: Int) -> Bool { 0 <= id < @questions.size and @questions[id] }

// A `Progress` as proofs see it. `used` has a count for each batch.
spec data Draft { drawn: List<Int>, used: List<Int> }

spec fn added_at(counts: [Int], at: Int, extra: Int) -> [Int] {
  if 0 <= at < counts.size { counts.with_item_at(at, counts[at] + extra) } else { counts }
}

// A point in a draw: the turn of the batch at `position`, or else the end.
spec data Turn { schedule: Schedule, position: Int } where 0 <= position <= schedule.batches.size

spec fn Turn.agenda(self) -> Agenda { @schedule.agenda }

spec fn Turn.left(self) -> Int { @schedule.batches.size - @position }

spec fn Turn.batch(self) -> Batch {
  require @left() > 0

  @schedule.batches[@position]
}

spec fn Turn.next(self) -> Turn {
  require @left() > 0

  Turn { ..self, position: @position + 1 }
}

spec fn Turn.meets(self, id: Int) -> Bool { @left() > 0 and @agenda().meetings[@position].has(id) }

// How many of a paper's questions come up next in the batch at `later`.
spec fn Turn.waiting(self, paper: Paper, later: Int) -> Int {
  opaque
  @agenda().ids().count(id => paper.has(id) and @agenda().next_meeting(@position, id) == later)
}

spec fn Turn.describes(self, draft: Draft, paper: Paper) -> Bool {
  paper.questions.size == @agenda().bank_size
    and draft.drawn.size == @agenda().demands.size
    and draft.used.size == @schedule.batches.size
    and every later in @position..draft.used.size { draft.used[later] == @waiting(paper, later) }
}

// What the sections still ask for, once this batch's questions from `limit` up are settled.
spec fn Turn.remaining(self, drawn: [Int], paper: Paper, limit: Int) -> [Demand] {
  opaque

  require drawn.size == @agenda().demands.size
  claim result.size == drawn.size
  claim every section, demand in result {
    demand.wanted == @agenda().demands[section].wanted - drawn[section]
      and demand.candidates.size == @agenda().bank_size
      and every id in 0..@agenda().bank_size {
        demand.candidates[id] == @is_open(section, id, paper, limit)
      }
  }

  range_list(0, drawn.size).map(section => Demand {
    wanted: @agenda().demands[section].wanted - drawn[section],
    candidates: @agenda().ids().map(id => @is_open(section, id, paper, limit)),
  })
}

spec fn Turn.is_open(self, section: Int, id: Int, paper: Paper, limit: Int) -> Bool {
  from = if id < limit { @position } else { @position + 1 }
  not paper.has(id) and @agenda().offers(from, section, id)
}

// The true number of ways to complete a paper without a repeat.
spec fn Turn.ways_from(self, drawn: [Int], paper: Paper) -> Int {
  require drawn.size == @agenda().demands.size

  ways(@agenda().bank_size, @remaining(drawn, paper, @agenda().bank_size))
}

spec fn Turn.drawing(self, draft: Draft, count: Int) -> Draft {
  require @left() > 0

  Draft {
    drawn: added_at(draft.drawn, @batch().section, count),
    used: added_at(draft.used, @position, count),
  }
}

// Hands this batch's used questions on to the batch where they next come up.
spec fn Turn.closing(self, draft: Draft) -> Draft {
  require @left() > 0

  Draft {
    ..draft,
    used: added_at(draft.used, @batch().next else -1, draft.used.get(@position) else 0),
  }
}

spec fn Turn.available(self, draft: Draft) -> Int {
  require @left() > 0

  @batch().size - (draft.used.get(@position) else 0)
}

// The number of ways to complete a paper, as the program works it out from counts.
spec fn Turn.completions(self, draft: Draft) -> Int {
  opaque

  decreases (@left(), 1, 0)

  if @left() == 0 {
    return Int(draft.drawn == @agenda().demands.map(demand => demand.wanted))
  }

  counting.sum_over_subsets(@available(draft), 0, @completions_by_count(draft, @available(draft)))
}

// The completions that follow each number of questions that might be drawn from this batch.
spec fn Turn.completions_by_count(self, draft: Draft, most: Int) -> [Int] {
  opaque

  require @left() > 0
  decreases (@left(), 0, max(most + 1, 0))

  if most < 0 { return [] }
  @completions_by_count(draft, most - 1) + [@next().completions(@closing(@drawing(draft, most)))]
}

proof fn completions_for_a_count(turn: Turn, draft: Draft, count: Int, most: Int) {
  require turn.left() > 0
  decreases max(most + 1, 0)

  values = turn.completions_by_count(draft, most)
  claim values.size == max(most + 1, 0)
  claim if 0 <= count <= most {
    values.get(count) == turn.next().completions(turn.closing(turn.drawing(draft, count)))
  }

  if most >= 0 { completions_for_a_count(turn, draft, count, most - 1) }
}

// How many of this batch's questions below `limit` aren't on the paper.
spec fn Turn.unused(self, paper: Paper, limit: Int) -> Int {
  range_list(0, limit).count(id => @meets(id) and not paper.has(id))
}

proof fn available_means_not_on_the_paper(turn: Turn, draft: Draft, paper: Paper) {
  require turn.left() > 0, turn.describes(draft, paper)

  agenda = turn.agenda()
  claim turn.available(draft) == turn.unused(paper, agenda.bank_size)
}

spec fn Paper.plus(self, id: Int) -> Paper {
  require 0 <= id < @questions.size

  Paper { questions: @questions.with_item_at(id, true) }
}

proof fn drawing_adds_a_new_question(turn: Turn, draft: Draft, count: Int, paper: Paper, id: Int) {
  require turn.left() > 0, turn.describes(turn.drawing(draft, count), paper)

  agenda = turn.agenda()

  require 0 <= id < agenda.bank_size, turn.meets(id), not paper.has(id)

  claim turn.describes(turn.drawing(draft, count + 1), paper.plus(id))

  prove every later in turn.position..draft.used.size {
    turn.waiting(paper.plus(id), later) == turn.waiting(paper, later) + Int(later == turn.position)
  } by {
    count_differs_at(
      agenda.ids(),
      id,
      each => paper.has(each) and agenda.next_meeting(turn.position, each) == later,
      each => paper.plus(id).has(each) and agenda.next_meeting(turn.position, each) == later,
    )
  }
}

proof fn closing_keeps_the_paper(turn: Turn, draft: Draft, paper: Paper) {
  require turn.left() > 0, turn.describes(draft, paper)
  claim turn.next().describes(turn.closing(draft), paper)

  prove every later in turn.position + 1..draft.used.size {
    turn.closing(draft).used[later] == turn.next().waiting(paper, later)
  } by {
    used_questions_move_on(turn, paper, later)
  }
}

proof fn used_questions_move_on(turn: Turn, paper: Paper, later: Int) {
  require turn.position < later < turn.schedule.batches.size

  arriving = if turn.batch().next == later { turn.waiting(paper, turn.position) } else { 0 }
  claim turn.next().waiting(paper, later) == turn.waiting(paper, later) + arriving
}

proof fn counts_are_enough(turn: Turn, draft: Draft, paper: Paper) {
  require turn.describes(draft, paper)

  agenda = turn.agenda()

  decreases (turn.left(), agenda.bank_size + 1)

  claim turn.completions(draft) == turn.ways_from(draft.drawn, paper)

  if turn.left() == 0 {
    demands = turn.remaining(draft.drawn, paper, agenda.bank_size)
    counting.unwanted_questions_are_ignored(agenda.bank_size, demands)
  } else {
    available_means_not_on_the_paper(turn, draft, paper)
    a_batch_offers_each_subset(turn, draft, 0, paper, agenda.bank_size)
  }
}

// Settles a batch's questions one at a time, from the last. `picked` have been accepted so far.
proof fn a_batch_offers_each_subset(
  turn: Turn,
  start: Draft,
  picked: Int,
  paper: Paper,
  limit: Int,
) {
  require turn.left() > 0, picked >= 0

  questions = turn.agenda().bank_size
  draft = turn.drawing(start, picked)

  require 0 <= limit <= questions, turn.describes(draft, paper)
  decreases (turn.left(), limit)

  open = turn.remaining(draft.drawn, paper, limit)
  values = turn.completions_by_count(start, turn.available(start))
  claim ways(questions, open)
    == counting.sum_over_subsets(turn.unused(paper, limit), picked, values)

  if limit == 0 {
    available_means_not_on_the_paper(turn, draft, paper)
    completions_for_a_count(turn, start, picked, turn.available(start))
    closing_keeps_the_paper(turn, draft, paper)
    counts_are_enough(turn.next(), turn.closing(draft), paper)
    counting.later_questions_are_ignored(
      questions,
      open,
      turn.next().remaining(draft.drawn, paper, questions),
    )
    prove counting.sum_over_subsets(0, picked, values) == (values.get(picked) else 0)
    return
  }

  id = limit - 1
  a_batch_offers_each_subset(turn, start, picked, paper, id)
  settling_a_question(turn, draft.drawn, paper, id)
  prove turn.unused(paper, limit)
    == turn.unused(paper, id) + Int(turn.meets(id) and not paper.has(id))
  if turn.meets(id) and not paper.has(id) {
    drawing_adds_a_new_question(turn, start, picked, paper, id)
    a_batch_offers_each_subset(turn, start, picked + 1, paper.plus(id), id)
    prove turn.drawing(start, picked + 1).drawn == added_at(draft.drawn, turn.batch().section, 1)
    counting.last_item_is_left_or_picked(turn.unused(paper, id), picked, values)
  }
}

proof fn settling_a_question(turn: Turn, drawn: [Int], paper: Paper, id: Int) {
  agenda = turn.agenda()
  questions = agenda.bank_size

  require turn.left() > 0,
    0 <= id < questions,
    paper.questions.size == questions,
    drawn.size == agenda.demands.size

  taker = turn.batch().section
  open = turn.remaining(drawn, paper, id + 1)
  declined = turn.remaining(drawn, paper, id)
  accepted = turn.remaining(added_at(drawn, taker, 1), paper.plus(id), id)
  is_offered = turn.meets(id) and not paper.has(id)
  claim ways(questions, open)
    == ways(questions, declined) + if is_offered { ways(questions, accepted) } else { 0 }

  prove every section in 0..drawn.size {
    agenda.offers(turn.position, section, id)
      == ((section == taker and turn.meets(id)) or agenda.offers(turn.position + 1, section, id))
  }

  if is_offered {
    counting.offer_is_declined_or_accepted(questions, counting.Offer {
      id,
      taker,
      open,
      declined,
      accepted,
    })
  }
}

// True if the counts are those of some paper.
spec fn Turn.can_have(self, draft: Draft) -> Bool {
  opaque

  claim if result { draft.drawn.size == @agenda().demands.size }

  any paper: Paper { @describes(draft, paper) }
}

spec fn Schedule.turn(self, position: Int) -> Turn {
  require 0 <= position <= @batches.size

  Turn { schedule: self, position }
}

spec fn Schedule.empty_draft(self) -> Draft {
  Draft { drawn: @agenda.demands.map(_ => 0), used: @batches.map(_ => 0) }
}

proof fn every_paper_completes_the_empty_one(schedule: Schedule) {
  require schedule.agenda.is_complete()

  turn = schedule.turn(0)
  draft = schedule.empty_draft()
  questions = schedule.agenda.bank_size
  claim turn.can_have(draft)
  claim turn.completions(draft) == ways(questions, schedule.agenda.demands)

  paper = Paper { questions: schedule.agenda.ids().map(_ => false) }
  counts_are_enough(turn, draft, paper)
  counting.later_questions_are_ignored(
    questions,
    turn.remaining(draft.drawn, paper, questions),
    schedule.agenda.demands,
  )
}
