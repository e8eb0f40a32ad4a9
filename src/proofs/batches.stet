// The program never says which questions are in a batch. This does, and shows that each batch's
// size, `still_to_come`, `next` and `twins` are true of those questions.
part of papers

// The questions of one batch, marked by their positions in the bank, and the section that meets
// them.
spec data Meeting { section: Int, questions: List<Bool> }

spec fn Meeting.has(self, id: Int) -> Bool { 0 <= id < @questions.size and @questions[id] }

// What the sections ask for, and a meeting for each batch, in the order that they're drawn.
spec type Agenda {
  bank_size: Int,
  sections: List<Section>,
  demands: List<Demand>,
  meetings: List<Meeting>,
} where bank_size >= 0
  claim @demands.size == @sections.size
  claim every at, section in @sections { @demands[at].wanted == section.draw }

spec fn Agenda.ids(self) -> [Int] { range_list(0, @bank_size) }

// True if a section meets a question at position `from` or later.
spec fn Agenda.offers(self, from: Int, section: Int, id: Int) -> Bool {
  opaque
  any at, meeting in @meetings {
    at >= from and meeting.section == section and meeting.has(id)
  }
}

// Where any section next meets a question, from position `from` on, or else the agenda's end.
spec fn Agenda.next_meeting(self, from: Int, id: Int) -> Int {
  require 0 <= from <= @meetings.size
  decreases @meetings.size - from
  claim from <= result <= @meetings.size
  claim result == @meetings.size or @meetings[result].has(id)
  claim every at in from..result { not @meetings[at].has(id) }

  if from == @meetings.size or @meetings[from].has(id) { from } else { @next_meeting(from + 1, id) }
}

// True if two sections are equal, and have the same ones still to meet.
spec fn Agenda.are_twins(self, from: Int, a: Int, b: Int) -> Bool {
  0 <= a < @demands.size
    and 0 <= b < @demands.size
    and @sections[a] == @sections[b]
    and every id in 0..@bank_size { @offers(from, a, id) == @offers(from, b, id) }
}

spec fn Agenda.matches(self, batch: Batch, position: Int) -> Bool {
  opaque
  meeting = @meetings.get(position) else return false
  later = position + 1
  batch.section == meeting.section
    and 0 <= batch.section < @demands.size
    and batch.size == @ids().count(id => meeting.has(id))
    and batch.still_to_come == @ids().count(id => @offers(later, batch.section, id))
    and (if batch.next is some(next) { position < next < @meetings.size })
    and (every id in 0..@bank_size {
      if meeting.has(id) {
        not @offers(later, batch.section, id)
          and @next_meeting(later, id) == (batch.next else @meetings.size)
      }
    })
    and batch.twins.all_distinct(twin => twin)
    and every twin in batch.twins { @are_twins(later, twin, batch.section) }
}

// The sections, from `first` on, that can draw a question.
spec fn takers(sections: [Section], question: Question, first: Int) -> [Int] {
  decreases max(sections.size - first, 0)
  claim every taker in result {
    0 <= first <= taker < sections.size and sections[taker].suits(question)
  }

  if not (0 <= first < sections.size) { return [] }
  rest = takers(sections, question, first + 1)
  if sections[first].suits(question) { [first] + rest } else { rest }
}

proof fn takers_start_at_the_first(sections: [Section], question: Question, first: Int) {
  require first >= 0
  decreases max(sections.size - first, 0)

  found = takers(sections, question, first)
  claim every at in first..(found.first() else sections.size) { not sections[at].suits(question) }
  claim if found.size > 0 { takers(sections, question, found[0]) == found }

  if first < sections.size { takers_start_at_the_first(sections, question, first + 1) }
}

proof fn takers_end_at_the_last(sections: [Section], question: Question, first: Int) {
  require first >= 0
  decreases max(sections.size - first, 0)

  last = takers(sections, question, first).last() else (first - 1)
  claim every at in last + 1..sections.size { not sections[at].suits(question) }

  if first < sections.size { takers_end_at_the_last(sections, question, first + 1) }
}

spec fn Kind.includes(self, question: Question, sections: [Section], group: Group) -> Bool {
  opaque

  claim if result {
    @sections.size > 0
      and 0 <= @sections[0] < sections.size
      and sections[@sections[0]].suits(question)
  }

  @sections.size > 0
    and @rate == group.success_rate(question)
    and @sections == takers(sections, question, @sections[0])
}

// A bank, sorted into kinds for some sections and a group.
spec data Sorting { bank: List<Question>, sections: List<Section>, group: Group, kinds: List<Kind> }

spec fn Sorting.has(self, position: Int, id: Int) -> Bool {
  0 <= position < @kinds.size
    and 0 <= id < @bank.size
    and @kinds[position].includes(@bank[id], @sections, @group)
}

spec fn Kind.first(self) -> Int { @sections.first() else -1 }

// True if the kinds are those of the bank's questions, as each section meets them, once each.
spec fn are_kinds_of(kinds: [Kind], bank: [Question], sections: [Section], group: Group) -> Bool {
  kinds.all_distinct(kind => kind)
    and (every kind in kinds {
      any question in bank { kind.includes(question, sections, group) }
    })
    and every question in bank {
      every at, section in sections {
        if section.suits(question) {
          any kind in kinds {
            kind.first() == at and kind.includes(question, sections, group)
          }
        }
      }
    }
}

// True if the sections take their turns in order, at each rate in each pool.
spec fn is_in_turn(kinds: [Kind]) -> Bool {
  every later in 0..kinds.size {
    every earlier in 0..later {
      kinds[earlier].rate != kinds[later].rate
        or kinds[earlier].sections.last() != kinds[later].sections.last()
        or kinds[earlier].first() <= kinds[later].first()
    }
  }
}

spec fn Sorting.is_right(self) -> Bool {
  opaque
  are_kinds_of(@kinds, @bank, @sections, @group) and is_in_turn(@kinds)
}

spec fn Sorting.meeting(self, kind: Kind) -> Meeting {
  Meeting {
    section: kind.first(),
    questions: @bank.map(question => kind.includes(question, @sections, @group)),
  }
}

spec fn Sorting.agenda(self) -> Agenda {
  opaque

  claim result.bank_size == @bank.size and result.demands == demands_of(@bank, @sections)
  claim result.meetings.size == @kinds.size and result.sections == @sections
  claim every at, meeting in result.meetings {
    meeting.section == @kinds[at].first()
      and meeting.questions.size == @bank.size
      and every id in 0..@bank.size { meeting.has(id) == @has(at, id) }
  }

  Agenda {
    bank_size: @bank.size,
    sections: @sections,
    demands: demands_of(@bank, @sections),
    meetings: @kinds.map(kind => @meeting(kind)),
  }
}

proof fn sections_meet_a_question_in_turn(sorting: Sorting, a: Int, b: Int, id: Int) {
  require sorting.is_right(), sorting.has(a, id), sorting.has(b, id)
  claim (a < b) == (sorting.kinds[a].first() < sorting.kinds[b].first())
  claim (a == b) == (sorting.kinds[a].first() == sorting.kinds[b].first())

  // Both kinds end with the last section that can draw the question, so they're in one pool.
  takers_end_at_the_last(sorting.sections, sorting.bank[id], sorting.kinds[a].first())
  takers_end_at_the_last(sorting.sections, sorting.bank[id], sorting.kinds[b].first())
}

// Where a section meets a question that it can draw.
spec fn Sorting.position_of(self, section: Int, id: Int) -> Int {
  opaque

  require @is_right(),
    0 <= section < @sections.size,
    0 <= id < @bank.size,
    @sections[section].suits(@bank[id])
  claim @has(result, id) and @kinds[result].first() == section

  @kinds.find_where(kind => kind.first() == section and kind.includes(@bank[id], @sections, @group))
    else -1
}

proof fn a_section_meets_a_question_once(sorting: Sorting, from: Int, section: Int, id: Int) {
  require sorting.is_right(), 0 <= section < sorting.sections.size, 0 <= id < sorting.bank.size

  agenda = sorting.agenda()
  claim agenda.offers(from, section, id)
    == (sorting.sections[section].suits(sorting.bank[id])
      and sorting.position_of(section, id) >= from)
}

// True if each section meets just the questions that it can draw.
spec fn Agenda.is_complete(self) -> Bool {
  every section, demand in @demands {
    every id in 0..@bank_size { @offers(0, section, id) == demand.accepts(id) }
  }
}

proof fn every_question_is_offered(sorting: Sorting) {
  require sorting.is_right()

  agenda = sorting.agenda()
  claim agenda.is_complete()
}

spec fn Kind.follows(self, other: Kind) -> Bool {
  other.sections.size > 0 and @rate == other.rate and @sections == other.sections[1..]
}

proof fn next_is_the_next_meeting(sorting: Sorting, position: Int, id: Int) {
  require sorting.is_right(), sorting.has(position, id)

  agenda = sorting.agenda()
  kind = sorting.kinds[position]
  next = agenda.next_meeting(position + 1, id)
  claim not agenda.offers(position + 1, kind.first(), id)
  claim every at, other in sorting.kinds { other.follows(kind) == (at == next) }

  a_section_meets_a_question_once(sorting, position + 1, kind.first(), id)
  rest = takers(sorting.sections, sorting.bank[id], kind.first() + 1)
  prove kind.sections[1..] == rest
  takers_start_at_the_first(sorting.sections, sorting.bank[id], kind.first() + 1)
  if next < sorting.kinds.size {
    sections_meet_a_question_in_turn(sorting, position, next, id)
  }

  if rest.size > 0 {
    follower = sorting.position_of(rest[0], id)
    sections_meet_a_question_in_turn(sorting, position, follower, id)
    prove agenda.meetings[follower].has(id)
    sections_meet_a_question_in_turn(sorting, next, follower, id)
  }
}

// Of two equal sections, the earlier meets each question first. So if they have as many still to
// meet, those are the same ones.
proof fn equal_sections_are_twins(sorting: Sorting, from: Int, a: Int, b: Int) {
  require sorting.is_right(),
    0 <= a <= b < sorting.sections.size,
    sorting.sections[a] == sorting.sections[b]

  agenda = sorting.agenda()

  require agenda.ids().count(id => agenda.offers(from, a, id))
    == agenda.ids().count(id => agenda.offers(from, b, id))

  claim agenda.are_twins(from, a, b) and agenda.are_twins(from, b, a)

  prove every id in 0..agenda.bank_size {
    if agenda.offers(from, a, id) { agenda.offers(from, b, id) }
  } by {
    a_section_meets_a_question_once(sorting, from, a, id)
    sections_meet_a_question_in_turn(
      sorting,
      sorting.position_of(a, id),
      sorting.position_of(b, id),
      id,
    )
  }
}

// True if `to_come` has how many questions each section meets from position `from` on.
spec fn Agenda.has_to_come(self, from: Int, to_come: [Int]) -> Bool {
  to_come.size == @demands.size and every section in 0..to_come.size {
    to_come[section] == @ids().count(id => @offers(from, section, id))
  }
}

proof fn a_batch_leaves_fewer_to_come(sorting: Sorting, position: Int, section: Int) {
  require sorting.is_right(), 0 <= position < sorting.kinds.size

  agenda = sorting.agenda()
  meeting = agenda.meetings[position]
  met = if section == meeting.section { agenda.ids().count(id => meeting.has(id)) } else { 0 }
  claim agenda.ids().count(id => agenda.offers(position, section, id))
    == met + agenda.ids().count(id => agenda.offers(position + 1, section, id))

  prove every id in 0..agenda.bank_size {
    if meeting.has(id) { not agenda.offers(position + 1, meeting.section, id) }
  } by {
    next_is_the_next_meeting(sorting, position, id)
  }
}

proof fn batch_matches(sorting: Sorting, position: Int, batch: Batch, to_come: [Int]) {
  require sorting.is_right(), 0 <= position < sorting.kinds.size

  agenda = sorting.agenda()
  kind = sorting.kinds[position]

  require agenda.has_to_come(position + 1, to_come)
  require batch.section == kind.first(), to_come.get(batch.section) == batch.still_to_come
  require batch.size == agenda.ids().count(id => agenda.meetings[position].has(id))
  require batch.next == sorting.kinds.find_where(other => other.follows(kind))
  require batch.twins.all_distinct(twin => twin)
  require every twin in batch.twins {
    to_come.get(twin) == batch.still_to_come
      and sorting.sections[twin] == sorting.sections[batch.section]
  }

  claim agenda.matches(batch, position)

  sample =
    sorting.bank.find_where(question => kind.includes(question, sorting.sections, sorting.group))
  next_is_the_next_meeting(sorting, position, sample else -1)
  prove every id in 0..agenda.bank_size {
    if agenda.meetings[position].has(id) {
      not agenda.offers(position + 1, batch.section, id)
        and agenda.next_meeting(position + 1, id) == (batch.next else agenda.meetings.size)
    }
  } by {
    next_is_the_next_meeting(sorting, position, id)
  }

  prove every twin in batch.twins { agenda.are_twins(position + 1, twin, batch.section) } by {
    equal_sections_are_twins(
      sorting,
      position + 1,
      min(twin, batch.section),
      max(twin, batch.section),
    )
  }
}
