// Summarizes all the papers that a plan can draw, without listing them.
//
// Questions are interchangeable if they have the same success rate and fit the same sections, so
// only how many are drawn from each such batch matters. A section that offers a choice goes through
// its batches from the highest rate down, so the first questions that it draws are the ones that a
// pupil answers. choices.stet has the one exception.
//
// `summarize` claims to count just the papers that repeat no question. Its proof is in the parts
// below in proofs/, which are best read in the order that they're listed.
import big { Nat }
import ./clusters { papers_from_clusters }
import ./counting { Demand, answers_in, binomial, demands_of, papers_without_repeats, ways }
import ./exam { Group, Percent, Plan, Question, Section }
import ./fraction { nat, quotient }
import ./limit { OverLimit, TooCostly, list_bytes }
import ./summary { Extent, Summary }

part choices, piles, proofs/batches, proofs/drafts, proofs/steps, proofs/choices

// `sections` lists the sections that have yet to draw from these questions, in order.
data Kind { rate: Percent, sections: List<Int> }

// The questions of one kind, as the first of its sections meets them.
data Batch {
  section: Int,
  rate: Percent,
  size: Int,
  still_to_come: Int,  // How many questions are in this section's later batches.
  next: Int?,          // The batch in which another section meets these same questions.

  // This section and any equal ones that have met the same questions. They can swap places.
  twins: List<Int>,
}

// The batches in the order that they're drawn. Only proofs know which questions are in each.
type Schedule { batches: List<Batch>, order: Order, agenda: ProofOnly<Agenda> }
  claim @agenda.meetings.size == @batches.size
  claim every position, batch in @batches { @agenda.matches(batch, position) }
  // A section that has a cutoff is known by its place, so it mustn't swap with a twin.
  claim if @order is :by_cutoff(section) {
    0 <= section < @agenda.sections.size and every batch in @batches { batch.twins.is_empty() }
  }

// All that the rest of a draw needs to know about a partly drawn paper.
data Progress {
  drawn: List<Int>,  // How many questions each section has.

  // For each drawn question that another section has yet to meet, the batch where it will. This is
  // what stops a question from being repeated. It's sorted, so that equal states are merged.
  used: List<Int>,

  choice: Choice?,  // This is only for drawing by cutoff.
}

fn Progress.bytes(self) -> Int { list_bytes(@drawn.size) + list_bytes(@used.size) }

// The number of ways to pick `count` different questions.
fn choose(available: Int, count: Int) -> Nat {
  require 0 <= count <= available
  claim result.value() == binomial(available, count)

  var ways = nat(1)
  proof counting.one_way_to_pick_none(available)
  for picked in 0..count {
    invariant ways.value() == binomial(available, picked)

    proof counting.next_binomial(available, picked)
    ways = quotient(ways.mul(nat(available - picked)), nat(picked + 1))
  }

  ways
}

// The orders in which batches can be drawn. They give the same result, with more or fewer states.
type Order =
  | by_section  // This has a state for each mix of rates that's been used.
  | by_rate  // This has one for each way to have the sections part full.
  | by_pool  // So does this, but only one pool's sections, and any that span it, are part full.
  | by_cutoff(section: Int)  // By pool, once for each rate in a section with a choice across pools.

data Cost { order: Order, states: Nat }

// For drawing in order, a pool is the questions that the same section is the last to meet.
fn Kind.pool(self) -> Int { @sections[@sections.size - 1] }

fn fillings(sections: [Section]) -> Nat {
  var count = nat(1)
  for section, twins in sections.group_by(each => each) {
    count = count.mul(choose(section.draw + twins.size, twins.size))
  }

  count
}

fn fillings_without_twins(sections: [Section]) -> Nat {
  var count = nat(1)
  for section in sections { count = count.mul(nat(section.draw + 1)) }
  count
}

fn most_at_a_pool(kinds: [Kind], sections: [Section], states: fn([Section]) -> Nat) -> Nat {
  var open_at = List.filled(sections.size, List<Section>())
  for at, own in kinds.group_by(kind => kind.sections[0]) {
    pools = own.map(kind => kind.pool()).sorted()
    for pool in pools[0]..=pools[pools.size - 1] { open_at[pool].push(sections[at]) }
  }

  var most = nat(1)
  for count in open_at.map(open => states(open)) {
    if count.compare(most) > 0 { most = count }
  }

  most
}

spec fn spans_pools(section: Int, kinds: [Kind]) -> Bool {
  any a in kinds {
    any b in kinds {
      a.first() == section and b.first() == section and a.sections.last() != b.sections.last()
    }
  }
}

// Going by pool would take such a section back up to a higher rate.
fn has_choice_across_pools(at: Int, kinds: [Kind], sections: [Section]) -> Bool {
  require 0 <= at < sections.size
  claim result == (sections[at].offers_choice() and spans_pools(at, kinds))

  own = kinds.first_where(kind => kind.sections[0] == at) else return false
  sections[at].offers_choice()
    and kinds.any(kind => kind.sections[0] == at and kind.pool() != own.pool())
}

spec fn Order.suits(self, kinds: [Kind], sections: [Section]) -> Bool {
  if self is :by_cutoff(section) and not (0 <= section < sections.size) { return false }
  self is :by_section | :by_rate or every at in 0..sections.size {
    self == :by_cutoff(at) or not (sections[at].offers_choice() and spans_pools(at, kinds))
  }
}

fn count_rates(kinds: [Kind]) -> Size { Set.of(kinds.map(kind => kind.rate)).size }

fn cost_by_pool(kinds: [Kind], sections: [Section]) -> Cost? {
  claim if result is some(cost) { cost.order.suits(kinds, sections) }

  spanning = List
    .filled_by(sections.size, at => at)
    .filter(at => has_choice_across_pools(at, kinds, sections))
  if spanning.is_empty() {
    return Cost { order: :by_pool, states: most_at_a_pool(kinds, sections, fillings) }
  }

  [at] = spanning else return none
  Section { draw, answer, .. } = sections[at]
  choices = nat(count_rates(kinds)).mul(nat(2 * min(answer, draw - answer + 1)))
  states = most_at_a_pool(kinds, sections, fillings_without_twins).mul(choices)
  Cost { order: :by_cutoff(at), states }
}

// The numbers of states are estimates.
fn cheapest_order(kinds: [Kind], sections: [Section]) -> Cost {
  claim result.order.suits(kinds, sections)

  rates = count_rates(kinds)
  if rates == 0 { return Cost { order: :by_section, states: nat(1) } }

  drawn_early = sections[..sections.size - 1].sum(section => section.draw)
  var best = Cost { order: :by_section, states: choose(drawn_early + rates - 1, rates - 1) }
  by_rate = Cost { order: :by_rate, states: fillings(sections) }
  if by_rate.is_below(best) { best = by_rate }

  by_pool = cost_by_pool(kinds, sections) else return best
  if by_pool.is_below(best) { by_pool } else { best }
}

fn Cost.is_below(self, other: Cost) -> Bool { @states.compare(other.states) < 0 }

fn in_order(kinds: [Kind], sections: [Section], order: Order) -> List<Kind> {
  proved require every kind in kinds { 0 <= kind.first() < sections.size }
  proved require order.suits(kinds, sections)
  claim is_permutation(result, kinds) and is_in_turn(result)

  // A section that offers a choice meets its likeliest questions first, unless it has a cutoff.
  claim every later, kind in result {
    every earlier in 0..later {
      if result[earlier].first() == kind.first() and sections[kind.first()].offers_choice() {
        result[earlier].rate >= kind.rate or order == :by_cutoff(kind.first())
      }
    }
  }

  match order {
    :by_section => kinds.sorted_by(kind => (kind.sections[0], -kind.rate.units))
    :by_rate => kinds.sorted_by(kind => (-kind.rate.units, kind.sections[0]))
    :by_pool | :by_cutoff(_) => {
      kinds.sorted_by(kind => (kind.pool(), -kind.rate.units, kind.sections[0]))
    }
  }
}

// Counts a question once for each section that can draw it.
fn count_question(
  edit sizes: Map<Kind, Int>,
  question: Question,
  sections: [Section],
  group: Group,
) {
  proved require every kind: Kind { (sizes.get(kind) else 0) < Int.max_value() }
  claim every other: Kind {
    sizes.get(other)
      == if other.includes(question, sections, group) {
        ((old sizes).get(other) else 0) + 1
      } else {
        (old sizes).get(other)
      }
  }

  claim every at, section in sections {
    if section.suits(question) {
      any other: Kind {
        other.first() == at and other.includes(question, sections, group)
      }
    }
  }

  var kind = Kind { rate: group.success_rate(question), sections: [] }
  for index, section in reverse sections {
    invariant kind.rate == group.success_rate(question)
      and kind.sections == takers(sections, question, index)
    invariant every other: Kind {
      sizes.get(other)
        == if other.includes(question, sections, group) and other.first() >= index {
          ((old sizes).get(other) else 0) + 1
        } else {
          (old sizes).get(other)
        }
    }

    if not section.can_draw(question) { continue }
    kind.sections.insert(0, index)
    prove kind.includes(question, sections, group) and kind.first() == index

    sizes.increment(kind)
  }
}

fn count_kinds(bank: [Question], sections: [Section], group: Group) -> Map<Kind, Int> {
  claim if succeeds { are_kinds_of(result.keys(), bank, sections, group) }
  claim if succeeds {
    every kind: Kind {
      (result.get(kind) else 0) == bank.count(question => kind.includes(question, sections, group))
    }
  }

  var sizes = Map<Kind, Int>()
  for done, question in bank {
    invariant every kind: Kind {
      (sizes.get(kind) else 0) == bank[..done].count(each => kind.includes(each, sections, group))
    }

    invariant every each in bank[..done] {
      every at, section in sections {
        if section.suits(each) {
          any kind: Kind { kind.first() == at and kind.includes(each, sections, group) }
        }
      }
    }

    count_question(edit sizes, question, sections, group)
    limit.check(sizes.size * list_bytes(sections.size))
  }

  sizes
}

fn make_schedule(
  bank: [Question],
  sections: [Section],
  group: Group,
  prefers_pools: Bool = false,
) -> Schedule {
  claim if succeeds { result.agenda.sections == sections }
  claim if succeeds { result.turn(0).can_have(result.empty_draft()) }
  claim if succeeds {
    result.turn(0).completions(result.empty_draft()) == papers_without_repeats(bank, sections)
  }

  sizes = count_kinds(bank, sections, group)
  by_pool = if prefers_pools { cost_by_pool(sizes.keys(), sections) } else { none }
  order = (by_pool else cheapest_order(sizes.keys(), sections)).order
  kinds = in_order(sizes.keys(), sections, order)
  spec sorting = Sorting { bank, sections, group, kinds }
  spec agenda = sorting.agenda()
  prove sorting.is_right()
  proof every_question_is_offered(sorting)

  var to_come = sections.map(section => Int(bank.count(question => section.can_draw(question))))
  var batches = List<Batch>()
  for position, kind in kinds {
    invariant agenda.has_to_come(position, to_come)
    invariant batches.size == position
    invariant every at, batch in batches { agenda.matches(batch, at) }
    invariant if order is :by_cutoff(_) {
      every batch in batches { batch.twins.is_empty() }
    }

    section = kind.sections[0]
    prove sizes[kind] == agenda.ids().count(id => agenda.meetings[position].has(id))
    to_come[section] -= sizes[kind]
    prove every at in 0..to_come.size {
      to_come[at] == agenda.ids().count(id => agenda.offers(position + 1, at, id))
    } by {
      a_batch_leaves_fewer_to_come(sorting, position, at)
    }

    twins = List
      .filled_by(sections.size, at => at)
      .filter(at => sections[at] == sections[section] and to_come[at] == to_come[section])
    batch = Batch {
      section,
      rate: kind.rate,
      size: sizes[kind],
      still_to_come: to_come[section],
      next: kinds.find(Kind { rate: kind.rate, sections: kind.sections[1..] }),
      twins: if order is :by_cutoff(_) { [] } else { twins },
    }

    proof batch_matches(sorting, position, batch, to_come)
    batches.push(batch)
  }

  schedule = Schedule { batches, order, agenda: proof_only(agenda) }
  proof every_paper_completes_the_empty_one(schedule)
  schedule
}

fn sort_among_twins(edit drawn: List<Int>, twins: [Int]) {
  proved require twins.all_distinct(twin => twin)
  claim counting.is_shuffled_at(twins, old drawn, drawn)

  counts = twins.map(twin => drawn[twin]).sorted()
  for at, twin in twins {
    invariant every done in 0..at {
      0 <= twins[done] < drawn.size and drawn[twins[done]] == counts[done]
    }

    invariant every section in 0..drawn.size {
      twins.has(section) or drawn[section] == (old drawn)[section]
    }

    drawn[twin] = counts[at]
  }

  prove twins.map(twin => drawn[twin]) == counts
}

fn Progress.after_drawing(self, count: Int, batch: Batch, position: Int) -> Progress {
  proved require count >= 0, batch.twins.all_distinct(twin => twin)
  claim @leads_to(result, count, batch, position)

  var after = self
  after.drawn[batch.section] += count
  sort_among_twins(edit after.drawn, batch.twins)

  after.used.retain(at => at != position)
  spec kept = after.used
  prove kept.size == @used.size - @used_in(position)
  if batch.next is some(next) {
    after.used.grow_to(@used.size + count, next)
    after.used.sort()
  }

  after
}

// Extends each partly drawn paper by every number of questions that it could take from a batch.
fn draw_batch<S: Summary + Copy + Owned>(
  take partial: Map<Progress, S>,
  section: Section,
  schedule: Schedule,
  position: Int,
) -> Map<Progress, S> {
  require 0 <= position < schedule.batches.size
  spec now = schedule.turn(position)
  proved require schedule.agenda.sections.get(now.batch().section) == section
  proved require every progress, summary in partial { now.admits(progress, summary.extent()) }
  claim if succeeds {
    every progress, summary in result { now.next().admits(progress, summary.extent()) }
  }

  claim if succeeds {
    now.next().papers_ahead(result.entry_list()) == now.papers_ahead((old partial).entry_list())
  }

  batch = schedule.batches[position]
  var bytes = partial.map((progress, summary) => progress.bytes() + summary.bytes()).sum()
  var answers: List<S> = [S.blank(nat(1))]
  for count in 0..min(batch.size, section.answer) {
    answers.push(answers[count].followed_by(S.of_answer(section.marks, batch.rate)))
    bytes += answers[count + 1].bytes()
    limit.check(bytes)
  }

  spec turn = schedule.turn(position)
  var extended = Map<Progress, Pile<S>>()
  spec entries = partial.entry_list()
  waiting = partial.into_list()

  // Each is dropped once it's been extended, which leaves more of the limit for the rest.
  for done, (progress, summary) in take waiting {
    invariant turn.next().piled_ahead(extended.entry_list()) == turn.papers_ahead(entries[..done])

    extend(
      edit extended,
      edit bytes,
      progress,
      summary,
      section,
      schedule,
      position,
      answers,
      proof_only(turn),
    )
    bytes -= progress.bytes() + summary.bytes()
  }

  settle(extended, bytes, answers, proof_only(turn.next()))
}

// Follows each pile by the answers that it still owes.
fn settle<S: Summary + Copy + Owned>(
  take piles: Map<Progress, Pile<S>>,
  held: Int,
  answers: [S],
  turn: ProofOnly<Turn>,
) -> Map<Progress, S> {
  proved require are_runs(answers)
  proved require every progress, pile in piles { turn.admits(progress, pile.extent()) }
  claim if succeeds {
    every progress, summary in result { turn.admits(progress, summary.extent()) }
  }

  claim if succeeds {
    turn.papers_ahead(result.entry_list()) == turn.piled_ahead((old piles).entry_list())
  }

  var settled = Map<Progress, S>(), bytes = held
  settled.reserve(piles.size)
  spec entries = piles.entry_list()
  waiting = piles.into_list()
  for done, (progress, pile) in take waiting {
    invariant turn.papers_ahead(settled.entry_list()) == turn.piled_ahead(entries[..done])
    invariant every later in done..entries.size { not settled.has(entries[later].key) }

    bytes -= pile.papers.bytes()
    summary = pile.settled(answers)
    bytes += summary.bytes()
    limit.check(bytes)
    settled[progress] = summary
  }

  settled
}

// Does that for the papers that have made one `progress`. `answers[n]` is for answering n
// questions.
fn extend<S: Summary + Copy + Owned>(
  edit extended: Map<Progress, Pile<S>>,
  edit bytes: Int,
  progress: Progress,
  summary: S,
  section: Section,
  schedule: Schedule,
  position: Int,
  answers: [S],
  turn: ProofOnly<Turn>,
) {
  proved require turn.left() > 0, turn.position == position, identical(turn.schedule, schedule)
  proved require turn.agenda().sections.get(turn.batch().section) == section
  proved require turn.admits(progress, summary.extent()), are_runs(answers)
  proved require every later, pile in extended { turn.next().admits(later, pile.extent()) }
  claim if succeeds {
    every later, pile in extended { turn.next().admits(later, pile.extent()) }
  }

  claim if succeeds {
    turn.next().piled_ahead(extended.entry_list())
      == turn.next().piled_ahead((old extended).entry_list())
        + summary.extent().papers * turn.kept(progress)
  }

  batch = schedule.batches[position]
  available = batch.size - progress.used.count(at => at == position)
  to_draw = section.draw - progress.drawn[batch.section]
  to_answer = max(section.answer - progress.drawn[batch.section], 0)
  fewest = max(to_draw - batch.still_to_come, 0)
  most = min(to_draw, available)
  proof skipped_counts_keep_nothing(turn, progress, fewest, max(fewest, most + 1))
  for count in fewest..most + 1 {
    invariant every later, pile in extended { turn.next().admits(later, pile.extent()) }
    invariant turn.next().piled_ahead(extended.entry_list())
      == turn.next().piled_ahead((old extended).entry_list())
        + summary.extent().papers * turn.kept_below(progress, count)

    ways = choose(available, count)
    after = progress.after_drawing(count, batch, position)
    proof a_step_keeps_its_choices(turn, progress, count, after)
    proof a_step_adds_its_answers(turn, progress, count, after)
    if progress.choice is some(choice) and choice.section == batch.section {
      choices = choice.after_drawing(count, batch.rate)
      proof choices_share_out_the_papers(turn, after, count, choice, choices, choices.size)
      spec earlier = turn.next().piled_ahead(extended.entry_list())
      spec each = summary.extent().papers * ways.value()
      for at, next in choices {
        invariant every later, pile in extended { turn.next().admits(later, pile.extent()) }
        invariant turn.next().piled_ahead(extended.entry_list())
          == earlier + each * turn.next().kept_by_all(after, choices[..at])

        prove turn.next().kept_by_all(after, choices[..at + 1])
          == turn.next().kept_by_all(after, choices[..at])
            + turn.next().kept_by(schedule.draft(after), next)
        if not next.can_be_finished(
          section,
          after.drawn[batch.section],
          schedule.batches[position + 1..],
        ) {
          proof a_hopeless_choice_keeps_nothing(turn.next(), after, next)
          continue
        }

        chosen = Progress { ..after, choice: next }
        proof a_choice_changes_no_draft(turn.next(), after, chosen, next)
        picks = Picks { ways, answered: next.answered - choice.answered }
        gather(edit extended, edit bytes, chosen, summary, picks, answers, proof_only(turn.next()))
      }

      continue
    }

    picks = Picks { ways, answered: min(count, to_answer) }
    gather(edit extended, edit bytes, after, summary, picks, answers, proof_only(turn.next()))
  }
}

// Puts some papers, with each of the `ways` to pick from a batch and `answered` of the picks
// answered, with any others that have made the same progress. It counts the bytes held.
fn gather<S: Summary + Copy + Owned>(
  edit partial: Map<Progress, Pile<S>>,
  edit bytes: Int,
  take progress: Progress,
  papers: S,
  picks: Picks,
  answers: [S],
  turn: ProofOnly<Turn>,
) {
  spec added = papers.extent().followed_by(picks.extent())
  proved require turn.admits(progress, added), are_runs(answers)
  proved require every other, pile in partial { turn.admits(other, pile.extent()) }
  claim if succeeds {
    every other, pile in partial { turn.admits(other, pile.extent()) }
  }

  claim if succeeds {
    turn.piled_ahead(partial.entry_list())
      == turn.piled_ahead((old partial).entry_list()) + added.papers * turn.kept(progress)
  }

  if edit partial.get(progress) is some(pile) {
    spec had = pile.extent().papers
    bytes -= pile.papers.bytes()
    pile.add(papers, picks, answers)
    bytes += pile.papers.bytes()
    prove pile.extent().papers * turn.kept(progress)
      == had * turn.kept(progress) + added.papers * turn.kept(progress)
  } else {
    pile = pile_of(papers, picks)
    bytes += progress.bytes() + pile.papers.bytes()
    partial[progress] = pile
  }

  limit.check(bytes)
}

// A cluster has its widest sections last, but they have to come first for it to be drawn by pool.
type Route = widest_last | widest_first_by_pool

// A section that meets few of the rates may be full before another has begun. Going by rate then
// has far fewer states than its estimate.
fn all_meet_most_rates(kinds: [Kind]) -> Bool {
  rates = count_rates(kinds)
  kinds.group_by(kind => kind.sections[0]).all((_, own) => 3 * count_rates(own) > 2 * rates)
}

// The route that's likely to be quicker, and any other to try if that takes too much memory.
fn routes(bank: [Question], cluster: [Section], group: Group) -> (Route, Route?) {
  if cluster.size < 3 { return (:widest_last, none) }

  usual = cheapest_order(count_kinds(bank, cluster, group).keys(), cluster)
  widest_first = cluster.reversed()
  kinds = count_kinds(bank, widest_first, group).keys()
  by_pool = cost_by_pool(kinds, widest_first) else return (:widest_last, none)
  has_fewest_states = by_pool == cheapest_order(kinds, widest_first) and by_pool.is_below(usual)

  // A cutoff reaches only some of its states, and holds none of another's. In timings, that made up
  // for about four times as many.
  is_quicker = by_pool.order is :by_cutoff(_)
    and usual.order is :by_section | :by_rate
    and all_meet_most_rates(kinds)
    and by_pool.states.compare(usual.states.mul(nat(4))) < 0
  if has_fewest_states or is_quicker {
    (:widest_first_by_pool, :widest_last)
  } else {
    (:widest_last, :widest_first_by_pool)
  }
}

spec fn papers_in<S: Summary>(found: S?) -> Int { found?.extent().papers else 0 }

spec fn answers_all<S: Summary>(found: S?, sections: [Section]) -> Bool {
  if found is some(papers) { papers.extent().answers == answers_in(sections) }
}

fn Progress.is_finished(self, sections: [Section]) -> Bool {
  if @drawn != sections.map(section => Int(section.draw)) { return false }
  choice = @choice else return true
  choice.is_cut_off and choice.answered == sections[choice.section].answer
}

// Adds the papers that `choice` keeps to those that have been found, or all papers if it's none.
fn draw_papers<S: Summary + Copy + Owned>(
  edit found: S?,
  schedule: Schedule,
  sections: [Section],
  choice: Choice?,
) {
  spec start = schedule.turn(0)
  spec wanted = if choice is some(it) {
    start.kept_by(schedule.empty_draft(), it)
  } else {
    start.completions(schedule.empty_draft())
  }

  proved require schedule.agenda.sections == sections, start.can_have(schedule.empty_draft())
  proved require schedule.can_make(choice),
    (choice?.answered else 0) == 0,
    answers_all(found, sections)
  claim if succeeds {
    papers_in(found) == papers_in(old found) + wanted and answers_all(found, sections)
  }

  empty = Progress { drawn: List.filled(sections.size, 0), used: [], choice }
  prove schedule.draft(empty) == schedule.empty_draft()
  var partial = Map<Progress, S>()
  partial[empty] = S.blank(nat(1))
  for position, batch in schedule.batches {
    invariant every progress, summary in partial {
      schedule.turn(position).admits(progress, summary.extent())
    }

    invariant schedule.turn(position).papers_ahead(partial.entry_list()) == wanted

    partial = draw_batch(partial, sections[batch.section], schedule, position)
  }

  spec end = schedule.turn(schedule.batches.size)
  for progress, summary in partial {
    invariant papers_in(found) + end.papers_ahead(_rest.entry_list())
      == papers_in(old found) + wanted
    invariant answers_all(found, sections)

    proof only_full_papers_count(end, progress)
    if not progress.is_finished(sections) { continue }
    if edit found is some(others) {
      others.merge(summary, nat(1))
      limit.check(others.bytes())
    } else {
      found = copy summary
    }
  }
}

fn summarize_cluster<S: Summary + Copy + Owned>(
  bank: [Question],
  cluster: [Section],
  group: Group,
  route: Route,
) -> S? {
  claim if succeeds {
    (result?.extent().papers else 0) == papers_without_repeats(bank, cluster)
  }

  claim if succeeds {
    if result is some(papers) { papers.extent().answers == answers_in(cluster) }
  }

  is_by_pool = route is :widest_first_by_pool
  sections: List<Section> = if is_by_pool { cluster.reversed() } else { copy cluster }
  proof order_changes_no_count(bank, sections, cluster)
  schedule = make_schedule(bank, sections, group, prefers_pools: is_by_pool)
  if schedule.order is :by_cutoff(section) { return draw_by_cutoff<S>(schedule, sections, section) }
  var found: S? = none
  draw_papers(edit found, schedule, sections, none)
  found
}

// Returns none if the bank can't fill the sections without repeating a question, and fails with
// OverLimit if finding out would take too much memory.
pub fn summarize<S: Summary + Copy + Owned>(
  bank: [Question],
  sections: [Section],
  group: Group,
) -> S? {
  // It stands for exactly as many papers as there are that repeat no question.
  claim if succeeds {
    (result?.extent().papers else 0) == papers_without_repeats(bank, sections)
  }

  claim if succeeds {
    if result is some(papers) { papers.extent().answers == answers_in(sections) }
  }

  found = clusters.split(bank, sections)
  proof clusters.clusters_give_every_paper(bank, found, sections)
  var whole = S.blank(nat(1))
  for at, cluster in found {
    invariant whole.extent().papers == papers_from_clusters(bank, found[..at])
    invariant whole.extent().answers == answers_in(found[..at].flat_map(each => each))

    proof clusters.one_more_cluster(bank, found, sections, at)
    (route, spare) = routes(bank, cluster, group)
    drawn = summarize_cluster<S>(bank, cluster, group, route) catch OverLimit(over) {
      summarize_cluster<S>(bank, cluster, group, spare else fail over)
    }

    summary = drawn else {
      proof clusters.an_unfilled_cluster_leaves_no_paper(bank, found, sections, at + 1)
      return none
    }

    limit.check(whole.bytes_followed_by(summary))
    whole = whole.followed_by(summary)
  }

  whole
}

pub fn summarize_plan<S: Summary + Copy + Owned>(bank: [Question], plan: Plan, group: Group) -> S {
  found = summarize<S>(bank, plan.sections, group) catch OverLimit(_) {
    fail TooCostly { plan: plan.name }
  }

  found else panic("a plan with no papers is refused as it's read")
}
