// Summarizes all the papers that a plan can draw, without listing them.
//
// Questions are interchangeable if they have the same success rate and fit the same sections, so
// only how many are drawn from each such batch matters. A section that offers a choice goes through
// its batches from the highest rate down, so the first questions that it draws are the ones that a
// pupil answers. choices.stet has the one exception.
//
// `summarize` claims to count just the papers that repeat no question. Its proof is in the parts
// below in proofs/, which are best read in the order that they're listed.
import big { Nat }
import ./clusters { papers_from_clusters }
import ./counting { Demand, answers_in, binomial, demands_of, papers_without_repeats, ways }
import ./exam { Group, Percent, Plan, Question, Section }
import ./fraction { nat, quotient }
import ./limit { OverLimit, TooCostly, list_bytes }
import ./summary { Extent, Summary }

part papers/kinds, papers/routes, papers/piles, papers/choices
part proofs/batches, proofs/drafts, proofs/steps, proofs/choices

// The questions of one kind, as the first of its sections meets them.
data Batch {
  section: Int,
  rate: Percent,
  size: Int,
  still_to_come: Int,  // How many questions are in this section's later batches.
  next: Int?,          // The batch in which another section meets these same questions.

  // This section and any equal ones that have met the same questions. They can swap places.
  twins: List<Int>,
}

// The batches in the order that they're drawn. Only proofs know which questions are in each.
type Schedule { batches: List<Batch>, order: Order, agenda: ProofOnly<Agenda> }
  claim @agenda.meetings.size == @batches.size
  claim every position, batch in @batches { @agenda.matches(batch, position) }
  // A section that has a cutoff is known by its place, so it mustn't swap with a twin.
  claim if @order is :by_cutoff(section) {
    0 <= section < @agenda.sections.size and every batch in @batches { batch.twins.is_empty() }
  }

// All that the rest of a draw needs to know about a partly drawn paper.
data Progress {
  drawn: List<Int>,  // How many questions each section has.

  // For each drawn question that another section has yet to meet, the batch where it will. This is
  // what stops a question from being repeated. It's sorted, so that equal states are merged.
  used: List<Int>,

  choice: Choice?,  // This is only for drawing by cutoff.
}

fn Progress.bytes(self) -> Int { list_bytes(@drawn.size) + list_bytes(@used.size) }

// The number of ways to pick `count` different questions.
fn choose(available: Int, count: Int) -> Nat {
  require 0 <= count <= available
  claim result.value() == binomial(available, count)

  var ways = nat(1)
  proof counting.one_way_to_pick_none(available)
  for picked in 0..count {
    invariant ways.value() == binomial(available, picked)

    proof counting.next_binomial(available, picked)
    ways = quotient(ways.mul(nat(available - picked)), nat(picked + 1))
  }

  ways
}

fn in_order(kinds: [Kind], sections: [Section], order: Order) -> List<Kind> {
  proved require every kind in kinds { 0 <= kind.first() < sections.size }
  proved require order.suits(kinds, sections)
  claim is_permutation(result, kinds) and is_in_turn(result)

  // A section that offers a choice meets its likeliest questions first, unless it has a cutoff.
  claim every later, kind in result {
    every earlier in 0..later {
      if result[earlier].first() == kind.first() and sections[kind.first()].offers_choice() {
        result[earlier].rate >= kind.rate or order == :by_cutoff(kind.first())
      }
    }
  }

  match order {
    :by_section => kinds.sorted_by(kind => (kind.sections[0], -kind.rate.units))
    :by_rate => kinds.sorted_by(kind => (-kind.rate.units, kind.sections[0]))
    :by_pool | :by_cutoff(_) => {
      kinds.sorted_by(kind => (kind.pool(), -kind.rate.units, kind.sections[0]))
    }
  }
}

fn make_schedule(
  bank: [Question],
  sections: [Section],
  group: Group,
  prefers_pools: Bool = false,
) -> Schedule {
  claim if succeeds { result.agenda.sections == sections }
  claim if succeeds { result.turn(0).can_have(result.empty_draft()) }
  claim if succeeds {
    result.turn(0).completions(result.empty_draft()) == papers_without_repeats(bank, sections)
  }

  sizes = count_kinds(bank, sections, group)
  by_pool = if prefers_pools { cost_by_pool(sizes.keys(), sections) } else { none }
  order = (by_pool else cheapest_order(sizes.keys(), sections)).order
  kinds = in_order(sizes.keys(), sections, order)
  spec sorting = Sorting { bank, sections, group, kinds }
  spec agenda = sorting.agenda()
  prove sorting.is_right()
  proof every_question_is_offered(sorting)

  var to_come = sections.map(section => Int(bank.count(question => section.can_draw(question))))
  var batches = List<Batch>()
  for position, kind in kinds {
    invariant agenda.has_to_come(position, to_come)
    invariant batches.size == position
    invariant every at, batch in batches { agenda.matches(batch, at) }
    invariant if order is :by_cutoff(_) {
      every batch in batches { batch.twins.is_empty() }
    }

    section = kind.sections[0]
    prove sizes[kind] == agenda.ids().count(id => agenda.meetings[position].has(id))
    to_come[section] -= sizes[kind]
    prove every at in 0..to_come.size {
      to_come[at] == agenda.ids().count(id => agenda.offers(position + 1, at, id))
    } by {
      a_batch_leaves_fewer_to_come(sorting, position, at)
    }

    twins = List
      .filled_by(sections.size, at => at)
      .filter(at => sections[at] == sections[section] and to_come[at] == to_come[section])
    batch = Batch {
      section,
      rate: kind.rate,
      size: sizes[kind],
      still_to_come: to_come[section],
      next: kinds.find(Kind { rate: kind.rate, sections: kind.sections[1..] }),
      twins: if order is :by_cutoff(_) { [] } else { twins },
    }

    proof batch_matches(sorting, position, batch, to_come)
    batches.push(batch)
  }

  schedule = Schedule { batches, order, agenda: proof_only(agenda) }
  proof every_paper_completes_the_empty_one(schedule)
  schedule
}

fn sort_among_twins(edit drawn: List<Int>, twins: [Int]) {
  proved require twins.all_distinct(twin => twin)
  claim counting.is_shuffled_at(twins, old drawn, drawn)

  counts = twins.map(twin => drawn[twin]).sorted()
  for at, twin in twins {
    invariant every done in 0..at {
      0 <= twins[done] < drawn.size and drawn[twins[done]] == counts[done]
    }

    invariant every section in 0..drawn.size {
      twins.has(section) or drawn[section] == (old drawn)[section]
    }

    drawn[twin] = counts[at]
  }

  prove twins.map(twin => drawn[twin]) == counts
}

fn Progress.after_drawing(self, count: Int, batch: Batch, position: Int) -> Progress {
  proved require count >= 0, batch.twins.all_distinct(twin => twin)
  claim @leads_to(result, count, batch, position)

  var after = self
  after.drawn[batch.section] += count
  sort_among_twins(edit after.drawn, batch.twins)

  after.used.retain(at => at != position)
  spec kept = after.used
  prove kept.size == @used.size - @used_in(position)
  if batch.next is some(next) {
    after.used.grow_to(@used.size + count, next)
    after.used.sort()
  }

  after
}

// Extends each partly drawn paper by every number of questions that it could take from a batch.
fn draw_batch<S: Summary + Copy + Owned>(
  take partial: Map<Progress, S>,
  section: Section,
  schedule: Schedule,
  position: Int,
) -> Map<Progress, S> {
  require 0 <= position < schedule.batches.size
  spec now = schedule.turn(position)
  proved require schedule.agenda.sections.get(now.batch().section) == section
  proved require every progress, summary in partial { now.admits(progress, summary.extent()) }
  claim if succeeds {
    every progress, summary in result { now.next().admits(progress, summary.extent()) }
  }

  claim if succeeds {
    now.next().papers_ahead(result.entry_list()) == now.papers_ahead((old partial).entry_list())
  }

  batch = schedule.batches[position]
  var bytes = partial.map((progress, summary) => progress.bytes() + summary.bytes()).sum()
  var answers: List<S> = [S.blank(nat(1))]
  for count in 0..min(batch.size, section.answer) {
    answers.push(answers[count].followed_by(S.of_answer(section.marks, batch.rate)))
    bytes += answers[count + 1].bytes()
    limit.check(bytes)
  }

  spec turn = schedule.turn(position)
  var extended = Map<Progress, Pile<S>>()
  spec entries = partial.entry_list()
  waiting = partial.into_list()

  // Each is dropped once it's been extended, which leaves more of the limit for the rest.
  for done, (progress, summary) in take waiting {
    invariant turn.next().piled_ahead(extended.entry_list()) == turn.papers_ahead(entries[..done])

    extend(
      edit extended,
      edit bytes,
      progress,
      summary,
      section,
      schedule,
      position,
      answers,
      proof_only(turn),
    )
    bytes -= progress.bytes() + summary.bytes()
  }

  settle(extended, bytes, answers, proof_only(turn.next()))
}

// Follows each pile by the answers that it still owes.
fn settle<S: Summary + Copy + Owned>(
  take piles: Map<Progress, Pile<S>>,
  held: Int,
  answers: [S],
  turn: ProofOnly<Turn>,
) -> Map<Progress, S> {
  proved require are_runs(answers)
  proved require every progress, pile in piles { turn.admits(progress, pile.extent()) }
  claim if succeeds {
    every progress, summary in result { turn.admits(progress, summary.extent()) }
  }

  claim if succeeds {
    turn.papers_ahead(result.entry_list()) == turn.piled_ahead((old piles).entry_list())
  }

  var settled = Map<Progress, S>(), bytes = held
  settled.reserve(piles.size)
  spec entries = piles.entry_list()
  waiting = piles.into_list()
  for done, (progress, pile) in take waiting {
    invariant turn.papers_ahead(settled.entry_list()) == turn.piled_ahead(entries[..done])
    invariant every later in done..entries.size { not settled.has(entries[later].key) }

    bytes -= pile.papers.bytes()
    summary = pile.settled(answers)
    bytes += summary.bytes()
    limit.check(bytes)
    settled[progress] = summary
  }

  settled
}

// Does that for the papers that have made one `progress`. `answers[n]` is for answering n
// questions.
fn extend<S: Summary + Copy + Owned>(
  edit extended: Map<Progress, Pile<S>>,
  edit bytes: Int,
  progress: Progress,
  summary: S,
  section: Section,
  schedule: Schedule,
  position: Int,
  answers: [S],
  turn: ProofOnly<Turn>,
) {
  proved require turn.left() > 0, turn.position == position, identical(turn.schedule, schedule)
  proved require turn.agenda().sections.get(turn.batch().section) == section
  proved require turn.admits(progress, summary.extent()), are_runs(answers)
  proved require every later, pile in extended { turn.next().admits(later, pile.extent()) }
  claim if succeeds {
    every later, pile in extended { turn.next().admits(later, pile.extent()) }
  }

  claim if succeeds {
    turn.next().piled_ahead(extended.entry_list())
      == turn.next().piled_ahead((old extended).entry_list())
        + summary.extent().papers * turn.kept(progress)
  }

  batch = schedule.batches[position]
  available = batch.size - progress.used.count(at => at == position)
  to_draw = section.draw - progress.drawn[batch.section]
  to_answer = max(section.answer - progress.drawn[batch.section], 0)
  fewest = max(to_draw - batch.still_to_come, 0)
  most = min(to_draw, available)
  proof skipped_counts_keep_nothing(turn, progress, fewest, max(fewest, most + 1))
  for count in fewest..most + 1 {
    invariant every later, pile in extended { turn.next().admits(later, pile.extent()) }
    invariant turn.next().piled_ahead(extended.entry_list())
      == turn.next().piled_ahead((old extended).entry_list())
        + summary.extent().papers * turn.kept_below(progress, count)

    ways = choose(available, count)
    after = progress.after_drawing(count, batch, position)
    proof a_step_keeps_its_choices(turn, progress, count, after)
    proof a_step_adds_its_answers(turn, progress, count, after)
    if progress.choice is some(choice) and choice.section == batch.section {
      choices = choice.after_drawing(count, batch.rate)
      proof choices_share_out_the_papers(turn, after, count, choice, choices, choices.size)
      spec earlier = turn.next().piled_ahead(extended.entry_list())
      spec each = summary.extent().papers * ways.value()
      for at, next in choices {
        invariant every later, pile in extended { turn.next().admits(later, pile.extent()) }
        invariant turn.next().piled_ahead(extended.entry_list())
          == earlier + each * turn.next().kept_by_all(after, choices[..at])

        prove turn.next().kept_by_all(after, choices[..at + 1])
          == turn.next().kept_by_all(after, choices[..at])
            + turn.next().kept_by(schedule.draft(after), next)
        if not next.can_be_finished(
          section,
          after.drawn[batch.section],
          schedule.batches[position + 1..],
        ) {
          proof a_hopeless_choice_keeps_nothing(turn.next(), after, next)
          continue
        }

        chosen = Progress { ..after, choice: next }
        proof a_choice_changes_no_draft(turn.next(), after, chosen, next)
        picks = Picks { ways, answered: next.answered - choice.answered }
        gather(edit extended, edit bytes, chosen, summary, picks, answers, proof_only(turn.next()))
      }

      continue
    }

    picks = Picks { ways, answered: min(count, to_answer) }
    gather(edit extended, edit bytes, after, summary, picks, answers, proof_only(turn.next()))
  }
}

// Puts some papers, with each of the `ways` to pick from a batch and `answered` of the picks
// answered, with any others that have made the same progress. It counts the bytes held.
fn gather<S: Summary + Copy + Owned>(
  edit partial: Map<Progress, Pile<S>>,
  edit bytes: Int,
  take progress: Progress,
  papers: S,
  picks: Picks,
  answers: [S],
  turn: ProofOnly<Turn>,
) {
  spec added = papers.extent().followed_by(picks.extent())
  proved require turn.admits(progress, added), are_runs(answers)
  proved require every other, pile in partial { turn.admits(other, pile.extent()) }
  claim if succeeds {
    every other, pile in partial { turn.admits(other, pile.extent()) }
  }

  claim if succeeds {
    turn.piled_ahead(partial.entry_list())
      == turn.piled_ahead((old partial).entry_list()) + added.papers * turn.kept(progress)
  }

  if edit partial.get(progress) is some(pile) {
    spec had = pile.extent().papers
    bytes -= pile.papers.bytes()
    pile.add(papers, picks, answers)
    bytes += pile.papers.bytes()
    prove pile.extent().papers * turn.kept(progress)
      == had * turn.kept(progress) + added.papers * turn.kept(progress)
  } else {
    pile = pile_of(papers, picks)
    bytes += progress.bytes() + pile.papers.bytes()
    partial[progress] = pile
  }

  limit.check(bytes)
}

spec fn papers_in<S: Summary>(found: S?) -> Int { found?.extent().papers else 0 }

spec fn answers_all<S: Summary>(found: S?, sections: [Section]) -> Bool {
  if found is some(papers) { papers.extent().answers == answers_in(sections) }
}

fn Progress.is_finished(self, sections: [Section]) -> Bool {
  if @drawn != sections.map(section => Int(section.draw)) { return false }
  choice = @choice else return true
  choice.is_cut_off and choice.answered == sections[choice.section].answer
}

// Adds the papers that `choice` keeps to those that have been found, or all papers if it's none.
fn draw_papers<S: Summary + Copy + Owned>(
  edit found: S?,
  schedule: Schedule,
  sections: [Section],
  choice: Choice?,
) {
  spec start = schedule.turn(0)
  spec wanted = if choice is some(it) {
    start.kept_by(schedule.empty_draft(), it)
  } else {
    start.completions(schedule.empty_draft())
  }

  proved require schedule.agenda.sections == sections, start.can_have(schedule.empty_draft())
  proved require schedule.can_make(choice),
    (choice?.answered else 0) == 0,
    answers_all(found, sections)
  claim if succeeds {
    papers_in(found) == papers_in(old found) + wanted and answers_all(found, sections)
  }

  empty = Progress { drawn: List.filled(sections.size, 0), used: [], choice }
  prove schedule.draft(empty) == schedule.empty_draft()
  var partial = Map<Progress, S>()
  partial[empty] = S.blank(nat(1))
  for position, batch in schedule.batches {
    invariant every progress, summary in partial {
      schedule.turn(position).admits(progress, summary.extent())
    }

    invariant schedule.turn(position).papers_ahead(partial.entry_list()) == wanted

    partial = draw_batch(partial, sections[batch.section], schedule, position)
  }

  spec end = schedule.turn(schedule.batches.size)
  for progress, summary in partial {
    invariant papers_in(found) + end.papers_ahead(_rest.entry_list())
      == papers_in(old found) + wanted
    invariant answers_all(found, sections)

    proof only_full_papers_count(end, progress)
    if not progress.is_finished(sections) { continue }
    if edit found is some(others) {
      others.merge(summary, nat(1))
      limit.check(others.bytes())
    } else {
      found = copy summary
    }
  }
}

fn summarize_cluster<S: Summary + Copy + Owned>(
  bank: [Question],
  cluster: [Section],
  group: Group,
  route: Route,
) -> S? {
  claim if succeeds {
    (result?.extent().papers else 0) == papers_without_repeats(bank, cluster)
  }

  claim if succeeds {
    if result is some(papers) { papers.extent().answers == answers_in(cluster) }
  }

  is_by_pool = route is :widest_first_by_pool
  sections: List<Section> = if is_by_pool { cluster.reversed() } else { copy cluster }
  proof order_changes_no_count(bank, sections, cluster)
  schedule = make_schedule(bank, sections, group, prefers_pools: is_by_pool)
  if schedule.order is :by_cutoff(section) { return draw_by_cutoff<S>(schedule, sections, section) }
  var found: S? = none
  draw_papers(edit found, schedule, sections, none)
  found
}

// Returns none if the bank can't fill the sections without repeating a question, and fails with
// OverLimit if finding out would take too much memory.
pub fn summarize<S: Summary + Copy + Owned>(
  bank: [Question],
  sections: [Section],
  group: Group,
) -> S? {
  // It stands for exactly as many papers as there are that repeat no question.
  claim if succeeds {
    (result?.extent().papers else 0) == papers_without_repeats(bank, sections)
  }

  claim if succeeds {
    if result is some(papers) { papers.extent().answers == answers_in(sections) }
  }

  found = clusters.split(bank, sections)
  proof clusters.clusters_give_every_paper(bank, found, sections)
  var whole = S.blank(nat(1))
  for at, cluster in found {
    invariant whole.extent().papers == papers_from_clusters(bank, found[..at])
    invariant whole.extent().answers == answers_in(found[..at].flat_map(each => each))

    proof clusters.one_more_cluster(bank, found, sections, at)
    (route, spare) = routes(bank, cluster, group)
    drawn = summarize_cluster<S>(bank, cluster, group, route) catch OverLimit(over) {
      summarize_cluster<S>(bank, cluster, group, spare else fail over)
    }

    summary = drawn else {
      proof clusters.an_unfilled_cluster_leaves_no_paper(bank, found, sections, at + 1)
      return none
    }

    limit.check(whole.bytes_followed_by(summary))
    whole = whole.followed_by(summary)
  }

  whole
}

pub fn summarize_plan<S: Summary + Copy + Owned>(bank: [Question], plan: Plan, group: Group) -> S {
  found = summarize<S>(bank, plan.sections, group) catch OverLimit(_) {
    fail TooCostly { plan: plan.name }
  }

  found else panic("a plan with no papers is refused as it's read")
}
