// Lays out a cluster's batches in the order that they're drawn.
part of papers

// The questions of one kind, as the first of its sections meets them.
data Batch {
  section: Int,
  rate: Percent,
  size: Int,
  still_to_come: Int,  // How many questions are in this section's later batches.
  next: Int?,          // The batch in which another section meets these same questions.

  // This section and any equal ones that have met the same questions. They can swap places.
  twins: List<Int>,
}

// The batches in the order that they're drawn. Only proofs know which questions are in each.
type Schedule {
  plan_name: Text,  // For the refusal, if drawing takes too much memory.
  sections: List<Section>,
  batches: List<Batch>,
  order: Order,
  agenda: ProofOnly<Agenda>,
}
  claim @agenda.sections == @sections and @agenda.meetings.size == @batches.size
  claim every position, batch in @batches { @agenda.matches(batch, position) }
  // A section that has a cutoff is known by its place, so it mustn't swap with a twin.
  claim if @order is :by_cutoff(section) {
    0 <= section < @agenda.sections.size and every batch in @batches { batch.twins.is_empty() }
  }

fn in_order(kinds: [Kind], sections: [Section], order: Order) -> List<Kind> {
  proved require every kind in kinds { 0 <= kind.first() < sections.size }
  proved require order.suits(kinds, sections)
  claim is_permutation(result, kinds) and is_in_turn(result)

  // A section that offers a choice meets its likeliest questions first, unless it has a cutoff.
  claim every later, kind in result {
    every earlier in 0..later {
      if result[earlier].first() == kind.first() and sections[kind.first()].offers_choice() {
        result[earlier].rate >= kind.rate or order == :by_cutoff(kind.first())
      }
    }
  }

  match order {
    :by_section => kinds.sorted_by(kind => (kind.sections[0], -kind.rate.units))
    :by_rate => kinds.sorted_by(kind => (-kind.rate.units, kind.sections[0]))
    :by_pool | :by_cutoff(_) => {
      kinds.sorted_by(kind => (kind.pool(), -kind.rate.units, kind.sections[0]))
    }
  }
}

fn make_schedule(bank: [Question], take route: Route, group: Group) -> Schedule {
  proved require route.is_right(bank, group)
  claim result.sections == (old route).sections
  claim result.turn(0).can_have(result.empty_draft())
  claim result.turn(0).completions(result.empty_draft())
    == papers_without_repeats(bank, result.sections)

  Route { plan_name, sections, sizes, cost } = take route
  order = cost.order
  kinds = in_order(sizes.keys(), sections, order)
  spec sorting = Sorting { bank, sections, group, kinds }
  spec agenda = sorting.agenda()
  prove sorting.is_right()
  proof every_question_is_offered(sorting)

  var to_come = sections.map(section => Int(bank.count(question => section.can_draw(question))))
  var batches = List<Batch>()
  for position, kind in kinds {
    invariant agenda.has_to_come(position, to_come)
    invariant batches.size == position
    invariant every at, batch in batches { agenda.matches(batch, at) }
    invariant if order is :by_cutoff(_) {
      every batch in batches { batch.twins.is_empty() }
    }

    section = kind.sections[0]
    prove sizes[kind] == agenda.ids().count(id => agenda.meetings[position].has(id))
    to_come[section] -= sizes[kind]
    prove every at in 0..to_come.size {
      to_come[at] == agenda.ids().count(id => agenda.offers(position + 1, at, id))
    } by {
      a_batch_leaves_fewer_to_come(sorting, position, at)
    }

    twins = List
      .filled_by(sections.size, at => at)
      .filter(at => sections[at] == sections[section] and to_come[at] == to_come[section])
    batch = Batch {
      section,
      rate: kind.rate,
      size: sizes[kind],
      still_to_come: to_come[section],
      next: kinds.find(Kind { rate: kind.rate, sections: kind.sections[1..] }),
      twins: if order is :by_cutoff(_) { [] } else { twins },
    }

    proof batch_matches(sorting, position, batch, to_come)
    batches.push(batch)
  }

  schedule = Schedule { plan_name, sections, batches, order, agenda: proof_only(agenda) }
  proof every_paper_completes_the_empty_one(schedule)
  schedule
}
