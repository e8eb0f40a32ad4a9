// Lemmas about counting, which don't depend on how the program draws papers.
part of counting

pub proof fn one_way_to_pick_none(items: Int) {
  require items >= 0
  claim binomial(items, 0) == 1
}

pub proof fn next_binomial(items: Int, count: Int) {
  require items >= 0
  decreases items
  claim binomial(items, count + 1) * (count + 1) == binomial(items, count) * (items - count)

  if items > 0 {
    next_binomial(items - 1, count)
    next_binomial(items - 1, count - 1)
  }
}

// How many papers have question `id` as their last.
spec fn ways_using(id: Int, demands: [Demand]) -> Int {
  range_list(0, demands.size).sum(taker => ways_giving(id, demands, taker))
}

proof fn last_is_left_or_used(id: Int, demands: [Demand]) {
  require id >= 0
  claim ways(id + 1, demands) == ways(id, demands) + ways_using(id, demands)
}

// `ways_giving`, for a section that's named by its demand and not by its position.
spec fn ways_giving_to(id: Int, demands: [Demand], taker: Demand) -> Int {
  opaque
  ways_giving(id, demands, demands.find(taker) else -1)
}

pub proof fn order_of_sections_is_ignored(questions: Int, a: [Demand], b: [Demand]) {
  require is_permutation(a, b)
  decreases (max(questions, 0), 0)
  claim ways(questions, a) == ways(questions, b)

  if questions <= 0 { return }

  id = questions - 1
  sum_by_demand(id, a, a)
  sum_by_demand(id, a, b)

  // Both are now sums of one function, over the same demands.
  permutation_sum(a, b, taker => ways_giving_to(id, a, taker))
}

proof fn sum_by_demand(id: Int, a: [Demand], b: [Demand]) {
  require id >= 0, is_permutation(a, b)
  decreases (id, 2)
  claim ways_using(id, b) == b.sum(taker => ways_giving_to(id, a, taker))

  prove every at in 0..b.size { ways_giving(id, b, at) == ways_giving_to(id, a, b[at]) } by {
    equal_demands_give_alike(id, a, b, at)
  }
}

proof fn equal_demands_give_alike(id: Int, a: [Demand], b: [Demand], at: Int) {
  require id >= 0, is_permutation(a, b), 0 <= at < b.size
  decreases (id, 1)
  claim ways_giving(id, b, at) == ways_giving_to(id, a, b[at])

  twin = a.find(b[at]) else -1
  order_of_sections_is_ignored(id, after_giving(a, twin), after_giving(b, at))
}

pub spec fn is_wanted(id: Int, demands: [Demand]) -> Bool {
  any demand in demands { demand.accepts(id) }
}

// Sections that share no question can be drawn separately.
pub proof fn separate_draws_multiply(questions: Int, a: [Demand], b: [Demand]) {
  require every id in 0..questions { not (is_wanted(id, a) and is_wanted(id, b)) }
  decreases (max(questions, 0), 0)
  claim ways(questions, a + b) == ways(questions, a) * ways(questions, b)

  if questions <= 0 { return }
  id = questions - 1
  if is_wanted(id, a) {
    one_side_takes(id, a, b)
  } else {
    one_side_takes(id, b, a)
    order_of_sections_is_ignored(questions, a + b, b + a)
  }
}

proof fn one_side_takes(id: Int, a: [Demand], b: [Demand]) {
  require id >= 0, not is_wanted(id, b)
  require every other in 0..id { not (is_wanted(other, a) and is_wanted(other, b)) }
  decreases (id, 2)
  claim ways(id + 1, a + b) == ways(id + 1, a) * ways(id + 1, b)

  prove every at in 0..a.size {
    ways_giving(id, a + b, at) == ways(id, b) * ways_giving(id, a, at)
  } by {
    one_section_takes(id, a, b, at)
  }

  sum_scaled(
    range_list(0, a.size),
    ways(id, b),
    at => ways_giving(id, a, at),
    at => ways_giving(id, a + b, at),
  )
  sum_bounds(range_list(0, b.size), at => ways_giving(id, b, at), 0, 0)
  sum_bounds(range_list(a.size, a.size + b.size), at => ways_giving(id, a + b, at), 0, 0)
  range_list_join(0, a.size, a.size + b.size)
  separate_draws_multiply(id, a, b)
}

proof fn one_section_takes(id: Int, a: [Demand], b: [Demand], at: Int) {
  require id >= 0, 0 <= at < a.size
  require every other in 0..id { not (is_wanted(other, a) and is_wanted(other, b)) }
  decreases (id, 1)
  claim ways_giving(id, a + b, at) == ways(id, b) * ways_giving(id, a, at)

  separate_draws_multiply(id, after_giving(a, at), b)
}

// True if the demands are the same, as far as the first `questions` questions go.
pub spec fn agree(questions: Int, a: [Demand], b: [Demand]) -> Bool {
  a.size == b.size and every at in 0..a.size {
    a[at].wanted == b[at].wanted
      and every id in 0..questions { a[at].accepts(id) == b[at].accepts(id) }
  }
}

pub proof fn later_questions_are_ignored(questions: Int, a: [Demand], b: [Demand]) {
  require agree(questions, a, b)
  decreases max(questions, 0)
  claim ways(questions, a) == ways(questions, b)

  if questions <= 0 { return }
  id = questions - 1
  prove every at in 0..a.size { ways_giving(id, a, at) == ways_giving(id, b, at) } by {
    later_questions_are_ignored(id, after_giving(a, at), after_giving(b, at))
  }

  later_questions_are_ignored(id, a, b)
}

// A question that's offered to a section, and the demands before it and after each answer.
pub spec data Offer {
  id: Int,
  taker: Int,
  open: List<Demand>,
  declined: List<Demand>,
  accepted: List<Demand>,
}

pub spec fn Offer.is_valid(self, questions: Int) -> Bool {
  @id >= 0
    and 0 <= @taker < @open.size
    and @open[@taker].accepts(@id)
    and @declined.size == @open.size
    and @accepted.size == @open.size
    and every at, demand in @open {
      @declined[at].wanted == demand.wanted
        and @accepted[at].wanted == demand.wanted - Int(at == @taker)
        and every other in 0..questions {
          @declined[at].accepts(other) == (demand.accepts(other) and (other != @id or at != @taker))
            and @accepted[at].accepts(other) == (demand.accepts(other) and other != @id)
        }
    }
}

// Any question can be settled for any section first, and not just the last question.
pub proof fn offer_is_declined_or_accepted(questions: Int, offer: Offer) {
  require offer.id < questions, offer.is_valid(questions)
  decreases questions
  claim ways(questions, offer.open)
    == ways(questions, offer.declined) + ways(questions, offer.accepted)

  id = questions - 1
  (open, declined, accepted) = (offer.open, offer.declined, offer.accepted)
  takers = range_list(0, open.size)
  last_is_left_or_used(id, open)
  if id == offer.id {
    later_questions_are_ignored(id, open, declined)
    later_questions_are_ignored(id, after_giving(open, offer.taker), accepted)
    prove every at in 0..open.size {
      at == offer.taker or ways_giving(id, open, at) == ways_giving(id, declined, at)
    } by {
      later_questions_are_ignored(id, after_giving(open, at), after_giving(declined, at))
    }

    sum_differs_at(
      takers,
      offer.taker,
      at => ways_giving(id, open, at),
      at => ways_giving(id, declined, at),
    )
    sum_bounds(takers, at => ways_giving(id, accepted, at), 0, 0)
    return
  }

  offer_is_declined_or_accepted(id, offer)
  prove every at in 0..open.size {
    ways_giving(id, open, at) == ways_giving(id, declined, at) + ways_giving(id, accepted, at)
  } by {
    offer_is_declined_or_accepted(id, Offer {
      ..offer,
      open: after_giving(open, at),
      declined: after_giving(declined, at),
      accepted: after_giving(accepted, at),
    })
  }

  prove ways_using(id, open) == ways_using(id, declined) + ways_using(id, accepted)
}

pub spec fn Demand.can_be_met(self, questions: Int) -> Bool {
  0 <= @wanted <= range_list(0, questions).count(id => @accepts(id))
}

pub proof fn no_way_to_meet(questions: Int, demands: [Demand], section: Int) {
  require 0 <= section < demands.size, not demands[section].can_be_met(questions)
  decreases max(questions, 0)
  claim ways(questions, demands) == 0

  if questions <= 0 { return }
  id = questions - 1
  prove every at in 0..demands.size { ways_giving(id, demands, at) == 0 } by {
    if demands[at].accepts(id) { no_way_to_meet(id, after_giving(demands, at), section) }
  }

  no_way_to_meet(id, demands, section)
}

pub proof fn unwanted_questions_are_ignored(questions: Int, demands: [Demand]) {
  require every id in 0..questions { not is_wanted(id, demands) }
  decreases max(questions, 0)
  claim ways(questions, demands) == Int(every demand in demands { demand.wanted == 0 })

  if questions <= 0 { return }
  id = questions - 1
  unwanted_questions_are_ignored(id, demands)
}

// Adds up `values[picked + count]` over every subset of some items, where `count` is its size.
pub spec fn sum_over_subsets(items: Int, picked: Int, values: [Int]) -> Int {
  opaque
  subsets_below(items + 1, items, picked, values)
}

// The part of that sum from subsets with fewer than `limit` items.
pub spec fn subsets_below(limit: Int, items: Int, picked: Int, values: [Int]) -> Int {
  decreases max(limit, 0)

  if limit <= 0 { return 0 }
  count = limit - 1
  subsets_below(count, items, picked, values)
    + binomial(items, count) * (values.get(picked + count) else 0)
}

pub proof fn last_item_is_left_or_picked(items: Int, picked: Int, values: [Int]) {
  require items >= 0
  claim sum_over_subsets(items + 1, picked, values)
    == sum_over_subsets(items, picked, values) + sum_over_subsets(items, picked + 1, values)

  pascals_rule(items + 2, items, picked, values)
}

proof fn pascals_rule(limit: Int, items: Int, picked: Int, values: [Int]) {
  require items >= 0
  decreases max(limit, 0)
  claim subsets_below(limit, items + 1, picked, values)
    == subsets_below(limit, items, picked, values)
      + subsets_below(limit - 1, items, picked + 1, values)

  if limit > 0 { pascals_rule(limit - 1, items, picked, values) }
}

pub proof fn zeros_add_nothing(from: Int, to: Int, items: Int, values: [Int]) {
  require 0 <= from <= to, items >= 0
  require every count in from..to { count > items or values.get(count) == 0 }
  decreases to
  claim subsets_below(to, items, 0, values) == subsets_below(from, items, 0, values)

  if from < to { zeros_add_nothing(from, to - 1, items, values) }
}

// True if two lists differ only in the order of the items at some places.
pub spec fn is_shuffled_at<T: Exact>(places: [Int], a: [T], b: [T]) -> Bool {
  a.size == b.size
    and places.all_distinct(at => at)
    and (every at in places { 0 <= at < a.size })
    and (every at in 0..a.size { places.has(at) or identical(a[at], b[at]) })
    and is_permutation(places.map(at => a[at]), places.map(at => b[at]))
}

pub proof fn a_shuffle_is_a_permutation<T: Exact>(places: [Int], a: [T], b: [T]) {
  require is_shuffled_at(places, a, b)
  claim is_permutation(a, b)

  prove every item in a + b { a.count_of(item) == b.count_of(item) } by {
    other_places_count_alike(places, a, b, item)
  }
}

proof fn other_places_count_alike<T: Exact>(places: [Int], a: [T], b: [T], item: T) {
  require a.size == b.size, places.all_distinct(at => at), every at in places { 0 <= at < a.size }
  require every at in 0..a.size { places.has(at) or identical(a[at], b[at]) }
  decreases places.size
  claim a.count_of(item) - places.map(at => a[at]).count_of(item)
    == b.count_of(item) - places.map(at => b[at]).count_of(item)

  if places.last() is some(last) {
    rest = places[..places.size - 1]
    closer = b.with_item_at(last, a[last])
    other_places_count_alike(rest, a, closer, item)
    prove identical(places.map(at => b[at]), rest.map(at => closer[at]) + [b[last]])
  }
}

proof fn more_candidates_give_more_ways(questions: Int, a: [Demand], b: [Demand]) {
  require a.size == b.size,
    every at in 0..a.size {
      a[at].wanted == b[at].wanted and every id in 0..questions {
        if a[at].accepts(id) { b[at].accepts(id) }
      }
    }

  decreases max(questions, 0)
  claim 0 <= ways(questions, a) <= ways(questions, b)

  if questions <= 0 { return }
  id = questions - 1
  prove every at in 0..a.size { 0 <= ways_giving(id, a, at) <= ways_giving(id, b, at) } by {
    more_candidates_give_more_ways(id, after_giving(a, at), after_giving(b, at))
  }

  more_candidates_give_more_ways(id, a, b)
}

proof fn a_paper_leaves_or_uses_the_last(id: Int, demands: [Demand]) {
  require id >= 0
  claim (ways(id + 1, demands) > 0)
    == (ways(id, demands) > 0 or any at in 0..demands.size { ways_giving(id, demands, at) > 0 })

  more_candidates_give_more_ways(id, demands, demands)
  prove every at in 0..demands.size { ways_giving(id, demands, at) >= 0 } by {
    more_candidates_give_more_ways(id, after_giving(demands, at), after_giving(demands, at))
  }
}

proof fn a_section_can_give_one_up(questions: Int, demands: [Demand], section: Int) {
  require 0 <= section < demands.size, demands[section].wanted > 0
  decreases max(questions, 0)

  fewer = after_giving(demands, section)
  claim if ways(questions, demands) > 0 { ways(questions, fewer) > 0 }

  if questions <= 0 { return }
  id = questions - 1
  a_paper_leaves_or_uses_the_last(id, demands)
  a_section_can_give_one_up(id, demands, section)
  prove every at in 0..demands.size {
    if at != section and ways_giving(id, demands, at) > 0 { ways_giving(id, fewer, at) > 0 }
  } by {
    a_section_can_give_one_up(id, after_giving(demands, at), section)
  }
}

// On a paper that lacks it, it can take the place of one of its section's questions.
pub proof fn a_wanted_question_is_on_some_paper(questions: Int, demands: [Demand], id: Int) {
  require 0 <= id < questions, ways(questions, demands) > 0
  require every demand in demands { demand.wanted > 0 }

  rest = without(id, demands)
  claim (ways(questions, rest) != ways(questions, demands)) == is_wanted(id, demands)

  taker = demands.find_where(demand => demand.accepts(id)) else {
    later_questions_are_ignored(questions, rest, demands)
    return
  }

  declined = demands.with_item_at(taker, rest[taker])
  accepted = after_giving(rest, taker)
  offer_is_declined_or_accepted(questions, Offer { id, taker, open: demands, declined, accepted })
  more_candidates_give_more_ways(questions, rest, declined)
  a_section_can_give_one_up(questions, rest, taker)
}
