// Lemmas about counting, which don't depend on how the program draws papers.
part of counting

pub proof fn one_way_to_pick_none(items: Int) {
  require items >= 0
  claim binomial(items, 0) == 1
}

pub proof fn next_binomial(items: Int, count: Int) {
  require items >= 0
  decreases items
  claim binomial(items, count + 1) * (count + 1) == binomial(items, count) * (items - count)

  if items > 0 {
    next_binomial(items - 1, count)
    next_binomial(items - 1, count - 1)
  }
}

// How many papers have question `id` as their last.
spec fn ways_using(id: Int, demands: [Demand]) -> Int {
  range_list(0, demands.size).sum(taker => ways_giving(id, demands, taker))
}

proof fn last_is_left_or_used(id: Int, demands: [Demand]) {
  require id >= 0
  claim ways(id + 1, demands) == ways(id, demands) + ways_using(id, demands) by {
    unfold ways(id + 1, demands)
  }
}

// `ways_giving`, for a section that's named by its demand and not by its position.
spec fn ways_giving_to(id: Int, demands: [Demand], taker: Demand) -> Int {
  opaque
  ways_giving(id, demands, demands.find(taker) else -1)
}

pub proof fn order_of_sections_is_ignored(questions: Int, a: [Demand], b: [Demand]) {
  require is_permutation(a, b)
  decreases (max(questions, 0), 0)
  claim ways(questions, a) == ways(questions, b)

  if questions <= 0 {
    permutation_all(a, b, demand => demand.wanted == 0)
    permutation_all(b, a, demand => demand.wanted == 0)
    return
  }

  id = questions - 1
  sum_by_demand(id, a, a)
  sum_by_demand(id, a, b)
  permutation_sum(a, b, taker => ways_giving_to(id, a, taker))
  last_is_left_or_used(id, a)
  last_is_left_or_used(id, b)
}

proof fn sum_by_demand(id: Int, a: [Demand], b: [Demand]) {
  require id >= 0, is_permutation(a, b)
  decreases (id, 2)
  claim ways_using(id, b) == b.sum(taker => ways_giving_to(id, a, taker))

  prove every at in 0..b.size { ways_giving(id, b, at) == ways_giving_to(id, a, b[at]) } by {
    equal_demands_give_alike(id, a, b, at)
  }
}

proof fn equal_demands_give_alike(id: Int, a: [Demand], b: [Demand], at: Int) {
  require id >= 0, is_permutation(a, b), 0 <= at < b.size
  decreases (id, 1)
  claim ways_giving(id, b, at) == ways_giving_to(id, a, b[at])

  permutation_has_same_items(a, b)
  twin = a.find(b[at]) else -1
  prove 0 <= twin < a.size and a[twin] == b[at]
  prove is_permutation(after_giving(a, twin), after_giving(b, at))
  order_of_sections_is_ignored(id, after_giving(a, twin), after_giving(b, at))
}

pub spec fn is_wanted(id: Int, demands: [Demand]) -> Bool {
  any demand in demands { demand.accepts(id) }
}

// Sections that share no question can be drawn separately.
pub proof fn separate_draws_multiply(questions: Int, a: [Demand], b: [Demand]) {
  require every id in 0..questions { not (is_wanted(id, a) and is_wanted(id, b)) }
  decreases (max(questions, 0), 0)
  claim ways(questions, a + b) == ways(questions, a) * ways(questions, b)

  if questions <= 0 { return }
  id = questions - 1
  last_is_left_or_used(id, a)
  last_is_left_or_used(id, b)
  if is_wanted(id, a) {
    one_side_takes(id, a, b)
  } else {
    one_side_takes(id, b, a)
    order_of_sections_is_ignored(questions, a + b, b + a)
  }
}

proof fn one_side_takes(id: Int, a: [Demand], b: [Demand]) {
  require id >= 0, not is_wanted(id, b)
  require every other in 0..id { not (is_wanted(other, a) and is_wanted(other, b)) }
  decreases (id, 2)
  claim ways(id + 1, a + b) == ways(id + 1, a) * ways(id + 1, b)

  prove every at in 0..a.size {
    ways_giving(id, a + b, at) == ways(id, b) * ways_giving(id, a, at)
  } by {
    one_section_takes(id, a, b, at)
  }

  sum_scaled(
    range_list(0, a.size),
    ways(id, b),
    at => ways_giving(id, a, at),
    at => ways_giving(id, a + b, at),
  )
  sum_bounds(range_list(0, b.size), at => ways_giving(id, b, at), 0, 0)
  sum_bounds(range_list(a.size, a.size + b.size), at => ways_giving(id, a + b, at), 0, 0)
  range_list_join(0, a.size, a.size + b.size)
  prove ways_using(id, a + b) == ways(id, b) * ways_using(id, a)
  prove ways_using(id, b) == 0
  separate_draws_multiply(id, a, b)
  last_is_left_or_used(id, a)
  last_is_left_or_used(id, b)
  last_is_left_or_used(id, a + b)
}

proof fn one_section_takes(id: Int, a: [Demand], b: [Demand], at: Int) {
  require id >= 0, 0 <= at < a.size
  require every other in 0..id { not (is_wanted(other, a) and is_wanted(other, b)) }
  decreases (id, 1)
  claim ways_giving(id, a + b, at) == ways(id, b) * ways_giving(id, a, at)

  prove after_giving(a + b, at) == after_giving(a, at) + b
  prove every other in 0..id {
    if is_wanted(other, after_giving(a, at)) { is_wanted(other, a) }
  }

  separate_draws_multiply(id, after_giving(a, at), b)
}
