// Picks how to draw a cluster, by estimating how many states each way would hold.
part of papers

// The orders in which batches can be drawn. They give the same result, with more or fewer states.
type Order =
  | by_section  // This has a state for each mix of rates that's been used.
  | by_rate  // This has one for each way to have the sections part full.
  | by_pool  // So does this, but only one pool's sections, and any that span it, are part full.
  | by_cutoff(section: Int)  // By pool, once for each rate in a section with a choice across pools.

spec fn spans_pools(section: Int, kinds: [Kind]) -> Bool {
  any a in kinds {
    any b in kinds {
      a.first() == section and b.first() == section and a.sections.last() != b.sections.last()
    }
  }
}

spec fn Order.suits(self, kinds: [Kind], sections: [Section]) -> Bool {
  if self is :by_cutoff(section) and not (0 <= section < sections.size) { return false }
  self is :by_section | :by_rate or every at in 0..sections.size {
    self == :by_cutoff(at) or not (sections[at].offers_choice() and spans_pools(at, kinds))
  }
}

// `states` is an estimate.
data Cost { order: Order, states: Nat }

fn Cost.is_below(self, other: Cost) -> Bool { @states.compare(other.states) < 0 }

fn fillings(sections: [Section]) -> Nat {
  var count = nat(1)
  for section, twins in sections.group_by(each => each) {
    count = count.mul(choose(section.draw + twins.size, twins.size))
  }

  count
}

fn fillings_without_twins(sections: [Section]) -> Nat {
  var count = nat(1)
  for section in sections { count = count.mul(nat(section.draw + 1)) }
  count
}

fn most_at_a_pool(kinds: [Kind], sections: [Section], states: fn([Section]) -> Nat) -> Nat {
  var open_at = List.filled(sections.size, List<Section>())
  for at, own in kinds.group_by(kind => kind.sections[0]) {
    pools = own.map(kind => kind.pool()).sorted()
    for pool in pools[0]..=pools[pools.size - 1] { open_at[pool].push(sections[at]) }
  }

  var most = nat(1)
  for count in open_at.map(open => states(open)) {
    if count.compare(most) > 0 { most = count }
  }

  most
}

// Going by pool would take such a section back up to a higher rate.
fn has_choice_across_pools(at: Int, kinds: [Kind], sections: [Section]) -> Bool {
  require 0 <= at < sections.size
  claim result == (sections[at].offers_choice() and spans_pools(at, kinds))

  own = kinds.first_where(kind => kind.sections[0] == at) else return false
  sections[at].offers_choice()
    and kinds.any(kind => kind.sections[0] == at and kind.pool() != own.pool())
}

fn cost_by_pool(kinds: [Kind], sections: [Section]) -> Cost? {
  claim if result is some(cost) { cost.order.suits(kinds, sections) }

  spanning = List
    .filled_by(sections.size, at => at)
    .filter(at => has_choice_across_pools(at, kinds, sections))
  if spanning.is_empty() {
    return Cost { order: :by_pool, states: most_at_a_pool(kinds, sections, fillings) }
  }

  [at] = spanning else return none
  Section { draw, answer, .. } = sections[at]
  choices = nat(count_rates(kinds)).mul(nat(2 * min(answer, draw - answer + 1)))
  states = most_at_a_pool(kinds, sections, fillings_without_twins).mul(choices)
  Cost { order: :by_cutoff(at), states }
}

// The cheaper of the two orders that suit any sections.
fn cost_by_section_or_rate(kinds: [Kind], sections: [Section]) -> Cost {
  claim result.order is :by_section | :by_rate

  rates = count_rates(kinds)
  if rates == 0 { return Cost { order: :by_section, states: nat(1) } }

  drawn_early = sections[..sections.size - 1].sum(section => section.draw)
  by_section = Cost { order: :by_section, states: choose(drawn_early + rates - 1, rates - 1) }
  by_rate = Cost { order: :by_rate, states: fillings(sections) }
  if by_rate.is_below(by_section) { by_rate } else { by_section }
}

fn cheapest_order(kinds: [Kind], sections: [Section]) -> Cost {
  claim result.order.suits(kinds, sections)

  best = cost_by_section_or_rate(kinds, sections)
  by_pool = cost_by_pool(kinds, sections) else return best
  if by_pool.is_below(best) { by_pool } else { best }
}

// A way to draw a cluster: its sections in turn, the kinds that they meet, and an order for those.
data Route { plan_name: Text, sections: List<Section>, sizes: Map<Kind, Int>, cost: Cost }

spec fn Route.is_right(self, bank: [Question], group: Group) -> Bool {
  are_kinds_of(@sizes.keys(), bank, @sections, group)
    and @cost.order.suits(@sizes.keys(), @sections)
    and every kind: Kind {
      (@sizes.get(kind) else 0) == bank.count(question => kind.includes(question, @sections, group))
    }
}

fn cheapest_route(bank: [Question], sections: [Section], group: Group, plan_name: Str) -> Route {
  claim if succeeds { result.sections == sections and result.is_right(bank, group) }

  sizes = count_kinds(bank, sections, group, plan_name)
  cost = cheapest_order(sizes.keys(), sections)
  Route { plan_name, sections, sizes, cost }
}

// This is none if more than one section has a choice across pools.
fn route_by_pool(bank: [Question], sections: [Section], group: Group, plan_name: Str) -> Route? {
  claim if succeeds {
    if result is some(route) { route.sections == sections and route.is_right(bank, group) }
  }

  sizes = count_kinds(bank, sections, group, plan_name)
  cost = try cost_by_pool(sizes.keys(), sections)
  Route { plan_name, sections, sizes, cost }
}

// A section that meets few of the rates may be full before another has begun. Going by rate then
// has far fewer states than its estimate.
fn all_meet_most_rates(kinds: [Kind]) -> Bool {
  rates = count_rates(kinds)
  kinds.group_by(kind => kind.sections[0]).all((_, own) => 3 * count_rates(own) > 2 * rates)
}

fn is_quicker_by_pool(by_pool: Route, usual: Cost) -> Bool {
  (kinds, cost) = (by_pool.sizes.keys(), by_pool.cost)
  if cost.is_below(usual) and cost.is_below(cost_by_section_or_rate(kinds, by_pool.sections)) {
    return true
  }

  // A cutoff reaches only some of its states, and holds none of another's. In timings, that made up
  // for about four times as many.
  cost.order is :by_cutoff(_)
    and usual.order is :by_section | :by_rate
    and all_meet_most_rates(kinds)
    and cost.states.compare(usual.states.mul(nat(4))) < 0
}

spec fn Route.is_for(self, bank: [Question], cluster: [Section], group: Group) -> Bool {
  @is_right(bank, group)
    and papers_without_repeats(bank, @sections) == papers_without_repeats(bank, cluster)
    and answers_in(@sections) == answers_in(cluster)
}

// The route that's likely to be quicker, and any other to try if that takes too much memory.
fn routes(bank: [Question], cluster: [Section], group: Group, plan_name: Str) -> (Route, Route?) {
  claim if succeeds {
    result.0.is_for(bank, cluster, group)
      and if result.1 is some(spare) { spare.is_for(bank, cluster, group) }
  }

  usual = cheapest_route(bank, cluster, group, plan_name)

  // Going by pool saves states by keeping some sections from being part full together. One section
  // has no other, and two are both part full at the pool that they share.
  if cluster.size < 3 { return (usual, none) }

  // A cluster has its widest sections last, but they have to come first for it to be drawn by pool.
  widest_first = cluster.reversed()
  proof order_changes_no_count(bank, widest_first, cluster)
  by_pool = route_by_pool(bank, widest_first, group, plan_name) else return (usual, none)
  if is_quicker_by_pool(by_pool, usual.cost) { (by_pool, usual) } else { (usual, by_pool) }
}
