// Picks how to draw a cluster, by estimating how many states each way would hold.
part of papers

// The orders in which batches can be drawn. They give the same result, with more or fewer states.
type Order =
  | by_section  // This has a state for each mix of rates that's been used.
  | by_rate  // This has one for each way to have the sections part full.
  | by_pool  // So does this, but only one pool's sections, and any that span it, are part full.
  | by_cutoff(section: Int)  // By pool, once for each rate in a section with a choice across pools.

spec fn spans_pools(section: Int, kinds: [Kind]) -> Bool {
  any a in kinds {
    any b in kinds {
      a.first() == section and b.first() == section and a.sections.last() != b.sections.last()
    }
  }
}

spec fn Order.suits(self, kinds: [Kind], sections: [Section]) -> Bool {
  if self is :by_cutoff(section) and not (0 <= section < sections.size) { return false }
  self is :by_section | :by_rate or every at in 0..sections.size {
    self == :by_cutoff(at) or not (sections[at].offers_choice() and spans_pools(at, kinds))
  }
}

data Cost { order: Order, states: Nat }

fn Cost.is_below(self, other: Cost) -> Bool { @states.compare(other.states) < 0 }

fn fillings(sections: [Section]) -> Nat {
  var count = nat(1)
  for section, twins in sections.group_by(each => each) {
    count = count.mul(choose(section.draw + twins.size, twins.size))
  }

  count
}

fn fillings_without_twins(sections: [Section]) -> Nat {
  var count = nat(1)
  for section in sections { count = count.mul(nat(section.draw + 1)) }
  count
}

fn most_at_a_pool(kinds: [Kind], sections: [Section], states: fn([Section]) -> Nat) -> Nat {
  var open_at = List.filled(sections.size, List<Section>())
  for at, own in kinds.group_by(kind => kind.sections[0]) {
    pools = own.map(kind => kind.pool()).sorted()
    for pool in pools[0]..=pools[pools.size - 1] { open_at[pool].push(sections[at]) }
  }

  var most = nat(1)
  for count in open_at.map(open => states(open)) {
    if count.compare(most) > 0 { most = count }
  }

  most
}

// Going by pool would take such a section back up to a higher rate.
fn has_choice_across_pools(at: Int, kinds: [Kind], sections: [Section]) -> Bool {
  require 0 <= at < sections.size
  claim result == (sections[at].offers_choice() and spans_pools(at, kinds))

  own = kinds.first_where(kind => kind.sections[0] == at) else return false
  sections[at].offers_choice()
    and kinds.any(kind => kind.sections[0] == at and kind.pool() != own.pool())
}

fn cost_by_pool(kinds: [Kind], sections: [Section]) -> Cost? {
  claim if result is some(cost) { cost.order.suits(kinds, sections) }

  spanning = List
    .filled_by(sections.size, at => at)
    .filter(at => has_choice_across_pools(at, kinds, sections))
  if spanning.is_empty() {
    return Cost { order: :by_pool, states: most_at_a_pool(kinds, sections, fillings) }
  }

  [at] = spanning else return none
  Section { draw, answer, .. } = sections[at]
  choices = nat(count_rates(kinds)).mul(nat(2 * min(answer, draw - answer + 1)))
  states = most_at_a_pool(kinds, sections, fillings_without_twins).mul(choices)
  Cost { order: :by_cutoff(at), states }
}

// The numbers of states are estimates.
fn cheapest_order(kinds: [Kind], sections: [Section]) -> Cost {
  claim result.order.suits(kinds, sections)

  rates = count_rates(kinds)
  if rates == 0 { return Cost { order: :by_section, states: nat(1) } }

  drawn_early = sections[..sections.size - 1].sum(section => section.draw)
  var best = Cost { order: :by_section, states: choose(drawn_early + rates - 1, rates - 1) }
  by_rate = Cost { order: :by_rate, states: fillings(sections) }
  if by_rate.is_below(best) { best = by_rate }

  by_pool = cost_by_pool(kinds, sections) else return best
  if by_pool.is_below(best) { by_pool } else { best }
}

// A cluster has its widest sections last, but they have to come first for it to be drawn by pool.
type Route = widest_last | widest_first_by_pool

// A section that meets few of the rates may be full before another has begun. Going by rate then
// has far fewer states than its estimate.
fn all_meet_most_rates(kinds: [Kind]) -> Bool {
  rates = count_rates(kinds)
  kinds.group_by(kind => kind.sections[0]).all((_, own) => 3 * count_rates(own) > 2 * rates)
}

// The route that's likely to be quicker, and any other to try if that takes too much memory.
fn routes(bank: [Question], cluster: [Section], group: Group) -> (Route, Route?) {
  if cluster.size < 3 { return (:widest_last, none) }

  usual = cheapest_order(count_kinds(bank, cluster, group).keys(), cluster)
  widest_first = cluster.reversed()
  kinds = count_kinds(bank, widest_first, group).keys()
  by_pool = cost_by_pool(kinds, widest_first) else return (:widest_last, none)
  has_fewest_states = by_pool == cheapest_order(kinds, widest_first) and by_pool.is_below(usual)

  // A cutoff reaches only some of its states, and holds none of another's. In timings, that made up
  // for about four times as many.
  is_quicker = by_pool.order is :by_cutoff(_)
    and usual.order is :by_section | :by_rate
    and all_meet_most_rates(kinds)
    and by_pool.states.compare(usual.states.mul(nat(4))) < 0
  if has_fewest_states or is_quicker {
    (:widest_first_by_pool, :widest_last)
  } else {
    (:widest_last, :widest_first_by_pool)
  }
}
