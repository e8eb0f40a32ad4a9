// A third model, for a section on each of many pools and a free one that spans them. It walks
// through one pool at a time, and remembers the best rates that the free section has been given,
// which it only answers at the end. It calls none of the program.
import big { Nat }
import ./exam { Group, Question, Section }
import ./model

// `own` and `free` count the questions in the current pool's section and in the free one.
data State { own: Int, free: Int, best: List<Int> }

// A weight for each number of right answers.
type Weights = List<Nat>

fn add(edit states: Map<State, Weights>, state: State, extra: [Nat]) {
  edit held = states.get_or_insert(state, [])
  held.grow_to(extra.size, Nat.zero())
  for at, weight in extra { held[at] = held[at].add(weight) }
}

fn after_answering(weights: [Nat], rate: Int) -> Weights {
  var after = weights.map(weight => weight.mul(Nat.from_u64(u64(10_000 - rate)))) + [Nat.zero()]
  for at, weight in weights {
    after[at + 1] = after[at + 1].add(weight.mul(Nat.from_u64(u64(rate))))
  }

  after
}

// The weights are in proportion to the chances. No question may fit two of the `own` sections, and
// each has to fit one.
pub fn weights(bank: [Question], own: [Section], free: Section, group: Group) -> List<Nat> {
  var states = Map<State, Weights>()
  add(edit states, State { own: 0, free: 0, best: [] }, [Nat.from_u64(1)])
  for section in own {
    pool = bank.filter(question => model.fits(section, question))
    for question in pool.sorted_by(it => -model.rate_units(group, it)) {
      rate = model.rate_units(group, question)
      var next = copy states
      for state, held in states {
        if state.own < section.draw {
          earned = if state.own < section.answer { after_answering(held, rate) } else { copy held }
          add(edit next, State { ..state, own: state.own + 1 }, earned)
        }

        if state.free < free.draw and model.fits(free, question) {
          best = (state.best + [rate]).sorted()
          add(
            edit next,
            State { ..state, free: state.free + 1, best: best.last_items(free.answer) },
            held,
          )
        }
      }

      states = next
    }

    filled = states.entry_list().filter(entry => entry.key.own == section.draw)
    states = Map.of(filled, entry => (State { ..entry.key, own: 0 }, copy entry.value))
  }

  var ends = Map<State, Weights>()
  for state, held in states {
    if state.free < free.draw { continue }
    var earned = copy held
    for rate in state.best { earned = after_answering(earned, rate) }
    add(edit ends, State { ..state, best: [] }, earned)
  }

  ends.values()[0]
}
