// A second model, for exams whose papers are too many to list. It walks through the bank from the
// likeliest question down, and leaves each one out or gives it to one section, so it can't repeat a
// question. It has no batches, binomials, clusters or twins, and calls none of the program.
import big { Nat }
import random
import ./exam { Exam, Group, Hundredths, Plan, Question, Rates, Section }
import ./model

fn times(weight: Nat, factor: Int) -> Nat { weight.mul(Nat.from_u64(u64(factor))) }

data State { drawn: List<Int>, score: Int }

fn add(edit weights: Map<State, Nat>, state: State, weight: Nat) {
  if weight.is_zero() { return }
  edit held = weights.get_or_insert(state, Nat.zero())
  held = held.add(weight)
}

// Each score that can occur, from the lowest up, with a weight that's in proportion to its chance.
// It's empty if there's no paper.
pub fn score_weights(bank: [Question], sections: [Section], group: Group) -> List<(Int, Nat)> {
  var weights = Map<State, Nat>()
  add(edit weights, State { drawn: List.filled(sections.size, 0), score: 0 }, Nat.from_u64(1))
  for question in bank.sorted_by(it => -model.rate_units(group, it)) {
    right = model.rate_units(group, question)
    var next = copy weights
    for state, weight in weights {
      for at, section in sections {
        if state.drawn[at] == section.draw or not model.fits(section, question) { continue }
        var after = copy state
        after.drawn[at] += 1
        if after.drawn[at] > section.answer {
          add(edit next, after, weight)
          continue
        }

        add(edit next, after, times(weight, 10_000 - right))
        after.score += question.marks
        add(edit next, after, times(weight, right))
      }
    }

    weights = next
  }

  full = sections.map(section => Int(section.draw))
  weights.retain((state, _) => state.drawn == full)
  weights.entry_list().map(entry => (entry.key.score, copy entry.value)).sorted_by(row => row.0)
}

// An exam with 12 to 24 questions, 3 to 6 sections, of which some may be equal, and any rates. The
// bank may be too small for its plan.
pub fn medium_exam(seed: Int) -> Exam {
  var rng = random.new(seed), rates = List<Rates>(), bank = List<Question>()
  for _ in 0..=rng.below(8) {
    taught = rng.below(10_001)
    untaught = rng.below(taught + 1)
    rates.push(Rates { taught: Hundredths.units(taught), untaught: Hundredths.units(untaught) })
  }

  for _ in 0..12 + rng.below(13) {
    bank.push(Question { ..model.small_question(edit rng), rates: rates[rng.below(rates.size)] })
  }

  var sections = List<Section>()
  for count in 0..3 + rng.below(4) {
    is_twin = count > 0 and rng.below(3) == 0
    sections.push(
      if is_twin { copy sections[rng.below(count)] } else { model.small_section(edit rng) }
    )
  }

  Exam { ..model.small_exam(seed), bank, plans: [Plan { name: "A", pass_mark: 0, sections }] }
}
