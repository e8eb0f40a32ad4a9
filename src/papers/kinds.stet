// Sorts a bank into kinds of interchangeable questions, and counts each kind.
part of papers

// `sections` lists the sections that have yet to draw from these questions, in order.
data Kind { rate: Percent, sections: List<Int> }

// For drawing in order, a pool is the questions that the same section is the last to meet.
fn Kind.pool(self) -> Int { @sections[@sections.size - 1] }

fn count_rates(kinds: [Kind]) -> Size { Set.of(kinds.map(kind => kind.rate)).size }

// Counts a question once for each section that can draw it.
fn count_question(
  edit sizes: Map<Kind, Int>,
  question: Question,
  sections: [Section],
  group: Group,
) {
  proved require every kind: Kind { (sizes.get(kind) else 0) < Int.max_value() }
  claim every other: Kind {
    sizes.get(other)
      == if other.includes(question, sections, group) {
        ((old sizes).get(other) else 0) + 1
      } else {
        (old sizes).get(other)
      }
  }

  claim every at, section in sections {
    if section.suits(question) {
      any other: Kind {
        other.first() == at and other.includes(question, sections, group)
      }
    }
  }

  var kind = Kind { rate: group.success_rate(question), sections: [] }
  for index, section in reverse sections {
    invariant kind.rate == group.success_rate(question)
      and kind.sections == takers(sections, question, index)
    invariant every other: Kind {
      sizes.get(other)
        == if other.includes(question, sections, group) and other.first() >= index {
          ((old sizes).get(other) else 0) + 1
        } else {
          (old sizes).get(other)
        }
    }

    if not section.can_draw(question) { continue }
    kind.sections.insert(0, index)
    prove kind.includes(question, sections, group) and kind.first() == index

    sizes.increment(kind)
  }
}

fn count_kinds(
  bank: [Question],
  sections: [Section],
  group: Group,
  plan_name: Str,
) -> Map<Kind, Int> {
  claim if succeeds { are_kinds_of(result.keys(), bank, sections, group) }
  claim if succeeds {
    every kind: Kind {
      (result.get(kind) else 0) == bank.count(question => kind.includes(question, sections, group))
    }
  }

  var sizes = Map<Kind, Int>()
  for done, question in bank {
    invariant every kind: Kind {
      (sizes.get(kind) else 0) == bank[..done].count(each => kind.includes(each, sections, group))
    }

    invariant every each in bank[..done] {
      every at, section in sections {
        if section.suits(each) {
          any kind: Kind { kind.first() == at and kind.includes(each, sections, group) }
        }
      }
    }

    count_question(edit sizes, question, sections, group)
    limit.check(sizes.size * list_bytes(sections.size), plan_name)
  }

  sizes
}
