// A slow, obvious model, and small exams to try it on. It lists every paper, every choice of
// questions and every pattern of right answers, and calls none of the program's functions.
import random
import ./exam { Exam, Group, Hundredths, LessonLine, Plan, Question, Rates, Section }

const topics: List<Text> = ["a", "b", "c"]
const pools: List<Text> = ["x", "y", "z"]

pub fn some_of(edit rng: random.Rng, names: [Text]) -> List<Text> {
  var chosen = List<Text>()
  for name in names {
    if rng.below(2) == 0 { chosen.push(name) }
  }

  chosen
}

// Rates are whole quarters, so that the model can count in Ints.
pub fn small_question(edit rng: random.Rng) -> Question {
  taught = rng.below(5)
  untaught = rng.below(taught + 1)
  Question {
    marks: if rng.below(4) == 0 { 3 } else { 2 },
    pool: pools.get(rng.below(4)),
    needs: some_of(edit rng, topics),
    rates: Rates {
      taught: Hundredths.units(2500 * taught),
      untaught: Hundredths.units(2500 * untaught),
    },
  }
}

pub fn small_section(edit rng: random.Rng) -> Section {
  draw = 1 + rng.below(3)
  from = some_of(edit rng, pools)
  Section {
    marks: if rng.below(4) == 0 { 3 } else { 2 },
    pools: if from.size < 2 and rng.below(3) > 0 { none } else { from },
    draw,
    answer: 1 + rng.below(draw),
  }
}

fn small_plan(edit rng: random.Rng, name: Str) -> Plan {
  var sections = List<Section>()
  for _ in 0..=rng.below(3) { sections.push(small_section(edit rng)) }
  Plan { name, pass_mark: rng.below(7), sections }
}

// The bank may be too small for its plans.
pub fn small_exam(seed: Int) -> Exam {
  var rng = random.new(seed), bank = List<Question>(), groups = List<Group>(), plans = List<Plan>()
  for _ in 0..4 + rng.below(5) { bank.push(small_question(edit rng)) }
  for name in ["A", "B", "C"] {
    groups.push(Group {
      name,
      pupils: 1 + rng.below(5),
      covered: Set.of(some_of(edit rng, topics)),
    })

    plans.push(small_plan(edit rng, name))
  }

  Exam { topics, bank, groups, plans }
}

// Gives most topics a line. Each needs only topics that came earlier in a shuffle, so there's no
// circle.
pub fn with_lesson_lines(exam: Exam, seed: Int) -> Exam {
  var rng = random.new(seed), shuffled = copy exam.topics, lesson_lines = Map<Text, LessonLine>()
  rng.shuffle(edit shuffled)
  for at, topic in shuffled {
    if rng.below(4) == 0 { continue }
    hours = [1, 1, 2, 3][rng.below(4)]
    lesson_lines[topic] = LessonLine { hours, needs: some_of(edit rng, shuffled[..at]) }
  }

  Exam { ..exam, lesson_lines }
}

// Gives most groups a setback, in whole quarters.
pub fn with_setbacks(exam: Exam, seed: Int) -> Exam {
  var rng = random.new(seed), after = exam
  for edit group in after.groups {
    group.setback = Hundredths.units(2500 * [0, 1, 1, 1, 2, 2, 3, 4][rng.below(8)])
  }

  after
}

pub fn line_for(exam: Exam, topic: Str) -> LessonLine {
  exam.lesson_lines.get(topic) else LessonLine { hours: 1, needs: [] }
}

pub fn after_lesson(exam: Exam, group: Group, topic: Text) -> Group {
  if not group.covered.has_all(Set.of(line_for(exam, topic).needs)) { return group }
  Group { ..group, covered: Set.of(group.covered.keys() + [topic]) }
}

fn subsets(items: [Int], size: Int) -> List<List<Int>> {
  if size == 0 { return [[]] }
  if items.is_empty() { return [] }
  subsets(items[1..], size - 1).map(rest => rest + [items[0]]) + subsets(items[1..], size)
}

pub fn fits(section: Section, question: Question) -> Bool {
  in_pool = if section.pools is some(names) {
    names.any(name => question.pool == name)
  } else {
    true
  }

  in_pool and question.marks == section.marks
}

// For each section, the positions of its questions in the bank.
pub type Paper = List<List<Int>>

pub fn all_papers(bank: [Question], sections: [Section]) -> List<Paper> {
  section = sections.last() else return [[]]
  candidates = List.filled_by(bank.size, id => id).filter(id => fits(section, bank[id]))
  all_papers(bank, sections[..sections.size - 1]).flat_map(paper => {
    unused = candidates.filter(id => not paper.any(part => part.has(id)))
    subsets(unused, section.draw).map(part => paper + [part])
  })
}

fn all_choices(paper: [List<Int>], sections: [Section]) -> List<List<Int>> {
  if paper.is_empty() { return [[]] }
  all_choices(paper[1..], sections[1..]).flat_map(rest => {
    subsets(paper[0], sections[0].answer).map(chosen => chosen + rest)
  })
}

// The weight that the outcomes on one paper add up to.
pub fn whole(sections: [Section]) -> Int { 4.pow(sections.sum(section => section.answer)) }

pub data Outcome { score: Int, weight: Int }

// The chance of a right answer, out of 10,000.
pub fn rate_units(group: Group, question: Question) -> Int {
  missed = question.needs.count(topic => not group.covered.has(topic))
  guess = question.rates.untaught.units
  if missed > 0 { return guess }

  // No chance is below 0%, or below what the group would have had by covering less.
  var chances: List<Int> = [question.rates.taught.units - group.setback.units, 0]
  if question.needs.size > 0 { chances.push(guess) }
  chances.sorted()[chances.size - 1]
}

fn all_outcomes(bank: [Question], group: Group, answered: [Int]) -> List<Outcome> {
  if answered.is_empty() { return [Outcome { score: 0, weight: 1 }] }
  question = bank[answered[0]]
  quarters = rate_units(group, question) / 2500
  all_outcomes(bank, group, answered[1..]).flat_map(rest => [
    Outcome { score: rest.score + question.marks, weight: rest.weight * quarters },
    Outcome { score: rest.score, weight: rest.weight * (4 - quarters) },
  ])
}

// For each paper, the weight of reaching the mark with the best possible choice of questions.
pub fn pass_weights(bank: [Question], sections: [Section], group: Group, mark: Int) -> List<Int> {
  all_papers(bank, sections).map(paper => {
    weights = all_choices(paper, sections).map(answered => {
      all_outcomes(bank, group, answered).sum(it => if it.score >= mark { it.weight } else { 0 })
    })

    weights.max() else panic("a paper always has a choice")
  })
}

// For each paper, the outcomes of the choice of questions that has the highest mean.
pub fn outcomes_by_paper(
  bank: [Question],
  sections: [Section],
  group: Group,
) -> List<List<Outcome>> {
  all_papers(bank, sections).map(paper => {
    choices = all_choices(paper, sections).map(answered => all_outcomes(bank, group, answered))
    best = choices.find_max_by(outcomes => outcomes.sum(it => it.score * it.weight))
    copy choices[best else panic("a paper always has a choice")]
  })
}

// A small exam without the plans that can't be drawn, or none if that leaves no plan.
pub fn valid_exam(seed: Int) -> Exam? {
  small = small_exam(seed)
  plans = small.plans.filter(plan => not all_papers(small.bank, plan.sections).is_empty())
  if plans.is_empty() { none } else { Exam { ..small, plans } }
}

// A group's chance of passing is `pass_weight` out of `total_weight`.
pub fn pass_weight(bank: [Question], plan: Plan, group: Group) -> Int {
  pass_weights(bank, plan.sections, group, plan.pass_mark).sum()
}

pub fn total_weight(bank: [Question], plan: Plan) -> Int {
  all_papers(bank, plan.sections).size * whole(plan.sections)
}

pub fn full_marks(plan: Plan) -> Int { plan.sections.sum(it => it.marks * it.answer) }

// The most that a group can earn on a paper from the questions that it was taught.
pub fn taught_marks(bank: [Question], plan: Plan, group: Group, paper: Paper) -> Int {
  var marks = 0
  for at, section in plan.sections {
    taught = paper[at].count(id => group.covered.has_all(Set.of(bank[id].needs)))
    marks += section.marks * min(taught, section.answer)
  }

  marks
}

// The variance of the papers' mean scores, and that of the score itself. Both are multiplied by the
// square of the total weight.
pub fn variances(bank: [Question], sections: [Section], group: Group) -> (Int, Int) {
  by_paper = outcomes_by_paper(bank, sections, group)
  means = by_paper.map(outcomes => outcomes.sum(it => it.score * it.weight))
  squares = by_paper.sum(outcomes => outcomes.sum(it => it.score.pow(2) * it.weight))
  between = by_paper.size * means.sum(mean => mean.pow(2)) - means.sum().pow(2)
  (between, by_paper.size * whole(sections) * squares - means.sum().pow(2))
}

fn field(name: Str, values: [Text]) -> Text {
  if values.is_empty() { "" } else { "; {name} {values.join(", ")}" }
}

// An exam as a teacher would write it. Pools that have no questions are left out.
pub fn file_text(exam: Exam) -> Text {
  var text = "topics: {exam.topics.join(", ")}\nrates: taught 1%; untaught 0%\n"
  for id, question in exam.bank {
    text += "question {id}: marks {question.marks}{field("needs", question.needs)}"
    if question.pool is some(pool) { text += "; pool {pool}" }
    text += "; taught {question.rates.taught}%; untaught {question.rates.untaught}%\n"
  }

  for group in exam.groups {
    text += "group {group.name}: pupils {group.pupils}{field("covered", group.covered.keys())}"
    text += if group.setback == 0 { "\n" } else { "; setback {group.setback}%\n" }
  }

  for topic, line in exam.lesson_lines {
    text += "lesson {topic}: hours {line.hours}{field("needs", line.needs)}\n"
  }

  for plan in exam.plans {
    text += "plan {plan.name}: pass {plan.pass_mark}\n"
    for section in plan.sections {
      from = (section.pools else []).filter(pool => exam.bank.any(it => it.pool == pool))
      text += "section: marks {section.marks}{field("from", from)}"
      text += "; draw {section.draw}; answer {section.answer}\n"
    }
  }

  text
}
