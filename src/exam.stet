// What a teacher enters, and the rule for what a group has been taught.

pub type Positive = Int where it >= 1
pub type Hours = Int where 1 <= it <= 100
pub type Hundredths = Decimal(2)
pub type Percent = Hundredths where 0 <= it <= 100

// A pupil's assumed chances of answering a question correctly.
pub data Rates { taught: Percent, untaught: Percent } where untaught <= taught

pub data Question {
  name: Text = "",
  marks: Positive,
  pool: Text?,  // Its `name_key`, by which sections match it.
  pool_as_typed: Text? = none,
  needs: List<Text>,
  rates: Rates,
}

// Pupils who have covered the same topics.
pub data Group {
  name: Text,
  pupils: Positive,
  covered: Set<Text>,
  setback: Percent = 0,  // Percentage points that come off the rate of each taught question.
}

// A part of a paper, which offers `draw` questions and has a pupil answer `answer` of them. They
// all carry the same marks, so a pupil does best by choosing the ones with the highest rates.
pub data Section {
  marks: Positive,
  pools: List<Text>?,  // None stands for the whole bank.
  draw: Positive,
  answer: Positive,
} where answer <= draw

pub data Plan { name: Text, pass_mark: Int, sections: List<Section> }

// How long a topic's lesson takes, and the topics that a group needs in order to follow it.
pub data LessonLine { hours: Hours, needs: List<Text> }

pub const usual_hours: Hours = 1

pub data Exam {
  topics: List<Text>,
  bank: List<Question>,
  groups: List<Group>,
  plans: List<Plan>,
  lesson_lines: Map<Text, LessonLine> = Map(),  // By topic, for those that have one.
} where topics.size > 0, groups.size > 0, plans.size > 0

pub fn Exam.hours_for(self, topic: Str) -> Hours {
  @lesson_lines.get(topic)?.hours else usual_hours
}

pub fn Exam.needs_of(self, topic: Str) -> [Text] {
  if @lesson_lines.get(topic) is some(line) { line.needs } else { [] }
}

pub fn Group.was_taught(self, question: Question) -> Bool {
  claim result == every topic in question.needs { @covered.has(topic) }

  question.needs.all(topic => @covered.has(topic))
}

pub fn Group.success_rate(self, question: Question) -> Percent {
  // A taught question loses the whole setback, down to its untaught rate, or to 0% if it needs no
  // topic.
  spec lowered = question.rates.taught.units - @setback.units
  claim if question.needs.is_empty() {
    result.units == max(lowered, 0)
  } else if @was_taught(question) {
    result.units == max(lowered, question.rates.untaught.units)
  }

  claim if @setback == 0 and @was_taught(question) { result == question.rates.taught }

  // One missed prerequisite is enough, however many others were covered.
  claim every topic in question.needs { @covered.has(topic) or result == question.rates.untaught }

  if not @was_taught(question) { return question.rates.untaught }

  // Any lower than a guess, and the group would be better off for having missed a topic.
  lowest: Percent = if question.needs.is_empty() { 0 } else { question.rates.untaught }
  max(question.rates.taught - @setback, lowest)
}

pub proof fn a_setback_never_raises_a_rate(group: Group, larger: Percent, question: Question) {
  require larger >= group.setback
  claim Group { ..group, setback: larger }.success_rate(question) <= group.success_rate(question)
}

pub proof fn covering_more_never_lowers_a_rate(group: Group, more: Set<Text>, question: Question) {
  require every topic in group.covered { more.has(topic) }
  claim Group { ..group, covered: more }.success_rate(question) >= group.success_rate(question)
}

pub fn Group.gains_from_lesson(self, topic: Str, needs: [Text]) -> Bool {
  not @covered.has(topic) and needs.all(need => @covered.has(need))
}

pub fn Group.after_lesson(self, topic: Str, needs: [Text]) -> Group {
  // It adds that topic if the group has all its needs, and nothing else changes.
  spec has_needs = every need in needs { @covered.has(need) }
  claim every other: Text {
    result.covered.has(other) == ((other == topic and has_needs) or @covered.has(other))
  }

  claim result.name == @name and result.pupils == @pupils and result.setback == @setback
  claim if @covered.has(topic) or not has_needs { identical(result, self) }

  // A lesson never makes a question harder.
  claim every question: Question { result.success_rate(question) >= @success_rate(question) }

  var after = self
  if @gains_from_lesson(topic, needs) { after.covered.add(topic) }
  after
}

pub fn Group.with_covered(self, topics: [Text]) -> Group {
  claim every topic: Text {
    result.covered.has(topic) == (@covered.has(topic) or topics.has(topic))
  }

  claim result.setback == @setback

  var after = self
  after.covered.extend(topics)
  after
}

pub spec fn Section.suits(self, question: Question) -> Bool {
  opaque
  question.marks == @marks
    and if @pools is some(pools) {
      any pool in pools { question.pool == pool }
    }
}

pub fn Section.can_draw(self, question: Question) -> Bool {
  claim result == @suits(question)

  if question.marks != @marks { return false }
  pools = @pools else return true
  question.pool is some(pool) and pools.has(pool)
}

pub fn Section.offers_choice(self) -> Bool { @answer < @draw }

pub fn Plan.full_marks(self) -> Int { @sections.sum(section => section.marks * section.answer) }
