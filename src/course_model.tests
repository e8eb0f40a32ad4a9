// A slow, obvious model of catch-up courses. It tries every set of topics, even those that nobody
// missed, and calls none of the program's functions.
import random
import ./exam { Exam, Group }
import ./model

// One of the model's exams, with five topics that aren't in alphabetical order.
pub fn small_exam(seed: Int) -> Exam? {
  var rng = random.new(seed), small = try model.valid_exam(seed)
  topics: List<Text> = ["d", "a", "e", "c", "b"]
  small.topics = topics
  for edit question in small.bank {
    question.needs = [topics[rng.below(5)]]
    if rng.below(3) == 0 { question.needs.push(topics[rng.below(5)]) }
  }

  for edit group in small.groups { group.covered = Set.of(model.some_of(edit rng, topics)) }
  for edit plan in small.plans { plan.pass_mark = 1 + rng.below(model.full_marks(plan)) }
  model.with_lesson_lines(small, seed)
}

pub fn subsets(topics: [Text]) -> List<List<Text>> {
  last = topics.last() else return [[]]
  subsets(topics[..topics.size - 1]).flat_map(rest => [copy rest, rest + [last]])
}

pub fn hours_of(exam: Exam, course: [Text]) -> Int {
  course.sum(topic => Int(model.line_for(exam, topic).hours))
}

pub fn in_teaching_order(exam: Exam, course: [Text]) -> List<Text> {
  ready = exam.topics.filter(topic => {
    course.has(topic) and not course.any(other => model.line_for(exam, topic).needs.has(other))
  })

  first = ready.first() else return []
  [first] + in_teaching_order(exam, course.filter(topic => topic != first))
}

pub fn after_course(exam: Exam, group: Group, course: [Text]) -> Group {
  var after = group
  for topic in in_teaching_order(exam, course) { after = model.after_lesson(exam, after, topic) }
  after
}
