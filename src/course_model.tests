// A slow, obvious model of catch-up courses. It tries every set of topics, even those that nobody
// missed, and calls none of the program's functions.
import random
import ./exam { Exam, Group }
import ./model

// One of the model's exams, with five topics that aren't in alphabetical order.
pub fn small_exam(seed: Int) -> Exam? {
  var rng = random.new(seed), small = try model.valid_exam(seed)
  topics: List<Text> = ["d", "a", "e", "c", "b"]
  small.topics = topics
  for edit question in small.bank {
    question.needs = [topics[rng.below(5)]]
    if rng.below(3) == 0 { question.needs.push(topics[rng.below(5)]) }
  }

  for edit group in small.groups { group.covered = Set.of(model.some_of(edit rng, topics)) }
  for edit plan in small.plans { plan.pass_mark = 1 + rng.below(model.full_marks(plan)) }
  model.with_lesson_lines(small, seed)
}

pub fn subsets(topics: [Text]) -> List<List<Text>> {
  last = topics.last() else return [[]]
  subsets(topics[..topics.size - 1]).flat_map(rest => [copy rest, rest + [last]])
}

pub fn hours_of(exam: Exam, course: [Text]) -> Int {
  course.sum(topic => Int(model.line_for(exam, topic).hours))
}

pub fn in_teaching_order(exam: Exam, course: [Text]) -> List<Text> {
  ready = exam.topics.filter(topic => {
    course.has(topic) and not course.any(other => model.line_for(exam, topic).needs.has(other))
  })

  first = ready.first() else return []
  [first] + in_teaching_order(exam, course.filter(topic => topic != first))
}

pub fn after_course(exam: Exam, group: Group, course: [Text]) -> Group {
  var after = group
  for topic in in_teaching_order(exam, course) { after = model.after_lesson(exam, after, topic) }
  after
}

// A course, in teaching order, under a plan. The chances and passes are out of `total`.
pub data Trial {
  course: List<Text>,
  hours: Int,
  plan: Int,
  chances: List<Int>,
  worst: Int,
  passes: Int,
  total: Int,
}

fn trial(exam: Exam, course: [Text], plan: Int) -> Trial {
  chances = exam.groups.map(group => {
    model.pass_weight(exam.bank, exam.plans[plan], after_course(exam, group, course))
  })

  Trial {
    course: in_teaching_order(exam, course),
    hours: hours_of(exam, course),
    plan,
    chances,
    worst: chances.sorted()[0],
    passes: List.filled_by(chances.size, at => chances[at] * exam.groups[at].pupils).sum(),
    total: model.total_weight(exam.bank, exam.plans[plan]),
  }
}

// The higher of two trials' merits wins. They go by the worst-placed group's chance, then expected
// passes, then fewer hours, then the first topic on which the courses differ, then the earlier
// plan.
fn merit(exam: Exam, ours: Trial, theirs: Trial) -> List<Int> {
  differing = exam.topics.first_where(topic => ours.course.has(topic) != theirs.course.has(topic))
  has_it = differing is some(topic) and ours.course.has(topic)
  [ours.worst * theirs.total, ours.passes * theirs.total, -ours.hours, Int(has_it), -ours.plan]
}

pub fn best_by_hours(exam: Exam, chosen_plan: Int?, hours: Int) -> List<Trial> {
  var trials = List<Trial>()
  for course in subsets(exam.topics).filter(it => hours_of(exam, it) <= hours) {
    for plan in 0..exam.plans.size {
      if chosen_plan is none or chosen_plan == plan { trials.push(trial(exam, course, plan)) }
    }
  }

  List.filled_by(hours + 1, most => {
    fitting = trials.filter(it => it.hours <= most)
    best = fitting.first_where(it => {
      fitting.all(other => merit(exam, it, other) >= merit(exam, other, it))
    })

    copy (best else panic("some pairing is the best"))
  })
}
