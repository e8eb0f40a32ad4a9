// Why `that_fit` lists every course that matters, as it takes in the syllabus a topic at a time.
part of courses

// True for a course of `hours` that has only topics from before `end`.
spec fn is_within(course: [Int], hours: Int, exam: Exam, end: Int) -> Bool {
  is_course_of(hours, exam, course) and every place in course { place < end }
}

spec fn lists(listed: [Course], hours: Int, exam: Exam, end: Int) -> Bool {
  opaque
  every course: Course { listed.has(course) == is_within(course, hours, exam, end) }
}

proof fn all_topics_give_all_courses(listed: [Course], hours: Int, exam: Exam) {
  require lists(listed, hours, exam, exam.topics.size)
  claim every course: Course { listed.has(course) == is_course_of(hours, exam, course) }
}

proof fn a_new_topic_comes_last(course: Course, hours: Int, exam: Exam, place: Int) {
  claim is_within(course, hours, exam, place + 1)
    == if course.last() == place {
      was_missed(exam, place)
        and is_within(course[..course.size - 1], hours - hours_at(exam, place), exam, place)
    } else {
      is_within(course, hours, exam, place)
    }
}

proof fn an_unusable_topic_adds_no_course(listed: [Course], hours: Int, exam: Exam, place: Int) {
  require lists(listed, hours, exam, place)
  require not was_missed(exam, place) or hours_at(exam, place) > hours
  claim lists(listed, hours, exam, place + 1)
}

proof fn a_topic_extends_shorter_courses(
  listed: [Course],
  shorter: [Course],
  longer: [Course],
  hours: Int,
  exam: Exam,
  place: Int,
) {
  require was_missed(exam, place), lists(listed, hours, exam, place)
  require lists(shorter, hours - hours_at(exam, place), exam, place)
  require longer.size == shorter.size,
    every at, course in longer { course == shorter[at] + [place] }
  claim lists(listed + longer, hours, exam, place + 1)

  prove every course: Course {
    (listed + longer).has(course) == is_within(course, hours, exam, place + 1)
  } by {
    a_new_topic_comes_last(course, hours, exam, place)
    if course.last() == place {
      start = course[..course.size - 1]
      prove course == start + [place]
      if longer.find(course) is some(at) { prove shorter[at] == start }
      if shorter.find(start) is some(at) { prove longer[at] == course }
      prove longer.has(course) == shorter.has(start)
    } else {
      prove not longer.has(course)
    }
  }
}

// What's gained from the first `count` lessons of one course is gained from the other too.
proof fn gains_carry_over(
  exam: Exam,
  group: Group,
  order: [Text],
  ours: [Text],
  theirs: [Text],
  count: Int,
) {
  require 0 <= count <= order.size, has_needs_first(exam, order)
  require every topic in ours { order.has(topic) and has_needs(exam, group, ours, topic) }
  require every topic in ours {
    if has_needs(exam, group, theirs, topic) { theirs.has(topic) }
  }

  decreases count
  claim every at in 0..count {
    if ours.has(order[at]) { theirs.has(order[at]) }
  }

  if count == 0 { return }
  gains_carry_over(exam, group, order, ours, theirs, count - 1)
}
