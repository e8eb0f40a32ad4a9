// The courses that fit into some hours, the order in which one is taught, and what a group gains.
import ./exam { Exam, Group, Hours }
import ./limit { TooManyCourses, max_courses }

part proofs/courses

// A set of lessons, given by their topics' places in the syllabus, from the first to the last.
pub type Course = List<Int>

spec fn was_missed(exam: Exam, place: Int) -> Bool {
  0 <= place < exam.topics.size
    and any group in exam.groups { not group.covered.has(exam.topics[place]) }
}

spec fn hours_at(exam: Exam, place: Int) -> Int {
  claim result >= 0

  if 0 <= place < exam.topics.size { exam.hours_for(exam.topics[place]) } else { 0 }
}

// True if it's a set of topics that some group missed, whose lessons take exactly `hours`.
pub spec fn is_course_of(hours: Int, exam: Exam, course: [Int]) -> Bool {
  opaque
  course.sum(place => hours_at(exam, place)) == hours and every at, place in course {
    was_missed(exam, place) and every earlier in 0..at { course[earlier] < place }
  }
}

// Lists the courses that take exactly 0 hours, then 1, and so on up to `hours`. They have only
// topics that some group missed, since a lesson on any other would take time and teach nobody.
pub fn that_fit(exam: Exam, hours: Hours) -> List<List<Course>> {
  claim if succeeds { result.size == hours + 1 }
  claim if succeeds {
    every total, listed in result {
      every course: Course { listed.has(course) == is_course_of(total, exam, course) }
    }
  }

  var by_hours = List.filled(hours + 1, List<Course>()), count = 1
  by_hours[0].push([])

  for place, topic in exam.topics {
    invariant every total, listed in by_hours { lists(listed, total, exam, place) }

    if exam.groups.all(group => group.covered.has(topic)) {
      prove every total, listed in by_hours { lists(listed, total, exam, place + 1) } by {
        an_unusable_topic_adds_no_course(listed, total, exam, place)
      }

      continue
    }

    // Going from the longest down, no course is given this lesson twice.
    own = exam.hours_for(topic)
    for total in reverse own..hours + 1 {
      // The lists from `total` up have taken in this topic, and the shorter ones haven't yet.
      invariant every at, listed in by_hours {
        lists(listed, at, exam, if at < total { place } else { place + 1 })
      }

      longer = by_hours[total - own].map(course => course + [place])
      proof a_topic_extends_shorter_courses(
        by_hours[total],
        by_hours[total - own],
        longer,
        total,
        exam,
        place,
      )
      count += longer.size
      if count > max_courses { fail TooManyCourses { hours } }
      by_hours[total].append(longer)
    }
  }

  prove every total, listed in by_hours {
    every course: Course { listed.has(course) == is_course_of(total, exam, course) }
  } by {
    all_topics_give_all_courses(listed, total, exam)
  }

  by_hours
}

// True if no lesson needs its own topic or a later lesson's.
spec fn has_needs_first(exam: Exam, order: [Text]) -> Bool {
  every at, topic in order {
    every later in at..order.size { not exam.needs_of(topic).has(order[later]) }
  }
}

// Each time, it takes the first remaining lesson that needs no other remaining one.
pub fn teaching_order(exam: Exam, course: [Int]) -> List<Text> {
  require every place in course { 0 <= place < exam.topics.size }
  spec topics = course.map(place => exam.topics[place])
  claim is_permutation(result, topics)
  claim has_needs_first(exam, result)

  var remaining = course.map(place => copy exam.topics[place]), order = List<Text>()
  while not remaining.is_empty() {
    invariant is_permutation(order + remaining, topics)
    invariant every topic in order {
      every other in remaining { not exam.needs_of(topic).has(other) }
    }

    next = remaining.find_where(topic => exam.needs_of(topic).all(need => not remaining.has(need)))
      else panic("needs that go in a circle are refused as they're read")
    order.push(remaining.remove(next))
  }

  order
}

spec fn has_needs(exam: Exam, group: Group, gained: [Text], topic: Text) -> Bool {
  every need in exam.needs_of(topic) { group.covered.has(need) or gained.has(need) }
}

// The topics that a group gains from lessons that are taught in this order. They're sorted, so that
// courses that give a group the same topics give the same list.
pub fn gains(exam: Exam, group: Group, order: [Text]) -> List<Text> {
  // It's never credited with a lesson that wasn't given, or whose needs it lacks.
  claim every topic in result {
    order.has(topic) and not group.covered.has(topic) and has_needs(exam, group, result, topic)
  }

  // Nor is it denied one whose needs it has.
  claim if has_needs_first(exam, order) {
    every topic in order {
      if has_needs(exam, group, result, topic) { group.covered.has(topic) or result.has(topic) }
    }
  }

  var gained = List<Text>()
  for at, topic in order {
    invariant every each in gained {
      order[..at].has(each) and not group.covered.has(each) and has_needs(exam, group, gained, each)
    }

    invariant if has_needs_first(exam, order) {
      every each in order[..at] {
        if has_needs(exam, group, gained, each) { group.covered.has(each) or gained.has(each) }
      }
    }

    if group.covered.has(topic) { continue }
    if exam.needs_of(topic).all(need => group.covered.has(need) or gained.has(need)) {
      gained.push(topic)
    }
  }

  gained.sort()
  gained
}

// This is why `that_fit` may leave out the topics that every group covered.
pub proof fn only_missed_topics_matter(
  exam: Exam,
  group: Group,
  one: List<Text>,
  other: List<Text>,
) {
  require has_needs_first(exam, one), has_needs_first(exam, other)
  require every topic: Text {
    group.covered.has(topic) or one.has(topic) == other.has(topic)
  }

  claim every topic: Text {
    gains(exam, group, one).has(topic) == gains(exam, group, other).has(topic)
  }

  if gains(exam, group, one) returns ours and gains(exam, group, other) returns theirs {
    gains_carry_over(exam, group, one, ours, theirs, one.size)
    gains_carry_over(exam, group, other, theirs, ours, other.size)
  }
}
