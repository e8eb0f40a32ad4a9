import ./course_model
import ./exam { LessonLine }
import ./model

test "each course of missed topics is listed once, under its hours" {
  small = course_model.small_exam(each(0..60)) else return
  hours = each(1, 4, 100)
  missed = small.topics.filter(topic => small.groups.any(group => not group.covered.has(topic)))
  listed = that_fit(small, hours)
  expect listed.size == hours + 1
  for total, courses in listed {
    expected = course_model.subsets(missed).filter(it => course_model.hours_of(small, it) == total)
    expect courses.map(course => course.map(at => small.topics[at])).sorted() == expected.sorted()
  }
}

// It has a missed topic for each of `lengths`, and one more that every group covered.
fn exam_with_lessons(lengths: [Int]) -> Exam {
  var found = model.small_exam(0)
  found.topics = ["known"]
  for edit group in found.groups { group.covered = Set.of(["known"]) }
  for at, hours in lengths {
    found.topics.push("t{at}")
    found.lesson_lines["t{at}"] = LessonLine { hours, needs: [] }
  }

  found
}

test "200,000 courses are listed, and one more is refused" {
  // The short lessons make 2^17 courses. Each long one fits with a few of them, but not with
  // another.
  // They add 65,536, 3,214, 154, 18 and six times 1.
  lengths = List.filled(17, 1) + [92, 96, 98, 99] + List.filled(6, 100)
  expect that_fit(exam_with_lessons(lengths), 100).sum(courses => Int(courses.size)) == 200_000
  expect that_fit(exam_with_lessons(lengths + [100]), 100) fails TooManyCourses { .. }
}

test "a number of courses that no Int could hold is refused" {
  expect that_fit(exam_with_lessons(List.filled(300, 1)), 100) fails TooManyCourses { .. }
}

test "each course's order and gains match the model" {
  small = course_model.small_exam(each(0..100)) else return
  for course in that_fit(small, 100).flat_map(courses => courses) {
    topics = course.map(at => small.topics[at])
    order = teaching_order(small, course)
    expect order == course_model.in_teaching_order(small, topics)
    for group in small.groups {
      after = course_model.after_course(small, group, topics)
      expect gains(small, group, order) == after.covered.difference(group.covered).keys().sorted()
    }
  }
}

// Of the topics a, b and c, each needs the next.
fn chain() -> Exam {
  var found = model.small_exam(0)
  found.lesson_lines["a"] = LessonLine { hours: 1, needs: ["b"] }
  found.lesson_lines["b"] = LessonLine { hours: 1, needs: ["c"] }
  found
}

test "a lesson waits only for the lessons that it needs directly" {
  expect teaching_order(chain(), [0, 1, 2]) == ["c", "b", "a"]
  expect teaching_order(chain(), [0, 2]) == ["a", "c"]
}

fn gains_in_chain(covered: List<Text>, order: List<Text>) -> List<Text> {
  gains(chain(), Group { name: "A", pupils: 1, covered: Set.of(covered) }, order)
}

test "a need is met by what was covered or gained, but not by a lesson that was only sat through" {
  expect gains_in_chain(covered: [], ["c", "b", "a"]) == ["a", "b", "c"]
  expect gains_in_chain(covered: ["b"], ["a"]) == ["a"]
  expect gains_in_chain(covered: [], ["b", "a"]) == []
}
