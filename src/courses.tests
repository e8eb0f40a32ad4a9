import ./course_model
import ./exam { LessonLine }
import ./model

test "each course of missed topics is listed once, under its hours" {
  small = course_model.small_exam(each(0..60)) else return
  hours = each(1, 4, 100)
  missed = small.topics.filter(topic => small.groups.any(group => not group.covered.has(topic)))
  listed = that_fit(small, hours)
  expect listed.size == hours + 1
  for total, courses in listed {
    expected = course_model.subsets(missed).filter(it => course_model.hours_of(small, it) == total)
    expect courses.map(course => course.map(at => small.topics[at])).sorted() == expected.sorted()
  }
}

// It has a missed topic for each of `lengths`, and one more that every group covered.
fn exam_with_lessons(lengths: [Int]) -> Exam {
  var found = model.small_exam(0)
  found.topics = ["known"]
  for edit group in found.groups { group.covered = Set.of(["known"]) }
  for at, hours in lengths {
    found.topics.push("t{at}")
    found.lesson_lines["t{at}"] = LessonLine { hours, needs: [] }
  }

  found
}

test "200,000 courses are listed, and one more is refused" {
  // The short lessons make 2^17 courses. Each long one fits with a few of them, but not with
  // another.
  // They add 65,536, 3,214, 154, 18 and six times 1.
  lengths = List.filled(17, 1) + [92, 96, 98, 99] + List.filled(6, 100)
  expect that_fit(exam_with_lessons(lengths), 100).sum(courses => Int(courses.size)) == 200_000
  expect that_fit(exam_with_lessons(lengths + [100]), 100) fails TooManyCourses { .. }
}

test "a number of courses that no Int could hold is refused" {
  expect that_fit(exam_with_lessons(List.filled(300, 1)), 100) fails TooManyCourses { .. }
}
