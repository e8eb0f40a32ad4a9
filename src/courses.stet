// The courses that fit into some hours, the order in which one is taught, and what a group gains.
import ./exam { Exam, Group, Hours }
import ./limit { TooManyCourses, max_courses }

// A set of lessons, given by their topics' places in the syllabus, from the first to the last.
pub type Course = List<Int>

// Lists the courses that take exactly 0 hours, then 1, and so on up to `hours`. They have only
// topics that some group missed, since a lesson on any other would take time and teach nobody.
pub fn that_fit(exam: Exam, hours: Hours) -> List<List<Course>> {
  var by_hours = List.filled(hours + 1, List<Course>()), count = 1
  by_hours[0].push([])
  for place, topic in exam.topics {
    if exam.groups.all(group => group.covered.has(topic)) { continue }

    // Going from the longest down, no course is given this lesson twice.
    own = exam.hours_for(topic)
    for total in reverse own..hours + 1 {
      longer = by_hours[total - own].map(course => course + [place])
      count += longer.size
      if count > max_courses { fail TooManyCourses { hours } }
      by_hours[total].append(longer)
    }
  }

  by_hours
}

// Each time, it takes the first remaining lesson that needs no other remaining one.
pub fn teaching_order(exam: Exam, course: [Int]) -> List<Text> {
  var remaining = course.map(place => copy exam.topics[place]), order = List<Text>()
  while not remaining.is_empty() {
    next = remaining.find_where(topic => exam.needs_of(topic).all(need => not remaining.has(need)))
      else panic("needs that go in a circle are refused as they're read")
    order.push(remaining.remove(next))
  }

  order
}

// The topics that a group gains from lessons that are taught in this order. They're sorted, so that
// courses that give a group the same topics give the same list.
pub fn gains(exam: Exam, group: Group, order: [Text]) -> List<Text> {
  var gained = List<Text>()
  for topic in order {
    if group.covered.has(topic) { continue }
    if exam.needs_of(topic).all(need => group.covered.has(need) or gained.has(need)) {
      gained.push(topic)
    }
  }

  gained.sort()
  gained
}
