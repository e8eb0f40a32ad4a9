import ./course_model
import ./exam_file

test "the best pairing for each number of hours matches the model" {
  seed = each(0..150)
  small = course_model.small_exam(seed) else return
  chosen_plan: Int? = if seed % 4 == 0 { seed % small.plans.size } else { none }
  hours = 1 + seed % 7
  expected = course_model.best_by_hours(small, chosen_plan, hours)
  found = best_by_hours(small, chosen_plan, hours)
  expect found.size == expected.size
  for at, trial in expected {
    expect teaching_order(small, found[at].course) == trial.course
    expect found[at].hours == trial.hours and found[at].plan == trial.plan
    for group, weight in trial.chances {
      expect found[at].after.chances[group].compare(Fraction(weight, trial.total)) == 0
    }
  }
}

// The group needs one of two questions, and each of those needs some topics.
fn best_of_two(first: Str, second: Str, lines: Str = "") -> Text {
  parsed = exam_file.parse("""
    topics: a, b, c, d
    rates: taught 80%; untaught 0%
    question 1: marks 1; needs {first}
    question 2: marks 1; needs {second}
    group A:
    plan Only: pass 1
    section: marks 1; draw 2; answer 1
    {lines}
    """)
  teaching_order(parsed, best_by_hours(parsed, none, 100)[100].course).join(", ")
}

test "a tie goes to fewer hours, and then to the first topic on which the courses differ" {
  expect best_of_two("a", "b, c", "lesson a: hours 3") == "b, c"
  expect best_of_two("b, c", "a, d") == "a, d"
  expect best_of_two("b", "a, d", "lesson b: hours 2\nlesson a: needs d") == "d, a"
}

test "a cache that has grown too large starts again, and still has the chances that are wanted" {
  small = course_model.small_exam(each(0..5)) else return
  sittings = sittings_after(small, 0, [0, 1])
  var cache = Cache {}
  cache.fill(small, [[sittings[0], sittings[1]]])
  expect cache.bytes > 0
  cache.bytes = limit.max_bytes + 1
  cache.fill(small, [[sittings[1]], [sittings[2]]])
  expect cache.chances.keys() == sittings[1..]
  for sitting, chance in cache.chances { expect sitting.chance(small) == chance }
}
