import ./exam { Group, Hundredths }
import ./exam_file
import ./fraction { Fraction }
import ./model
import ./papers { summarize }
import ./scores { Scores }
import ./walk_model

test "each lesson's effect matches the model, and none lowers a group's chance" {
  seed = each(0..100)
  var small = model.valid_exam(seed) else return
  if each(false, true) { small = model.with_lesson_lines(small, seed) }
  if each(false, true) { small = model.with_setbacks(small, seed) }
  plan = small.plans[0]
  total = model.total_weight(small.bank, plan)
  catch_up = CatchUp(small, plan)
  for lesson in catch_up.lessons {
    for at, group in small.groups {
      taught = model.after_lesson(small, group, lesson.topic)
      expected = Fraction(model.pass_weight(small.bank, plan, taught), total)
      expect lesson.after.chances[at].compare(expected) == 0
      expect lesson.after.chances[at].compare(catch_up.before.chances[at]) >= 0
    }
  }
}

test "on larger exams, no lesson lowers the chance of reaching any mark" {
  seed = each(0..60)
  medium = walk_model.medium_exam(seed)
  plan = medium.plans[0]
  group = Group { ..medium.groups[0], setback: Hundredths.units(each(0, 1 + 101 * seed)) }
  before = summarize<Scores>(medium.bank, plan.sections, group, "P") else return
  for topic in medium.topics {
    after = papers.summarize_plan<Scores>(medium.bank, plan, group.after_lesson(topic, needs: []))
    for mark in 0..=plan.full_marks() {
      expect after.chance_of_at_least(mark).compare(before.chance_of_at_least(mark)) >= 0
    }
  }
}

// The exam's only question needs both topics.
fn catch_up_for(groups: Str) -> CatchUp {
  rest = """
    topics: a, b
    rates: taught 80%; untaught 0%
    question 1: marks 1; needs a, b
    plan Only: pass 1
    section: marks 1; draw 1
    """
  parsed = exam_file.parse("{rest}\n{groups}")
  CatchUp(parsed, parsed.plans[0])
}

test "the class's best lesson counts pupils, and a group's own may differ" {
  catch_up = catch_up_for("group A: covered b\ngroup B: covered b\ngroup C: pupils 3; covered a")
  expect catch_up.best_for_class()?.topic == "b"
  expect catch_up.best_for_group(0)?.topic == "a"
}

test "no lesson is named if none is needed, or if one isn't enough" {
  catch_up = catch_up_for(each("group A: covered a, b", "group A:"))
  expect catch_up.best_for_class() is none
  expect catch_up.best_for_group(0) is none
}

test "a lesson helps only the groups that have its needs, however many hours it takes" {
  catch_up = catch_up_for("""
    topics: c, d
    lesson a: hours 100; needs c
    lesson c: needs d
    group Ready: covered b, c
    group Behind: covered b, d
    """)
  expect catch_up.best_for_group(0)?.topic == "a"
  expect catch_up.best_for_group(1) is none
}

test "of two lessons that add as many passes, the one for the worst placed comes first" {
  parsed = exam_file.parse("""
    topics: a, b
    rates: taught 80%; untaught 0%
    question 1: marks 1; needs a; untaught 40%
    question 2: marks 1; needs b
    group A: pupils 2; covered b
    group B: pupils 1; covered a
    plan Only: pass 1
    section: marks 1; draw 1
    """)
  catch_up = CatchUp(parsed, parsed.plans[0])
  expect catch_up.helpful().map(lesson => "{lesson.topic} {lesson.after.passes}") == ["b 2", "a 2"]
  expect catch_up.best_for_class()?.topic == "b"
}
