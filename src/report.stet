// Puts the results into words and tables.
import unicode
import ./courses
import ./exam { Exam, Group, Hours, Plan, Question }
import ./fraction { Fraction }
import ./left_out
import ./lessons { CatchUp, Lesson }
import ./limit
import ./luck { Extremes, Moments }
import ./pairings { Pairing }
import ./papers { summarize_plan }
import ./plans { Comparison }
import ./scores { Scores }

pub type Numbers = rounded | exact

fn Numbers.chance(self, value: Fraction) -> Text {
  if self is :exact { "{value}" } else { value.percent() }
}

fn Numbers.amount(self, value: Fraction) -> Text {
  if self is :exact { "{value}" } else { value.decimal() }
}

fn labeled(label: Text, cells: List<Text>) -> List<Text> { [label] + cells }

// The first column has labels, and the rest have numbers.
fn lay_out(rows: [List<Text>]) -> Text {
  var alignments = List.filled(rows[0].size, unicode.Align.right)
  alignments[0] = :left
  unicode.format_table(rows, alignments)
}

fn plan_table(exam: Exam, comparison: Comparison, numbers: Numbers) -> Text {
  outlooks = comparison.outlooks
  var rows: List<List<Text>> = [labeled("Group (pupils)", exam.plans.map(plan => plan.name))]
  for at, group in exam.groups {
    chances = outlooks.map(outlook => numbers.chance(outlook.chances[at]))
    rows.push(labeled("{group.name} ({group.pupils})", chances))
  }

  rows.push([])
  rows.push(labeled("Worst-placed", outlooks.map(outlook => numbers.chance(outlook.worst))))
  rows.push(labeled("Expected passes", outlooks.map(outlook => numbers.amount(outlook.passes))))
  rows.push(labeled("Pass mark", exam.plans.map(plan => "{plan.pass_mark} of {plan.full_marks()}")))
  "PASS CHANCES\n\n{lay_out(rows)}"
}

fn left_out_lines(bank: [Question], plan: Plan) -> Text {
  var lines = ""
  for _, alike in left_out.questions(bank, plan.sections)
      .group_by(question => (question.marks, copy question.pool)) {
    pool = if alike[0].pool_as_typed is some(name) { "pool {name}" } else { "no pool" }
    names = alike.map(question => question.name).join(", ")
    lines += "Left out of {plan.name} (marks {alike[0].marks}; {pool}): {names}\n"
  }

  lines
}

fn recommendation(exam: Exam, comparison: Comparison, numbers: Numbers) -> Text {
  require 0 <= comparison.recommended < exam.plans.size
  claim result.starts_with("Recommended plan: {exam.plans[comparison.recommended].name}\n")

  best = comparison.outlooks[comparison.recommended]
  var worst_placed = List<Text>(), equals = List<Text>()
  for at, group in exam.groups {
    if best.chances[at].compare(best.worst) == 0 { worst_placed.push(group.name) }
  }

  for at, plan in exam.plans {
    is_equal = comparison.outlooks[at].worst.compare(best.worst) == 0
    if is_equal and at != comparison.recommended { equals.push(plan.name) }
  }

  var text = "Recommended plan: {exam.plans[comparison.recommended].name}\n"
  text += "Worst placed under it: {worst_placed.join(", ")}, at {numbers.chance(best.worst)}\n"
  if not equals.is_empty() {
    text += "Just as good for the worst placed: {equals.join(", ")}\n"
  }

  text
}

const luck_legend = """
  Unluckiest, luckiest: the pass chance on the group's worst and best paper.
  Too little taught: papers on which taught questions alone can't earn a pass.
  Draw's share: how much of the score's variance comes from which paper is drawn.
  """

fn luck_row(exam: Exam, plan: Plan, group: Group, numbers: Numbers) -> List<Text> {
  extremes = summarize_plan<Extremes>(exam.bank, plan, group)
  chances = [
    extremes.lowest_chance(plan.pass_mark),
    plans.pass_chance(exam.bank, plan, group),
    extremes.highest_chance(plan.pass_mark),
    luck.chance_of_too_little_taught(exam.bank, plan, group),
    summarize_plan<Moments>(exam.bank, plan, group).share_of_draw(),
  ]
  labeled(group.name, chances.map(chance => numbers.chance(chance)))
}

fn luck_table(exam: Exam, plan: Plan, numbers: Numbers) -> Text {
  var rows = limit.map_in_rounds(exam.groups, group => luck_row(exam, plan, group, numbers))
  rows.insert(0, [
    "Group", "Unluckiest", "Overall", "Luckiest", "Too little taught", "Draw's share",
  ])
  "LUCK OF THE DRAW ({plan.name})\n\n{lay_out(rows)}\n{luck_legend}\n"
}

fn lesson_table(catch_up: CatchUp, numbers: Numbers) -> Text {
  baseline = Lesson { topic: "(no lesson)", after: catch_up.before }
  var rows: List<List<Text>> = [["Lesson", "Expected passes", "Worst-placed"]]
  for lesson in catch_up.helpful() + [baseline] {
    rows.push([
      lesson.topic,
      numbers.amount(lesson.after.passes),
      numbers.chance(lesson.after.worst),
    ])
  }

  lay_out(rows)
}

fn gain_row(name: Text, at: Int, catch_up: CatchUp, best: Lesson, numbers: Numbers) -> List<Text> {
  require 0 <= at < catch_up.before.chances.size, at < best.after.chances.size
  claim result.size >= 3 and result[0] == name
  claim result[1] == numbers.chance(catch_up.before.chances[at])
  claim result[2] == numbers.chance(best.after.chances[at])
  claim if catch_up.best_for_group(at) is some(own) {
    result[3..] == [own.topic, numbers.chance(own.after.chances[at])]
  } else {
    result.size == 3
  }

  chances = [catch_up.before.chances[at], best.after.chances[at]]
  var row = labeled(name, chances.map(chance => numbers.chance(chance)))
  if catch_up.best_for_group(at) is some(own) {
    row += [own.topic, numbers.chance(own.after.chances[at])]
  }

  row
}

fn gain_table(exam: Exam, catch_up: CatchUp, best: Lesson, numbers: Numbers) -> Text {
  var rows: List<List<Text>> = [
    ["Group", "Now", "After {best.topic}", "Its own best lesson", "After that"],
  ]
  for at, group in exam.groups { rows.push(gain_row(group.name, at, catch_up, best, numbers)) }
  lay_out(rows)
}

fn lesson_advice(exam: Exam, plan: Plan, numbers: Numbers) -> Text {
  claim if succeeds {
    if CatchUp(exam, plan).best_for_class() is some(best) {
      result.ends_with("Best catch-up lesson: {best.topic}\n")
    } else {
      result.ends_with("No single lesson would raise a pass chance.\n")
    }
  }

  heading = "CATCH-UP LESSONS ({plan.name})\n"
  catch_up = CatchUp(exam, plan)
  best =
    catch_up.best_for_class() else return "{heading}\nNo single lesson would raise a pass chance.\n"
  [
    heading,
    lesson_table(catch_up, numbers),
    gain_table(exam, catch_up, best, numbers),
    "Best catch-up lesson: {best.topic}\n",
  ].join("\n")
}

fn course_name(exam: Exam, course: [Int]) -> Text {
  if course.is_empty() { "(none)" } else { courses.teaching_order(exam, course).join(", ") }
}

fn course_table(exam: Exam, by_hours: [Pairing], numbers: Numbers) -> Text {
  var rows: List<List<Text>> = [["Course", "Hours", "Plan", "Worst-placed", "Expected passes"]]
  for pairing in by_hours {
    rows.push([
      course_name(exam, pairing.course),
      "{pairing.hours}",
      exam.plans[pairing.plan].name,
      numbers.chance(pairing.after.worst),
      numbers.amount(pairing.after.passes),
    ])
  }

  rows.dedup()
  lay_out(rows)
}

fn course_gain_table(exam: Exam, now: Pairing, best: Pairing, numbers: Numbers) -> Text {
  var rows: List<List<Text>> = [["Group", "Now", "After the course"]]
  for at, group in exam.groups {
    chances = [now.after.chances[at], best.after.chances[at]]
    rows.push(labeled(group.name, chances.map(chance => numbers.chance(chance))))
  }

  lay_out(rows)
}

fn course_verdict(exam: Exam, best: Pairing) -> Text {
  if best.course.is_empty() { return "No course would help in that time.\n" }
  "Best course: {course_name(exam, best.course)}\nPlan after it: {exam.plans[best.plan].name}\n"
}

fn course_advice(exam: Exam, chosen_plan: Int?, hours: Hours, numbers: Numbers) -> Text {
  claim if succeeds {
    result.ends_with(course_verdict(exam, pairings.best_by_hours(exam, chosen_plan, hours)[hours]))
  }

  by_hours = pairings.best_by_hours(exam, chosen_plan, hours)
  best = by_hours[hours]
  var text = "CATCH-UP COURSE (hours: {hours})\n\n"
  if not best.course.is_empty() {
    text += "{course_table(exam, by_hours, numbers)}\n"
    text += "{course_gain_table(exam, by_hours[0], best, numbers)}\n"
  }

  text + course_verdict(exam, best)
}

fn score_table(exam: Exam, plan: Plan, group: Group, numbers: Numbers) -> Text {
  distribution = summarize_plan<Scores>(exam.bank, plan, group)
  extremes = summarize_plan<Extremes>(exam.bank, plan, group)
  var rows: List<List<Text>> = [["Score", "Chance", "This or more", "if unluckiest", "if luckiest"]]
  for row in distribution.chances() {
    chances = [
      row.chance,
      distribution.chance_of_at_least(row.score),
      extremes.lowest_chance(row.score),
      extremes.highest_chance(row.score),
    ]
    label = if row.score >= plan.pass_mark { "{row.score} (pass)" } else { "{row.score}" }
    rows.push(labeled(label, chances.map(chance => numbers.chance(chance))))
  }

  rows.push([
    "Total",
    numbers.chance(fraction.total(distribution.chances().map(row => row.chance))),
  ])
  "SCORES OF {group.name} ({plan.name})\n\n{lay_out(rows)}"
}

// All but the comparison and the course is about one plan: the one at `chosen_plan`, or else the
// recommended one.
pub fn write(
  exam: Exam,
  chosen_plan: Int?,
  hours: Hours?,
  shows_scores: Bool,
  numbers: Numbers,
) -> Text {
  require (chosen_plan else 0) >= 0, (chosen_plan else 0) < exam.plans.size
  claim if succeeds {
    result.contains(recommendation(exam, plans.compare(exam), numbers))
  }

  claim if succeeds {
    detailed = exam.plans[chosen_plan else plans.compare(exam).recommended]
    result.contains(lesson_advice(exam, detailed, numbers))
  }

  claim if succeeds {
    if hours is some(most) {
      result.contains(course_advice(exam, chosen_plan, most, numbers))
    }
  }

  // This is worked out first, so that too many courses are refused at once.
  course = hours.map(most => course_advice(exam, chosen_plan, most, numbers))
  comparison = plans.compare(exam)
  plan = exam.plans[chosen_plan else comparison.recommended]
  var parts: List<Text> = [plan_table(exam, comparison, numbers)]
  unused = exam.plans.map(each => left_out_lines(exam.bank, each)).join("")
  if unused != "" { parts.push(unused) }
  parts += [
    recommendation(exam, comparison, numbers),
    luck_table(exam, plan, numbers),
    lesson_advice(exam, plan, numbers),
  ]
  spec last = parts.size - 1
  if course is some(advice) { parts.push(advice) }
  if shows_scores {
    parts += limit.map_in_rounds(exam.groups, group => score_table(exam, plan, group, numbers))
  }

  prove parts[last] == lesson_advice(exam, plan, numbers)
  prove if course is some(advice) { parts[last + 1] == advice }
  parts.join("\n")
}
