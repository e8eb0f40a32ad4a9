// What `--exact --scores` should print for a small exam, going by the model's chances alone. Each
// choice is made again here, from the rules in NOTES.md. A table's cells are one space apart.
import ./course_model
import ./exam { Exam, Group, Plan, Question }
import ./model

fn ratio(part: Int, whole: Int) -> Text {
  common = part.gcd(whole)
  if common == whole { "{part / common}" } else { "{part / common}/{whole / common}" }
}

// How a class fares. Every number is out of `total`.
data Standing { name: Text, chances: List<Int>, worst: Int, passes: Int, total: Int }

fn standing(name: Str, bank: [Question], plan: Plan, groups: [Group]) -> Standing {
  chances = groups.map(group => model.pass_weight(bank, plan, group))
  passes = List.filled_by(groups.size, at => chances[at] * groups[at].pupils).sum()
  total = model.total_weight(bank, plan)
  Standing { name, chances, worst: chances.sorted()[0], passes, total }
}

fn Standing.show(self, weight: Int) -> Text { ratio(weight, @total) }

fn Standing.is_fairer_than(self, other: Standing) -> Bool {
  (@worst * other.total, @passes * other.total) > (other.worst * @total, other.passes * @total)
}

// This goes by what's on the papers, and not by which sections a question fits.
fn left_out_lines(bank: [Question], plan: Plan) -> List<Text> {
  drawn = model.all_papers(bank, plan.sections).flat_map(paper => paper.flat_map(part => part))
  var rest = List.filled_by(bank.size, id => id).filter(id => not drawn.has(id))
  var lines = List<Text>()
  while not rest.is_empty() {
    first = bank[rest[0]]
    alike = rest.filter(id => bank[id].marks == first.marks and bank[id].pool == first.pool)
    pool = if first.pool is some(name) { "pool {name}" } else { "no pool" }
    names = alike.map(id => "{id}").join(", ")
    lines.push("Left out of {plan.name} (marks {first.marks}; {pool}): {names}")
    rest.retain(id => not alike.has(id))
  }

  lines
}

fn comparison_lines(exam: Exam, standings: [Standing], best: Standing) -> List<Text> {
  var lines: List<Text> = [
    "PASS CHANCES",
    "Group (pupils) {standings.map(it => it.name).join(" ")}",
  ]
  var worst_placed = List<Text>()
  for at, group in exam.groups {
    chances = standings.map(it => it.show(it.chances[at]))
    lines.push("{group.name} ({group.pupils}) {chances.join(" ")}")
    if best.chances[at] == best.worst { worst_placed.push(group.name) }
  }

  marks = exam.plans.map(plan => "{plan.pass_mark} of {model.full_marks(plan)}")
  lines += [
    "Worst-placed {standings.map(it => it.show(it.worst)).join(" ")}",
    "Expected passes {standings.map(it => it.show(it.passes)).join(" ")}",
    "Pass mark {marks.join(" ")}",
  ]
  lines += exam.plans.flat_map(plan => left_out_lines(exam.bank, plan))
  lines += [
    "Recommended plan: {best.name}",
    "Worst placed under it: {worst_placed.join(", ")}, at {best.show(best.worst)}",
  ]
  equals = standings.filter(it => it != best and it.show(it.worst) == best.show(best.worst))
  if not equals.is_empty() {
    lines.push("Just as good for the worst placed: {equals.map(it => it.name).join(", ")}")
  }

  lines
}

// The chance of reaching a mark on the unluckiest paper, over all papers and on the luckiest.
fn spread(bank: [Question], plan: Plan, group: Group, mark: Int) -> (Text, Text, Text) {
  weights = model.pass_weights(bank, plan.sections, group, mark).sorted()
  whole = model.whole(plan.sections)
  overall = ratio(weights.sum(), weights.size * whole)
  (ratio(weights[0], whole), overall, ratio(weights[weights.size - 1], whole))
}

fn luck_lines(exam: Exam, plan: Plan) -> List<Text> {
  var lines: List<Text> = [
    "LUCK OF THE DRAW ({plan.name})",
    "Group Unluckiest Overall Luckiest Too little taught Draw's share",
  ]
  papers = model.all_papers(exam.bank, plan.sections)
  for group in exam.groups {
    (lowest, overall, highest) = spread(exam.bank, plan, group, plan.pass_mark)
    short =
      papers.count(paper => model.taught_marks(exam.bank, plan, group, paper) < plan.pass_mark)
    (between, variance) = model.variances(exam.bank, plan.sections, group)
    share = if variance == 0 { "0" } else { ratio(between, variance) }
    lines.push("{group.name} {lowest} {overall} {highest} {ratio(short, papers.size)} {share}")
  }

  lines + [
    "Unluckiest, luckiest: the pass chance on the group's worst and best paper.",
    "Too little taught: papers on which taught questions alone can't earn a pass.",
    "Draw's share: how much of the score's variance comes from which paper is drawn.",
  ]
}

fn lesson_lines(exam: Exam, plan: Plan) -> List<Text> {
  heading = "CATCH-UP LESSONS ({plan.name})"
  now = standing("(no lesson)", exam.bank, plan, exam.groups)
  lessons = exam.topics.map(topic => {
    groups = exam.groups.map(it => model.after_lesson(exam, it, topic))
    standing(topic, exam.bank, plan, groups)
  })

  helpful = lessons.filter(it => it.chances != now.chances).sorted_by(it => (-it.passes, -it.worst))
  best = helpful.first() else return [heading, "No single lesson would raise a pass chance."]
  var lines: List<Text> = [heading, "Lesson Expected passes Worst-placed"]
  lines += (helpful + [now]).map(it => "{it.name} {it.show(it.passes)} {it.show(it.worst)}")
  lines.push("Group Now After {best.name} Its own best lesson After that")
  for at, group in exam.groups {
    var line = "{group.name} {now.show(now.chances[at])} {best.show(best.chances[at])}"
    own = lessons.sorted_by(it => (-it.chances[at], -it.passes))[0]
    if own.chances[at] > now.chances[at] { line += " {own.name} {own.show(own.chances[at])}" }
    lines.push(line)
  }

  lines + ["Best catch-up lesson: {best.name}"]
}

fn course_lines(exam: Exam, chosen_plan: Int?, hours: Int) -> List<Text> {
  heading = "CATCH-UP COURSE (hours: {hours})"
  var rows = List<course_model.Trial>()
  for best in course_model.best_by_hours(exam, chosen_plan, hours) { rows.push_unique(best) }
  if rows.size == 1 { return [heading, "No course would help in that time."] }

  var lines: List<Text> = [heading, "Course Hours Plan Worst-placed Expected passes"]
  for row in rows {
    name = if row.hours == 0 { "(none)" } else { row.course.join(", ") }
    numbers = "{ratio(row.worst, row.total)} {ratio(row.passes, row.total)}"
    lines.push("{name} {row.hours} {exam.plans[row.plan].name} {numbers}")
  }

  (first, last) = (rows[0], rows[rows.size - 1])
  lines.push("Group Now After the course")
  for at, group in exam.groups {
    now = ratio(first.chances[at], first.total)
    lines.push("{group.name} {now} {ratio(last.chances[at], last.total)}")
  }

  lines + ["Best course: {last.course.join(", ")}", "Plan after it: {exam.plans[last.plan].name}"]
}

fn score_lines(bank: [Question], plan: Plan, group: Group) -> List<Text> {
  var lines: List<Text> = [
    "SCORES OF {group.name} ({plan.name})",
    "Score Chance This or more if unluckiest if luckiest",
  ]
  outcomes = model.outcomes_by_paper(bank, plan.sections, group).flat_map(it => it)
  for score in 0..=model.full_marks(plan) {
    weight = outcomes.sum(it => if it.score == score { it.weight } else { 0 })
    if weight == 0 { continue }
    label = if score >= plan.pass_mark { "{score} (pass)" } else { "{score}" }
    chance = ratio(weight, model.total_weight(bank, plan))
    (lowest, overall, highest) = spread(bank, plan, group, score)
    lines.push("{label} {chance} {overall} {lowest} {highest}")
  }

  lines + ["Total 1"]
}

// The lines that aren't blank. `chosen_plan` is the position of the plan that `--plan` names.
pub fn lines(exam: Exam, chosen_plan: Int?, hours: Int? = none) -> List<Text> {
  standings = exam.plans.map(plan => standing(plan.name, exam.bank, plan, exam.groups))
  recommended = standings.find_where(it => not standings.any(other => other.is_fairer_than(it)))
    else panic("some plan is the fairest")
  plan = exam.plans[chosen_plan else recommended]
  comparison_lines(exam, standings, standings[recommended])
    + luck_lines(exam, plan)
    + lesson_lines(exam, plan)
    + (hours.map(most => course_lines(exam, chosen_plan, most)) else [])
    + exam.groups.flat_map(group => score_lines(exam.bank, plan, group))
}
