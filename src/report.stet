// Puts the results into words and tables.
import unicode
import ./exam { Exam }
import ./fraction { Fraction }
import ./plans { Comparison }

pub type Numbers = rounded | exact

fn Numbers.chance(self, value: Fraction) -> Text {
  if self is :exact { "{value}" } else { value.percent() }
}

fn Numbers.amount(self, value: Fraction) -> Text {
  if self is :exact { "{value}" } else { value.decimal() }
}

fn labeled(label: Text, cells: List<Text>) -> List<Text> { [label] + cells }

// The first column has labels, and the rest have numbers.
fn lay_out(rows: [List<Text>]) -> Text {
  var alignments = List.filled(rows[0].size, unicode.Align.right)
  alignments[0] = :left
  unicode.format_table(rows, alignments)
}

fn plan_table(exam: Exam, comparison: Comparison, numbers: Numbers) -> Text {
  outlooks = comparison.outlooks
  var rows: List<List<Text>> = [labeled("Group (pupils)", exam.plans.map(plan => plan.name))]
  for at, group in exam.groups {
    chances = outlooks.map(outlook => numbers.chance(outlook.chances[at]))
    rows.push(labeled("{group.name} ({group.pupils})", chances))
  }

  rows.push([])
  rows.push(labeled("Worst-placed", outlooks.map(outlook => numbers.chance(outlook.worst))))
  rows.push(labeled("Expected passes", outlooks.map(outlook => numbers.amount(outlook.passes))))
  rows.push(labeled("Pass mark", exam.plans.map(plan => "{plan.pass_mark} of {plan.full_marks()}")))
  "PASS CHANCES\n\n{lay_out(rows)}"
}

fn recommendation(exam: Exam, comparison: Comparison, numbers: Numbers) -> Text {
  best = comparison.outlooks[comparison.recommended]
  var worst_placed = List<Text>(), equals = List<Text>()
  for at, group in exam.groups {
    if best.chances[at].compare(best.worst) == 0 { worst_placed.push(group.name) }
  }

  for at, plan in exam.plans {
    is_equal = comparison.outlooks[at].worst.compare(best.worst) == 0
    if is_equal and at != comparison.recommended { equals.push(plan.name) }
  }

  var text = "Recommended plan: {exam.plans[comparison.recommended].name}\n"
  text += "Worst placed under it: {worst_placed.join(", ")}, at {numbers.chance(best.worst)}\n"
  if not equals.is_empty() {
    text += "Just as good for the worst placed: {equals.join(", ")}\n"
  }

  text
}

pub fn write(exam: Exam, numbers: Numbers) -> Text {
  comparison = plans.compare(exam)
  [plan_table(exam, comparison, numbers), recommendation(exam, comparison, numbers)].join("\n")
}
