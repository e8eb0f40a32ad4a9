// Every line of the report, against the slow models.
import server/scenarios { write_file }
import ../course_model
import ../main { printed_lines, with_tool }
import ../model
import ../model_report

test "every line of the report matches the model" with scenarios {
  seed = each(0..400)
  var small = model.valid_exam(seed) else return
  if seed >= 200 { small = model.with_lesson_lines(small, seed) }
  if seed >= 300 { small = model.with_setbacks(small, seed) }
  for edit plan in small.plans { plan.pass_mark = min(plan.pass_mark, model.full_marks(plan)) }

  chosen_plan: Int? = if seed % 5 == 0 { seed % small.plans.size } else { none }
  option = if chosen_plan is some(at) { " --plan {small.plans[at].name}" } else { "" }
  with_tool(() => {
    write_file("exam", model.file_text(small))
    expect printed_lines("exam --exact --scores{option}") == model_report.lines(small, chosen_plan)
  })
}

test "every line of a report with a course matches the model" with scenarios {
  seed = each(200..400)
  var small = course_model.small_exam(seed) else return
  if seed >= 300 { small = model.with_setbacks(small, seed) }
  hours = 1 + seed % 6
  chosen_plan: Int? = if seed % 5 == 0 { seed % small.plans.size } else { none }
  option = if chosen_plan is some(at) { " --plan {small.plans[at].name}" } else { "" }
  with_tool(() => {
    write_file("exam", model.file_text(small))
    expect printed_lines("exam --exact --scores --hours {hours}{option}")
      == model_report.lines(small, chosen_plan, hours)
  })
}
