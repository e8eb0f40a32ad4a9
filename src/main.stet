// The command line of fair-exams. No other module reaches outside the program.
import cli
import io
import printf
import ./entries { name_key }
import ./exam { Hours }
import ./exam_file
import ./limit { TooCostly, TooManyCourses }
import ./report

// Compares exam plans for pupils who have covered different topics.
data Options {
  file: cli.File,  // the topics, rates, questions, groups and plans
  plan: Text?,     // give details of this plan, and not the recommended one
  hours: Hours?,   // plan a catch-up course of at most N hours
  scores: Bool,    // add each group's whole score distribution
  exact: Bool,     // print exact fractions in place of rounded numbers
}

Options is cli.Cli { file as "FILE", plan as "--plan NAME", hours as "--hours N" }

fn complain(exit_code: u8, message: Str) -> u8 {
  io.print_error("fair-exams: {printf.replace_control_chars(message)}")
  exit_code
}

fn main() -> u8 {
  options = cli.read<Options>("fair-exams") catch e { return cli.report(e) }
  text = io.read_text(options.file.path()) catch e { return complain(2, "{e.unquoted()}") }
  exam = exam_file.parse(text) catch mistake {
    place = if mistake.line is some(line) { ", line {line}" } else { "" }
    return complain(1, "{options.file.text()}{place}: {mistake.message}")
  }

  chosen_plan = exam.plans.find_where(plan => name_key(plan.name) == options.plan.map(name_key))
  if options.plan is some(name) and chosen_plan is none {
    names = exam.plans.map(plan => plan.name).join(", ")
    return complain(2, "there's no plan named '{name}'. The plans are: {names}")
  }

  numbers: report.Numbers = if options.exact { :exact } else { :rounded }
  output = report.write(exam, chosen_plan, options.hours, options.scores, numbers) catch refusal {
    message = match refusal {
      TooCostly(reason) => reason.message()
      TooManyCourses(reason) => reason.message()
    }

    return complain(1, "{options.file.text()}: {message}")
  }

  for line in output.lines() { Console.print(printf.replace_control_chars(line)) }
  0
}
