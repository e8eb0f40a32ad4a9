// The command line of fair-exams. No other module reaches outside the program.
import cli
import io
import printf
import ./exam_file
import ./report

// Compares exam plans for pupils who have covered different topics.
data Options {
  file: cli.File,  // the topics, rates, questions, groups and plans
  exact: Bool,     // print exact fractions in place of rounded numbers
}

Options is cli.Cli { file as "FILE" }

fn complain(exit_code: u8, message: Str) -> u8 {
  io.print_error("fair-exams: {message}")
  exit_code
}

fn main() -> u8 {
  options = cli.read<Options>("fair-exams") catch e { return cli.report(e) }
  text = io.read_text(options.file.path()) catch e { return complain(2, "{e.unquoted()}") }
  exam = exam_file.parse(text) catch mistake {
    place = if mistake.line is some(line) { ", line {line}" } else { "" }
    return complain(1, "{options.file.text()}{place}: {mistake.message}")
  }

  output = report.write(exam, if options.exact { :exact } else { :rounded })
  for line in output.lines() { Console.print(printf.replace_control_chars(line)) }
  0
}
