import server/scenarios { CommandResult, run_command, write_file }
import ./course_model
import ./model
import ./model_report

// Small enough to work out by hand. Київ was taught all three questions, and Львів only the first.
pub const sample = """
  topics: дроби, кути
  rates: taught 80%; untaught 20%
  question 1: marks 2
  question 2: marks 2; needs дроби
  question 3: marks 2; needs дроби, кути
  group Київ: pupils 5; covered дроби, кути
  group Львів: pupils 2
  plan Fixed: pass 2
    section: marks 2; draw 1
  plan Choice: pass 2
    section: marks 2; draw 2; answer 1
  """

pub const form_9: Str = embed "../examples/form-9.exam"

pub const luck_legend = """
  Unluckiest, luckiest: the pass chance on the group's worst and best paper.
  Too little taught: papers on which taught questions alone can't earn a pass.
  Draw's share: how much of the score's variance comes from which paper is drawn.
  """

pub fn with_tool(scene: fn()) {
  scenarios.run(main, autostart: false, files: [("exam", sample)], scene)
}

test "a name can't send commands to the terminal" with scenarios {
  with_tool(() => {
    write_file("exam", sample.replace("Choice", "\u{1b}[2J"))
    expect not run_command("exam").stdout.contains("\u{1b}")
  })
}

test "a mistake in the file exits with 1, and one in the command with 2" with scenarios {
  with_tool(() => {
    write_file("bad", sample.replace("needs дроби", "needs дріб"))
    expect run_command("bad") == CommandResult {
      exit_code: 1,
      stderr: "fair-exams: bad, line 4: 'дріб' isn't on a 'topics:' line\n",
    }

    expect run_command("gone")
      == CommandResult { exit_code: 2, stderr: "fair-exams: gone: no such file or folder\n" }
    expect run_command("").exit_code == 2
  })
}

// The lines that aren't blank, with their words one space apart.
pub fn printed_lines(command: Str) -> List<Text> {
  printed = run_command(command).stdout.lines()
  printed.map(line => line.words().list().join(" ")).filter(line => line != "")
}

test "every line of the report matches the model" with scenarios {
  seed = each(0..400)
  var small = model.valid_exam(seed) else return
  if seed >= 200 { small = model.with_lesson_lines(small, seed) }
  if seed >= 300 { small = model.with_setbacks(small, seed) }
  for edit plan in small.plans { plan.pass_mark = min(plan.pass_mark, model.full_marks(plan)) }

  chosen_plan: Int? = if seed % 5 == 0 { seed % small.plans.size } else { none }
  option = if chosen_plan is some(at) { " --plan {small.plans[at].name}" } else { "" }
  with_tool(() => {
    write_file("exam", model.file_text(small))
    expect printed_lines("exam --exact --scores{option}") == model_report.lines(small, chosen_plan)
  })
}

// This code makes a terminal hide all the text after it.
test "a name in an error message can't send commands to the terminal" with scenarios {
  with_tool(() => {
    write_file("exam", sample.replace(each("Choice", "pupils 2"), "\u{1b}[8m"))
    complaint = run_command("exam --plan Oral").stderr
    expect complaint.contains("[8m") and not complaint.contains("\u{1b}")
  })
}

test "every line of a report with a course matches the model" with scenarios {
  seed = each(200..400)
  var small = course_model.small_exam(seed) else return
  if seed >= 300 { small = model.with_setbacks(small, seed) }
  hours = 1 + seed % 6
  chosen_plan: Int? = if seed % 5 == 0 { seed % small.plans.size } else { none }
  option = if chosen_plan is some(at) { " --plan {small.plans[at].name}" } else { "" }
  with_tool(() => {
    write_file("exam", model.file_text(small))
    expect printed_lines("exam --exact --scores --hours {hours}{option}")
      == model_report.lines(small, chosen_plan, hours)
  })
}

// A small exam, all but its `topics:` line, which has to list t1.
pub const after_topics = """
  rates: taught 80%; untaught 10%
  question 1: marks 1; needs t1
  group A: pupils 2
  plan P: pass 1
    section: marks 1; draw 1
  """

fn expect_form_9_refused(right: Str, wrong: Str, line: Int) {
  with_tool(() => {
    write_file("exam", form_9.replace(right, wrong))
    result = run_command("exam")
    expect result.exit_code == 1 and result.stdout == ""
    expect result.stderr.starts_with("fair-exams: exam, line {line}: ")
  })
}

test "a field that's lost in a name refuses the file" with scenarios {
  (right, wrong, line) = each(
    ("group Abroad:", "group Abroad (setback 15%):", 34),
    ("A10: marks 1; needs vectors", "A10 (needs vectors): marks 1", 18),
    ("pool geometry; needs vectors", "pool needs vectors", 31),
    ("Abroad: pupils 7;", "Abroad 7 pupils:", 34),
  )
  expect_form_9_refused(right, wrong, line)
}

test "a plan's line can't be commented out without its sections" with scenarios {
  expect_form_9_refused("plan Choice by part", "# plan Choice by part", line: 44)
}

test "names and comments that only look like those slips are accepted" with scenarios {
  plans = """
    # plan Choice by part: pass 50%
    #   section: marks 1; draw 4
    #   section: marks 2; from algebra; draw 3; answer 2
    #   section: marks 2; from geometry; draw 3; answer 2

    plan Free choice: pass 60%
    # plan Free choice: pass 50%
      section: marks 1; draw 4
      # plan for next year: offer seven
      section: marks 2; draw 6; answer 4
    """
  top = form_9.cut_text("plan Choice by part").0
    .replace("A1:", "A1 (whirlpool):")
    .replace("A10:", "A10 (needs vectors):")
    .replace("Abroad:", "New pupils (Kharkiv):")
    .replace("Online:", "Online, no setbacks here:")
  expected = """
    PASS CHANCES

    Group (pupils)                No choice  Free choice
    Stayed (12)                       97.1%        87.1%
    New pupils (Kharkiv) (7)          55.8%        49.0%
    Online, no setbacks here (6)      47.9%        37.4%
    Moved twice (3)                   45.4%        31.0%

    Worst-placed                      45.4%        31.0%
    Expected passes                    19.8         17.1
    Pass mark                       6 of 12      8 of 12

    Recommended plan: No choice
    Worst placed under it: Moved twice, at 45.4%

    LUCK OF THE DRAW (No choice)

    Group                     Unluckiest  Overall  Luckiest  Too little taught  Draw's share
    Stayed                         95.5%    97.1%     97.9%               0.0%          1.2%
    New pupils (Kharkiv)           18.6%    55.8%     77.5%              11.9%          8.1%
    Online, no setbacks here        0.5%    47.9%     97.9%              39.1%         45.8%
    Moved twice                     3.1%    45.4%     92.8%              40.0%         33.2%

    {luck_legend}

    CATCH-UP LESSONS (No choice)

    Lesson       Expected passes  Worst-placed
    vectors                 22.3         63.5%
    circles                 22.3         45.4%
    triangles               21.6         45.4%
    quadratics              20.8         49.8%
    functions               20.8         49.8%
    equations               20.6         47.9%
    (no lesson)             19.8         45.4%

    Group                       Now  After vectors  Its own best lesson  After that
    Stayed                    97.1%          97.1%
    New pupils (Kharkiv)      55.8%          70.5%            triangles       81.9%
    Online, no setbacks here  47.9%          63.5%              circles       72.1%
    Moved twice               45.4%          64.1%            equations       72.1%

    Best catch-up lesson: vectors
    """
  with_tool(() => {
    write_file("exam", top + plans)
    expect run_command("exam") == CommandResult { stdout: "{expected}\n" }
  })
}
