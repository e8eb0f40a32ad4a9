import server/scenarios { CommandResult, run_command, write_file }
import ./course_model
import ./model
import ./model_report

// Small enough to work out by hand. Київ was taught all three questions, and Львів only the first.
pub const sample = """
  topics: дроби, кути
  rates: taught 80%; untaught 20%
  question 1: marks 2
  question 2: marks 2; needs дроби
  question 3: marks 2; needs дроби, кути
  group Київ: pupils 5; covered дроби, кути
  group Львів: pupils 2
  plan Fixed: pass 2
    section: marks 2; draw 1
  plan Choice: pass 2
    section: marks 2; draw 2; answer 1
  """

pub const form_9: Str = embed "../examples/form-9.exam"

pub const luck_legend = """
  Unluckiest, luckiest: the pass chance on the group's worst and best paper.
  Too little taught: papers on which taught questions alone can't earn a pass.
  Draw's share: how much of the score's variance comes from which paper is drawn.
  """

pub fn with_tool(scene: fn()) {
  scenarios.run(main, autostart: false, files: [("exam", sample)], scene)
}

test "plans are compared, and one is recommended" with scenarios {
  expected = """
    PASS CHANCES

    Group (pupils)    Fixed  Choice
    Київ (5)          80.0%   80.0%
    Львів (2)         40.0%   60.0%

    Worst-placed      40.0%   60.0%
    Expected passes     4.8     5.2
    Pass mark        2 of 2  2 of 2

    Recommended plan: Choice
    Worst placed under it: Львів, at 60.0%
    """
  with_tool(() => {
    expect run_command("exam").stdout.starts_with(expected)
    expect run_command("exam --exact").stdout.contains("Львів, at 3/5\n")
  })
}

test "ties between plans and between groups are named" with scenarios {
  with_tool(() => {
    write_file("exam", sample.replace("pass 2", "pass 0"))
    expect run_command("exam").stdout
      .contains("Київ, Львів, at 100.0%\nJust as good for the worst placed: Choice\n")
  })
}

test "chances that only round alike aren't called a tie" with scenarios {
  close_call = """
    topics: a
    rates: taught 50.02%; untaught 50.01%
    question 1: marks 1; needs a; untaught 50%
    question 2: marks 2; needs a
    group Taught: covered a
    group Untaught:
    plan One: pass 1
      section: marks 1; draw 1
    plan Two: pass 2
      section: marks 2; draw 1
    """
  with_tool(() => {
    write_file("exam", close_call)
    expect run_command("exam").stdout
      .contains("Recommended plan: Two\nWorst placed under it: Untaught, at 50.0%\n\nLUCK")
  })
}

test "a name can't send commands to the terminal" with scenarios {
  with_tool(() => {
    write_file("exam", sample.replace("Choice", "\u{1b}[2J"))
    expect not run_command("exam").stdout.contains("\u{1b}")
  })
}

test "a mistake in the file exits with 1, and one in the command with 2" with scenarios {
  with_tool(() => {
    write_file("bad", sample.replace("needs дроби", "needs дріб"))
    expect run_command("bad") == CommandResult {
      exit_code: 1,
      stderr: "fair-exams: bad, line 4: 'дріб' isn't on a 'topics:' line\n",
    }

    expect run_command("gone")
      == CommandResult { exit_code: 2, stderr: "fair-exams: gone: no such file or folder\n" }
    expect run_command("").exit_code == 2
  })
}

test "the luck of the draw is shown for each group" with scenarios {
  expected = """
    LUCK OF THE DRAW (Choice)

    Group  Unluckiest  Overall  Luckiest  Too little taught  Draw's share
    Київ        80.0%    80.0%     80.0%               0.0%          0.0%
    Львів       20.0%    60.0%     80.0%              33.3%         33.3%
    """
  with_tool(() => { expect run_command("exam").stdout.contains(expected) })
}

test "score distributions can be shown for any plan" with scenarios {
  expected = """
    SCORES OF Львів (Fixed)

    Score     Chance  This or more  if unluckiest  if luckiest
    0            3/5             1              1            1
    2 (pass)     2/5           2/5            1/5          4/5
    Total          1
    """
  with_tool(() => {
    expect run_command("exam --scores --exact --plan fixed").stdout.ends_with("{expected}\n")
    expect not run_command("exam").stdout.contains("SCORES")
    expect run_command("exam --plan Oral") == CommandResult {
      exit_code: 2,
      stderr: "fair-exams: there's no plan named 'Oral'. The plans are: Fixed, Choice\n",
    }
  })
}

// The lines that aren't blank, with their words one space apart.
pub fn printed_lines(command: Str) -> List<Text> {
  printed = run_command(command).stdout.lines()
  printed.map(line => line.words().list().join(" ")).filter(line => line != "")
}

test "every line of the report matches the model" with scenarios {
  seed = each(0..400)
  var small = model.valid_exam(seed) else return
  if seed >= 200 { small = model.with_lesson_lines(small, seed) }
  if seed >= 300 { small = model.with_setbacks(small, seed) }
  for edit plan in small.plans { plan.pass_mark = min(plan.pass_mark, model.full_marks(plan)) }

  chosen_plan: Int? = if seed % 5 == 0 { seed % small.plans.size } else { none }
  option = if chosen_plan is some(at) { " --plan {small.plans[at].name}" } else { "" }
  with_tool(() => {
    write_file("exam", model.file_text(small))
    expect printed_lines("exam --exact --scores{option}") == model_report.lines(small, chosen_plan)
  })
}

// This code makes a terminal hide all the text after it.
test "a name in an error message can't send commands to the terminal" with scenarios {
  with_tool(() => {
    write_file("exam", sample.replace(each("Choice", "pupils 2"), "\u{1b}[8m"))
    complaint = run_command("exam --plan Oral").stderr
    expect complaint.contains("[8m") and not complaint.contains("\u{1b}")
  })
}

test "the luckiest paper is found for each mark separately" with scenarios {
  shared_pools = """
    topics: t
    rates: taught 80%; untaught 0%
    question 1: marks 1; pool a; taught 30%
    question 2: marks 1; pool b; taught 10%
    question 3: marks 1; pool c; taught 30%
    question 4: marks 1; pool d; taught 90%
    question 5: marks 1; pool d; taught 60%
    question 6: marks 1; pool d; taught 50%
    group All: pupils 1
    plan Shared: pass 2
      section: marks 1; from a, d; draw 1
      section: marks 1; from b, c; draw 1
      section: marks 1; from c, d; draw 3; answer 1
    """
  expected = """
    PASS CHANCES

    Group (pupils)   Shared
    All (1)           42.2%

    Worst-placed      42.2%
    Expected passes     0.4
    Pass mark        2 of 3

    Recommended plan: Shared
    Worst placed under it: All, at 42.2%

    LUCK OF THE DRAW (Shared)

    Group  Unluckiest  Overall  Luckiest  Too little taught  Draw's share
    All         23.4%    42.2%     58.2%               0.0%          7.6%

    {luck_legend}

    CATCH-UP LESSONS (Shared)

    No single lesson would raise a pass chance.

    SCORES OF All (Shared)

    Score     Chance  This or more  if unluckiest  if luckiest
    0           7.6%        100.0%         100.0%       100.0%
    1          50.2%         92.4%          74.8%        96.4%
    2 (pass)   38.0%         42.2%          23.4%        58.2%
    3 (pass)    4.2%          4.2%           1.8%         8.1%
    Total     100.0%
    """
  with_tool(() => {
    write_file("exam", shared_pools)
    expect run_command("exam --scores").stdout == "{expected}\n"

    write_file("exam", shared_pools.replace("pass 2", "pass 3"))
    expect run_command("exam").stdout.contains("All          1.8%     4.2%      8.1%")
  })
}

test "a question with a mistyped pool is listed under each plan that leaves it out" with scenarios {
  expected = """
    PASS CHANCES

    Group (pupils)   No choice  Choice by part  Free choice
    Stayed (12)          97.0%           97.9%        97.9%
    Abroad (7)           55.8%           58.6%        81.2%
    Online (6)           54.0%           78.6%        73.1%
    Moved twice (3)      58.8%           67.0%        66.7%

    Worst-placed         54.0%           58.6%        66.7%
    Expected passes       20.5            22.6         23.8
    Pass mark          6 of 12         6 of 12      6 of 12

    Left out of No choice (marks 2; pool geometyr): C5
    Left out of Choice by part (marks 2; pool geometyr): C5

    Recommended plan: Free choice
    Worst placed under it: Moved twice, at 66.7%
    """
  with_tool(() => {
    write_file("exam", form_9)
    expect not run_command("exam").stdout.contains("Left out")

    write_file("exam", form_9.replace("geometry; needs vectors", "geometyr; needs vectors"))
    expect run_command("exam").stdout.starts_with(expected)
  })
}

test "questions that are left out are grouped by marks and pool, whatever --plan says"
    with scenarios {
  slips = """
    topics: дроби, кути
    rates: taught 80%; untaught 10%
    question 1: marks 2; pool алгебра; needs дроби
    question 2: marks 2; pool Геометрія; needs кути
    question 3: marks 3; pool алгебра; needs дроби
    question 4: marks 2; needs кути
    question 5: marks 2; pool геометрія; needs кути
    question 6: marks 2; pool алгебра; needs дроби, кути
    group А: pupils 12; covered дроби
    group Б: pupils 5; covered кути
    plan Алгебра: pass 50%
      section: marks 2; from алгебра; draw 2
    plan Усе: pass 50%
      section: marks 2; draw 3; answer 2
    """
  expected = """
    Pass mark          2 of 4    2 of 4

    Left out of Алгебра (marks 2; pool Геометрія): 2, 5
    Left out of Алгебра (marks 3; pool алгебра): 3
    Left out of Алгебра (marks 2; no pool): 4
    Left out of Усе (marks 3; pool алгебра): 3

    Recommended plan: Усе
    """
  with_tool(() => {
    write_file("exam", slips)
    expect run_command("exam --plan Алгебра --exact").stdout.contains(expected)

    // A line takes its spelling from its own first question, and not from the pool's.
    write_file("exam", slips.replace("marks 3; pool алгебра", "marks 3; pool АЛГЕБРА"))
    expect run_command("exam").stdout.contains("Left out of Усе (marks 3; pool АЛГЕБРА): 3\n")
  })
}

test "a mistyped question that still fits another section isn't listed" with scenarios {
  still_drawn = """
    topics: fractions, angles
    rates: taught 80%; untaught 10%
    question 1: marks 1; pool algebra; needs fractions
    question 2: marks 1; pool algebra; needs fractions
    question 3: marks 1; pool algerba; needs angles
    group A: pupils 4; covered fractions
    plan Mixed: pass 2
      section: marks 1; from algebra; draw 1
      section: marks 1; draw 1
    """
  with_tool(() => {
    write_file("exam", still_drawn)
    expect run_command("exam").stdout
      .contains("2 of 2\n\nRecommended plan: Mixed\nWorst placed under it: A, at 36.0%\n")
  })
}

test "every line of a report with a course matches the model" with scenarios {
  seed = each(200..400)
  var small = course_model.small_exam(seed) else return
  if seed >= 300 { small = model.with_setbacks(small, seed) }
  hours = 1 + seed % 6
  chosen_plan: Int? = if seed % 5 == 0 { seed % small.plans.size } else { none }
  option = if chosen_plan is some(at) { " --plan {small.plans[at].name}" } else { "" }
  with_tool(() => {
    write_file("exam", model.file_text(small))
    expect printed_lines("exam --exact --scores --hours {hours}{option}")
      == model_report.lines(small, chosen_plan, hours)
  })
}

// A small exam, all but its `topics:` line, which has to list t1.
pub const after_topics = """
  rates: taught 80%; untaught 10%
  question 1: marks 1; needs t1
  group A: pupils 2
  plan P: pass 1
    section: marks 1; draw 1
  """

fn expect_form_9_refused(right: Str, wrong: Str, line: Int) {
  with_tool(() => {
    write_file("exam", form_9.replace(right, wrong))
    result = run_command("exam")
    expect result.exit_code == 1 and result.stdout == ""
    expect result.stderr.starts_with("fair-exams: exam, line {line}: ")
  })
}

test "a field that's lost in a name refuses the file" with scenarios {
  (right, wrong, line) = each(
    ("group Abroad:", "group Abroad (setback 15%):", 34),
    ("A10: marks 1; needs vectors", "A10 (needs vectors): marks 1", 18),
    ("pool geometry; needs vectors", "pool needs vectors", 31),
    ("Abroad: pupils 7;", "Abroad 7 pupils:", 34),
  )
  expect_form_9_refused(right, wrong, line)
}

test "a plan's line can't be commented out without its sections" with scenarios {
  expect_form_9_refused("plan Choice by part", "# plan Choice by part", line: 44)
}

test "names and comments that only look like those slips are accepted" with scenarios {
  plans = """
    # plan Choice by part: pass 50%
    #   section: marks 1; draw 4
    #   section: marks 2; from algebra; draw 3; answer 2
    #   section: marks 2; from geometry; draw 3; answer 2

    plan Free choice: pass 60%
    # plan Free choice: pass 50%
      section: marks 1; draw 4
      # plan for next year: offer seven
      section: marks 2; draw 6; answer 4
    """
  top = form_9.cut_text("plan Choice by part").0
    .replace("A1:", "A1 (whirlpool):")
    .replace("A10:", "A10 (needs vectors):")
    .replace("Abroad:", "New pupils (Kharkiv):")
    .replace("Online:", "Online, no setbacks here:")
  expected = """
    PASS CHANCES

    Group (pupils)                No choice  Free choice
    Stayed (12)                       97.1%        87.1%
    New pupils (Kharkiv) (7)          55.8%        49.0%
    Online, no setbacks here (6)      47.9%        37.4%
    Moved twice (3)                   45.4%        31.0%

    Worst-placed                      45.4%        31.0%
    Expected passes                    19.8         17.1
    Pass mark                       6 of 12      8 of 12

    Recommended plan: No choice
    Worst placed under it: Moved twice, at 45.4%

    LUCK OF THE DRAW (No choice)

    Group                     Unluckiest  Overall  Luckiest  Too little taught  Draw's share
    Stayed                         95.5%    97.1%     97.9%               0.0%          1.2%
    New pupils (Kharkiv)           18.6%    55.8%     77.5%              11.9%          8.1%
    Online, no setbacks here        0.5%    47.9%     97.9%              39.1%         45.8%
    Moved twice                     3.1%    45.4%     92.8%              40.0%         33.2%

    {luck_legend}

    CATCH-UP LESSONS (No choice)

    Lesson       Expected passes  Worst-placed
    vectors                 22.3         63.5%
    circles                 22.3         45.4%
    triangles               21.6         45.4%
    quadratics              20.8         49.8%
    functions               20.8         49.8%
    equations               20.6         47.9%
    (no lesson)             19.8         45.4%

    Group                       Now  After vectors  Its own best lesson  After that
    Stayed                    97.1%          97.1%
    New pupils (Kharkiv)      55.8%          70.5%            triangles       81.9%
    Online, no setbacks here  47.9%          63.5%              circles       72.1%
    Moved twice               45.4%          64.1%            equations       72.1%

    Best catch-up lesson: vectors
    """
  with_tool(() => {
    write_file("exam", top + plans)
    expect run_command("exam") == CommandResult { stdout: "{expected}\n" }
  })
}
