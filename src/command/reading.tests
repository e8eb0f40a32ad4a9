// How a file's lines, numbers, names and comments are read, and the slips that refuse it.
import server/scenarios { CommandResult, run_command, write_file }
import ../main { form_9, luck_legend, with_tool }

test "a rate or a pass percentage is read by its value, however it's written" with scenarios {
  text = """
    topics: a
    rates: taught 8e1%; untaught 1,000%
    question 1: marks 1; needs a
    question 2: marks 1; needs a; taught 62,500 %
    group Home: covered a
    group Away: pupils 2
    plan P: pass 5e1%
      section: marks 1; draw 2
    """
  expected = """
    PASS CHANCES

    Group (pupils)           P
    Home (1)             37/40
    Away (2)         199/10000

    Worst-placed     199/10000
    Expected passes    603/625
    Pass mark           1 of 2

    Recommended plan: P
    Worst placed under it: Away, at 199/10000

    LUCK OF THE DRAW (P)

    Group  Unluckiest    Overall   Luckiest  Too little taught  Draw's share
    Home        37/40      37/40      37/40                  0             0
    Away    199/10000  199/10000  199/10000                  1             0

    {luck_legend}

    CATCH-UP LESSONS (P)

    Lesson       Expected passes  Worst-placed
    a                     111/40         37/40
    (no lesson)          603/625     199/10000

    Group        Now  After a  Its own best lesson  After that
    Home       37/40    37/40
    Away   199/10000    37/40                    a       37/40

    Best catch-up lesson: a
    """
  with_tool(() => {
    write_file("exam", text)
    expect run_command("exam --exact") == CommandResult { stdout: "{expected}\n" }
  })
}

test "a file may mix line breaks, apostrophes and cases, and have a colon in a topic"
    with scenarios {
  text = [
    "\u{feff}# Form 9\r",
    "topics: Об’єм тіл, angles: special needs\r\n",
    "Rates: taught 80%; untaught 10%\u{2028}",
    "lesson angles: special needs: hours 2; needs ОБ'ЄМ  ТІЛ\n",
    "question 1: marks 1; needs обʼєм тіл\r\n",
    "question 2: marks 1; needs Angles: special needs\n",
    "# arrived in May\u{2029}",
    "group А: pupils 4; covered об'єм тіл\u{85}",
    "group Б: pupils 2\n",
    "plan Один: pass 1\n",
    "section: marks 1; draw 1",
  ].join("")
  expected = """
    PASS CHANCES

    Group (pupils)     Один
    А (4)             45.0%
    Б (2)             10.0%

    Worst-placed      10.0%
    Expected passes     2.0
    Pass mark        1 of 1

    Recommended plan: Один
    Worst placed under it: Б, at 10.0%

    LUCK OF THE DRAW (Один)

    Group  Unluckiest  Overall  Luckiest  Too little taught  Draw's share
    А           10.0%    45.0%     80.0%              50.0%         49.5%
    Б           10.0%    10.0%     10.0%             100.0%          0.0%

    {luck_legend}

    CATCH-UP LESSONS (Один)

    Lesson                 Expected passes  Worst-placed
    angles: special needs              3.4         10.0%
    Об’єм тіл                          2.7         45.0%
    (no lesson)                        2.0         10.0%

    Group    Now  After angles: special needs    Its own best lesson  After that
    А      45.0%                        80.0%  angles: special needs       80.0%
    Б      10.0%                        10.0%              Об’єм тіл       45.0%

    Best catch-up lesson: angles: special needs

    CATCH-UP COURSE (hours: 3)

    Course                            Hours  Plan  Worst-placed  Expected passes
    (none)                                0  Один         10.0%              2.0
    Об’єм тіл                             1  Один         45.0%              2.7
    Об’єм тіл, angles: special needs      3  Один         80.0%              4.8

    Group    Now  After the course
    А      45.0%             80.0%
    Б      10.0%             80.0%

    Best course: Об’єм тіл, angles: special needs
    Plan after it: Один
    """
  with_tool(() => {
    write_file("exam", text)
    expect run_command("exam --hours 3 --plan ОДИН") == CommandResult { stdout: "{expected}\n" }
  })
}

test "a plan that would have to repeat a question refuses the file" with scenarios {
  text = """
    topics: a
    rates: taught 80%; untaught 10%
    question 1: marks 1; pool x
    question 2: marks 1; pool x
    question 3: marks 1; needs a
    group G:
    plan P: pass 1
      section: marks 1; from x; draw 2
      section: marks 1; draw 2
    """
  with_tool(() => {
    write_file("exam", text)
    expect run_command("exam") == CommandResult {
      exit_code: 1,
      stderr: "fair-exams: exam, line 7: this plan's sections can't all be filled without "
        + "repeating a question\n",
    }
  })
}

fn expect_form_9_refused(right: Str, wrong: Str, line: Int) {
  with_tool(() => {
    write_file("exam", form_9.replace(right, wrong))
    result = run_command("exam")
    expect result.exit_code == 1 and result.stdout == ""
    expect result.stderr.starts_with("fair-exams: exam, line {line}: ")
  })
}

test "a field that's lost in a name refuses the file" with scenarios {
  (right, wrong, line) = each(
    ("group Abroad:", "group Abroad (setback 15%):", 34),
    ("A10: marks 1; needs vectors", "A10 (needs vectors): marks 1", 18),
    ("pool geometry; needs vectors", "pool needs vectors", 31),
    ("Abroad: pupils 7;", "Abroad 7 pupils:", 34),
  )
  expect_form_9_refused(right, wrong, line)
}

test "a plan's line can't be commented out without its sections" with scenarios {
  expect_form_9_refused("plan Choice by part", "# plan Choice by part", line: 44)
}

test "a commented-out plan line is found and numbered with any line breaks" with scenarios {
  text = [
    "topics: a\r",
    "rates: taught 80%; untaught 10%\r",
    "question 1: marks 1; pool x\r",
    "question 2: marks 1; pool x\r",
    "question 3: marks 1; needs a\r",
    "group G:\r",
    "plan P: pass 1\r",
    "  section: marks 1; from x; draw 2\r",
    "## PLAN Q (old): Pass 50%\r",
    "\r",
    "# a remark\r",
    "  section: marks 1; draw 1\r",
  ].join("")
  with_tool(() => {
    write_file("exam", text)
    expect run_command("exam") == CommandResult {
      exit_code: 1,
      stderr: "fair-exams: exam, line 12: the plan on line 9 is commented out, so this section "
        + "would join plan 'P'. Comment out its sections too, or delete that line\n",
    }
  })
}

test "names and comments that only look like those slips are accepted" with scenarios {
  plans = """
    # plan Choice by part: pass 50%
    #   section: marks 1; draw 4
    #   section: marks 2; from algebra; draw 3; answer 2
    #   section: marks 2; from geometry; draw 3; answer 2

    plan Free choice: pass 60%
    # plan Free choice: pass 50%
      section: marks 1; draw 4
      # plan for next year: offer seven
      section: marks 2; draw 6; answer 4
    """
  top = form_9.cut_text("plan Choice by part").0
    .replace("A1:", "A1 (whirlpool):")
    .replace("A10:", "A10 (needs vectors):")
    .replace("Abroad:", "New pupils (Kharkiv):")
    .replace("Online:", "Online, no setbacks here:")
  expected = """
    PASS CHANCES

    Group (pupils)                No choice  Free choice
    Stayed (12)                       97.1%        87.1%
    New pupils (Kharkiv) (7)          55.8%        49.0%
    Online, no setbacks here (6)      47.9%        37.4%
    Moved twice (3)                   45.4%        31.0%

    Worst-placed                      45.4%        31.0%
    Expected passes                    19.8         17.1
    Pass mark                       6 of 12      8 of 12

    Recommended plan: No choice
    Worst placed under it: Moved twice, at 45.4%

    LUCK OF THE DRAW (No choice)

    Group                     Unluckiest  Overall  Luckiest  Too little taught  Draw's share
    Stayed                         95.5%    97.1%     97.9%               0.0%          1.2%
    New pupils (Kharkiv)           18.6%    55.8%     77.5%              11.9%          8.1%
    Online, no setbacks here        0.5%    47.9%     97.9%              39.1%         45.8%
    Moved twice                     3.1%    45.4%     92.8%              40.0%         33.2%

    {luck_legend}

    CATCH-UP LESSONS (No choice)

    Lesson       Expected passes  Worst-placed
    vectors                 22.3         63.5%
    circles                 22.3         45.4%
    triangles               21.6         45.4%
    quadratics              20.8         49.8%
    functions               20.8         49.8%
    equations               20.6         47.9%
    (no lesson)             19.8         45.4%

    Group                       Now  After vectors  Its own best lesson  After that
    Stayed                    97.1%          97.1%
    New pupils (Kharkiv)      55.8%          70.5%            triangles       81.9%
    Online, no setbacks here  47.9%          63.5%              circles       72.1%
    Moved twice               45.4%          64.1%            equations       72.1%

    Best catch-up lesson: vectors
    """
  with_tool(() => {
    write_file("exam", top + plans)
    expect run_command("exam") == CommandResult { stdout: "{expected}\n" }
  })
}
