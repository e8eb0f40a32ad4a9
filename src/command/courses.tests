// Catch-up courses, which `--hours` asks for.
import server/scenarios { CommandResult, run_command, write_file }
import ../main { after_topics, form_9, with_tool }

test "the best course needn't have the best single lesson" with scenarios {
  expected = """
    CATCH-UP COURSE (hours: 2)

    Course              Hours         Plan  Worst-placed  Expected passes
    (none)                  0  Free choice         66.7%             23.8
    vectors                 1  Free choice         81.2%             25.6
    equations, circles      2  Free choice         90.3%             26.2

    Group          Now  After the course
    Stayed       97.9%             97.9%
    Abroad       81.2%             90.3%
    Online       73.1%             90.3%
    Moved twice  66.7%             90.3%

    Best course: equations, circles
    Plan after it: Free choice
    """
  with_tool(() => {
    write_file("exam", form_9)
    usual = run_command("exam").stdout
    expect run_command("exam --hours 2") == CommandResult { stdout: "{usual}\n{expected}\n" }
  })
}

test "lesson lines change both the single lessons and the course" with scenarios {
  lesson_lines = """
    lesson equations: hours 2; needs fractions
    lesson quadratics: hours 2; needs equations
    lesson functions: needs equations
    lesson circles: needs triangles
    lesson vectors: hours 3; needs triangles
    """
  expected = """
    CATCH-UP LESSONS (Free choice)

    Lesson       Expected passes  Worst-placed
    vectors                 25.0         81.2%
    circles                 24.9         66.7%
    triangles               24.8         66.7%
    quadratics              24.6         66.7%
    functions               24.6         66.7%
    equations               24.5         73.1%
    (no lesson)             23.8         66.7%

    Group          Now  After vectors  Its own best lesson  After that
    Stayed       97.9%          97.9%
    Abroad       81.2%          81.2%            triangles       95.1%
    Online       73.1%          85.6%              circles       90.3%
    Moved twice  66.7%          81.2%            equations       90.3%

    Best catch-up lesson: vectors

    CATCH-UP COURSE (hours: 5)

    Course                                    Hours         Plan  Worst-placed  Expected passes
    (none)                                        0  Free choice         66.7%             23.8
    circles                                       1  Free choice         66.7%             24.9
    equations                                     2  Free choice         73.1%             24.5
    equations, circles                            3  Free choice         81.2%             25.6
    equations, triangles, circles                 4  Free choice         90.3%             26.7
    equations, functions, triangles, circles      5  Free choice         95.1%             27.1

    Group          Now  After the course
    Stayed       97.9%             97.9%
    Abroad       81.2%             97.1%
    Online       73.1%             95.1%
    Moved twice  66.7%             95.1%

    Best course: equations, functions, triangles, circles
    Plan after it: Free choice
    """
  with_tool(() => {
    write_file("exam", form_9 + lesson_lines)
    expect run_command("exam --hours 5").stdout.ends_with("{expected}\n")
  })
}

test "topics that only help together are listed in teaching order, before the scores"
    with scenarios {
  together = """
    topics: рівняння, кути, дроби
    rates: taught 80%; untaught 10%
    lesson рівняння: needs дроби
    question 1: marks 1; needs дроби, рівняння
    question 2: marks 1; needs кути
    group А: pupils 3; covered кути
    group Б: pupils 5; covered рівняння, кути, дроби
    plan Одне: pass 1
      section: marks 1; draw 1
    """
  expected = """
    No single lesson would raise a pass chance.

    CATCH-UP COURSE (hours: 2)

    Course           Hours  Plan  Worst-placed  Expected passes
    (none)               0  Одне          9/20           107/20
    дроби, рівняння      2  Одне           4/5             32/5

    Group   Now  After the course
    А      9/20               4/5
    Б       4/5               4/5

    Best course: дроби, рівняння
    Plan after it: Одне

    SCORES OF А (Одне)
    """
  with_tool(() => {
    write_file("exam", together)
    expect run_command("exam --hours 2 --scores --exact").stdout.contains(expected)
  })
}

test "a course may go with another plan, unless --plan names one" with scenarios {
  two_plans = """
    topics: sets, graphs, angles
    rates: taught 80%; untaught 10%
    lesson angles: hours 3
    question E1: marks 1; pool easy; taught 60%
    question E2: marks 1; pool easy; needs angles; taught 100%; untaught 50%
    question H1: marks 1; pool hard; needs sets; taught 75%
    question H2: marks 1; pool hard; needs graphs; taught 75%
    group Stayed: pupils 20; covered sets, graphs, angles
    group Moved: pupils 2
    plan Easy: pass 1
      section: marks 1; from easy; draw 1
    plan Hard: pass 1
      section: marks 1; from hard; draw 1
    """
  expected = """
    Best catch-up lesson: angles

    CATCH-UP COURSE (hours: 2)

    Course        Hours  Plan  Worst-placed  Expected passes
    (none)            0  Easy         55.0%             17.1
    sets, graphs      2  Hard         75.0%             16.5

    Group     Now  After the course
    Stayed  80.0%             75.0%
    Moved   55.0%             75.0%

    Best course: sets, graphs
    Plan after it: Hard
    """
  with_tool(() => {
    write_file("exam", two_plans)
    expect run_command("exam --hours 2").stdout.ends_with("{expected}\n")
    expect run_command("exam --hours 2 --plan Easy").stdout
      .ends_with("angles\n\nCATCH-UP COURSE (hours: 2)\n\nNo course would help in that time.\n")
  })
}

test "courses that tie go by hours and then the syllabus, and plans by their order" with scenarios {
  ties = """
    topics: ratios, powers, logs, surds, roots, sets
    rates: taught 80%; untaught 20%
    lesson ratios: hours 3
    lesson powers: needs sets
    lesson logs: needs powers
    lesson surds: hours 2
    question 1: marks 1; needs ratios
    question 2: marks 1; needs surds
    question 3: marks 1; needs logs, roots
    group Online: pupils 4; covered powers
    plan First: pass 1
      section: marks 1; draw 3; answer 1
    plan Second: pass 100%
      section: marks 1; draw 3; answer 1
    """
  expected = """
    Best catch-up lesson: ratios

    CATCH-UP COURSE (hours: 100)

    Course       Hours   Plan  Worst-placed  Expected passes
    (none)           0  First         20.0%              0.8
    logs, roots      2  First         80.0%              3.2

    Group     Now  After the course
    Online  20.0%             80.0%

    Best course: logs, roots
    Plan after it: First
    """
  with_tool(() => {
    write_file("exam", ties)
    expect run_command("exam --hours 100").stdout.ends_with("{expected}\n")
  })
}

test "--hours takes only a whole number from 1 to 100" with scenarios {
  hours = each("0", "101", "-1", "1.5", "two", "")
  with_tool(() => {
    result = run_command("exam --hours {hours}")
    expect result.exit_code == 2 and result.stdout == "" and result.stderr.contains("--hours")
  })
}

test "too many courses are refused, even if no question needs their topics" with scenarios {
  topics = List.filled_by(40, at => "t{at + 1}").join(", ")
  with_tool(() => {
    write_file("exam", "topics: {topics}\n{after_topics}")
    expect run_command("exam --hours 20") == CommandResult {
      exit_code: 1,
      stderr: "fair-exams: exam: there are too many courses to compare, as more than 200,000 fit "
        + "into 20 hours. Try fewer hours\n",
    }
  })
}

test "needs that go in a circle refuse the file, even without --hours" with scenarios {
  circle = "lesson t1: needs t2\nlesson t2: needs t3\nlesson t3: hours 2; needs t1"
  with_tool(() => {
    write_file("exam", "topics: t1, t2, t3\n{circle}\n{after_topics}")
    expect run_command("exam") == CommandResult {
      exit_code: 1,
      stderr: "fair-exams: exam, line 2: these needs go in a circle: t1 needs t2 needs t3 needs t1\n",
    }
  })
}
