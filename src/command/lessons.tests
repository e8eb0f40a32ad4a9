// The advice on single catch-up lessons.
import server/scenarios { run_command, write_file }
import ../main { sample, with_tool }

test "the best catch-up lesson is named" with scenarios {
  expected = """
    CATCH-UP LESSONS (Choice)

    Lesson       Expected passes  Worst-placed
    дроби                    5.6         80.0%
    (no lesson)              5.2         60.0%

    Group    Now  After дроби  Its own best lesson  After that
    Київ   80.0%        80.0%
    Львів  60.0%        80.0%                дроби       80.0%

    Best catch-up lesson: дроби
    """
  with_tool(() => {
    expect run_command("exam").stdout.contains(expected)
    write_file("exam", sample.replace("pass 2", "pass 0"))
    expect run_command("exam").stdout.contains("No single lesson would raise a pass chance.\n")
  })
}

// Each piece of advice differs from what a slip would give. The recommended plan and the class's
// best lesson are neither first nor last. Few gains as much from a as from c, but c also helps
// Many.
const divided_class = """
  topics: a, b, c
  rates: taught 100%; untaught 0%
  question 1: marks 1; needs a
  question 2: marks 1; needs b
  question 3: marks 1; needs b
  question 4: marks 1; needs c
  group Many: pupils 10; covered a
  group Few: covered b
  plan Two: pass 2
    section: marks 1; draw 2
  plan One: pass 1
    section: marks 1; draw 1
  plan Three: pass 3
    section: marks 1; draw 3
  """

test "the advice is for the recommended plan, and a group's may differ from the class's"
    with scenarios {
  expected = """
    CATCH-UP LESSONS (One)

    Lesson       Expected passes  Worst-placed
    b                        8.0         50.0%
    c                        5.8         50.0%
    a                        3.3         25.0%
    (no lesson)              3.0         25.0%

    Group    Now  After b  Its own best lesson  After that
    Many   25.0%    75.0%                    b       75.0%
    Few    50.0%    50.0%                    c       75.0%

    Best catch-up lesson: b
    """
  with_tool(() => {
    write_file("exam", divided_class)
    output = run_command("exam").stdout
    expect output.contains("Recommended plan: One\n")
    expect output.ends_with("{expected}\n")
  })
}
