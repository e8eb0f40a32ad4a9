// The table of pass chances, and the plan that's recommended.
import server/scenarios { run_command, write_file }
import ../main { sample, with_tool }

test "plans are compared, and one is recommended" with scenarios {
  expected = """
    PASS CHANCES

    Group (pupils)    Fixed  Choice
    Київ (5)          80.0%   80.0%
    Львів (2)         40.0%   60.0%

    Worst-placed      40.0%   60.0%
    Expected passes     4.8     5.2
    Pass mark        2 of 2  2 of 2

    Recommended plan: Choice
    Worst placed under it: Львів, at 60.0%
    """
  with_tool(() => {
    expect run_command("exam").stdout.starts_with(expected)
    expect run_command("exam --exact").stdout.contains("Львів, at 3/5\n")
  })
}

test "ties between plans and between groups are named" with scenarios {
  with_tool(() => {
    write_file("exam", sample.replace("pass 2", "pass 0"))
    expect run_command("exam").stdout
      .contains("Київ, Львів, at 100.0%\nJust as good for the worst placed: Choice\n")
  })
}

test "chances that only round alike aren't called a tie" with scenarios {
  close_call = """
    topics: a
    rates: taught 50.02%; untaught 50.01%
    question 1: marks 1; needs a; untaught 50%
    question 2: marks 2; needs a
    group Taught: covered a
    group Untaught:
    plan One: pass 1
      section: marks 1; draw 1
    plan Two: pass 2
      section: marks 2; draw 1
    """
  with_tool(() => {
    write_file("exam", close_call)
    expect run_command("exam").stdout
      .contains("Recommended plan: Two\nWorst placed under it: Untaught, at 50.0%\n\nLUCK")
  })
}
