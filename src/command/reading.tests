// How a file's lines, names and comments are read, and the slips that refuse it.
import server/scenarios { CommandResult, run_command, write_file }
import ../main { form_9, luck_legend, with_tool }

fn expect_form_9_refused(right: Str, wrong: Str, line: Int) {
  with_tool(() => {
    write_file("exam", form_9.replace(right, wrong))
    result = run_command("exam")
    expect result.exit_code == 1 and result.stdout == ""
    expect result.stderr.starts_with("fair-exams: exam, line {line}: ")
  })
}

test "a field that's lost in a name refuses the file" with scenarios {
  (right, wrong, line) = each(
    ("group Abroad:", "group Abroad (setback 15%):", 34),
    ("A10: marks 1; needs vectors", "A10 (needs vectors): marks 1", 18),
    ("pool geometry; needs vectors", "pool needs vectors", 31),
    ("Abroad: pupils 7;", "Abroad 7 pupils:", 34),
  )
  expect_form_9_refused(right, wrong, line)
}

test "a plan's line can't be commented out without its sections" with scenarios {
  expect_form_9_refused("plan Choice by part", "# plan Choice by part", line: 44)
}

test "names and comments that only look like those slips are accepted" with scenarios {
  plans = """
    # plan Choice by part: pass 50%
    #   section: marks 1; draw 4
    #   section: marks 2; from algebra; draw 3; answer 2
    #   section: marks 2; from geometry; draw 3; answer 2

    plan Free choice: pass 60%
    # plan Free choice: pass 50%
      section: marks 1; draw 4
      # plan for next year: offer seven
      section: marks 2; draw 6; answer 4
    """
  top = form_9.cut_text("plan Choice by part").0
    .replace("A1:", "A1 (whirlpool):")
    .replace("A10:", "A10 (needs vectors):")
    .replace("Abroad:", "New pupils (Kharkiv):")
    .replace("Online:", "Online, no setbacks here:")
  expected = """
    PASS CHANCES

    Group (pupils)                No choice  Free choice
    Stayed (12)                       97.1%        87.1%
    New pupils (Kharkiv) (7)          55.8%        49.0%
    Online, no setbacks here (6)      47.9%        37.4%
    Moved twice (3)                   45.4%        31.0%

    Worst-placed                      45.4%        31.0%
    Expected passes                    19.8         17.1
    Pass mark                       6 of 12      8 of 12

    Recommended plan: No choice
    Worst placed under it: Moved twice, at 45.4%

    LUCK OF THE DRAW (No choice)

    Group                     Unluckiest  Overall  Luckiest  Too little taught  Draw's share
    Stayed                         95.5%    97.1%     97.9%               0.0%          1.2%
    New pupils (Kharkiv)           18.6%    55.8%     77.5%              11.9%          8.1%
    Online, no setbacks here        0.5%    47.9%     97.9%              39.1%         45.8%
    Moved twice                     3.1%    45.4%     92.8%              40.0%         33.2%

    {luck_legend}

    CATCH-UP LESSONS (No choice)

    Lesson       Expected passes  Worst-placed
    vectors                 22.3         63.5%
    circles                 22.3         45.4%
    triangles               21.6         45.4%
    quadratics              20.8         49.8%
    functions               20.8         49.8%
    equations               20.6         47.9%
    (no lesson)             19.8         45.4%

    Group                       Now  After vectors  Its own best lesson  After that
    Stayed                    97.1%          97.1%
    New pupils (Kharkiv)      55.8%          70.5%            triangles       81.9%
    Online, no setbacks here  47.9%          63.5%              circles       72.1%
    Moved twice               45.4%          64.1%            equations       72.1%

    Best catch-up lesson: vectors
    """
  with_tool(() => {
    write_file("exam", top + plans)
    expect run_command("exam") == CommandResult { stdout: "{expected}\n" }
  })
}
