// Setbacks: what they lower, where they stop, and how they're written.
import server/scenarios { CommandResult, run_command, write_file }
import ../main { form_9, luck_legend, printed_lines, with_tool }

const one_set_back = """
  topics: fractions, angles
  rates: taught 80%; untaught 20%
  question 1: marks 1; needs fractions
  question 2: marks 1; needs angles
  group Home: pupils 4; covered fractions
  group Abroad: pupils 2; covered fractions; setback 30%
  group Back: pupils 1; covered fractions; setback 0%
  plan One: pass 1
    section: marks 1; draw 1
  """

test "a setback lowers its own group's chances, and one of 0% is as none" with scenarios {
  expected = """
    PASS CHANCES

    Group (pupils)      One
    Home (4)            1/2
    Abroad (2)         7/20
    Back (1)            1/2

    Worst-placed       7/20
    Expected passes    16/5
    Pass mark        1 of 1

    Recommended plan: One
    Worst placed under it: Abroad, at 7/20

    LUCK OF THE DRAW (One)

    Group   Unluckiest  Overall  Luckiest  Too little taught  Draw's share
    Home           1/5      1/2       4/5                1/2          9/25
    Abroad         1/5     7/20       1/2                1/2          9/91
    Back           1/5      1/2       4/5                1/2          9/25

    {luck_legend}

    CATCH-UP LESSONS (One)

    Lesson       Expected passes  Worst-placed
    angles                     5           1/2
    (no lesson)             16/5          7/20

    Group    Now  After angles  Its own best lesson  After that
    Home     1/2           4/5               angles         4/5
    Abroad  7/20           1/2               angles         1/2
    Back     1/2           4/5               angles         4/5

    Best catch-up lesson: angles

    SCORES OF Home (One)

    Score     Chance  This or more  if unluckiest  if luckiest
    0            1/2             1              1            1
    1 (pass)     1/2           1/2            1/5          4/5
    Total          1

    SCORES OF Abroad (One)

    Score     Chance  This or more  if unluckiest  if luckiest
    0          13/20             1              1            1
    1 (pass)    7/20          7/20            1/5          1/2
    Total          1

    SCORES OF Back (One)

    Score     Chance  This or more  if unluckiest  if luckiest
    0            1/2             1              1            1
    1 (pass)     1/2           1/2            1/5          4/5
    Total          1
    """
  with_tool(() => {
    write_file("exam", one_set_back)
    expect run_command("exam --exact --scores") == CommandResult { stdout: "{expected}\n" }
  })
}

test "a setback with no % sign, or above 100%, refuses the file" with scenarios {
  (right, wrong, line) = each(("30%", "30", 6), ("0%", "100.01%", 7))
  with_tool(() => {
    write_file("exam", one_set_back.replace("setback {right}", "setback {wrong}"))
    expect run_command("exam") == CommandResult {
      exit_code: 1,
      stderr: "fair-exams: exam, line {line}: 'setback' takes 0% to 100%, with at most two "
        + "decimals, not '{wrong}'\n",
    }
  })
}

test "with a setback, form 9 has another worst-placed group and another course" with scenarios {
  expected = """
    PASS CHANCES

    Group (pupils)   No choice  Choice by part  Free choice
    Stayed (12)          97.1%           97.9%        97.9%
    Abroad (7)           33.1%           35.2%        59.8%
    Online (6)           47.9%           71.6%        73.1%
    Moved twice (3)      45.4%           65.0%        66.7%

    Worst-placed         33.1%           35.2%        59.8%
    Expected passes       18.2            20.5         22.3
    Pass mark          6 of 12         6 of 12      6 of 12

    Recommended plan: Free choice
    Worst placed under it: Abroad, at 59.8%

    LUCK OF THE DRAW (Free choice)

    Group        Unluckiest  Overall  Luckiest  Too little taught  Draw's share
    Stayed            97.9%    97.9%     97.9%               0.0%          0.0%
    Abroad             2.4%    59.8%     85.4%               3.1%         18.5%
    Online             0.5%    73.1%     97.9%              10.1%         39.8%
    Moved twice        0.5%    66.7%     97.9%              15.1%         37.3%

    {luck_legend}

    CATCH-UP LESSONS (Free choice)

    Lesson       Expected passes  Worst-placed
    vectors                 24.3         71.1%
    circles                 24.1         66.7%
    triangles               23.7         66.7%
    quadratics              23.2         59.8%
    functions               23.2         59.8%
    equations               23.0         59.8%
    (no lesson)             22.3         59.8%

    Group          Now  After vectors  Its own best lesson  After that
    Stayed       97.9%          97.9%
    Abroad       59.8%          71.1%            triangles       78.9%
    Online       73.1%          85.6%              circles       90.3%
    Moved twice  66.7%          81.2%            equations       90.3%

    Best catch-up lesson: vectors

    CATCH-UP COURSE (hours: 2)

    Course              Hours         Plan  Worst-placed  Expected passes
    (none)                  0  Free choice         59.8%             22.3
    vectors                 1  Free choice         71.1%             24.3
    triangles, vectors      2  Free choice         81.2%             25.2

    Group          Now  After the course
    Stayed       97.9%             97.9%
    Abroad       59.8%             83.3%
    Online       73.1%             85.6%
    Moved twice  66.7%             81.2%

    Best course: triangles, vectors
    Plan after it: Free choice
    """
  with_tool(() => {
    write_file("exam", form_9.replace("group Abroad:", "group Abroad: setback 15%;"))
    expect run_command("exam --hours 2") == CommandResult { stdout: "{expected}\n" }
  })
}

test "a setback applies to a question's own rate, and to one that needs no topic" with scenarios {
  own_rates = """
    topics: дроби, кути
    rates: taught 80%; untaught 10%
    question 1: marks 2; needs дроби; taught 62,5%
    question 2: marks 2; needs кути; untaught 25%
    question 3: marks 2
    group Польща: setback 12,5%; pupils 3; covered дроби
    group Вдома: pupils 5; covered дроби
    plan З вибором: pass 50%
      section: marks 2; draw 2; answer 1
    """
  expected = """
    PASS CHANCES

    Group (pupils)   З вибором
    Польща (3)           37/60
    Вдома (5)           89/120

    Worst-placed         37/60
    Expected passes    667/120
    Pass mark           1 of 2

    Recommended plan: З вибором
    Worst placed under it: Польща, at 37/60

    LUCK OF THE DRAW (З вибором)

    Group   Unluckiest  Overall  Luckiest  Too little taught  Draw's share
    Польща         1/2    37/60     27/40                  0       49/1702
    Вдома          5/8   89/120       4/5                  0       98/2759

    {luck_legend}

    CATCH-UP LESSONS (З вибором)

    Lesson       Expected passes  Worst-placed
    кути                  241/40         27/40
    (no lesson)          667/120         37/60

    Group      Now  After кути  Its own best lesson  After that
    Польща   37/60       27/40                 кути       27/40
    Вдома   89/120         4/5                 кути         4/5

    Best catch-up lesson: кути

    SCORES OF Польща (З вибором)

    Score     Chance  This or more  if unluckiest  if luckiest
    0          23/60             1              1            1
    2 (pass)   37/60         37/60            1/2        27/40
    Total          1

    SCORES OF Вдома (З вибором)

    Score     Chance  This or more  if unluckiest  if luckiest
    0         31/120             1              1            1
    2 (pass)  89/120        89/120            5/8          4/5
    Total          1
    """
  with_tool(() => {
    write_file("exam", own_rates)
    expect run_command("exam --exact --scores") == CommandResult { stdout: "{expected}\n" }
  })
}

test "a setback applies to what a course teaches" with scenarios {
  with_needs = """
    topics: fractions, equations
    rates: taught 80%; untaught 10%
    lesson equations: hours 2; needs fractions
    question 1: marks 1; needs fractions
    question 2: marks 1; needs fractions
    question 3: marks 1; needs equations
    group Home: pupils 10; covered fractions, equations
    group Abroad: pupils 4; covered fractions, equations; setback 35%
    group Moved: pupils 2; setback 5%
    group Online: pupils 3; covered fractions
    plan Short: pass 1
      section: marks 1; draw 1
    plan Long: pass 2
      section: marks 1; draw 3
    """
  expected = """
    PASS CHANCES

    Group (pupils)    Short    Long
    Home (10)         80.0%   89.6%
    Abroad (4)        45.0%   42.5%
    Moved (2)         10.0%    2.8%
    Online (3)        56.7%   67.2%

    Worst-placed      10.0%    2.8%
    Expected passes    11.7    12.7
    Pass mark        1 of 1  2 of 3

    Recommended plan: Short
    Worst placed under it: Moved, at 10.0%

    LUCK OF THE DRAW (Short)

    Group   Unluckiest  Overall  Luckiest  Too little taught  Draw's share
    Home         80.0%    80.0%     80.0%               0.0%          0.0%
    Abroad       45.0%    45.0%     45.0%               0.0%          0.0%
    Moved        10.0%    10.0%     10.0%             100.0%          0.0%
    Online       10.0%    56.7%     80.0%              33.3%         44.3%

    {luck_legend}

    CATCH-UP LESSONS (Short)

    Lesson       Expected passes  Worst-placed
    fractions               12.6         45.0%
    equations               12.4         10.0%
    (no lesson)             11.7         10.0%

    Group     Now  After fractions  Its own best lesson  After that
    Home    80.0%            80.0%
    Abroad  45.0%            45.0%
    Moved   10.0%            53.3%            fractions       53.3%
    Online  56.7%            56.7%            equations       80.0%

    Best catch-up lesson: fractions

    CATCH-UP COURSE (hours: 3)

    Course                Hours   Plan  Worst-placed  Expected passes
    (none)                    0  Short         10.0%             11.7
    fractions                 1  Short         45.0%             12.6
    fractions, equations      3  Short         45.0%             13.7

    Group     Now  After the course
    Home    80.0%             80.0%
    Abroad  45.0%             45.0%
    Moved   10.0%             75.0%
    Online  56.7%             80.0%

    Best course: fractions, equations
    Plan after it: Short
    """
  with_tool(() => {
    write_file("exam", with_needs)
    expect run_command("exam --hours 3") == CommandResult { stdout: "{expected}\n" }
  })
}

test "a setback takes no chance below 0%" with scenarios {
  steep = """
    topics: proofs, sums
    rates: taught 90%; untaught 0%
    question Hard: marks 1; needs proofs; taught 30%
    question Easy: marks 1; needs sums
    group Away: pupils 2; covered sums; setback 40%
    group Lost: covered proofs, sums; setback 100%
    plan Both: pass 1
      section: marks 1; draw 2
    """
  expected = """
    PASS CHANCES

    Group (pupils)     Both
    Away (2)            1/2
    Lost (1)              0

    Worst-placed          0
    Expected passes       1
    Pass mark        1 of 2

    Recommended plan: Both
    Worst placed under it: Lost, at 0

    LUCK OF THE DRAW (Both)

    Group  Unluckiest  Overall  Luckiest  Too little taught  Draw's share
    Away          1/2      1/2       1/2                  0             0
    Lost            0        0         0                  0             0

    {luck_legend}

    CATCH-UP LESSONS (Both)

    No single lesson would raise a pass chance.

    CATCH-UP COURSE (hours: 1)

    No course would help in that time.

    SCORES OF Away (Both)

    Score     Chance  This or more  if unluckiest  if luckiest
    0            1/2             1              1            1
    1 (pass)     1/2           1/2            1/2          1/2
    Total          1

    SCORES OF Lost (Both)

    Score  Chance  This or more  if unluckiest  if luckiest
    0           1             1              1            1
    Total       1
    """
  with_tool(() => {
    write_file("exam", steep)
    expect run_command("exam --exact --scores --hours 1")
      == CommandResult { stdout: "{expected}\n" }
  })
}

test "a setback stops at the untaught rate, unless the question needs no topic" with scenarios {
  text = """
    topics: a, b
    rates: taught 40%; untaught 25%
    question 1: marks 1; needs a
    question 2: marks 1; needs b
    question 3: marks 1
    group G: covered a; setback 30%
    plan P: pass 1
      section: marks 1; draw 1
    """
  expected = """
    PASS CHANCES

    Group (pupils)        P
    G (1)               1/5

    Worst-placed        1/5
    Expected passes     1/5
    Pass mark        1 of 1

    Recommended plan: P
    Worst placed under it: G, at 1/5

    LUCK OF THE DRAW (P)

    Group  Unluckiest  Overall  Luckiest  Too little taught  Draw's share
    G            1/10      1/5       1/4                1/3          1/32

    {luck_legend}

    CATCH-UP LESSONS (P)

    No single lesson would raise a pass chance.
    """
  with_tool(() => {
    write_file("exam", text)
    expect run_command("exam --exact") == CommandResult { stdout: "{expected}\n" }
  })
}

// Taken down to 10%, question 1 would be harder for Covered than for Missed, whom a lesson would
// harm.
test "a setback never leaves a group worse off for having covered a topic" with scenarios {
  below_a_guess = """
    topics: a
    rates: taught 40%; untaught 25%
    question 1: marks 1; needs a
    question 2: marks 2
    group Covered: covered a; setback 30%
    group Missed: setback 30%
    plan Topic: pass 1
      section: marks 1; draw 1
    plan General: pass 1
      section: marks 2; draw 1
    """
  with_tool(() => {
    write_file("exam", below_a_guess)
    lines = printed_lines("exam --hours 1")
    expect lines[2..4] == ["Covered (1) 25.0% 10.0%", "Missed (1) 25.0% 10.0%"]
    expect lines.has("No single lesson would raise a pass chance.")
    expect lines.has("No course would help in that time.")
  })
}
