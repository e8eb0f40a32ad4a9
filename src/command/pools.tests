// Plans whose sections span several pools.
import server/scenarios { CommandResult, run_command, write_file }
import ../main { luck_legend, with_tool }

// An exam with eight pools of eight questions, up to its plan's first section.
fn eight_units() -> Text {
  var text = "topics: fractions, equations, angles\nrates: taught 80%; untaught 10%\n"
  for unit in 1..=8 {
    for at in 0..8 {
      topic = ["fractions", "equations", "angles"][(unit + at / 3) % 3]
      rates = ["80%; untaught 10%", "90%; untaught 25%", "60%; untaught 5%"][at % 3]
      text += "question {unit}.{at + 1}: marks 2; pool unit {unit}; needs {topic}; taught {rates}\n"
    }
  }

  text += "group Abroad: pupils 7; covered fractions, equations\n"
  text + "group Online: pupils 6; covered angles\nplan Units and a free part: pass 50%\n"
}

fn unit_section(unit: Int, draw: Int) -> Text {
  "section: marks 2; from unit {unit}; draw {draw}; answer 2\n"
}

test "a section for each pool may be followed by a free choice from the whole bank" with scenarios {
  units = List.filled_by(8, at => unit_section(at + 1, draw: 3)).join("")
  expected = """
    PASS CHANCES

    Group (pupils)   Units and a free part
    Abroad (7)                       99.3%
    Online (6)                       60.5%

    Worst-placed                     60.5%
    Expected passes                   10.6
    Pass mark                     18 of 36

    Recommended plan: Units and a free part
    Worst placed under it: Online, at 60.5%

    LUCK OF THE DRAW (Units and a free part)

    Group   Unluckiest  Overall  Luckiest  Too little taught  Draw's share
    Abroad        2.5%    99.3%    >99.9%              <0.1%         23.5%
    Online       <0.1%    60.5%    >99.9%              31.6%         33.9%

    {luck_legend}

    CATCH-UP LESSONS (Units and a free part)

    Lesson       Expected passes  Worst-placed
    fractions               12.9         99.3%
    equations               12.9         99.3%
    angles                  10.6         60.5%
    (no lesson)             10.6         60.5%

    Group     Now  After fractions  Its own best lesson  After that
    Abroad  99.3%            99.3%               angles      >99.9%
    Online  60.5%            99.4%            fractions       99.4%

    Best catch-up lesson: fractions
    """
  with_tool(() => {
    write_file("exam", "{eight_units()}{units}section: marks 2; draw 4; answer 2\n")
    expect run_command("exam").stdout == "{expected}\n"
  })
}

test "the free choice may come first" with scenarios {
  units = List.filled_by(8, at => unit_section(at + 1, draw: 2 + at % 2)).join("")
  luck = """
    Group   Unluckiest  Overall  Luckiest  Too little taught  Draw's share
    Abroad       <0.1%    92.2%    >99.9%               0.2%         31.7%
    Online       <0.1%    30.3%    >99.9%              70.3%         36.5%
    """
  scores = """
    SCORES OF Online (Units and a free part)

    Score      Chance  This or more  if unluckiest  if luckiest
    0           <0.1%        100.0%         100.0%       100.0%
    2           <0.1%        >99.9%          76.9%       >99.9%
    4            0.3%        >99.9%          41.5%       >99.9%
    6            1.4%         99.7%          15.9%       >99.9%
    8            4.2%         98.3%           4.5%       >99.9%
    10           9.3%         94.1%           1.0%       >99.9%
    12          15.4%         84.9%           0.2%       >99.9%
    14          19.7%         69.4%          <0.1%       >99.9%
    16          19.5%         49.7%          <0.1%       >99.9%
    18 (pass)   15.0%         30.3%          <0.1%       >99.9%
    20 (pass)    9.0%         15.2%          <0.1%        99.7%
    22 (pass)    4.2%          6.2%          <0.1%        98.8%
    24 (pass)    1.5%          2.0%          <0.1%        95.6%
    26 (pass)    0.4%          0.5%          <0.1%        87.0%
    28 (pass)    0.1%          0.1%          <0.1%        69.9%
    30 (pass)   <0.1%         <0.1%          <0.1%        44.9%
    32 (pass)   <0.1%         <0.1%          <0.1%        19.7%
    34 (pass)   <0.1%         <0.1%          <0.1%         4.3%
    Total      100.0%
    """
  with_tool(() => {
    write_file("exam", "{eight_units()}section: marks 2; draw 3; answer 1\n{units}")
    output = run_command("exam --scores").stdout
    expect output.contains(luck) and output.ends_with("{scores}\n")
  })
}

test "sections may overlap in a ring, and two of them may be equal" with scenarios {
  text = """
    topics: a, b
    rates: taught 80%; untaught 10%
    question 1: marks 2; pool x; needs a; taught 90%
    question 2: marks 2; pool x; needs b; taught 80%
    question 3: marks 2; pool x; needs a; taught 70%
    question 4: marks 2; pool y; needs b; taught 60%
    question 5: marks 2; pool y; needs a; taught 90%
    question 6: marks 2; pool y; needs b; taught 80%
    question 7: marks 2; pool z; needs a; taught 70%
    question 8: marks 2; pool z; needs b; taught 60%
    question 9: marks 2; pool z; needs a; taught 90%
    group A: pupils 3; covered a
    group B: pupils 2; covered b
    plan Ring: pass 50%
      section: marks 2; from x, y; draw 2; answer 1
      section: marks 2; from y, z; draw 1
      section: marks 2; from x, y; draw 2; answer 1
      section: marks 2; from z, x; draw 2; answer 1
    """
  expected = """
    PASS CHANCES

    Group (pupils)             Ring
    A (3)             751297/810000
    B (2)              74527/101250

    Worst-placed       74527/101250
    Expected passes  3446323/810000
    Pass mark                4 of 8

    Recommended plan: Ring
    Worst placed under it: B, at 74527/101250

    LUCK OF THE DRAW (Ring)

    Group  Unluckiest        Overall    Luckiest  Too little taught    Draw's share
    A      6949/10000  751297/810000  9909/10000                  0       2189/7289
    B         139/625   74527/101250     577/625              5/216  657551/3639863

    {luck_legend}

    CATCH-UP LESSONS (Ring)

    Lesson        Expected passes   Worst-placed
    a              2564309/540000  751297/810000
    b            14325163/3240000   74527/101250
    (no lesson)    3446323/810000   74527/101250

    Group            Now        After a  Its own best lesson   After that
    A      751297/810000  751297/810000                    b  70781/72000
    B       74527/101250    70781/72000                    a  70781/72000

    Best catch-up lesson: a

    SCORES OF A (Ring)

    Score            Chance   This or more  if unluckiest  if luckiest
    0              47/11250              1              1            1
    2          55319/810000    11203/11250     9757/10000   9997/10000
    4 (pass)  263339/810000  751297/810000     6949/10000   9909/10000
    6 (pass)  369329/810000  243979/405000     1231/10000   8991/10000
    8 (pass)    13181/90000    13181/90000       63/10000   5103/10000
    Total                 1

    SCORES OF B (Ring)

    Score              Chance     This or more  if unluckiest  if luckiest
    0           37451/1080000                1              1            1
    2          742783/3240000  1042549/1080000      4271/5000      621/625
    4 (pass)  1412633/3240000     74527/101250        139/625      577/625
    6 (pass)   849473/3240000   324077/1080000       113/5000      408/625
    8 (pass)    61379/1620000    61379/1620000         1/1250      144/625
    Total                   1
    """
  with_tool(() => {
    write_file("exam", text)
    expect run_command("exam --scores --exact") == CommandResult { stdout: "{expected}\n" }
  })
}
