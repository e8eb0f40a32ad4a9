// More groups, lessons and courses than are worked on at once.
import server/scenarios { CommandResult, run_command, write_file }
import ../main { luck_legend, with_tool }

test "eleven groups and ten topics each keep their own results, in order" with scenarios {
  text = """
    topics: t1, t2, t3, t4, t5, t6, t7, t8, t9, t10
    rates: taught 80%; untaught 10%
    lesson t10: hours 2; needs t1
    question 1: marks 1; needs t1; taught 50%
    question 2: marks 1; needs t2; taught 55%
    question 3: marks 1; needs t3; taught 60%
    question 4: marks 1; needs t4; taught 65%
    question 5: marks 1; needs t5; taught 70%
    question 6: marks 1; needs t6; taught 75%
    question 7: marks 1; needs t7; taught 80%
    question 8: marks 1; needs t8; taught 85%
    question 9: marks 1; needs t9; taught 90%
    question 10: marks 1; needs t10; taught 95%
    group G1: pupils 1; covered t1, t5
    group G2: pupils 6; covered t1, t5, t8
    group G3: pupils 4; covered t4, t7, t8
    group G4: pupils 2; covered t2, t3, t6, t9
    group G5: pupils 7; covered t3
    group G6: pupils 5; covered t4, t7
    group G7: pupils 3; covered t4, t7, t8
    group G8: pupils 1; covered t3, t4, t7
    group G9: pupils 6; covered t1, t5
    group G10: pupils 4; covered t3, t7
    group G11: pupils 2; covered t1, t4, t8
    plan Fixed: pass 1
      section: marks 1; draw 1
    plan Choice: pass 1
      section: marks 1; draw 2; answer 1
    """
  expected = """
    PASS CHANCES

    Group (pupils)    Fixed  Choice
    G1 (1)            20.0%   29.1%
    G2 (6)            27.5%   41.9%
    G3 (4)            30.0%   46.0%
    G4 (2)            34.0%   51.3%
    G5 (7)            15.0%   20.0%
    G6 (5)            22.5%   33.8%
    G7 (3)            30.0%   46.0%
    G8 (1)            27.5%   41.6%
    G9 (6)            20.0%   29.1%
    G10 (4)           22.0%   32.9%
    G11 (2)           27.0%   41.0%

    Worst-placed      15.0%   20.0%
    Expected passes     9.7    14.4
    Pass mark        1 of 1  1 of 1

    Recommended plan: Choice
    Worst placed under it: G5, at 20.0%

    LUCK OF THE DRAW (Choice)

    Group  Unluckiest  Overall  Luckiest  Too little taught  Draw's share
    G1          10.0%    29.1%     70.0%              62.2%         31.0%
    G2          10.0%    41.9%     85.0%              46.7%         41.0%
    G3          10.0%    46.0%     85.0%              46.7%         47.1%
    G4          10.0%    51.3%     90.0%              33.3%         39.3%
    G5          10.0%    20.0%     60.0%              80.0%         25.0%
    G6          10.0%    33.8%     80.0%              62.2%         42.6%
    G7          10.0%    46.0%     85.0%              46.7%         47.1%
    G8          10.0%    41.6%     80.0%              46.7%         37.5%
    G9          10.0%    29.1%     70.0%              62.2%         31.0%
    G10         10.0%    32.9%     80.0%              62.2%         40.8%
    G11         10.0%    41.0%     85.0%              46.7%         39.3%

    {luck_legend}

    CATCH-UP LESSONS (Choice)

    Lesson       Expected passes  Worst-placed
    t9                      19.5         34.9%
    t6                      18.4         31.9%
    t8                      17.7         33.9%
    t7                      17.2         32.9%
    t2                      17.1         28.0%
    t5                      17.0         29.1%
    t4                      16.7         29.9%
    t10                     16.5         20.0%
    t3                      16.4         20.0%
    t1                      16.0         27.1%
    (no lesson)             14.4         20.0%

    Group    Now  After t9  Its own best lesson  After that
    G1     29.1%     42.9%                  t10       43.9%
    G2     41.9%     54.0%                  t10       55.0%
    G3     46.0%     57.6%                   t9       57.6%
    G4     51.3%     51.3%                   t8       61.1%
    G5     20.0%     34.9%                   t9       34.9%
    G6     33.8%     47.0%                   t9       47.0%
    G7     46.0%     57.6%                   t9       57.6%
    G8     41.6%     53.7%                   t9       53.7%
    G9     29.1%     42.9%                  t10       43.9%
    G10    32.9%     46.2%                   t9       46.2%
    G11    41.0%     53.2%                  t10       54.2%

    Best catch-up lesson: t9

    CATCH-UP COURSE (hours: 2)

    Course  Hours    Plan  Worst-placed  Expected passes
    (none)      0  Choice         20.0%             14.4
    t9          1  Choice         34.9%             19.5
    t8, t9      2  Choice         47.1%             22.4

    Group    Now  After the course
    G1     29.1%             54.0%
    G2     41.9%             54.0%
    G3     46.0%             57.6%
    G4     51.3%             61.1%
    G5     20.0%             47.1%
    G6     33.8%             57.6%
    G7     46.0%             57.6%
    G8     41.6%             63.1%
    G9     29.1%             54.0%
    G10    32.9%             56.9%
    G11    41.0%             53.2%

    Best course: t8, t9
    Plan after it: Choice

    SCORES OF G1 (Choice)

    Score     Chance  This or more  if unluckiest  if luckiest
    0          70.9%        100.0%         100.0%       100.0%
    1 (pass)   29.1%         29.1%          10.0%        70.0%
    Total     100.0%

    SCORES OF G2 (Choice)

    Score     Chance  This or more  if unluckiest  if luckiest
    0          58.1%        100.0%         100.0%       100.0%
    1 (pass)   41.9%         41.9%          10.0%        85.0%
    Total     100.0%

    SCORES OF G3 (Choice)

    Score     Chance  This or more  if unluckiest  if luckiest
    0          54.0%        100.0%         100.0%       100.0%
    1 (pass)   46.0%         46.0%          10.0%        85.0%
    Total     100.0%

    SCORES OF G4 (Choice)

    Score     Chance  This or more  if unluckiest  if luckiest
    0          48.7%        100.0%         100.0%       100.0%
    1 (pass)   51.3%         51.3%          10.0%        90.0%
    Total     100.0%

    SCORES OF G5 (Choice)

    Score     Chance  This or more  if unluckiest  if luckiest
    0          80.0%        100.0%         100.0%       100.0%
    1 (pass)   20.0%         20.0%          10.0%        60.0%
    Total     100.0%

    SCORES OF G6 (Choice)

    Score     Chance  This or more  if unluckiest  if luckiest
    0          66.2%        100.0%         100.0%       100.0%
    1 (pass)   33.8%         33.8%          10.0%        80.0%
    Total     100.0%

    SCORES OF G7 (Choice)

    Score     Chance  This or more  if unluckiest  if luckiest
    0          54.0%        100.0%         100.0%       100.0%
    1 (pass)   46.0%         46.0%          10.0%        85.0%
    Total     100.0%

    SCORES OF G8 (Choice)

    Score     Chance  This or more  if unluckiest  if luckiest
    0          58.4%        100.0%         100.0%       100.0%
    1 (pass)   41.6%         41.6%          10.0%        80.0%
    Total     100.0%

    SCORES OF G9 (Choice)

    Score     Chance  This or more  if unluckiest  if luckiest
    0          70.9%        100.0%         100.0%       100.0%
    1 (pass)   29.1%         29.1%          10.0%        70.0%
    Total     100.0%

    SCORES OF G10 (Choice)

    Score     Chance  This or more  if unluckiest  if luckiest
    0          67.1%        100.0%         100.0%       100.0%
    1 (pass)   32.9%         32.9%          10.0%        80.0%
    Total     100.0%

    SCORES OF G11 (Choice)

    Score     Chance  This or more  if unluckiest  if luckiest
    0          59.0%        100.0%         100.0%       100.0%
    1 (pass)   41.0%         41.0%          10.0%        85.0%
    Total     100.0%
    """
  with_tool(() => {
    write_file("exam", text)
    expect run_command("exam --scores --hours 2") == CommandResult { stdout: "{expected}\n" }
  })
}
