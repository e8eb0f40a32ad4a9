// The luck table, and the score distributions.
import server/scenarios { CommandResult, run_command, write_file }
import ../main { luck_legend, with_tool }

test "the luck of the draw is shown for each group" with scenarios {
  expected = """
    LUCK OF THE DRAW (Choice)

    Group  Unluckiest  Overall  Luckiest  Too little taught  Draw's share
    Київ        80.0%    80.0%     80.0%               0.0%          0.0%
    Львів       20.0%    60.0%     80.0%              33.3%         33.3%
    """
  with_tool(() => { expect run_command("exam").stdout.contains(expected) })
}

test "score distributions can be shown for any plan" with scenarios {
  expected = """
    SCORES OF Львів (Fixed)

    Score     Chance  This or more  if unluckiest  if luckiest
    0            3/5             1              1            1
    2 (pass)     2/5           2/5            1/5          4/5
    Total          1
    """
  with_tool(() => {
    expect run_command("exam --scores --exact --plan fixed").stdout.ends_with("{expected}\n")
    expect not run_command("exam").stdout.contains("SCORES")
    expect run_command("exam --plan Oral") == CommandResult {
      exit_code: 2,
      stderr: "fair-exams: there's no plan named 'Oral'. The plans are: Fixed, Choice\n",
    }
  })
}

test "the luckiest paper is found for each mark separately" with scenarios {
  shared_pools = """
    topics: t
    rates: taught 80%; untaught 0%
    question 1: marks 1; pool a; taught 30%
    question 2: marks 1; pool b; taught 10%
    question 3: marks 1; pool c; taught 30%
    question 4: marks 1; pool d; taught 90%
    question 5: marks 1; pool d; taught 60%
    question 6: marks 1; pool d; taught 50%
    group All: pupils 1
    plan Shared: pass 2
      section: marks 1; from a, d; draw 1
      section: marks 1; from b, c; draw 1
      section: marks 1; from c, d; draw 3; answer 1
    """
  expected = """
    PASS CHANCES

    Group (pupils)   Shared
    All (1)           42.2%

    Worst-placed      42.2%
    Expected passes     0.4
    Pass mark        2 of 3

    Recommended plan: Shared
    Worst placed under it: All, at 42.2%

    LUCK OF THE DRAW (Shared)

    Group  Unluckiest  Overall  Luckiest  Too little taught  Draw's share
    All         23.4%    42.2%     58.2%               0.0%          7.6%

    {luck_legend}

    CATCH-UP LESSONS (Shared)

    No single lesson would raise a pass chance.

    SCORES OF All (Shared)

    Score     Chance  This or more  if unluckiest  if luckiest
    0           7.6%        100.0%         100.0%       100.0%
    1          50.2%         92.4%          74.8%        96.4%
    2 (pass)   38.0%         42.2%          23.4%        58.2%
    3 (pass)    4.2%          4.2%           1.8%         8.1%
    Total     100.0%
    """
  with_tool(() => {
    write_file("exam", shared_pools)
    expect run_command("exam --scores").stdout == "{expected}\n"

    write_file("exam", shared_pools.replace("pass 2", "pass 3"))
    expect run_command("exam").stdout.contains("All          1.8%     4.2%      8.1%")
  })
}
