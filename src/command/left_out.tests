// The questions that a plan leaves out.
import server/scenarios { run_command, write_file }
import ../main { form_9, with_tool }

test "a question with a mistyped pool is listed under each plan that leaves it out" with scenarios {
  expected = """
    PASS CHANCES

    Group (pupils)   No choice  Choice by part  Free choice
    Stayed (12)          97.0%           97.9%        97.9%
    Abroad (7)           55.8%           58.6%        81.2%
    Online (6)           54.0%           78.6%        73.1%
    Moved twice (3)      58.8%           67.0%        66.7%

    Worst-placed         54.0%           58.6%        66.7%
    Expected passes       20.5            22.6         23.8
    Pass mark          6 of 12         6 of 12      6 of 12

    Left out of No choice (marks 2; pool geometyr): C5
    Left out of Choice by part (marks 2; pool geometyr): C5

    Recommended plan: Free choice
    Worst placed under it: Moved twice, at 66.7%
    """
  with_tool(() => {
    write_file("exam", form_9)
    expect not run_command("exam").stdout.contains("Left out")

    write_file("exam", form_9.replace("geometry; needs vectors", "geometyr; needs vectors"))
    expect run_command("exam").stdout.starts_with(expected)
  })
}

test "questions that are left out are grouped by marks and pool, whatever --plan says"
    with scenarios {
  slips = """
    topics: дроби, кути
    rates: taught 80%; untaught 10%
    question 1: marks 2; pool алгебра; needs дроби
    question 2: marks 2; pool Геометрія; needs кути
    question 3: marks 3; pool алгебра; needs дроби
    question 4: marks 2; needs кути
    question 5: marks 2; pool геометрія; needs кути
    question 6: marks 2; pool алгебра; needs дроби, кути
    group А: pupils 12; covered дроби
    group Б: pupils 5; covered кути
    plan Алгебра: pass 50%
      section: marks 2; from алгебра; draw 2
    plan Усе: pass 50%
      section: marks 2; draw 3; answer 2
    """
  expected = """
    Pass mark          2 of 4    2 of 4

    Left out of Алгебра (marks 2; pool Геометрія): 2, 5
    Left out of Алгебра (marks 3; pool алгебра): 3
    Left out of Алгебра (marks 2; no pool): 4
    Left out of Усе (marks 3; pool алгебра): 3

    Recommended plan: Усе
    """
  with_tool(() => {
    write_file("exam", slips)
    expect run_command("exam --plan Алгебра --exact").stdout.contains(expected)

    // A line takes its spelling from its own first question, and not from the pool's.
    write_file("exam", slips.replace("marks 3; pool алгебра", "marks 3; pool АЛГЕБРА"))
    expect run_command("exam").stdout.contains("Left out of Усе (marks 3; pool АЛГЕБРА): 3\n")
  })
}

test "a mistyped question that still fits another section isn't listed" with scenarios {
  still_drawn = """
    topics: fractions, angles
    rates: taught 80%; untaught 10%
    question 1: marks 1; pool algebra; needs fractions
    question 2: marks 1; pool algebra; needs fractions
    question 3: marks 1; pool algerba; needs angles
    group A: pupils 4; covered fractions
    plan Mixed: pass 2
      section: marks 1; from algebra; draw 1
      section: marks 1; draw 1
    """
  with_tool(() => {
    write_file("exam", still_drawn)
    expect run_command("exam").stdout
      .contains("2 of 2\n\nRecommended plan: Mixed\nWorst placed under it: A, at 36.0%\n")
  })
}
