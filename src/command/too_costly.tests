// Which plans are refused as too costly, and which mustn't be.
import random
import server/scenarios { CommandResult, run_command, write_file }
import ../main { after_topics, luck_legend, with_tool }

fn expect_too_costly(result: CommandResult, plan: Str) {
  expect result.exit_code == 1 and result.stdout == ""
  expect result.stderr.contains("plan '{plan}' is too costly to work out exactly. It would help to")
}

// Sections that each draw from six pools, so that any two of the 31 share one.
fn tangled_sections() -> Text {
  List
    .filled_by(31, at => {
      pools = [0, 1, 3, 8, 12, 18].map(step => "u{(at + step) % 31}")
      "section: marks 1; from {pools.join(", ")}; draw 4; answer 2\n"
    })
    .join("")
}

test "a plan with 31 overlapping sections is refused" with scenarios {
  var text = "topics: t\nrates: taught 80%; untaught 0%\n"
  for at in 0..186 {
    text += "question {at / 6}-{at % 6}: marks 1; pool u{at / 6}; taught {35 + at % 12 * 5}%\n"
  }

  text += "group All: pupils 20\nplan Tangle: pass 50%\n{tangled_sections()}"
  with_tool(() => {
    write_file("exam", text)
    expect_too_costly(run_command("exam"), "Tangle")
  })
}

test "a chain of 30 overlapping sections gets its report, if they're in order" with scenarios {
  var text = "topics: t\nrates: taught 80%; untaught 10%\ngroup All:\nplan Chain: pass 70%\n"
  for at in 0..155 {
    text += "question {at}: marks 1; pool u{at / 5}; taught {95 - at % 12 * 5}%\n"
  }

  for at in 0..30 { text += "section: marks 1; from u{at}, u{at + 1}; draw 3\n" }
  with_tool(() => {
    write_file("exam", text)
    expect run_command("exam").exit_code == 0
  })
}

// The first plan is always cheap. The last group was taught the questions only if it has `covered`.
fn expect_second_plan_refused(
  questions: [Text],
  covered: Bool,
  sections: [Text],
  other_groups: Str = "",
) {
  var text = "topics: t\nrates: taught 100%; untaught 0%\nquestion Easy: marks 7\n"
  for at, fields in questions { text += "question {at}: needs t; {fields}\n" }
  text += "{other_groups}group All: {if covered { "covered t" } else { "" }}\n"
  text += "plan Cheap: pass 1\nsection: marks 7; draw 1\nplan Costly: pass 1\n"
  for fields in sections { text += "section: {fields}\n" }
  with_tool(() => {
    write_file("exam", text)
    expect_too_costly(run_command("exam --plan Costly"), "Costly")
  })
}

// With one rate this plan is cheap, so it's only found to be costly when a group's chances are
// worked out, or those after a lesson. By then, some of the report is ready.
test "a plan is refused if it's too costly for one group, or after one lesson" with scenarios {
  seed = each(0..2)
  var rng = random.new(seed), questions = List<Text>()
  for at in 0..140 {
    questions.push("marks 1; pool u{at % 14}; taught {5 + 5 * rng.below(18)}%")
  }

  own = List.filled_by(14, pool => "marks 1; from u{pool}; draw 3; answer 2")
  var sections = own + ["marks 1; draw 4; answer 2", "marks 1; draw 5; answer 2"]
  rng.shuffle(edit sections)
  expect_second_plan_refused(questions, covered: seed == 0, sections, "group First:\n")
}

// No two sections share a question, but the paper has 2^40 possible scores.
test "a plan is refused if it has too many different scores" with scenarios {
  marks = List.filled_by(40, at => "marks {1 << at}")
  questions = marks.map(each => "{each}; taught 50%")
  expect_second_plan_refused(questions, covered: true, marks.map(each => "{each}; draw 1"))
}

test "a plan is refused if its paper is so long that the exact chances won't fit" with scenarios {
  questions: List<Text> = List.filled(5000, "marks 1; taught 33.33%")
  expect_second_plan_refused(questions, covered: true, ["marks 1; draw 5000"])
}

test "a plan is refused if a great many sections each meet a great many rates" with scenarios {
  set_time_limit(120s)
  questions = List.filled_by(1500, at => "marks 1; taught {at / 100}.{(at % 100).zero_pad(2)}%")
  expect_second_plan_refused(questions, covered: true, List.filled(1000, "marks 1; draw 1"))
}

// The group is sure to score 0 now, but a lesson would give it 2^30 possible scores.
test "a plan that's too costly only after a lesson is refused with no line number" with scenarios {
  var text = "topics: t\nrates: taught 50%; untaught 0%\ngroup All:\nplan Doubling: pass 1\n"
  for at in 0..30 {
    text += "question {at}: marks {1 << at}; needs t\nsection: marks {1 << at}; draw 1\n"
  }

  with_tool(() => {
    write_file("exam", text)
    result = run_command("exam")
    expect_too_costly(result, "Doubling")
    expect result.stderr.starts_with("fair-exams: exam: plan 'Doubling'")
  })
}

// Only a group with both topics can reach the second plan's 2^40 scores.
test "a plan that's too costly only after a course refuses the file, if it's tried" with scenarios {
  var text = "topics: t1, t2\n{after_topics}\nplan Costly: pass 1\n"
  for at in 1..=40 {
    text += "question big {at}: marks {1 << at}; needs t1, t2; untaught 0%\n"
    text += "section: marks {1 << at}; draw 1\n"
  }

  with_tool(() => {
    write_file("exam", text)
    expect_too_costly(run_command("exam --hours 2"), "Costly")
    expect run_command("exam --hours 1").exit_code == 0
    expect run_command("exam --hours 2 --plan P").exit_code == 0
  })
}

test "untaught rates that apply to nobody don't get a plan refused" with scenarios {
  has_unused_rates = each(false, true)
  var text = "topics: core, vectors\nrates: taught 80%; untaught 10%\nplan Mixed: pass 70%\n"
  text += "group Stayed: covered core, vectors\ngroup Abroad: covered core\n"
  for at in 0..100 {
    topic = if at < 3 { "vectors" } else { "core" }
    text += "question {at}: marks 1; pool u{at / 10}; needs {topic}"
    if at < 3 or has_unused_rates { text += "; untaught {[0, 10, 20, 25, 33, 50][at % 6]}%" }
    text += "\n"
  }

  for pool in 0..10 { text += "section: marks 1; from u{pool}; draw 3\n" }
  text += "section: marks 1; draw 4; answer 2\nsection: marks 1; draw 2; answer 1\n"
  expected = """
    PASS CHANCES

    Group (pupils)      Mixed
    Stayed (1)          89.3%
    Abroad (1)          83.6%

    Worst-placed        83.6%
    Expected passes       1.7
    Pass mark        24 of 33

    Recommended plan: Mixed
    Worst placed under it: Abroad, at 83.6%

    LUCK OF THE DRAW (Mixed)

    Group   Unluckiest  Overall  Luckiest  Too little taught  Draw's share
    Stayed       89.3%    89.3%     89.3%               0.0%          0.0%
    Abroad       65.2%    83.6%     89.3%               0.0%          4.5%

    {luck_legend}

    CATCH-UP LESSONS (Mixed)

    Lesson       Expected passes  Worst-placed
    vectors                  1.8         89.3%
    (no lesson)              1.7         83.6%

    Group     Now  After vectors  Its own best lesson  After that
    Stayed  89.3%          89.3%
    Abroad  83.6%          89.3%              vectors       89.3%

    Best catch-up lesson: vectors
    """
  with_tool(() => {
    write_file("exam", text)
    expect run_command("exam") == CommandResult { stdout: "{expected}\n" }
  })
}

// Every group covered `core`, and none can follow a lesson on `hard`. With a few rates the plan is
// cheap, and with many it's too costly.
fn exam_with_unused_rates(seed: Int, unused_rates: Int) -> Text {
  var rng = random.new(seed), unused = random.new(seed + 1000)
  var text = "topics: core, extra, first, second, hard\nrates: taught 80%; untaught 10%\n"
  text += "lesson hard: needs first, second\nplan Mixed: pass 60%\n"
  for group in 0..=rng.below(3) {
    text += "group {group}: covered core, {["", "extra"][rng.below(2)]}; setback {rng.below(20)}%\n"
  }

  pools = 10 + rng.below(3)
  for at in 0..8 * pools {
    rate = 10 + unused.below(unused_rates)
    needs = if seed % 2 == 0 { "core; untaught {rate}%" } else { "hard; taught {rate}%" }
    text += "question {at}: marks 1; pool u{at / 8}; needs {if at < 2 { "extra" } else { needs }}\n"
  }

  var sections = List.filled_by(pools, pool => "from u{pool}; draw {3 + rng.below(2)}")
  sections += ["draw 4; answer {1 + rng.below(3)}", "draw 2; answer 1"]
  rng.shuffle(edit sections)
  text + sections.map(fields => "section: marks 1; {fields}\n").join("")
}

test "rates that no group can have change neither the report nor whether there is one"
    with scenarios {
  seed = each(0..12)
  with_tool(() => {
    write_file("plain", exam_with_unused_rates(seed, unused_rates: 1))
    write_file("varied", exam_with_unused_rates(seed, unused_rates: 6 + 4 * seed))
    plain = run_command("plain --exact --scores --hours 2")
    expect plain.exit_code == 0
    expect run_command("varied --exact --scores --hours 2") == plain
  })
}
