import random
import ./model

const sample = """
  topics: Дроби, angles
  rates: taught 80%; untaught 10%
  question 1: marks 2; pool Algebra; needs дроби, angles
  question 2: marks 2; untaught 25%
  group A: pupils 3; covered ДРОБИ
  group B:
  plan Both: pass 51%
    section: marks 2; draw 2
  plan Algebra: pass 2
    section: marks 2; from algebra; draw 1; answer 1
  """

// What's said about the sample once some of its text is replaced.
fn complaint(right: Str, wrong: Str) -> Text {
  _ = parse(sample.replace(right, wrong)) catch e {
    return if e.line is some(line) { "{line}: {e.message}" } else { e.message }
  }

  "none"
}

// The file as a whole

test "every part of an exam is read" {
  rates = Rates { taught: 80, untaught: 10 }
  both = Section { marks: 2, pools: none, draw: 2, answer: 2 }
  algebra = Section { marks: 2, pools: ["algebra"], draw: 1, answer: 1 }
  expect parse(sample) == Exam {
    topics: ["Дроби", "angles"],
    bank: [
      Question {
        name: "1",
        marks: 2,
        pool: "algebra",
        pool_as_typed: "Algebra",
        needs: ["Дроби", "angles"],
        rates,
      },
      Question {
        name: "2",
        marks: 2,
        pool: none,
        needs: [],
        rates: Rates { ..rates, untaught: 25 },
      },
    ],
    groups: [
      Group { name: "A", pupils: 3, covered: Set.of(["Дроби"]) },
      Group { name: "B", pupils: 1, covered: Set() },
    ],
    plans: [
      Plan { name: "Both", pass_mark: 3, sections: [both] },
      Plan { name: "Algebra", pass_mark: 2, sections: [algebra] },
    ],
  }
}

test "a missing, misplaced or contradictory line is refused" {
  expect complaint("group", "# group") == "there's no 'group' line"
  expect complaint("group B:", "rates:") == "6: there's already a 'rates:' line"
  expect complaint("plan Both", "# plan") == "8: this section has no 'plan' line above it"
  expect complaint("plan Algebra", "# plan")
    == "10: the plan on line 9 is commented out, so this section would join plan 'Both'. "
      + "Comment out its sections too, or delete that line"
  expect complaint("section", "# section") == "7: this plan has no 'section:' line below it"
  expect complaint("Дроби,", "Дроби;") == "1: topics are separated by commas"
  expect complaint("pool Algebra", "pool a, b") == "3: 'pool' takes one name, not 'a, b'"
  expect complaint("25%", "81%") == "4: the untaught rate is above the taught rate"
}

test "a damaged file is read or refused, without a panic" (position: u16, new_byte: u8?) {
  var bytes = copy sample.bytes
  index = Int(position) % bytes.size
  if new_byte is some(byte) { bytes[index] = byte } else { bytes.truncate(index) }
  _ = parse(bytes.utf8_lossy()) catch _ { return }
}

// Ways to get one of a line's separators wrong, with its fields in several orders.
fn slips(head: Str, fields: [Text]) -> List<Text> {
  var found = List<Text>()
  for turn in 0..fields.size {
    turned = fields[turn..] + fields[..turn]
    for ordered in [copy turned, turned.reversed()] {
      for at in 1..=ordered.size {
        (before, after) = (ordered[..at].join("; "), ordered[at..].join("; "))
        for typed in [" ", ", ", ",", ": ", ":", ". ", "."] {
          found.push("{head}{typed}{before}: {after}\n")
          if after != "" { found.push("{head}: {before}{typed}{after}\n") }
        }
      }

      for ending in [" ", " # a note\n", "#a note\n"] {
        found.push("{head}: {ordered.join("; ")}{ending}")
      }
    }
  }

  found
}

test "a slip in punctuation is refused, or else changes nothing" {
  seed = each(0..10)
  small = model.with_setbacks(model.valid_exam(seed) else return, seed)
  plans = small.plans.map(plan => Plan { ..plan, pass_mark: 1 })
  lines = model.file_text(Exam { ..small, plans }).lines().map(line => "{line}\n")
  intended = parse(lines.join(""))
  var misread = List<Text>()
  for at, line in lines {
    (head, some(body)) = line.trim().cut_text(": ") else panic("every line has a colon")
    if head == "topics" { continue }  // It has no fields.
    for slip in slips(head, body.split(';').map(field => "{field.trim()}")) {
      found = parse(lines[..at].join("") + slip + lines[at + 1..].join("")) catch _ { continue }
      if found != intended { misread.push(slip) }
    }
  }

  expect misread == []
}

// Plans

test "a pass percentage is a share of the marks that can be earned, to two decimals" {
  (share, mark) = each(("0%", 0), ("33.33%", 1), ("33.34%", 2), ("100%", 3))
  text = sample.replace("marks 2", "marks 3").replace("draw 2", "draw 2; answer 1")
  expect parse(text.replace("51%", share)).plans[0].pass_mark == mark
}

test "a plan that can't be drawn or passed is refused" {
  expect complaint("answer 1", "answer 2") == "10: a pupil can't answer 2 out of 1"
  expect complaint("draw 2", "draw 3") == "8: this section draws 3, but the bank has 2 for it"
  expect complaint("plan Algebra: pass 2", "")
    == "7: this plan's sections can't all be filled without repeating a question"
  expect complaint("pass 2", "pass 3")
    == "9: 'pass' takes a percentage or a mark from 0 to 2, not '3'"
  expect complaint("pass 2", "pass -1")
    == "9: 'pass' takes a percentage or a mark from 0 to 2, not '-1'"
  expect complaint("marks 2", "marks {Int.max_value()}")
    == "7: this plan has too many marks to count"
}

// With one rate for all questions, these sections would be drawn in an order that's too costly.
test "a plan is read if it's cheap at its groups' own rates" {
  var text =
    "topics: t\nrates: taught 80%; untaught 0%\ngroup All: covered t\nplan Halves: pass 1\n"
  for at in 0..64 {
    text += "question {at}: marks 1; pool {at}; needs t; taught {at + 1}%\n"
  }

  for bit in 0..6 {
    pools = List.filled_by(64, at => at).filter(at => (at >> bit) % 2 == 1).map(at => "{at}")
    text += "section: marks 1; from {pools.join(", ")}; draw 4; answer 1\n"
  }

  expect parse(text).plans[0].sections.size == 6
}

// Names

test "a name that's unknown or repeated is refused" {
  expect complaint("ДРОБИ", "дріб") == "5: 'дріб' isn't on a 'topics:' line"
  expect complaint("needs дроби", "needs x") == "3: 'x' isn't on a 'topics:' line"
  expect complaint("from algebra", "from x") == "10: no question is in pool 'x'"
  expect complaint("Дроби,", "Angles,") == "1: topic 'angles' is listed twice"
  expect complaint("question 2", "question 1") == "4: there's already a question named '1'"
  expect complaint("group B", "group a") == "6: there's already a group named 'a'"
  expect complaint("plan Algebra", "plan both") == "9: there's already a plan named 'both'"
}

test "pools and topics in Ukrainian match whatever their case and apostrophes" {
  text = sample.replace("pool Algebra", "pool Об’єм").replace("from algebra", "from ОБ'ЄМ")
  expect parse(text).plans[1].sections[0].pools == ["об'єм"]
  expect complaint("Дроби,", "Дроби, ДРОБИ,") == "1: topic 'ДРОБИ' is listed twice"
}

test "a field that has run into a name is refused" {
  expect complaint("untaught 25%", "pool Algebra needs angles")
    == "4: the name 'Algebra needs angles' runs into 'needs'. Separate them, or change the name"
  expect complaint("group B:", "group B covered angles:")
    == "6: the name 'B covered angles' runs into 'covered'. Separate them, or change the name"
  expect complaint("pool Algebra", each("pool Algebra # hard", "pool Algebra question 3: marks 2"))
    .starts_with("3: 'pool' takes a name with no '#' or ':' in it")
}

test "a field's word is refused at either end of a name too" {
  expect complaint("group B", each("group New pupils", "group Pupils from Kharkiv"))
    .starts_with("6: the name '")
  expect complaint("untaught 25%", each("pool basic needs", "pool needs and wants"))
    .starts_with("4: the name '")
}

test "a name may have a field's word if its own line has that field, or if it's a topic's" {
  expect complaint("group A", "group New pupils from Kharkiv") == "none"
  expect complaint("lgebra", "lgebra needs") == "none"
  expect parse(sample.replace("lgebra", "nswer").replace("; answer 1", "")).plans.size == 2
  expect complaint("angles", "Geometry: not taught yet") == "none"
}

// A line with a new name, which goes in place of NAME, and the fields that may be added to it.
data NamedLine { start: Text, optional: List<Text> }

const question_fields: List<Text> = ["needs angles", "taught 70%", "untaught 5%"]

const named_lines: List<NamedLine> = [
  NamedLine { start: "question NAME: marks 2", optional: question_fields + ["pool x"] },
  NamedLine { start: "question 3: marks 2; pool NAME", optional: question_fields },
  NamedLine { start: "group NAME:", optional: ["pupils 2", "covered angles", "setback 5%"] },
  NamedLine { start: "plan NAME:", optional: ["pass 1"] },
]

// Fields of every kind of line, and words that only look like them.
const name_words: List<Text> = [
  "marks", "pool", "needs", "taught", "untaught", "pupils", "covered", "setback", "pass", "answer",
  "hours", "whirlpool", "setbacks", "pupil", "needsя", "épass", "учні",
]

const non_letters: List<Text> = [
  " ",
  "(",
  ")",
  "/",
  "=",
  "-",
  "_",
  "7",
  ".",
  "’",
  "«",
  "—",
  "\u{a0}",
]

// Writes the words in any case, with anything but letters between them, and perhaps around them.
fn name_from(edit rng: random.Rng, words: [Text]) -> Text {
  var name = ""
  for at, word in words {
    if at > 0 or rng.below(2) == 0 { name += non_letters[rng.below(non_letters.size)] }
    capitals = rng.below(2) * rng.below(9)
    name += word.first_bytes(capitals).upper_ascii() + word[word.first_bytes(capitals).size..]
  }

  if rng.below(2) == 0 { name += non_letters[rng.below(non_letters.size)] }
  name
}

test "a name is refused exactly when one of its words is a field that its line lacks" {
  line = each(named_lines)
  var rng = random.new(each(0..300)), words = List<Text>()
  for _ in 0..=rng.below(3) { words.push(name_words[rng.below(name_words.size)]) }
  given = model.some_of(edit rng, line.optional)
  typed = "{line.start.replace("NAME", name_from(edit rng, words))}; {given.join("; ")}"
  is_plan = line.start.starts_with("plan")
  below = if is_plan { "section: marks 2; draw 1" } else { "" }
  said = complaint("group B:", "{typed}\n{below}")
  if line.optional.any(field => not given.has(field) and words.has(field.cut(' ').0)) {
    expect said.starts_with("6: the name '")
  } else {
    expect said == if is_plan and given.is_empty() { "6: 'pass' is missing" } else { "none" }
  }
}

// Comments

test "a comment doesn't hide the line after it" {
  line_break = each("\r", "\u{2028}")
  commented = sample.replace("group B:", "# Arrived in May{line_break}group B:")
  expect parse(commented).groups.map(group => group.name) == ["A", "B"]
}

const comment_signs: List<Text> = ["#", "# ", "##", "  ### \t", "# # ", "#\u{a0}"]

const plan_forms: List<Text> = [
  "plan NAME: pass 1",
  "PLAN NAME :Pass 50%",
  "Plan\u{a0}NAME (old):  PASS 1;",
]

const other_comments: List<Text> = [
  "#",
  "# plan",
  "# plan for next year: offer seven",
  "# plans: pass 1",
  "# planы: pass 1",
  "# the plan A: pass 1",
  "# (plan A: pass 1)",
  "# plan A pass 1",
  "# plan A: passes were few",
  "# plan A: note: pass 1",
  "# plan A: бал pass 1",
]

// Each section's marks are the number of the plan that it was written under.
test "with any lines commented out, a file is refused or no plan has two plans' sections" {
  var rng = random.new(each(0..1000))
  var lines: List<Text> = ["topics: t", "rates: taught 80%; untaught 10%", "group A:"]
  for at in 0..8 { lines.push("question {at}: marks {1 + at / 2}") }

  var marks_by_plan = List<List<Int>>(), strays = List<Int>()
  for plan in 1..=4 {
    sign = comment_signs[rng.below(comment_signs.size)]
    heading = plan_forms[rng.below(plan_forms.size)].replace("NAME", "{plan}")
    is_kept = plan == 1 or rng.below(2) == 0
    lines.push(if is_kept { heading } else { sign + heading })
    if is_kept { marks_by_plan.push([]) }

    for _ in 0..2 {
      if rng.below(2) == 0 { lines.push(other_comments[rng.below(other_comments.size)]) }
      is_live = rng.below(4) < if is_kept { 3 } else { 1 }
      lines.push("{if is_live { "" } else { sign }}section: marks {plan}; draw 1")
      if not is_live { continue }
      edit marks = marks_by_plan[marks_by_plan.size - 1]
      if marks.any(other => other != plan) { strays.push(lines.size) }
      marks.push(plan)
    }
  }

  parsed = parse(lines.join("\n")) catch mistake {
    if strays.first() is some(line) {
      expect mistake.line == line and mistake.message.contains("commented out")
    } else {
      expect marks_by_plan.has([]) and mistake.message.contains("no 'section:' line")
    }

    return
  }

  expect strays == []
  expect parsed.plans.map(plan => plan.sections.map(section => Int(section.marks))) == marks_by_plan
}

// Lesson lines

test "a lesson line may be anywhere, and may leave out either field" {
  (fields, hours, has_needs) = each(
    ("hours 100; needs ДРОБИ", 100, true),
    ("hours 2", 2, false),
    ("needs дроби", 1, true),
    ("", 1, false),
  )
  var lines = sample.lines().map(line => "{line}")
  lines.insert(each(0, 7, 10), "lesson Angles: {fields}")
  parsed = parse(lines.join("\n"))
  expect parsed.hours_for("angles") == hours
  expect parsed.needs_of("angles").join(", ") == if has_needs { "Дроби" } else { "" }
  expect parsed.hours_for("Дроби") == 1 and parsed.needs_of("Дроби").is_empty()
  expect parsed.plans == parse(sample).plans
}

test "a lesson's topic may have a colon or a field's word in its name" {
  topic = each("angles: acute", "angles : a:b", "special needs education", "in hours and minutes")
  parsed = parse("{sample}\ntopics: {topic}\nlesson {topic}:\nlesson angles: needs {topic}")
  expect parsed.lesson_lines.keys() == [topic, "angles"]
  expect parsed.needs_of("angles") == [topic]
}

// The lines start at line 2.
fn lesson_complaint(lines: Str) -> Text {
  complaint("topics:", "topics: a, b, c, d\n{lines}\ntopics:")
}

test "a lesson line is refused for bad hours, an unknown topic or a repeat" {
  hours = each("0", "101", "-1", "1.5", "two", "", "2 needs b", "99999999999999999999")
  expect lesson_complaint("lesson a: hours {hours}")
    == "2: 'hours' takes a whole number from 1 to 100, not '{hours}'"
  expect lesson_complaint(each("lesson x:", "lesson a: needs b, x"))
    == "2: 'x' isn't on a 'topics:' line"
  expect lesson_complaint("lesson a hours 2:") == "2: 'a hours 2' isn't on a 'topics:' line"
  expect lesson_complaint("lesson a: marks 2") == "2: 'marks' isn't one of: hours, needs"
  expect lesson_complaint("lesson a:\nlesson A:") == "3: there's already a lesson line for 'A'"
}

test "needs that go in a circle are refused, at the circle's first line" {
  expect lesson_complaint("lesson a: needs A") == "2: these needs go in a circle: a needs a"
  expect lesson_complaint("lesson a: needs b\nlesson b: needs c\nlesson c: hours 2; needs a")
    == "2: these needs go in a circle: a needs b needs c needs a"
  expect lesson_complaint("lesson a: needs b\nlesson c: needs d, b\nlesson b: needs c")
    == "3: these needs go in a circle: c needs b needs c"
  expect lesson_complaint(
    "lesson a: needs b, c, b\nlesson b: needs d\nlesson c: needs d\nlesson d:"
  ) == "none"
}

// Setbacks

test "a setback is read like a rate, and a group without one has none" {
  (typed, units) = each(("0%", 0), ("15%", 1500), ("12,5 %", 1250), ("0.01%", 1), ("100%", 10_000))
  parsed = parse(sample.replace("pupils 3", each("pupils 3; setback {typed}", "Setback {typed}")))
  expect parsed.groups.map(group => group.setback.units) == [units, 0]
}

test "any other setback is refused, with its line" {
  typed = each([
    "30", "0.15", "100.01%", "-1%", "12.345%", "15.000%", "1,000%", "1e1%", "ten%", "%", "",
    "15% pupils 3",
  ])
  expect complaint("group B:", "group B: setback {typed}")
    == "6: 'setback' takes 0% to 100%, with at most two decimals, not '{typed}'"
}

test "a setback that's repeated, on another kind of line or run into a name is refused" {
  expect complaint("group B:", "group B: setback 5%; setback 5%") == "6: 'setback' is given twice"
  expect complaint("untaught 25%", "setback 5%").starts_with("4: 'setback' isn't one of")
  expect complaint("group B:", "group B setback 5%:")
    == "6: the name 'B setback 5%' runs into 'setback'. Separate them, or change the name"
}
