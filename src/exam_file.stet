// Reads an exam from the file that a teacher writes, and refuses anything that looks like a slip.
import graph
import ./counting { papers_without_repeats }
import ./entries { Entry, Field, Fields, Keyword, Line, Mistake, entries_of, name_key }
import ./exam { Exam, Group, LessonLine, Percent, Plan, Question, Rates, Section, usual_hours }
import ./limit { TooCostly }
import ./papers
import ./scores { certainty }
import ./tally { Tally }

// Each topic as it was first spelled, by its `name_key`.
type Syllabus = Map<Text, Text>

fn read_syllabus(lines: [Entry]) -> Syllabus {
  var syllabus = Map<Text, Text>()
  for entry in lines {
    listed = Field { line: entry.line, name: "topics", value: entry.body }
    if entry.body.has(';') { fail entry.mistake("topics are separated by commas") }
    for topic in listed.names() {
      if syllabus.has(name_key(topic)) { fail entry.mistake("topic '{topic}' is listed twice") }
      syllabus[name_key(topic)] = topic
    }
  }

  syllabus
}

fn read_topic(name: Str, line: Int, syllabus: Syllabus) -> Text {
  syllabus.get(name_key(name))
    else fail Mistake { line, message: "'{name}' isn't on a 'topics:' line" }
}

fn read_topics(listed: Field?, syllabus: Syllabus) -> List<Text> {
  field = listed else return []
  field.names().map(name => read_topic(name, field.line, syllabus))
}

// A line is cut at its first colon, but that may be inside the name of a lesson's topic.
fn with_whole_topic(entry: Entry, syllabus: Syllabus) -> Entry {
  parts = entry.body.split(':').list()
  for cut in reverse 1..parts.size {
    for colon in [":", " :"] {
      name = "{entry.name}{colon}{parts[..cut].join(":")}"
      if syllabus.has(name_key(name)) {
        return Entry { ..entry, name, body: parts[cut..].join(":") }
      }
    }
  }

  entry
}

// Each topic in the result needs the next, and the last needs the first.
fn find_circle(lessons: Map<Text, LessonLine>) -> List<Text>? {
  var edges = List<(Text, Text)>()
  for topic, lesson in lessons {
    for need in lesson.needs {
      if lessons.has(need) { edges.push((topic, need)) }
    }
  }

  if graph.dependency_order(lessons.keys(), edges) is :cycle(circle) { circle } else { none }
}

fn circle_mistake(circle: [Text], line_of: Map<Text, Int>) -> Mistake {
  first = circle.find_min_by(topic => line_of[topic]) else panic("a circle has a topic")
  chain = (circle[first..] + circle[..first + 1]).join(" needs ")
  Mistake { line: line_of[circle[first]], message: "these needs go in a circle: {chain}" }
}

fn read_lessons(lines: [Entry], syllabus: Syllabus) -> Map<Text, LessonLine> {
  var lessons = Map<Text, LessonLine>(), line_of = Map<Text, Int>()
  for line in lines {
    entry = with_whole_topic(line, syllabus)
    topic = read_topic(entry.name, entry.line, syllabus)
    if lessons.has(topic) {
      fail entry.mistake("there's already a lesson line for '{entry.name}'")
    }

    fields = entry.fields(["hours", "needs"])
    line_of[topic] = entry.line
    lessons[topic] = LessonLine {
      hours: if fields.optional("hours") is some(field) { field.hours() } else { usual_hours },
      needs: read_topics(fields.optional("needs"), syllabus),
    }
  }

  if find_circle(lessons) is some(circle) { fail circle_mistake(circle, line_of) }
  lessons
}

fn checked_rates(entry: Entry, taught: Percent, untaught: Percent) -> Rates {
  if untaught > taught {
    fail entry.mistake("the untaught rate is above the taught rate")
  }

  Rates { taught, untaught }
}

fn read_rates(lines: [Entry]) -> Rates {
  if lines.get(1) is some(second) { fail second.mistake("there's already a 'rates:' line") }
  fields = lines[0].fields(["taught", "untaught"])
  checked_rates(
    lines[0],
    fields.required("taught").percent(),
    fields.required("untaught").percent(),
  )
}

fn read_own_pool(field: Field, fields: Fields) -> Text {
  [name] = field.names() else fail field.expected("one name")
  fields.check_new_name(name)

  // These are signs that a comment, or the next line, has run into the name.
  if name.has('#') or name.has(':') { fail field.expected("a name with no '#' or ':' in it") }
  name
}

fn read_question(entry: Entry, syllabus: Syllabus, usual: Rates) -> Question {
  fields = entry.fields(["marks", "pool", "needs", "taught", "untaught"])
  fields.check_new_name(entry.name)
  taught = if fields.optional("taught") is some(own) { own.percent() } else { usual.taught }
  untaught = if fields.optional("untaught") is some(own) { own.percent() } else { usual.untaught }
  marks = fields.required("marks").positive()
  pool_as_typed = fields.optional("pool").map(field => read_own_pool(field, fields))
  Question {
    name: entry.name,
    marks,
    pool: pool_as_typed.map(name => name_key(name)),
    pool_as_typed,
    needs: read_topics(fields.optional("needs"), syllabus),
    rates: checked_rates(entry, taught, untaught),
  }
}

fn read_group(entry: Entry, syllabus: Syllabus) -> Group {
  fields = entry.fields(["pupils", "covered", "setback"])
  fields.check_new_name(entry.name)
  Group {
    name: entry.name,
    pupils: if fields.optional("pupils") is some(field) { field.positive() } else { 1 },
    covered: Set.of(read_topics(fields.optional("covered"), syllabus)),
    setback: if fields.optional("setback") is some(field) { field.strict_percent() } else { 0 },
  }
}

fn read_pools(field: Field, bank: [Question]) -> List<Text> {
  field.names().map(name => {
    pool = name_key(name)
    if not bank.any(question => question.pool == pool) {
      fail Mistake { line: field.line, message: "no question is in pool '{name}'" }
    }

    pool
  })
}

fn read_section(entry: Entry, bank: [Question]) -> Section {
  fields = entry.fields(["marks", "from", "draw", "answer"])
  draw = fields.required("draw").positive()
  answer = if fields.optional("answer") is some(field) { field.positive() } else { draw }
  if answer > draw {
    fail entry.mistake("a pupil can't answer {answer} out of {draw}")
  }

  pools = fields.optional("from").map(field => read_pools(field, bank))
  section = Section { marks: fields.required("marks").positive(), pools, draw, answer }
  fitting = bank.count(question => section.can_draw(question))
  if fitting < draw {
    fail entry.mistake("this section draws {draw}, but the bank has {fitting} for it")
  }

  section
}

fn mark_for(share: Percent, full_marks: Int) -> Int {
  require full_marks >= 0

  // A score reaches this mark exactly when it's at least that share of the full marks.
  claim every score: Int {
    (score >= result) == (score * 10_000 >= full_marks * share.units)
  }

  full_marks.mul_div(share.units, certainty, :up)
    else panic("a share of the full marks is no larger than they are")
}

fn read_pass_mark(field: Field, full_marks: Int) -> Int {
  if field.value.ends_with("%") { return mark_for(field.percent(), full_marks) }
  if field.value.to_int() is some(mark) and 0 <= mark <= full_marks { return mark }
  fail field.expected("a percentage or a mark from 0 to {full_marks}")
}

// Any group gives the same answer, but its rates decide the cost. With one of the exam's own, this
// is only too costly if that group's chances are. Giving all questions one rate can cost far more.
fn can_be_filled(bank: [Question], sections: [Section], group: Group, plan_name: Str) -> Bool {
  claim if succeeds { result == (papers_without_repeats(bank, sections) > 0) }

  papers.summarize<Tally>(bank, sections, group, plan_name) is not none
}

fn read_plan(entry: Entry, section_lines: [Entry], bank: [Question], group: Group) -> Plan {
  claim if succeeds { papers_without_repeats(bank, result.sections) > 0 }

  fields = entry.fields(["pass"])
  fields.check_new_name(entry.name)
  pass = fields.required("pass")
  sections = section_lines.map(line => read_section(line, bank))
  if sections.is_empty() {
    fail entry.mistake("this plan has no 'section:' line below it")
  }

  var full_marks = 0
  for section in sections {
    full_marks = Int.of(i128(section.marks) * section.answer + full_marks)
      else fail entry.mistake("this plan has too many marks to count")
  }

  has_papers = can_be_filled(bank, sections, group, entry.name) catch TooCostly(refusal) {
    fail entry.mistake(refusal.message())
  }

  if not has_papers {
    fail entry.mistake("this plan's sections can't all be filled without repeating a question")
  }

  Plan { name: entry.name, pass_mark: read_pass_mark(pass, full_marks), sections }
}

// There has to be a line of this kind, and no two may share a name.
fn check_entries(keyword: Keyword, found: [Entry]) {
  if found.is_empty() {
    fail Mistake { line: none, message: "there's no '{keyword.name}' line" }
  }

  var names = Set<Text>()
  for entry in found {
    if keyword.has_name and not names.add(name_key(entry.name)) {
      fail entry.mistake("there's already a {keyword.name} named '{entry.name}'")
    }
  }
}

fn required_entries(keyword: Keyword, lines: [Line]) -> List<Entry> {
  found = entries_of(keyword, lines)
  check_entries(keyword, found)
  found
}

data PlanLines { heading: Entry, sections: List<Entry> }

// Gives each plan the section lines between its own line and the next plan's.
fn sections_by_plan(lines: [Line]) -> List<PlanLines> {
  var plans = List<PlanLines>()
  var commented_out: Int? = none  // The latest such plan line since the last section.
  for line in lines {
    match line {
      :commented_out_plan(number) => commented_out = number
      :entry(entry) => if entry.keyword == :plan {
        plans.push(PlanLines { heading: entry, sections: [] })
      } else if entry.keyword == :section {
        edit plan = plans.last() else fail entry.mistake("this section has no 'plan' line above it")
        if commented_out.take() is some(number) and not plan.sections.is_empty() {
          fail entry.mistake(
            "the plan on line {number} is commented out, so this section would join plan "
              + "'{plan.heading.name}'. Comment out its sections too, or delete that line"
          )
        }

        plan.sections.push(entry)
      }
    }
  }

  plans
}

fn read_plans(lines: [Line], bank: [Question], group: Group) -> List<Plan> {
  check_entries(:plan, entries_of(:plan, lines))
  sections_by_plan(lines).map(plan => read_plan(plan.heading, plan.sections, bank, group))
}

pub fn parse(text: Str) -> Exam {
  // No plan is accepted that would have to repeat a question.
  claim if succeeds {
    every plan in result.plans { papers_without_repeats(result.bank, plan.sections) > 0 }
  }

  lines = entries.read_all(text)
  syllabus = read_syllabus(required_entries(:topics, lines))
  rates = read_rates(required_entries(:rates, lines))
  bank = required_entries(:question, lines).map(entry => read_question(entry, syllabus, rates))
  groups = required_entries(:group, lines).map(entry => read_group(entry, syllabus))
  lesson_lines = read_lessons(entries_of(:lesson, lines), syllabus)
  plans = read_plans(lines, bank, groups[0])
  Exam { topics: syllabus.values(), bank, groups, plans, lesson_lines }
}
