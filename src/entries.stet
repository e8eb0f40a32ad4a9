// The lines of an exam file, which look like `question A1: marks 2; needs fractions, angles`.
import unicode
import ./exam { Hours, Hundredths, Percent, Positive }

// Something that the teacher has to correct. It has no line if it's about the whole file.
pub data Mistake { line: Int?, message: Text }

pub table Keyword | has_name: Bool {
  topics          | false
  rates           | false
  question        | true
  group           | true
  plan            | true
  section         | false
  lesson          | true
}

pub data Entry { line: Int, keyword: Keyword, name: Text, body: Text }

// A line that matters. Of the comments, only a plan's line does, since its sections may be left.
pub type Line = entry(Entry) | commented_out_plan(number: Int)

// One of the parts between an entry's semicolons, such as `marks 2`.
pub data Field { line: Int, name: Text, value: Text }

// `absent` names the fields that the line may have, but doesn't.
pub type Fields { line: Int, by_name: Map<Text, Field>, absent: List<Text> }

fn words(text: Str) -> List<Text> {
  var spaced = ""
  for char in text.chars {
    spaced.push_char(if char.is_space() { ' ' } else { char })
  }

  spaced.words().map(word => "{word}")
}

// The words of a text, whatever digits or punctuation they touch.
fn letter_runs(text: Str) -> List<Str> {
  unicode.split_where(text, char => not unicode.is_letter(char)).filter(run => run != "")
}

// Names match whatever their case and spacing, and whichever apostrophe a Ukrainian keyboard typed.
pub fn name_key(name: Str) -> Text {
  unicode.name_key(words(name).join(" ").replace("’", "'").replace("ʼ", "'"))
}

fn read_entry(line: Int, text: Str) -> Entry {
  (head, rest) = text.cut(':')
  head_words = words(head)
  keyword = Keyword.from_name((head_words.first() else "").lower_ascii()) else {
    keywords = Keyword.all.map(known => known.name).join(", ")
    fail Mistake { line, message: "a line has to start with one of: {keywords}" }
  }

  name = head_words[1..].join(" ")
  if rest is some(body) and keyword.has_name == (name != "") {
    return Entry { line, keyword, name, body }
  }

  form = if keyword.has_name { "{keyword.name} NAME:" } else { "{keyword.name}:" }
  fail Mistake { line, message: "this line has to start with '{form}'" }
}

// Pasted text may have any of Unicode's line breaks, and `lines` only knows LF and CR LF.
fn split_lines(text: Str) -> List<Text> {
  var plain = ""
  for char in text.replace("\r\n", "\n").chars {
    is_break = char is '\r' | '\u{b}' | '\u{c}' | '\u{85}' | '\u{2028}' | '\u{2029}'
    plain.push_char(if is_break { '\n' } else { char })
  }

  plain.lines().map(line => "{line}")
}

// True for `# plan B: pass 50%`, but not for a remark such as `# plan for May: ask the head`.
fn is_commented_out_plan(comment: Str) -> Bool {
  (_, text) = unicode.split_prefix_where(comment, char => char == '#' or char.is_space())
  (head, some(body)) = text.cut(':') else return false
  unicode.split_prefix_where(head, unicode.is_letter).0.lower_ascii() == "plan"
    and letter_runs(body).first()?.lower_ascii() == "pass"
}

// Skips blank lines, and other comments, which start with #.
pub fn read_all(text: Str) -> List<Line> {
  var found = List<Line>()
  for index, line in split_lines(text) {
    trimmed = unicode.trim(line)
    if trimmed.starts_with("#") {
      if is_commented_out_plan(trimmed) { found.push(:commented_out_plan(index + 1)) }
    } else if trimmed != "" {
      found.push(:entry(read_entry(index + 1, trimmed)))
    }
  }

  found
}

pub fn entries_of(keyword: Keyword, lines: [Line]) -> List<Entry> {
  lines.filter_map(line => {
    if line is :entry(entry) and entry.keyword == keyword { copy entry } else { none }
  })
}

pub fn Entry.mistake(self, message: Str) -> Mistake { Mistake { line: @line, message } }

pub fn Entry.fields(self, allowed: [Str]) -> Fields {
  var by_name = Map<Text, Field>()
  for part in @body.split(';') {
    part_words = words(part)
    first = part_words.first() else continue
    name = first.lower_ascii()
    if not allowed.has(name) {
      fail @mistake("'{first}' isn't one of: {allowed.join(", ")}")
    }

    if by_name.has(name) { fail @mistake("'{name}' is given twice") }
    by_name[name] = Field { line: @line, name, value: part_words[1..].join(" ") }
  }

  absent = allowed.filter(name => not by_name.has(name)).map(name => "{name}")
  Fields { line: @line, by_name, absent }
}

// A new name is looked up nowhere, so it could hide a field whose separator was left out, as in
// `pool algebra needs angles` or `group Abroad (7 pupils)`.
pub fn Fields.check_new_name(self, name: Str) {
  for word in letter_runs(name) {
    if @absent.has(word.lower_ascii()) {
      message = "the name '{name}' runs into '{word}'. Separate them, or change the name"
      fail Mistake { line: @line, message }
    }
  }
}

pub fn Fields.optional(self, name: Str) -> Field? { @by_name.get(name) }

pub fn Fields.required(self, name: Str) -> Field {
  @optional(name) else fail Mistake { line: @line, message: "'{name}' is missing" }
}

pub fn Field.expected(self, what: Str) -> Mistake {
  Mistake { line: @line, message: "'{@name}' takes {what}, not '{@value}'" }
}

pub fn Field.positive(self) -> Positive {
  number = @value.to_int() else fail @expected("a whole number")
  Positive.of(number) else fail @expected("a number that's at least 1")
}

pub fn Field.hours(self) -> Hours {
  if @value.to_int() is some(number) and Hours.of(number) is some(hours) { return hours }
  fail @expected("a whole number from 1 to 100")
}

// The % sign is required, so that 0.8 isn't taken for 0.8%. A decimal comma is as good as a point.
fn read_percent(text: Str) -> Percent? {
  digits = try text.strip_suffix("%")
  Percent.of(try Hundredths.read(digits.trim().replace(",", ".")))
}

const percent_form = "0% to 100%, with at most two decimals"

// Reads a rate or a pass percentage by its value, so 1,000% and 1e0% are both 1%.
pub fn Field.percent(self) -> Percent { read_percent(@value) else fail @expected(percent_form) }

// The stricter reading, for a setback. It also refuses an exponent or a third decimal, even a zero.
pub fn Field.strict_percent(self) -> Percent {
  decimals = @value.replace(",", ".").cut('.').1?.bytes.count(byte => byte.is_digit()) else 0
  if decimals > 2 or @value.bytes.any(byte => byte.is_letter()) { fail @expected(percent_form) }
  @percent()
}

pub fn Field.names(self) -> List<Text> {
  names = @value.split(',').map(name => words(name).join(" ")).filter(name => name != "")
  if names.is_empty() {
    fail Mistake { line: @line, message: "'{@name}' has no name after it" }
  }

  names
}
