fn field(value: Str) -> Field { Field { line: 1, name: "field", value } }

fn complaint(text: Str) -> Text {
  {
    question = entries_of(:question, read_all(text))[0]
    _ = question.fields(["marks", "pool"]).required("marks").positive()
  } catch e {
    return e.message
  }

  "none"
}

test "a file from Notepad is read, with its comments and blank lines" {
  expect read_all("\u{feff}# Form 9\r\n\r\n  Group  З\u{a0}Польщі : pupils 3\r\n")
    == [:entry(Entry { line: 3, keyword: :group, name: "З Польщі", body: " pupils 3" })]
}

test "names match whatever their case, spacing and apostrophes" {
  expect name_key("Об’єм  тіл") == name_key(each("об'єм тіл", " ОБʼЄМ ТІЛ"))
  expect name_key("дроби") != name_key("дріб")
}

test "a malformed line is explained" {
  expect complaint("question A: Marks 2;") == "none"
  expect complaint(each("quiz A: marks 2", ":"))
    .starts_with("a line has to start with one of: topics")
  expect complaint(each("question: marks 2", "question A marks 2"))
    == "this line has to start with 'question NAME:'"
  expect complaint("rates A: marks 2") == "this line has to start with 'rates:'"
  expect complaint("question A: mark 2") == "'mark' isn't one of: marks, pool"
  expect complaint("question A: marks 2; marks 3") == "'marks' is given twice"
  expect complaint("question A: pool x") == "'marks' is missing"
  expect complaint("question A: marks 1.5") == "'marks' takes a whole number, not '1.5'"
  expect complaint("question A: marks 0") == "'marks' takes a number that's at least 1, not '0'"
}

test "a percentage is read exactly, or refused" {
  expect field(each("12.5%", "12,5 %", "12.50%")).percent() == 12.5
  expect field(each("0.8", "80", "101%", "-1%", "33.333%", "%", "")).percent() fails Mistake { .. }
}

test "names are separated by commas" {
  expect field("right  angles ,fractions,").names() == ["right angles", "fractions"]
  expect field(",").names() fails Mistake { .. }
}

test "lines are read and numbered alike, with any mix of Unicode's line breaks" {
  breaks = ["\n", "\r\n", "\r", "\u{b}", "\u{c}", "\u{85}", "\u{2028}", "\u{2029}"]
  text = "# Form 9{each(breaks)}group A: pupils 3{each(breaks)} {each(breaks)}group B:"
  expect read_all(text) == [
    :entry(Entry { line: 2, keyword: :group, name: "A", body: " pupils 3" }),
    :entry(Entry { line: 4, keyword: :group, name: "B", body: "" }),
  ]
}
