fn question(needs: List<Text>, pool: Text? = none) -> Question {
  Question { marks: 2, pool, needs, rates: Rates { taught: 80, untaught: 10 } }
}

test "a question is taught only when all its prerequisites were covered" {
  group = Group { name: "A", pupils: 1, covered: Set.of(["fractions", "angles"]) }
  expect group.success_rate(question([])) == 80
  expect group.success_rate(question(["angles", "fractions"])) == 80
  expect group.success_rate(question(["angles", "circles"])) == 10
  expect group.success_rate(question(["circles"])) == 10
}

test "a setback comes off taught questions alone, in percentage points" {
  group = Group { name: "A", pupils: 1, covered: Set.of(["angles"]), setback: 15.25 }
  expect group.success_rate(question([])) == 64.75
  expect group.success_rate(question(["angles"])) == 64.75
  expect group.success_rate(question(["circles"])) == 10
  expect group.after_lesson("circles", needs: []).success_rate(question(["circles"])) == 64.75
  expect group.with_covered(["circles"]).success_rate(question(["circles"])) == 64.75
}

test "a setback stops at the untaught rate, or at 0% for a question that needs no topic" {
  group = Group { name: "A", pupils: 1, covered: Set.of(["angles"]) }
  setbacks: List<Percent> = [69.99, 70, 70.01, 80, 100]
  groups = setbacks.map(setback => Group { ..group, setback })
  expect groups.map(it => it.success_rate(question(["angles"]))) == [10.01, 10, 10, 10, 10]
  expect groups.map(it => it.success_rate(question([]))) == [10.01, 10, 9.99, 0, 0]
}

test "a section draws by marks and by pool" {
  anywhere = Section { marks: 2, pools: none, draw: 1, answer: 1 }
  expect anywhere.can_draw(question([]))
  expect anywhere.can_draw(question([], "algebra"))
  expect not Section { ..anywhere, marks: 3 }.can_draw(question([]))

  algebra = Section { ..anywhere, pools: ["algebra"] }
  expect algebra.can_draw(question([], "algebra"))
  expect not algebra.can_draw(question([], "geometry"))
  expect not algebra.can_draw(question([]))
}
