fn question(needs: List<Text>, pool: Text? = none) -> Question {
  Question { marks: 2, pool, needs, rates: Rates { taught: 80, untaught: 10 } }
}

test "a question is taught only when all its prerequisites were covered" {
  group = Group { name: "A", pupils: 1, covered: Set.of(["fractions", "angles"]) }
  expect group.success_rate(question([])) == 80
  expect group.success_rate(question(["angles", "fractions"])) == 80
  expect group.success_rate(question(["angles", "circles"])) == 10
  expect group.success_rate(question(["circles"])) == 10
}

test "a section draws by marks and by pool" {
  anywhere = Section { marks: 2, pools: none, draw: 1, answer: 1 }
  expect anywhere.can_draw(question([]))
  expect anywhere.can_draw(question([], "algebra"))
  expect not Section { ..anywhere, marks: 3 }.can_draw(question([]))

  algebra = Section { ..anywhere, pools: ["algebra"] }
  expect algebra.can_draw(question([], "algebra"))
  expect not algebra.can_draw(question([], "geometry"))
  expect not algebra.can_draw(question([]))
}
