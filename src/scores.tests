fn Scores.listed(self) -> Text {
  @chances().map(row => "{row.score}: {row.chance}").join(", ")
}

test "independent answers add their marks" {
  scores = Scores.of_answer(2, 50).followed_by(Scores.of_answer(3, 80))
  expect scores.listed() == "0: 1/10, 2: 1/10, 3: 2/5, 5: 2/5"
  expect "{scores.chance_of_at_least(0)}" == "1"
  expect "{scores.chance_of_at_least(3)}" == "4/5"
  expect "{scores.chance_of_at_least(6)}" == "0"
}

test "a score that can't occur isn't listed" {
  expect Scores.of_answer(2, 100).listed() == "2: 1"
  expect Scores.of_answer(2, 0).listed() == "0: 1"
}

test "merged papers count by how many there are" {
  var scores = Scores.blank(nat(3)).followed_by(Scores.of_answer(1, 100))
  scores.merge(Scores.of_answer(1, 0), nat(1))
  expect scores.listed() == "0: 1/4, 1: 3/4"
  scores.merge(Scores.of_answer(1, 50), nat(6))
  expect scores.listed() == "0: 2/5, 1: 3/5"
}

test "neither of two papers need be better at every mark" {
  steady = Scores.of_answer(1, 100).followed_by(Scores.of_answer(1, 0))
  risky = Scores.of_answer(1, 50).followed_by(Scores.of_answer(1, 50))
  better = Scores.of_answer(1, 100).followed_by(Scores.of_answer(1, 50))
  expect not steady.never_beats(risky) and not risky.never_beats(steady)
  expect steady.never_beats(better) and risky.never_beats(better) and risky.never_beats(risky)
}
