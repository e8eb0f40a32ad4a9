test "a fraction prints in lowest terms" {
  expect "{Fraction(6, 8)}" == "3/4"
  expect "{Fraction(0, 8)}" == "0"
  expect "{Fraction(8, 8)}" == "1"
}

test "fractions compare by value" {
  expect Fraction(1, 2).compare(Fraction(2, 4)) == 0
  expect Fraction(1, 3).compare(Fraction(1, 2)) == -1
  expect Fraction(2, 3).compare(Fraction(3, 5)) == 1
}

test "fractions add and scale" {
  expect "{Fraction(1, 6).plus(Fraction(1, 6))}" == "1/3"
  expect "{Fraction(1, 6).plus(Fraction(3, 4)).times(2)}" == "11/6"
}

test "a percentage is rounded, but never to nothing or to certainty" {
  expect Fraction(2, 3).percent() == "66.7%"
  expect Fraction(1, 2000).percent() == "0.1%"
  expect Fraction(1, 2001).percent() == "<0.1%"
  expect Fraction(1999, 2000).percent() == ">99.9%"
  expect Fraction(0).percent() == "0.0%"
  expect Fraction(1).percent() == "100.0%"
}

test "every chance from 0.05% to 99.94% is shown to the nearest tenth" {
  for hundredths in 5..9995 {
    tenths = hundredths / 10 + Int(hundredths % 10 >= 5)
    expect Fraction(hundredths, 10_000).percent() == "{tenths / 10}.{tenths % 10}%"
  }
}
