import ./exam_file
import ./model

test "by the model, no plan is better for its worst-placed group than the recommended one" {
  small = model.valid_exam(each(0..100)) else return
  comparison = compare(small)
  for at, plan in small.plans {
    total = model.total_weight(small.bank, plan)
    weights = small.groups.map(group => model.pass_weight(small.bank, plan, group))
    worst = Fraction(weights.sorted()[0], total)
    expect comparison.outlooks[at].worst.compare(worst) == 0
    expect comparison.outlooks[comparison.recommended].worst.compare(worst) >= 0

    passes = List.filled_by(weights.size, row => weights[row] * small.groups[row].pupils).sum()
    expect comparison.outlooks[at].passes.compare(Fraction(passes, total)) == 0
  }
}

// Each plan sets one question, which is given by its marks.
fn recommended_among(marks: [Int]) -> Int {
  class = """
    topics: a
    rates: taught 50%; untaught 40%
    question Even: marks 1; needs a
    question Generous: marks 2; needs a; taught 60%
    question Divisive: marks 3; needs a; taught 100%; untaught 39.99%
    group Many: pupils 99; covered a
    group Few: pupils 1
    """
  plans =
    List.filled_by(marks.size, at => "\nplan {at}: pass 1\nsection: marks {marks[at]}; draw 1")
  compare(exam_file.parse(class + plans.join(""))).recommended
}

test "the worst-placed pupil outweighs the rest of the class" {
  expect recommended_among([3, 1]) == 1
}

test "a tie goes to the plan with more passes, and then to the first" {
  expect recommended_among([1, 2, 2]) == 1
}

test "a setback never raises its group's chance under a plan, and changes no other group's" {
  small = model.valid_exam(each(0..40)) else return
  own = each(0..small.groups.size)
  var changed = copy small
  changed.groups[own].setback = each(0.01, 15, 60, 100)
  for plan in small.plans {
    before = pass_chances(small, plan)
    for at, chance in pass_chances(changed, plan) {
      expect if at == own { chance.compare(before[at]) <= 0 } else { chance == before[at] }
    }
  }
}
