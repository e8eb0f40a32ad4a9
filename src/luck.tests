import ./exam { Hundredths, Section }
import ./model
import ./papers { summarize }

// In these rare exams, which paper is the unluckiest depends on the pass mark.
const rare_seeds: List<Int> = [1045, 1785, 1866, 2405, 7645]
const seeds = List.filled_by(300, seed => seed) + rare_seeds

fn expect_model_agrees(extremes: Extremes, bank: [Question], plan: Plan, group: Group) {
  whole = model.whole(plan.sections)
  for mark in 0..=plan.full_marks() {
    weights = model.pass_weights(bank, plan.sections, group, mark).sorted()
    expect extremes.lowest_chance(mark).compare(Fraction(weights[0], whole)) == 0
    expect extremes.highest_chance(mark).compare(Fraction(weights[weights.size - 1], whole)) == 0
  }
}

test "the unluckiest and luckiest papers match the model, at every mark" {
  seed = each(seeds)
  small = model.small_exam(seed)
  plan = small.plans[0]
  extremes = summarize<Extremes>(small.bank, plan.sections, small.groups[0], "P") else return
  if rare_seeds.has(seed) { expect extremes.worst.size > 1 }

  expect_model_agrees(extremes, small.bank, plan, small.groups[0])
}

// The last section uses up three of the four questions in c and d, and the other two compete for
// the fourth. So a paper can have a likelier answer in one of them only at the other's cost.
const rivals: List<Section> = [
  Section { marks: 1, pools: ["a", "d"], draw: 1, answer: 1 },
  Section { marks: 1, pools: ["b", "c"], draw: 1, answer: 1 },
  Section { marks: 1, pools: ["c", "d"], draw: 3, answer: 1 },
]

// `quarters` has the rates of a question in each of a, b and c, and then of three in d.
fn bank_for_rivals(quarters: [Int]) -> List<Question> {
  List.filled_by(6, at => {
    rate = Hundredths.units(2500 * quarters[at])
    pool = ["a", "b", "c", "d"][min(at, 3)]
    Question { marks: 1, pool, needs: [], rates: Rates { taught: rate, untaught: rate } }
  })
}

// No one paper would do for the first of these banks: answers at 100% and 0% are sure of a mark,
// and only those at 75% and 25% can earn two.
test "the luckiest paper may differ from mark to mark, in any order of sections" {
  bank = bank_for_rivals([each(3, 2), 0, each(1, 2), 4, 4, each(4, 3)])
  turn = each(0..3)
  turned = rivals[turn..] + rivals[..turn]
  plan = Plan { name: "A", pass_mark: 0, sections: each(turned, turned.reversed()) }
  group = Group { name: "A", pupils: 1, covered: Set() }
  expect_model_agrees(papers.summarize_plan<Extremes>(bank, plan, group), bank, plan, group)
}

test "joining or merging papers keeps each one that's the luckiest at some mark" {
  steady = Extremes.of_answer(1, 100).followed_by(Extremes.of_answer(1, 0))
  risky = Extremes.of_answer(1, 50).followed_by(Extremes.of_answer(1, 50))
  var both = steady
  both.merge(risky, nat(1))
  blank = Extremes.blank(nat(1))
  var merged = each(steady, risky)
  merged.merge(both, nat(1))

  found = each(both, merged, both.followed_by(blank), blank.followed_by(both))
  expect [1, 2].map(mark => "{found.highest_chance(mark)}") == ["1", "1/4"]
  expect [1, 2].map(mark => "{found.lowest_chance(mark)}") == ["3/4", "0"]
}

test "the draw's share of the variance matches the model" {
  small = model.small_exam(each(0..300))
  sections = small.plans[0].sections
  moments = summarize<Moments>(small.bank, sections, small.groups[0], "P") else return

  (between, overall) = model.variances(small.bank, sections, small.groups[0])
  expected = if overall == 0 { Fraction(0) } else { Fraction(between, overall) }
  expect moments.share_of_draw().compare(expected) == 0
}

// The mean is 34.56%, and each paper's is 22.22 points from it.
test "the luck of the draw is exact for rates in hundredths of a percent" {
  rates = Rates { taught: 56.78, untaught: 12.34 }
  taught = Question { marks: 3, pool: none, needs: [], rates }
  bank = [taught, Question { ..taught, needs: ["a"] }]
  section = Section { marks: 3, pools: none, draw: 1, answer: 1 }
  plan = Plan { name: "A", pass_mark: 3, sections: [section] }
  group = Group { name: "A", pupils: 1, covered: Set() }
  share = papers.summarize_plan<Moments>(bank, plan, group).share_of_draw()
  expect share.compare(Fraction(2222 * 2222, 3456 * 6544)) == 0

  extremes = papers.summarize_plan<Extremes>(bank, plan, group)
  expect extremes.lowest_chance(3).compare(Fraction(1234, 10_000)) == 0
  expect extremes.highest_chance(3).compare(Fraction(5678, 10_000)) == 0
}

test "a setback leaves the chance of too little taught as it is" {
  seed = each(0..60)
  small = model.valid_exam(seed) else return
  for at, group in model.with_setbacks(small, seed).groups {
    expect chance_of_too_little_taught(small.bank, small.plans[0], group)
      == chance_of_too_little_taught(small.bank, small.plans[0], small.groups[at])
  }
}
