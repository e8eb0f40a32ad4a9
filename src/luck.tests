import ./exam { Section }
import ./model
import ./papers { summarize }

// In these rare exams, which paper is the unluckiest depends on the pass mark.
const rare_seeds: List<Int> = [1045, 1785, 1866, 2405, 7645]
const seeds = List.filled_by(300, seed => seed) + rare_seeds

test "the unluckiest and luckiest papers match the model, at every mark" {
  seed = each(seeds)
  small = model.small_exam(seed)
  plan = small.plans[0]
  extremes = summarize<Extremes>(small.bank, plan.sections, small.groups[0]) else return
  if rare_seeds.has(seed) { expect extremes.worst.size > 1 }

  whole = model.whole(plan.sections)
  for mark in 0..=plan.full_marks() {
    weights = model.pass_weights(small.bank, plan.sections, small.groups[0], mark).sorted()
    expect extremes.lowest_chance(mark).compare(Fraction(weights[0], whole)) == 0
    expect extremes.highest_chance(mark).compare(Fraction(weights[weights.size - 1], whole)) == 0
  }
}

test "the draw's share of the variance matches the model" {
  small = model.small_exam(each(0..300))
  sections = small.plans[0].sections
  moments = summarize<Moments>(small.bank, sections, small.groups[0]) else return

  (between, overall) = model.variances(small.bank, sections, small.groups[0])
  expected = if overall == 0 { Fraction(0) } else { Fraction(between, overall) }
  expect moments.share_of_draw().compare(expected) == 0
}

// The mean is 34.56%, and each paper's is 22.22 points from it.
test "the luck of the draw is exact for rates in hundredths of a percent" {
  rates = Rates { taught: 56.78, untaught: 12.34 }
  taught = Question { marks: 3, pool: none, needs: [], rates }
  bank = [taught, Question { ..taught, needs: ["a"] }]
  section = Section { marks: 3, pools: none, draw: 1, answer: 1 }
  plan = Plan { name: "A", pass_mark: 3, sections: [section] }
  group = Group { name: "A", pupils: 1, covered: Set() }
  share = papers.summarize_plan<Moments>(bank, plan, group).share_of_draw()
  expect share.compare(Fraction(2222 * 2222, 3456 * 6544)) == 0

  extremes = papers.summarize_plan<Extremes>(bank, plan, group)
  expect extremes.lowest_chance(3).compare(Fraction(1234, 10_000)) == 0
  expect extremes.highest_chance(3).compare(Fraction(5678, 10_000)) == 0
}
