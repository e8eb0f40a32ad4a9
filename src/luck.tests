import ./model
import ./papers { summarize }

// In these rare exams, which paper is the unluckiest depends on the pass mark.
const rare_seeds: List<Int> = [1045, 1785, 1866, 2405, 7645]
const seeds = List.filled_by(300, seed => seed) + rare_seeds

test "the unluckiest and luckiest papers match the model, at every mark" {
  seed = each(seeds)
  small = model.small_exam(seed)
  plan = small.plans[0]
  extremes = summarize<Extremes>(small.bank, plan.sections, small.groups[0]) else return
  if rare_seeds.has(seed) { expect extremes.worst.size > 1 }

  whole = model.whole(plan.sections)
  for mark in 0..=plan.full_marks() {
    weights = model.pass_weights(small.bank, plan.sections, small.groups[0], mark).sorted()
    expect extremes.lowest_chance(mark).compare(Fraction(weights[0], whole)) == 0
    expect extremes.highest_chance(mark).compare(Fraction(weights[weights.size - 1], whole)) == 0
  }
}

test "the draw's share of the variance matches the model" {
  small = model.small_exam(each(0..300))
  sections = small.plans[0].sections
  moments = summarize<Moments>(small.bank, sections, small.groups[0]) else return

  (between, overall) = model.variances(small.bank, sections, small.groups[0])
  expected = if overall == 0 { Fraction(0) } else { Fraction(between, overall) }
  expect moments.share_of_draw().compare(expected) == 0
}
