import random
import ./exam { Hundredths, Rates }
import ./fraction { Fraction }
import ./luck { Extremes, Moments }
import ./model
import ./pool_model
import ./scores { Scores }
import ./walk_model

const anyone = Group { name: "A", pupils: 1, covered: Set() }
const one_question = Section { marks: 1, pools: none, draw: 1, answer: 1 }

fn question(rate: Percent) -> Question {
  Question { marks: 1, pool: none, needs: [], rates: Rates { taught: rate, untaught: rate } }
}

fn listed(bank: [Question], sections: [Section]) -> Text? {
  found = try summarize<Scores>(bank, sections, anyone, "P")
  found.chances().map(row => "{row.score}: {row.chance}").join(", ")
}

// `expected` has each score that can occur, and a weight that's in proportion to its chance.
fn expect_weights(found: Scores?, expected: [(Int, Nat)]) {
  rows = found?.chances() else []
  expect rows.map(row => row.score) == expected.map(row => row.0)

  var total = Nat.zero()
  for (_, weight) in expected { total = total.add(weight) }
  for at, row in rows {
    expect row.chance.compare(Fraction { numerator: expected[at].1, denominator: total }) == 0
  }
}

fn expect_walk_agrees(bank: [Question], sections: [Section], group: Group) {
  expect_weights(
    summarize<Scores>(bank, sections, group, "P"),
    walk_model.score_weights(bank, sections, group),
  )
}

// Answers that can be worked out by hand

test "two sections never draw the same question" {
  bank = [question(100), question(0)]
  expect listed(bank, [one_question, one_question]) == "1: 1"
  expect listed(bank, [one_question, one_question, one_question]) is none
}

test "a pupil answers the likeliest questions on offer" {
  bank = [question(0), question(100), question(0)]
  expect listed(bank, [Section { ..one_question, draw: 2 }]) == "0: 1/3, 1: 2/3"
}

test "counts of papers can outgrow an Int" {
  expect "{choose(100, 50)}" == "100891344545564193334812497256"
}

// Either of these would have millions of states if it were drawn in the other's order.
test "a shared pool may have many rates, or many sections" {
  many_rates = List.filled_by(101, at => question(Hundredths.units(100 * at)))
  five = Section { ..one_question, draw: 5, answer: 5 }
  expect summarize<Scores>(many_rates, [five, five], anyone, "P")?.chances().size == 11

  two_rates = List.filled_by(30, at => question(if at < 10 { 100 } else { 0 }))
  expect listed(two_rates, List.filled(30, one_question)) == "10: 1"
}

// The well-known odds of matching a 6-from-49 lottery, which has 13,983,816 tickets.
test "six questions out of 49 have a lottery's odds, however they're split into sections" {
  bank = List.filled_by(49, at => question(if at < 6 { 100 } else { 0 }))
  splits: List<List<Int>> = [[6], [3, 3], [1, 2, 3], [1, 1, 1, 1, 1, 1]]
  sections = each(splits).map(draw => Section { ..one_question, draw, answer: draw })
  tickets = [6_096_454, 5_775_588, 1_851_150, 246_820, 13_545, 258, 1]
  expect listed(bank, sections)
    == List.filled_by(7, hits => "{hits}: {Fraction(tickets[hits], 13_983_816)}").join(", ")
}

// The first model, which lists every paper

fn expect_model_agrees(bank: [Question], plan: Plan, group: Group) {
  result = summarize<Scores>(bank, plan.sections, group, "P")
  expect (result is none) == model.all_papers(bank, plan.sections).is_empty()

  found = result else return
  for mark in 0..=plan.full_marks() + 1 {
    weights = model.pass_weights(bank, plan.sections, group, mark)
    expected = Fraction(weights.sum(), weights.size * model.whole(plan.sections))
    expect found.chance_of_at_least(mark).compare(expected) == 0
  }
}

test "the chance of reaching each mark matches the model" {
  small = model.small_exam(each(0..300))
  expect_model_agrees(small.bank, small.plans[0], small.groups[0])
}

test "equal sections, which can swap places, match the model" {
  small = model.small_exam(each(0..60))
  pair = Section { marks: 2, pools: none, draw: 2, answer: 1 }
  other = each(pair, small.plans[0].sections[0])
  expect_model_agrees(
    small.bank,
    Plan { ..small.plans[0], sections: [pair, other, pair] },
    small.groups[0],
  )
}

test "many of the model's exams have sections that compete for questions" {
  competing = List.filled_by(300, seed => model.small_exam(seed)).count(small => {
    sections = small.plans[0].sections
    small.bank.any(entry => sections.count(section => section.can_draw(entry)) > 1)
      and not model.all_papers(small.bank, sections).is_empty()
  })

  expect competing >= 40
}

// The second model, for larger exams

test "exams with up to six sections and any rates match the second model" {
  medium = walk_model.medium_exam(each(0..200))
  expect_walk_agrees(medium.bank, medium.plans[0].sections, medium.groups[0])
}

test "many of the second model's exams have four sections that compete for a question" {
  competing = List.filled_by(200, seed => walk_model.medium_exam(seed)).count(medium => {
    sections = medium.plans[0].sections
    medium.bank.any(entry => sections.count(section => section.can_draw(entry)) >= 4)
      and summarize<Scores>(medium.bank, sections, anyone, "P") is not none
  })

  expect competing >= 20
}

test "a bank of 300 questions in overlapping pools matches the second model" {
  rates = each(2, 7)
  bank = List.filled_by(300, at => Question {
    ..question(Hundredths.units(9137 - 1301 * (at % rates))),
    pool: ["x", "x", "y", "y", "z"][at % 5],
  })

  sections = [
    Section { ..one_question, pools: ["x"], draw: 4, answer: 3 },
    Section { ..one_question, draw: 5, answer: 2 },
    Section { ..one_question, pools: ["y", "z"], draw: 3, answer: 3 },
  ]
  expect_walk_agrees(bank, sections, anyone)
}

test "a larger setback matches the second model, and never raises the chance of any mark" {
  seed = each(0..60)
  medium = walk_model.medium_exam(seed)
  plan = medium.plans[0]
  var group = copy medium.groups[0]
  var before = summarize<Scores>(medium.bank, plan.sections, group, "P") else return
  for units in [1, 1500 + seed, 4000 + 71 * seed, 10_000] {
    group.setback = Hundredths.units(units)
    after = summarize_plan<Scores>(medium.bank, plan, group)
    expect_weights(after, walk_model.score_weights(medium.bank, plan.sections, group))
    for mark in 0..=plan.full_marks() {
      expect after.chance_of_at_least(mark).compare(before.chance_of_at_least(mark)) <= 0
    }

    before = after
  }
}

// Sections that span many pools

// Each pool is named by its number, and has one question at each rate from 5% up, in steps of 5%.
fn pools_of(count: Int, rates: Int) -> List<Question> {
  List.filled_by(count * rates, at => Question {
    ..question(Hundredths.units(500 + 500 * (at % rates))),
    pool: "{at / rates}",
  })
}

fn mean_score(bank: [Question], sections: [Section]) -> Text? {
  found = try summarize<Scores>(bank, sections, anyone, "P")
  "{fraction.total(found.chances().map(row => row.chance.times(row.score)))}"
}

// All questions are as likely to be drawn, so each of the 24 answers is right 32.5% of the time.
test "ten pools with a dozen rates may have a section each, and another over them all" {
  two = Section { ..one_question, draw: 2, answer: 2 }
  narrow = List.filled_by(10, pool => Section { ..two, pools: ["{pool}"] })
  wide = Section { ..one_question, draw: 4, answer: 4 }
  expect mean_score(pools_of(10, rates: 12), narrow + [wide]) == "39/5"
}

// A section for each pool, which may offer a choice, and one or two over several pools, in any
// order. Those offer `spare` more questions than are answered.
fn narrow_and_wide(edit rng: random.Rng, pools: Int, spare: Int) -> List<Section> {
  var sections = List<Section>()
  for pool in 0..pools {
    sections.push(Section { ..model.small_section(edit rng), marks: 1, pools: ["{pool}"] })
  }

  for _ in 0..=rng.below(2) {
    answer = 1 + rng.below(2)
    from = List.filled_by(pools - rng.below(2), pool => "{pool}")
    sections.push(Section { marks: 1, pools: from, draw: answer + spare, answer })
  }

  rng.shuffle(edit sections)
  sections
}

// These run out of time if the work multiplies with each pool or each rate.
test "a plan may have many pools and rates, if the sections that span pools offer no choice" {
  var rng = random.new(each(0..6))
  pools = 10 + rng.below(5)
  sections = narrow_and_wide(edit rng, pools, spare: 0)
  found = summarize<Scores>(pools_of(pools, rates: 10 + rng.below(5)), sections, anyone, "P")
  expect found?.chances().size == sections.sum(section => section.answer) + 1
}

test "sections that span pools match the second model, whether or not they offer a choice" {
  var rng = random.new(each(0..20))
  sections = narrow_and_wide(edit rng, pools: 3, spare: each(0, 1))
  var bank = pools_of(3, rates: 8)
  rng.shuffle(edit bank)
  expect_walk_agrees(bank[..18], sections, anyone)
}

// These run out of time if the work multiplies with each pool or each rate.
test "many pools with a section each, and a choice that spans them, match the third model" {
  var rng = random.new(each(0..6))
  pools = 10 + rng.below(3)
  var bank = pools_of(pools, rates: 12 + rng.below(4))
  rng.shuffle(edit bank)
  bank.truncate(10 * pools)

  own = List.filled_by(pools, pool => Section {
    ..one_question,
    pools: ["{pool}"],
    draw: 2 + rng.below(2),
    answer: 1 + rng.below(2),
  })

  answer = 1 + rng.below(2)
  free = Section {
    marks: 1,
    pools: List.filled_by(pools - rng.below(2), pool => "{pool}"),
    draw: answer + 1 + rng.below(2),
    answer,
  }

  var sections = own + [free]
  rng.shuffle(edit sections)
  expected = pool_model.weights(bank, own, free, anyone)
  expect_weights(
    summarize<Scores>(bank, sections, anyone, "P"),
    List.filled_by(expected.size, score => (score, copy expected[score])),
  )
}

// Routes and cutoffs

test "either route matches the second model, even where it isn't the quicker" {
  medium = walk_model.medium_exam(each(0..60))
  (sections, group) = (medium.plans[0].sections, medium.groups[0])
  expected = walk_model.score_weights(medium.bank, sections, group)
  turned = sections.reversed()
  for route in [
    cheapest_route(medium.bank, sections, group, "P"),
    route_by_pool(medium.bank, turned, group, "P")
      else cheapest_route(medium.bank, turned, group, "P"),
  ] {
    expect_weights(summarize_cluster<Scores>(medium.bank, route, group), expected)
  }
}

fn by_cutoff<S: Summary + Copy + Owned>(bank: [Question], sections: [Section]) -> S? {
  route = cheapest_route(bank, sections, anyone, "P")
  expect route.cost.order is :by_cutoff(_)
  summarize_cluster<S>(bank, route, anyone)
}

// Six pools of two to four questions at a dozen rates, and perhaps some questions in no pool. The
// first section spans them with a choice. Some of these banks are too small.
fn crowded_exam(seed: Int) -> (List<Question>, List<Section>) {
  var rng = random.new(seed), bank = List<Question>()
  answer = 1 + rng.below(3)
  var sections: List<Section> = [
    Section { ..one_question, draw: answer + 1 + rng.below(2), answer },
  ]
  for pool in 0..6 + rng.below(2) {
    for _ in 0..2 + rng.below(3) {
      bank.push(Question { ..question(Hundredths.units(909 * rng.below(12))), pool: "{pool}" })
    }

    if pool < 6 {
      sections.push(Section { ..one_question, pools: ["{pool}"], draw: 1 + pool % 2 })
    }
  }

  (bank, sections)
}

test "drawing by cutoff matches the second model" {
  (bank, sections) = crowded_exam(each(0..25))
  expect_weights(
    by_cutoff<Scores>(bank, sections),
    walk_model.score_weights(bank, sections, anyone),
  )
}

test "the luck of the draw is the same by cutoff as when every section meets its rates in order" {
  (bank, sections) = crowded_exam(each(0..25))
  widest_last = cheapest_route(bank, sections.reversed(), anyone, "P")
  expect widest_last.cost.order is not :by_cutoff(_)

  moments = summarize_cluster<Moments>(bank, widest_last, anyone)
  expect by_cutoff<Moments>(bank, sections).map(it => it.share_of_draw())
    == moments.map(it => it.share_of_draw())

  expected = summarize_cluster<Extremes>(bank, widest_last, anyone) else return
  found = by_cutoff<Extremes>(bank, sections) else panic("there are papers")
  for mark in 0..=sections.sum(section => section.answer) {
    expect found.lowest_chance(mark) == expected.lowest_chance(mark)
    expect found.highest_chance(mark) == expected.highest_chance(mark)
  }
}
