import random

// Limbs at the ends of their range make carries run a long way.
fn drawn_number(edit rng: random.Rng) -> Nat {
  top = u64.max_value()
  var limbs = List<u64>()
  for _ in 0..rng.below(4) {
    limbs.push([u64(0), top, top, u64(rng.below(1 << 62))][rng.below(4)])
  }

  limbs.push([u64(1), top][rng.below(2)])
  Nat.from_limbs(limbs)
}

// The scores may be close or far apart, are in any order, and may repeat.
fn drawn_terms(edit rng: random.Rng) -> List<Weighted> {
  spread = [3, 8, 1 << 40][rng.below(3)]
  List.filled_by(1 + rng.below(6), _ => {
    Weighted { score: rng.below(spread), weight: drawn_number(edit rng) }
  })
}

fn total_of(terms: [Weighted]) -> Nat {
  var total = Nat.zero()
  for term in terms { total = total.add(term.weight) }
  total
}

fn weights_of(terms: [Weighted]) -> Weights {
  var found = Weights(0, Nat.zero())
  for at, term in terms {
    found.add(Weights(term.score, term.weight), times: nat(1), most: total_of(terms[..at + 1]))
  }

  found
}

fn collected(terms: [Weighted]) -> List<Weighted> {
  Set.of(terms.map(term => term.score)).keys().sorted().map(score => {
    Weighted { score, weight: total_of(terms.filter(term => term.score == score)) }
  })
}

test "sums match those of plain big numbers" {
  var rng = random.new(each(0..500))
  (ours, theirs, times) = (drawn_terms(edit rng), drawn_terms(edit rng), drawn_number(edit rng))
  terms = ours + theirs.map(term => Weighted { score: term.score, weight: term.weight.mul(times) })
  var sum = weights_of(ours)
  sum.add(weights_of(theirs), times, most: total_of(terms))
  expect sum.list() == collected(terms)
}

test "products match those of plain big numbers" {
  var rng = random.new(each(0..500))
  (ours, theirs) = (drawn_terms(edit rng), drawn_terms(edit rng))
  terms = ours.flat_map(a => {
    theirs.map(b => Weighted { score: a.score + b.score, weight: a.weight.mul(b.weight) })
  })

  expect weights_of(ours).product(weights_of(theirs), most: total_of(terms)).list()
    == collected(terms)
}

test "weights are compared from every score up" {
  var rng = random.new(each(0..500))
  ours = drawn_terms(edit rng)
  theirs = ours.map(term => Weighted { ..term, score: term.score + rng.below(4) - 1 })
  expected = ours.all(from => {
    total_of(ours.filter(term => term.score >= from.score))
        .compare(total_of(theirs.filter(term => term.score >= from.score)))
      <= 0
  })

  expect weights_of(ours).never_outweighs(weights_of(theirs)) == expected
}
