// Exact distributions of a pupil's score.
import big { Nat }
import ./exam { Percent }
import ./fraction { Fraction, nat }
import ./limit { list_bytes }
import ./papers { Extent, PaperCount, Summary }

// A success rate of 100%, in a Percent's units.
pub const certainty = 10_000

// A score's chance is its weight divided by `total`. Weights are never reduced, so distributions
// for the same number of answers can be merged, and each counts by how many papers it stands for.
pub type Scores { weights: Map<Int, Nat>, total: Nat, stands_for: ProofOnly<Extent> }
  // The chances total exactly one. `total` is worked out separately, and never by adding them up.
  claim weight_sum(@weights) == @total.value()
  claim @total.value() > 0
  // Every paper has the same weight.
  claim @total.value() == @stands_for.papers * certainty.power(@stands_for.answers)

pub data ScoreChance { score: Int, chance: Fraction }

spec fn weight_sum(weights: Map<Int, Nat>) -> Int { weights.values().sum(weight => weight.value()) }

spec fn entry_sum(entries: [MapEntry<Int, Nat>]) -> Int {
  entries.sum(entry => entry.value.value())
}

fn add_weight(edit weights: Map<Int, Nat>, score: Int, take extra: Nat) {
  claim weight_sum(weights) == weight_sum(old weights) + extra.value()

  if extra.is_zero() { return }
  edit held = weights.get_or_insert(score, Nat.zero())
  held = if held.is_zero() { extra } else { held.add(extra) }
}

pub Scores is Summary {
  spec fn extent(self) -> Extent { @stands_for }

  fn blank(count: PaperCount) -> Scores {
    var weights = Map<Int, Nat>()
    add_weight(edit weights, 0, count)
    Scores {
      weights,
      total: count,
      stands_for: proof_only(Extent { papers: count.value(), answers: 0 }),
    }
  }

  fn of_answer(marks: Int, rate: Percent) -> Scores {
    var weights = Map<Int, Nat>()
    add_weight(edit weights, 0, nat(certainty - rate.units))
    add_weight(edit weights, marks, nat(rate.units))
    Scores {
      weights,
      total: nat(certainty),
      stands_for: proof_only(Extent { papers: 1, answers: 1 }),
    }
  }

  fn followed_by(self, other: Scores) -> Scores {
    var weights = Map<Int, Nat>()
    proof power_of_sum(certainty, @stands_for.answers, other.stands_for.answers)
    spec firsts = @weights.entry_list()
    seconds = other.weights.entry_list()
    weights.reserve(@weights.size + seconds.size)
    for i in 0..@weights.size {
      invariant weight_sum(weights) == entry_sum(firsts[..i]) * other.total.value()

      score = @weights.key_at(i)
      weight = @weights.value_at(i)
      spec earlier = weight_sum(weights)
      for j, second in seconds {
        invariant weight_sum(weights) == earlier + weight.value() * entry_sum(seconds[..j])

        add_weight(edit weights, score + second.key, weight.mul(second.value))
      }

      // These two steps save a long search.
      prove weight_sum(weights) == earlier + weight.value() * other.total.value()
      prove entry_sum(firsts[..i + 1]) == entry_sum(firsts[..i]) + weight.value()
    }

    Scores {
      weights,
      total: @total.mul(other.total),
      stands_for: proof_only(@stands_for.followed_by(other.stands_for)),
    }
  }

  fn merge(edit self, other: Scores) {
    entries = other.weights.entry_list()
    for i, entry in entries {
      invariant weight_sum(@weights) == @total.value() + entry_sum(entries[..i])

      add_weight(edit @weights, entry.key, entry.value)
    }

    @total = @total.add(other.total)
    @stands_for = proof_only(@stands_for.merged(other.stands_for))
  }

  fn bytes(self) -> Int { bytes_for(@weights.size, @total.limbs.size) }

  fn bytes_followed_by(self, other: Scores) -> Int {
    count = min(@weights.size * other.weights.size - 1, @highest() + other.highest()) + 1
    bytes_for(count, @total.limbs.size + other.total.limbs.size)
  }
}

// No weight is longer than the total. The total itself and the map count as two more.
fn bytes_for(scores: Int, limbs: Size) -> Int { (scores + 2) * list_bytes(limbs) }

fn Scores.highest(self) -> Int { @weights.keys().max() else panic("some score can occur") }

// Lists the scores that can occur, from the lowest up.
pub fn Scores.chances(self) -> List<ScoreChance> {
  // They share a denominator, which their numerators add up to.
  claim result.size > 0
  claim every row in result {
    row.chance.denominator.value() == result.sum(each => each.chance.numerator.value())
  }

  var rows = @weights.entry_list().map(entry => ScoreChance {
    score: entry.key,
    chance: Fraction { numerator: entry.value, denominator: @total },
  })

  rows.sort_by(row => row.score)
  rows
}

pub fn Scores.chance_of_at_least(self, mark: Int) -> Fraction {
  claim result.denominator == @total
  claim result.numerator.value()
    == @weights.entry_list().sum(entry => if entry.key >= mark { entry.value.value() } else { 0 })

  var numerator = Nat.zero()
  for score, weight in @weights {
    if score >= mark { numerator = numerator.add(weight) }
  }

  Fraction { numerator, denominator: @total }
}

// Returns true if there's no mark that's likelier to be reached here than with `other`.
pub fn Scores.never_beats(self, other: Scores) -> Bool {
  if @total != other.total {
    panic("only papers with the same number of answers are compared")
  }

  var ours = Nat.zero(), theirs = Nat.zero(), their_scores = other.weights.keys().sorted()
  for score in reverse @weights.keys().sorted() {
    ours = ours.add(@weights[score])
    while their_scores.last() is some(top) and top >= score {
      theirs = theirs.add(other.weights[top])
      _ = their_scores.pop()
    }

    if ours.compare(theirs) > 0 { return false }
  }

  true
}
