// Exact distributions of a pupil's score.
import big { Nat }
import ./exam { Percent }
import ./fraction { Fraction, nat }
import ./limit { list_bytes }
import ./summary { Extent, PaperCount, Summary }
import ./weights { Weights }

// A success rate of 100%, in a Percent's units.
pub const certainty = 10_000

// A score's chance is its weight divided by `total`. Weights are never reduced, so distributions
// for the same number of answers can be merged, and each counts by how many papers it stands for.
pub type Scores { weights: Weights, total: Nat, stands_for: ProofOnly<Extent> }
  // The chances total exactly one. `total` is worked out separately, and never by adding them up.
  claim @weights.sum() == @total.value()
  claim @total.value() > 0
  // Every paper has the same weight.
  claim @total.value() == @stands_for.papers * certainty.power(@stands_for.answers)

pub data ScoreChance { score: Int, chance: Fraction }

pub Scores is Summary {
  spec fn extent(self) -> Extent { @stands_for }

  fn blank(count: PaperCount) -> Scores {
    Scores {
      weights: Weights(0, count),
      total: count,
      stands_for: proof_only(Extent { papers: count.value(), answers: 0 }),
    }
  }

  fn of_answer(marks: Int, rate: Percent) -> Scores {
    total = nat(certainty)
    var weights = Weights(0, nat(certainty - rate.units))
    weights.add(Weights(marks, nat(rate.units)), times: nat(1), most: total)
    Scores { weights, total, stands_for: proof_only(Extent { papers: 1, answers: 1 }) }
  }

  fn followed_by(self, other: Scores) -> Scores {
    proof power_of_sum(certainty, @stands_for.answers, other.stands_for.answers)
    total = @total.mul(other.total)
    Scores {
      weights: @weights.product(other.weights, most: total),
      total,
      stands_for: proof_only(@stands_for.followed_by(other.stands_for)),
    }
  }

  fn merge(edit self, other: Scores, times: PaperCount) {
    @total = @total.add(other.total.mul(times))
    @weights.add(other.weights, times, most: @total)
    @stands_for = proof_only(@stands_for.merged(other.stands_for, times))
  }

  fn bytes(self) -> Int { bytes_for(@weights.scores.size, @total.limbs.size) }

  fn bytes_followed_by(self, other: Scores) -> Int {
    count =
      min(@weights.scores.size * other.weights.scores.size - 1, @highest() + other.highest()) + 1
    bytes_for(count, @total.limbs.size + other.total.limbs.size)
  }
}

// Reckons each score as a number that's as long as the total, which no weight exceeds, and allows
// two more for the total and the rest of the record. Changing this changes which plans are refused.
fn bytes_for(scores: Int, limbs: Size) -> Int { (scores + 2) * list_bytes(limbs) }

fn Scores.highest(self) -> Int { @weights.scores.last() else panic("some score can occur") }

// Lists the scores that can occur, from the lowest up.
pub fn Scores.chances(self) -> List<ScoreChance> {
  // They share a denominator, which their numerators add up to.
  claim result.size > 0
  claim every row in result {
    row.chance.denominator.value() == result.sum(each => each.chance.numerator.value())
  }

  @weights.list().map(entry => ScoreChance {
    score: entry.score,
    chance: Fraction { numerator: entry.weight, denominator: @total },
  })
}

pub fn Scores.chance_of_at_least(self, mark: Int) -> Fraction {
  claim result.denominator == @total
  claim result.numerator.value()
    == @weights.list().sum(entry => if entry.score >= mark { entry.weight.value() } else { 0 })

  var numerator = Nat.zero()
  for entry in @weights.list() {
    if entry.score >= mark { numerator = numerator.add(entry.weight) }
  }

  Fraction { numerator, denominator: @total }
}

// Returns true if there's no mark that's likelier to be reached here than with `other`.
pub fn Scores.never_beats(self, other: Scores) -> Bool {
  if @total != other.total {
    panic("only papers with the same number of answers are compared")
  }

  @weights.never_outweighs(other.weights)
}
