// Measures of how much a pupil's result depends on which paper is drawn.
import big { Nat }
import ./exam { Group, Percent, Plan, Question, Rates }
import ./fraction { Fraction, nat }
import ./limit { nat_bytes }
import ./summary { Extent, PaperCount, Summary }
import ./plans
import ./scores { Scores, certainty }

// The score distributions of the single papers that may be the unluckiest or the luckiest. If
// sections share questions, that can depend on the pass mark, so there may be several of each.
pub type Extremes { worst: List<Scores>, best: List<Scores>, stands_for: ProofOnly<Extent> }

fn admit(edit kept: List<Scores>, candidate: Scores, displaces: fn(Scores, Scores) -> Bool) {
  if kept.any(paper => displaces(paper, candidate)) { return }
  kept.retain(paper => not displaces(candidate, paper))
  kept.push(candidate)
}

fn all_joins(firsts: [Scores], seconds: [Scores]) -> List<Scores> {
  firsts.flat_map(first => seconds.map(second => first.followed_by(second)))
}

fn bytes_of_joins(firsts: [Scores], seconds: [Scores]) -> Int {
  firsts.sum(first => seconds.sum(second => first.bytes_followed_by(second)))
}

pub Extremes is Summary {
  spec fn extent(self) -> Extent { @stands_for }

  fn blank(count: PaperCount) -> Extremes {
    paper = Scores.blank(nat(1))
    Extremes {
      worst: [paper],
      best: [paper],
      stands_for: proof_only(Extent { papers: count.value(), answers: 0 }),
    }
  }

  fn of_answer(marks: Int, rate: Percent) -> Extremes {
    paper = Scores.of_answer(marks, rate)
    Extremes {
      worst: [paper],
      best: [paper],
      stands_for: proof_only(Extent { papers: 1, answers: 1 }),
    }
  }

  fn followed_by(self, other: Extremes) -> Extremes {
    var joined = Extremes {
      worst: [],
      best: [],
      stands_for: proof_only(@stands_for.followed_by(other.stands_for)),
    }

    joined.consider(all_joins(@worst, other.worst), all_joins(@best, other.best))
    joined
  }

  fn merge(edit self, other: Extremes, times: PaperCount) {
    @consider(other.worst, other.best)
    @stands_for = proof_only(@stands_for.merged(other.stands_for, times))
  }

  fn bytes(self) -> Int {
    @worst.sum(paper => paper.bytes()) + @best.sum(paper => paper.bytes())
  }

  fn bytes_followed_by(self, other: Extremes) -> Int {
    bytes_of_joins(@worst, other.worst) + bytes_of_joins(@best, other.best)
  }
}

fn Extremes.consider(edit self, worst: [Scores], best: [Scores]) {
  for paper in worst { admit(edit @worst, paper, (a, b) => a.never_beats(b)) }
  for paper in best { admit(edit @best, paper, (a, b) => b.never_beats(a)) }
}

pub fn Extremes.lowest_chance(self, mark: Int) -> Fraction {
  claim any paper in @worst { result == paper.chance_of_at_least(mark) }
  claim every paper in @worst { result.is_at_most(paper.chance_of_at_least(mark)) }

  fraction.lowest(@worst.map(paper => paper.chance_of_at_least(mark)))
}

pub fn Extremes.highest_chance(self, mark: Int) -> Fraction {
  claim any paper in @best { result == paper.chance_of_at_least(mark) }
  claim every paper in @best { paper.chance_of_at_least(mark).is_at_most(result) }

  fraction.highest(@best.map(paper => paper.chance_of_at_least(mark)))
}

// Sums, over some papers, of each paper's mean score, that mean's square and the score's variance.
// Means are multiplied by `certainty`, and the other two by its square, to keep them whole.
pub type Moments {
  count: Nat,
  means: Nat,
  squared_means: Nat,
  variances: Nat,
  stands_for: ProofOnly<Extent>,
}
  claim @count.value() == @stands_for.papers

pub Moments is Summary {
  spec fn extent(self) -> Extent { @stands_for }

  fn blank(count: PaperCount) -> Moments {
    Moments {
      count,
      means: Nat.zero(),
      squared_means: Nat.zero(),
      variances: Nat.zero(),
      stands_for: proof_only(Extent { papers: count.value(), answers: 0 }),
    }
  }

  fn of_answer(marks: Int, rate: Percent) -> Moments {
    won = nat(marks).mul(nat(rate.units))
    lost = nat(marks).mul(nat(certainty - rate.units))
    Moments {
      count: nat(1),
      means: won,
      squared_means: won.mul(won),
      variances: won.mul(lost),
      stands_for: proof_only(Extent { papers: 1, answers: 1 }),
    }
  }

  fn followed_by(self, other: Moments) -> Moments {
    cross_terms = nat(2).mul(@means).mul(other.means)
    Moments {
      count: @count.mul(other.count),
      means: @means.mul(other.count).add(other.means.mul(@count)),
      squared_means: @squared_means.mul(other.count)
        .add(other.squared_means.mul(@count))
        .add(cross_terms),
      variances: @variances.mul(other.count).add(other.variances.mul(@count)),
      stands_for: proof_only(@stands_for.followed_by(other.stands_for)),
    }
  }

  fn merge(edit self, other: Moments, times: PaperCount) {
    @count = @count.add(other.count.mul(times))
    @means = @means.add(other.means.mul(times))
    @squared_means = @squared_means.add(other.squared_means.mul(times))
    @variances = @variances.add(other.variances.mul(times))
    @stands_for = proof_only(@stands_for.merged(other.stands_for, times))
  }

  fn bytes(self) -> Int {
    nat_bytes(@count) + nat_bytes(@means) + nat_bytes(@squared_means) + nat_bytes(@variances)
  }

  fn bytes_followed_by(self, other: Moments) -> Int { @bytes() + other.bytes() }
}

// The share of the score's variance that lies between papers, and not between attempts at the same
// paper. It's 0 if all papers have the same mean, even when the score doesn't vary at all.
pub fn Moments.share_of_draw(self) -> Fraction {
  between = @count.mul(@squared_means).checked_sub(@means.mul(@means))
    else panic("a variance isn't negative")
  if between.is_zero() { return Fraction(0) }
  Fraction { numerator: between, denominator: between.add(@count.mul(@variances)) }
}

// The chance of a paper on which the group can't reach the pass mark by taught questions alone.
pub fn chance_of_too_little_taught(bank: [Question], plan: Plan, group: Group) -> Fraction {
  flawless =
    bank.map(question => Question { ..question, rates: Rates { taught: 100, untaught: 0 } })
  plans.pass_chance(flawless, plan, Group { ..group, setback: 0 }).complement()
}

pub proof fn too_little_taught_ignores_a_setback(
  bank: [Question],
  plan: Plan,
  group: Group,
  setback: Percent,
) {
  claim if chance_of_too_little_taught(bank, plan, group) returns ours
      and chance_of_too_little_taught(bank, plan, Group { ..group, setback }) returns theirs {
    ours == theirs
  }
}
