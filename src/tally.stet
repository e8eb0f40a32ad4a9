// Counts papers and nothing else. No other summary takes less memory.
import big { Nat }
import ./exam { Percent }
import ./fraction { nat }
import ./limit { nat_bytes }
import ./summary { Extent, PaperCount, Summary }

pub type Tally { count: Nat, stands_for: ProofOnly<Extent> }
  claim @count.value() == @stands_for.papers

pub Tally is Summary {
  spec fn extent(self) -> Extent { @stands_for }

  fn blank(count: PaperCount) -> Tally {
    Tally { count, stands_for: proof_only(Extent { papers: count.value(), answers: 0 }) }
  }

  fn of_answer(_marks: Int, _rate: Percent) -> Tally {
    Tally { count: nat(1), stands_for: proof_only(Extent { papers: 1, answers: 1 }) }
  }

  fn followed_by(self, other: Tally) -> Tally {
    Tally {
      count: @count.mul(other.count),
      stands_for: proof_only(@stands_for.followed_by(other.stands_for)),
    }
  }

  fn merge(edit self, other: Tally, times: PaperCount) {
    @count = @count.add(other.count.mul(times))
    @stands_for = proof_only(@stands_for.merged(other.stands_for, times))
  }

  fn bytes(self) -> Int { nat_bytes(@count) }

  fn bytes_followed_by(self, other: Tally) -> Int { @bytes() + other.bytes() }
}
