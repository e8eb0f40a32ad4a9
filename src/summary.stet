// What can be known about a set of papers without listing them. papers.stet builds any such
// summary.
import big { Nat }
import ./exam { Percent }

pub type PaperCount = Nat where not it.is_zero()

// What a summary stands for: some papers, on each of which as many questions are answered.
pub spec data Extent { papers: Int, answers: Int } where papers > 0, answers >= 0

pub spec fn Extent.followed_by(self, other: Extent) -> Extent {
  Extent { papers: @papers * other.papers, answers: @answers + other.answers }
}

pub spec fn Extent.merged(self, other: Extent, times: Nat) -> Extent {
  Extent { ..self, papers: @papers + other.papers * times.value() }
}

// Something that's known about a set of equally likely papers, such as the score distribution.
pub trait Summary {
  spec extent(self) -> Extent

  // Some papers on which nothing is answered.
  blank(count: PaperCount) -> Self
    claim result.extent() == Extent { papers: count.value(), answers: 0 }

  // One paper with one answer.
  of_answer(marks: Int, rate: Percent) -> Self
    claim result.extent() == Extent { papers: 1, answers: 1 }

  // Each of these papers joined to each of the others.
  followed_by(self, other: Self) -> Self
    claim result.extent() == @extent().followed_by(other.extent())

  // Takes in other papers, each of them `times` over.
  merge(edit self, other: Self, times: PaperCount)
    proved require @extent().answers == other.extent().answers
    claim @extent() == (old self).extent().merged(other.extent(), times)

  // About how much memory it takes, and the most that `followed_by` would.
  bytes(self) -> Int
  bytes_followed_by(self, other: Self) -> Int
}
