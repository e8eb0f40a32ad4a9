// Adds up the papers that come to the same progress after a batch, though they answer different
// numbers of its questions.
//
// Those answers all have one rate, so the ones that the papers have in common are put off, and
// added to them all together. This is Horner's rule. Following each by all its own answers gives
// the same result, but takes many times as long for a long paper.
part of papers

// The ways to pick some questions from a batch, and how many of the picks are answered.
data Picks { ways: read Nat, answered: Size } where not ways.is_zero()

spec fn Picks.extent(self) -> Extent { Extent { papers: @ways.value(), answers: @answered } }

// Some papers that are still to be followed by `owed` answers.
data Pile<S> { papers: S, owed: Size }

spec fn Pile.extent<S: Summary>(self) -> Extent {
  @papers.extent().followed_by(Extent { papers: 1, answers: @owed })
}

// True if `answers[n]` is for answering n questions.
spec fn are_runs<S: Summary>(answers: [S]) -> Bool {
  every at, run in answers { run.extent() == Extent { papers: 1, answers: at } }
}

fn pile_of<S: Summary + Copy + Owned>(papers: S, picks: Picks) -> Pile<S> {
  claim result.extent() == papers.extent().followed_by(picks.extent())

  // Most steps have just one way, and a copy is quicker than a product.
  if picks.ways == nat(1) { return Pile { papers, owed: picks.answered } }
  Pile { papers: papers.followed_by(S.blank(picks.ways)), owed: picks.answered }
}

fn Pile.add<S: Summary + Copy + Owned>(edit self, papers: S, picks: Picks, answers: [S]) {
  spec added = papers.extent().followed_by(picks.extent())
  proved require are_runs(answers), @extent().answers == added.answers
  claim @extent() == Extent { ..added, papers: (old self).extent().papers + added.papers }

  if picks.answered > @owed {
    @papers.merge(papers.followed_by(answers[picks.answered - @owed]), picks.ways)
    return
  }

  if picks.answered < @owed {
    @papers = @papers.followed_by(answers[@owed - picks.answered])
  }

  @owed = picks.answered
  @papers.merge(papers, picks.ways)
}

fn Pile.settled<S: Summary + Copy + Owned>(take self, answers: [S]) -> S {
  proved require are_runs(answers)
  claim result.extent() == (old self).extent()

  if @owed == 0 { return take @papers }
  @papers.followed_by(answers[@owed])
}
