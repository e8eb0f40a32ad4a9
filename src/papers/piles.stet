// Adds up the papers that come to the same progress after a batch, though they answer different
// numbers of its questions.
//
// Those answers all have one rate, so the ones that the papers have in common are put off, and
// added to them all together. This is Horner's rule. Following each by all its own answers gives
// the same result, but takes many times as long for a long paper.
part of papers

// The ways to pick some questions from a batch, and how many of the picks are answered.
data Picks { ways: read Nat, answered: Size } where not ways.is_zero()

spec fn Picks.extent(self) -> Extent { Extent { papers: @ways.value(), answers: @answered } }

// Some papers that are still to be followed by `owed` answers.
data Pile<S> { papers: S, owed: Size }

spec fn Pile.extent<S: Summary>(self) -> Extent {
  @papers.extent().followed_by(Extent { papers: 1, answers: @owed })
}

// True if `answers[n]` is for answering n questions.
spec fn are_runs<S: Summary>(answers: [S]) -> Bool {
  every at, run in answers { run.extent() == Extent { papers: 1, answers: at } }
}

fn pile_of<S: Summary + Copy + Owned>(papers: S, picks: Picks) -> Pile<S> {
  claim result.extent() == papers.extent().followed_by(picks.extent())

  // Most steps have just one way, and a copy is quicker than a product.
  if picks.ways == nat(1) { return Pile { papers, owed: picks.answered } }
  Pile { papers: papers.followed_by(S.blank(picks.ways)), owed: picks.answered }
}

fn Pile.add<S: Summary + Copy + Owned>(edit self, papers: S, picks: Picks, answers: [S]) {
  spec added = papers.extent().followed_by(picks.extent())
  proved require are_runs(answers), @extent().answers == added.answers
  claim @extent() == Extent { ..added, papers: (old self).extent().papers + added.papers }

  if picks.answered > @owed {
    @papers.merge(papers.followed_by(answers[picks.answered - @owed]), picks.ways)
    return
  }

  if picks.answered < @owed {
    @papers = @papers.followed_by(answers[@owed - picks.answered])
  }

  @owed = picks.answered
  @papers.merge(papers, picks.ways)
}

fn Pile.settled<S: Summary + Copy + Owned>(take self, answers: [S]) -> S {
  proved require are_runs(answers)
  claim result.extent() == (old self).extent()

  if @owed == 0 { return take @papers }
  @papers.followed_by(answers[@owed])
}

// Puts some papers, with each of the `ways` to pick from a batch and `answered` of the picks
// answered, with any others that have made the same progress. It counts the bytes held.
fn gather<S: Summary + Copy + Owned>(
  edit partial: Map<Progress, Pile<S>>,
  edit bytes: Int,
  take progress: Progress,
  papers: S,
  picks: Picks,
  answers: [S],
  turn: ProofOnly<Turn>,
) {
  spec added = papers.extent().followed_by(picks.extent())
  proved require turn.admits(progress, added), are_runs(answers)
  proved require every other, pile in partial { turn.admits(other, pile.extent()) }
  claim if succeeds {
    every other, pile in partial { turn.admits(other, pile.extent()) }
  }

  claim if succeeds {
    turn.piled_ahead(partial.entry_list())
      == turn.piled_ahead((old partial).entry_list()) + added.papers * turn.kept(progress)
  }

  if edit partial.get(progress) is some(pile) {
    spec had = pile.extent().papers
    bytes -= pile.papers.bytes()
    pile.add(papers, picks, answers)
    bytes += pile.papers.bytes()
    prove pile.extent().papers * turn.kept(progress)
      == had * turn.kept(progress) + added.papers * turn.kept(progress)
  } else {
    pile = pile_of(papers, picks)
    bytes += progress.bytes() + pile.papers.bytes()
    partial[progress] = pile
  }

  limit.check(bytes)
}

// Follows each pile by the answers that it still owes.
fn settle<S: Summary + Copy + Owned>(
  take piles: Map<Progress, Pile<S>>,
  held: Int,
  answers: [S],
  turn: ProofOnly<Turn>,
) -> Map<Progress, S> {
  proved require are_runs(answers)
  proved require every progress, pile in piles { turn.admits(progress, pile.extent()) }
  claim if succeeds {
    every progress, summary in result { turn.admits(progress, summary.extent()) }
  }

  claim if succeeds {
    turn.papers_ahead(result.entry_list()) == turn.piled_ahead((old piles).entry_list())
  }

  var settled = Map<Progress, S>(), bytes = held
  settled.reserve(piles.size)
  spec entries = piles.entry_list()
  waiting = piles.into_list()
  for done, (progress, pile) in take waiting {
    invariant turn.papers_ahead(settled.entry_list()) == turn.piled_ahead(entries[..done])
    invariant every later in done..entries.size { not settled.has(entries[later].key) }

    bytes -= pile.papers.bytes()
    summary = pile.settled(answers)
    bytes += summary.bytes()
    limit.check(bytes)
    settled[progress] = summary
  }

  settled
}
