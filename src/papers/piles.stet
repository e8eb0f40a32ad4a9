// Adds up the papers that come to the same progress after a batch, though they answer different
// numbers of its questions.
//
// Those answers all have one rate, so the ones that the papers have in common are put off, and
// added to them all together. This is Horner's rule. Following each by all its own answers gives
// the same result, but takes many times as long for a long paper.
part of papers

// The ways to pick some questions from a batch, and how many of the picks are answered.
data Picks { ways: read Nat, answered: Size } where not ways.is_zero()

spec fn Picks.extent(self) -> Extent { Extent { papers: @ways.value(), answers: @answered } }

// Some papers that are still to be followed by `owed` answers.
data Pile<S> { papers: S, owed: Size }

spec fn Pile.extent<S: Summary>(self) -> Extent {
  @papers.extent().followed_by(Extent { papers: 1, answers: @owed })
}

// True if `answers[n]` is for answering n questions.
spec fn are_runs<S: Summary>(answers: [S]) -> Bool {
  every at, run in answers { run.extent() == Extent { papers: 1, answers: at } }
}

fn pile_of<S: Summary + Copy + Owned>(papers: S, picks: Picks) -> Pile<S> {
  claim result.extent() == papers.extent().followed_by(picks.extent())

  // Most steps have just one way, and a copy is quicker than a product.
  if picks.ways == nat(1) { return Pile { papers, owed: picks.answered } }
  Pile { papers: papers.followed_by(S.blank(picks.ways)), owed: picks.answered }
}

fn Pile.add<S: Summary + Copy + Owned>(edit self, papers: S, picks: Picks, answers: [S]) {
  spec added = papers.extent().followed_by(picks.extent())
  proved require are_runs(answers), @extent().answers == added.answers
  claim @extent() == Extent { ..added, papers: (old self).extent().papers + added.papers }

  if picks.answered > @owed {
    @papers.merge(papers.followed_by(answers[picks.answered - @owed]), picks.ways)
    return
  }

  if picks.answered < @owed {
    @papers = @papers.followed_by(answers[@owed - picks.answered])
  }

  @owed = picks.answered
  @papers.merge(papers, picks.ways)
}

fn Pile.settled<S: Summary + Copy + Owned>(take self, answers: [S]) -> S {
  proved require are_runs(answers)
  claim result.extent() == (old self).extent()

  if @owed == 0 { return take @papers }
  @papers.followed_by(answers[@owed])
}

// A pile for each progress that's been made in a step. `bytes` is all that the step holds.
data Piles<S> { by_progress: Map<Progress, Pile<S>>, bytes: Int }

spec fn Piles.suit<S: Summary>(self, turn: Turn) -> Bool {
  every progress, pile in @by_progress { turn.admits(progress, pile.extent()) }
}

// How many complete papers can grow out of them.
spec fn Piles.ahead<S: Summary>(self, turn: Turn) -> Int {
  turn.piled_ahead(@by_progress.entry_list())
}

// Puts some papers, each followed by the picks, on the pile for the progress that they've then
// made.
fn gather<S: Summary + Copy + Owned>(
  edit piles: Piles<S>,
  take progress: Progress,
  papers: S,
  picks: Picks,
  step: Step<S>,
) {
  spec turn = step.turn().next()
  spec added = papers.extent().followed_by(picks.extent())
  proved require turn.admits(progress, added), are_runs(step.answers), piles.suit(turn)
  claim if succeeds { piles.suit(turn) }
  claim if succeeds {
    piles.ahead(turn) == (old piles).ahead(turn) + added.papers * turn.kept(progress)
  }

  spec earlier = piles.ahead(turn)
  spec kept = turn.kept(progress)
  if edit piles.by_progress.get(progress) is some(pile) {
    spec had = pile.extent().papers
    piles.bytes -= pile.papers.bytes()
    pile.add(papers, picks, step.answers)
    piles.bytes += pile.papers.bytes()
    prove pile.extent().papers * kept == had * kept + added.papers * kept
    prove piles.ahead(turn) == earlier + added.papers * kept
  } else {
    pile = pile_of(papers, picks)
    piles.bytes += progress.bytes() + pile.papers.bytes()
    prove pile.extent().papers * kept == added.papers * kept
    piles.by_progress[progress] = pile
    prove piles.ahead(turn) == earlier + added.papers * kept
  }

  limit.check(piles.bytes, step.schedule.plan_name)
}

// Follows each pile by the answers that it still owes.
fn settle<S: Summary + Copy + Owned>(take piles: Piles<S>, step: Step<S>) -> Map<Progress, S> {
  spec turn = step.turn().next()
  proved require are_runs(step.answers), piles.suit(turn)
  claim if succeeds {
    every progress, summary in result { turn.admits(progress, summary.extent()) }
  }

  claim if succeeds {
    turn.papers_ahead(result.entry_list()) == (old piles).ahead(turn)
  }

  var settled = Map<Progress, S>(), bytes = piles.bytes
  settled.reserve(piles.by_progress.size)
  spec entries = piles.by_progress.entry_list()
  waiting = (take piles.by_progress).into_list()
  for done, (progress, pile) in take waiting {
    invariant turn.papers_ahead(settled.entry_list()) == turn.piled_ahead(entries[..done])
    invariant every later in done..entries.size { not settled.has(entries[later].key) }

    bytes -= pile.papers.bytes()
    summary = pile.settled(step.answers)
    bytes += summary.bytes()
    limit.check(bytes, step.schedule.plan_name)
    settled[progress] = summary
  }

  settled
}
