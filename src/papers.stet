// Summarizes all the papers that a plan can draw, without listing them.
//
// Questions are interchangeable if they have the same success rate and fit the same sections, so
// only how many are drawn from each such batch matters. A section that offers a choice goes through
// its batches from the highest rate down, so the first questions that it draws are the ones that a
// pupil answers. papers/choices.stet has the one exception.
//
// The sections are split into clusters. For each, the questions are counted by kind, a route is
// picked, its batches are put in a schedule, and the papers are drawn. Each of those has a part.
//
// `summarize` claims to count just the papers that repeat no question. Its proof is in the parts
// below in proofs/, which are best read in the order that they're listed.
import big { Nat }
import ./clusters { papers_from_clusters }
import ./counting { Demand, answers_in, binomial, demands_of, papers_without_repeats, ways }
import ./exam { Group, Percent, Plan, Question, Section }
import ./fraction { nat, quotient }
import ./limit { TooCostly, list_bytes }
import ./summary { Extent, Summary }

part papers/kinds, papers/routes, papers/schedules, papers/draw, papers/piles, papers/choices
part proofs/batches, proofs/drafts, proofs/steps, proofs/choices

fn summarize_cluster<S: Summary + Copy + Owned>(
  bank: [Question],
  take route: Route,
  group: Group,
) -> S? {
  proved require route.is_right(bank, group)
  claim if succeeds {
    (result?.extent().papers else 0) == papers_without_repeats(bank, (old route).sections)
  }

  claim if succeeds {
    if result is some(papers) { papers.extent().answers == answers_in((old route).sections) }
  }

  schedule = make_schedule(bank, route, group)
  if schedule.order is :by_cutoff(section) { return draw_by_cutoff<S>(schedule, section) }
  var found: S? = none
  draw_papers(edit found, schedule, none)
  found
}

// Returns none if the bank can't fill the sections without repeating a question, and fails with
// TooCostly if finding out would take too much memory.
pub fn summarize<S: Summary + Copy + Owned>(
  bank: [Question],
  sections: [Section],
  group: Group,
  plan_name: Str,
) -> S? {
  // It stands for exactly as many papers as there are that repeat no question.
  claim if succeeds {
    (result?.extent().papers else 0) == papers_without_repeats(bank, sections)
  }

  claim if succeeds {
    if result is some(papers) { papers.extent().answers == answers_in(sections) }
  }

  found = clusters.split(bank, sections)
  proof clusters.clusters_give_every_paper(bank, found, sections)
  var whole = S.blank(nat(1))
  for at, cluster in found {
    invariant whole.extent().papers == papers_from_clusters(bank, found[..at])
    invariant whole.extent().answers == answers_in(found[..at].flat_map(each => each))

    proof clusters.one_more_cluster(bank, found, sections, at)
    (route, spare) = routes(bank, cluster, group, plan_name)
    drawn = summarize_cluster<S>(bank, route, group) catch TooCostly(refusal) {
      summarize_cluster<S>(bank, spare else fail refusal, group)
    }

    summary = drawn else {
      proof clusters.an_unfilled_cluster_leaves_no_paper(bank, found, sections, at + 1)
      return none
    }

    limit.check(whole.bytes_followed_by(summary), plan_name)
    whole = whole.followed_by(summary)
  }

  whole
}

pub fn summarize_plan<S: Summary + Copy + Owned>(bank: [Question], plan: Plan, group: Group) -> S {
  summarize<S>(bank, plan.sections, group, plan.name)
    else panic("a plan with no papers is refused as it's read")
}
