// Shows that a plan's papers are as many as the product of its clusters' papers.
part of clusters

pub spec fn papers_from_clusters(bank: [Question], found: [List<Section>]) -> Int {
  papers_without_repeats(bank, found.flat_map(cluster => cluster))
}

pub proof fn one_more_cluster(
  bank: [Question],
  found: [List<Section>],
  sections: [Section],
  at: Int,
) {
  require are_clusters_of(bank, found, sections), 0 <= at < found.size
  claim papers_from_clusters(bank, found[..at + 1])
    == papers_from_clusters(bank, found[..at]) * papers_without_repeats(bank, found[at])

  earlier = found[..at].flat_map(cluster => cluster)
  (a, b) = (demands_of(bank, earlier), demands_of(bank, found[at]))
  prove found[..at + 1].flat_map(cluster => cluster) == earlier + found[at]
  prove are_apart(bank, earlier, found[at])
  counting.separate_draws_multiply(bank.size, a, b)
}

pub proof fn clusters_give_every_paper(
  bank: [Question],
  found: [List<Section>],
  sections: [Section],
) {
  require are_clusters_of(bank, found, sections)
  claim papers_from_clusters(bank, found[..0]) == 1
  claim papers_from_clusters(bank, found) == papers_without_repeats(bank, sections)

  placed = found.flat_map(cluster => cluster)
  counting.unwanted_questions_are_ignored(bank.size, [])
  counting.order_of_sections_is_ignored(
    bank.size,
    demands_of(bank, placed),
    demands_of(bank, sections),
  )
}

pub proof fn an_unfilled_cluster_leaves_no_paper(
  bank: [Question],
  found: [List<Section>],
  sections: [Section],
  done: Int,
) {
  require are_clusters_of(bank, found, sections),
    0 <= done <= found.size,
    papers_from_clusters(bank, found[..done]) == 0
  decreases found.size - done
  claim papers_from_clusters(bank, found) == 0

  if done < found.size {
    one_more_cluster(bank, found, sections, done)
    an_unfilled_cluster_leaves_no_paper(bank, found, sections, done + 1)
  }
}
