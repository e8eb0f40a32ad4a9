// Splits a plan's sections into clusters that share no question, and so are drawn independently.
import ./counting { demands_of, papers_without_repeats }
import ./exam { Question, Section }

part proofs/clusters

spec fn is_open_to(question: Question, sections: [Section]) -> Bool {
  any section in sections { section.suits(question) }
}

spec fn are_apart(bank: [Question], these: [Section], those: [Section]) -> Bool {
  every question in bank {
    not (is_open_to(question, these) and is_open_to(question, those))
  }
}

// True if each section is in one cluster, and no question is open to two clusters.
pub spec fn are_clusters_of(bank: [Question], found: [List<Section>], sections: [Section]) -> Bool {
  is_permutation(found.flat_map(cluster => cluster), sections) and every later in 0..found.size {
    every earlier in 0..later { are_apart(bank, found[earlier], found[later]) }
  }
}

// Adds a section, which joins up all the clusters that it shares a question with.
fn with_section(bank: [Question], found: [List<Section>], section: Section) -> List<List<Section>> {
  spec placed = found.flat_map(cluster => cluster)
  proved require are_clusters_of(bank, found, placed)
  claim are_clusters_of(bank, result, placed + [section])

  own = bank.filter(question => section.can_draw(question))
  var joined = List<Section>(), apart = List<List<Section>>()
  for at, cluster in found {
    invariant is_permutation(
      apart.flat_map(each => each) + joined,
      found[..at].flat_map(each => each),
    )
    invariant every later in 0..apart.size {
      every earlier in 0..later { are_apart(bank, apart[earlier], apart[later]) }
    }

    invariant every other in apart {
      are_apart(bank, other, joined) and are_apart(bank, other, [section])
    }

    invariant every later in at..found.size {
      are_apart(bank, joined, found[later])
        and every other in apart { are_apart(bank, other, found[later]) }
    }

    is_shared = cluster.any(other => own.any(question => other.can_draw(question)))
    prove is_shared or are_apart(bank, cluster, [section])
    if is_shared { joined += cluster } else { apart.push(cluster) }
  }

  joined.push(section)
  apart + [joined]
}

// Within a cluster, the widest sections come last, by when it no longer matters which pool a
// question was in.
pub fn split(bank: [Question], sections: [Section]) -> List<List<Section>> {
  claim are_clusters_of(bank, result, sections)

  var found = List<List<Section>>()
  by_width = sections.sorted_by(each => bank.count(question => each.can_draw(question)))
  for at, section in by_width {
    invariant are_clusters_of(bank, found, by_width[..at])

    found = with_section(bank, found, section)
  }

  found
}
