// What it means to count papers without repeats. Only claims use this, so it's never run.
part proofs/counting

// How many ways there are to pick `count` different items. The last is either left or picked.
pub spec fn binomial(items: Int, count: Int) -> Int {
  decreases max(items, 0)
  claim result >= 0
  claim if items >= 0 { (result > 0) == (0 <= count <= items) }

  if items <= 0 { return Int(count == 0) }
  binomial(items - 1, count) + binomial(items - 1, count - 1)
}
