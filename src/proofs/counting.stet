// Lemmas about counting, which don't depend on how the program draws papers.
part of counting

pub proof fn one_way_to_pick_none(items: Int) {
  require items >= 0
  claim binomial(items, 0) == 1
}

pub proof fn next_binomial(items: Int, count: Int) {
  require items >= 0
  decreases items
  claim binomial(items, count + 1) * (count + 1) == binomial(items, count) * (items - count)

  if items > 0 {
    next_binomial(items - 1, count)
    next_binomial(items - 1, count - 1)
  }
}
