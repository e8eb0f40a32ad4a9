test "items keep their order, in rounds of any size" {
  items = List.filled_by(each(0..40), at => at)
  expect map_in_rounds(items, item => "{item}", round_size: each(1, 3, 8, 20, 100))
    == items.map(item => "{item}")
}

test "of several failures, the first in order is the one that's reported" {
  first = each(0..20)
  expect map_in_rounds(
    List.filled_by(30, at => at),
    item => if item < first { item } else { fail TooCostly { plan: "{item}" } },
    round_size: each(8, 30),
  ) fails TooCostly { plan: "{first}" }
}
