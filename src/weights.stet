// A big number for each of some scores. Most of the program's time goes into adding these up, so
// they lie side by side in one list, and are added to in place. A Map of Nats takes several times
// as long.
import big { Nat, limbs_value, place_value }
import ./fraction { nat }

// `scores` is in rising order. Each has a row of `width` limbs, with the lowest first.
pub type Weights { pub readonly scores: List<Int>, width: Size, limbs: List<u64> }
  claim @limbs.size == @scores.size * @width

pub data Weighted { score: Int, weight: Nat }

fn Weights.row(self, at: Int) -> [u64] { @limbs[at * @width..(at + 1) * @width] }

spec fn Weights.value_at(self, at: Int) -> Int {
  if 0 <= at < @scores.size { limbs_value(@limbs[at * @width..(at + 1) * @width]) } else { 0 }
}

spec fn Weights.sum_below(self, end: Int) -> Int { range_list(0, end).sum(at => @value_at(at)) }

pub spec fn Weights.sum(self) -> Int { @sum_below(@scores.size) }

fn zeros(take scores: List<Int>, width: Size) -> Weights {
  claim result.sum() == 0

  blank = Weights { limbs: List.filled(scores.size * width, u64(0)), scores, width }
  prove every at in 0..blank.scores.size { blank.value_at(at) == 0 } by {
    big.value_of_zeros(blank.limbs[at * width..(at + 1) * width])
  }

  blank
}

// It has no score if the weight is zero.
pub fn Weights.new(score: Int, weight: Nat) -> Weights {
  claim result.sum() == weight.value()

  if weight.is_zero() { return zeros([], 0) }
  Weights { scores: [score], width: weight.limbs.size, limbs: weight.limbs }
}

// From the lowest score up.
pub fn Weights.list(self) -> List<Weighted> {
  claim result.sum(entry => entry.weight.value()) == @sum()

  List.filled_by(@scores.size, at => Weighted {
    score: @scores[at],
    weight: Nat.from_limbs(@row(at)),
  })
}

// Adds other weights, `times` over. No sum may be above `most`.
pub fn Weights.add(edit self, other: Weights, times: Nat, most: Nat) {
  claim @sum() == (old self).sum() + other.sum() * times.value()

  scores = union(@scores, other.scores, extra: 0)
  if scores.size > @scores.size or most.limbs.size > @width {
    cramped = replace(edit self, zeros(scores, most.limbs.size))
    @add_rows(cramped, extra: 0, times: nat(1))
  }

  @add_rows(other, extra: 0, times: times)
}

// Pairs each of these with each of the others, adding their scores and multiplying their weights.
// No sum may be above `most`.
pub fn Weights.product(self, other: Weights, most: Nat) -> Weights {
  claim result.sum() == @sum() * other.sum()

  if other.scores.size > @scores.size { return other.product(self, most) }

  var scores = List<Int>()
  for extra in other.scores { scores = union(scores, @scores, extra) }

  var found = zeros(scores, most.limbs.size)
  for at, extra in other.scores {
    invariant found.sum() == @sum() * other.sum_below(at)

    found.add_rows(self, extra, Nat.from_limbs(other.row(at)))
  }

  found
}

// Returns true if there's no score from which these weights add up to more than the others do.
pub fn Weights.never_outweighs(self, other: Weights) -> Bool {
  require @width == other.width

  var ours = List.filled(@width, u64(0)), theirs = List.filled(@width, u64(0))
  var left = other.scores.size
  for at, score in reverse @scores {
    add_multiple(edit ours, @row(at), 1)
    while left > 0 and other.scores[left - 1] >= score {
      left -= 1
      add_multiple(edit theirs, other.row(left), 1)
    }

    if is_above(ours, theirs) { return false }
  }

  true
}

fn is_above(a: [u64], b: [u64]) -> Bool {
  for at, limb in reverse a {
    if limb != b[at] { return limb > b[at] }
  }

  false
}

// Merges two rising lists of scores, with `extra` marks on each of the second.
fn union(firsts: [Int], seconds: [Int], extra: Int) -> List<Int> {
  var all = List<Int>(), done = 0
  all.reserve(max(firsts.size, seconds.size) + 1)
  for second in seconds {
    score = second + extra
    while done < firsts.size and firsts[done] <= score {
      if firsts[done] < score { all.push(firsts[done]) }
      done += 1
    }

    all.push(score)
  }

  all.extend(firsts[done..])
  all
}

// Adds other weights `times` over, at scores that are `extra` marks higher and already have rows.
fn Weights.add_rows(edit self, other: Weights, extra: Int, times: Nat) {
  claim @sum() == (old self).sum() + other.sum() * times.value()

  var to = 0
  for from, score in other.scores {
    invariant @sum() == (old self).sum() + other.sum_below(from) * times.value()

    while @scores[to] != score + extra { to += 1 }
    @add_to_row(to, other.row(from), times)
  }
}

fn Weights.add_to_row(edit self, at: Int, number: [u64], times: Nat) {
  require 0 <= at < @scores.size
  claim @sum() == (old self).sum() + limbs_value(number) * times.value()

  add_product(edit @limbs[at * @width..(at + 1) * @width], number, times)
  proof only_one_row_changes(old self, self, at, @scores.size)
}

proof fn only_one_row_changes(before: Weights, after: Weights, at: Int, end: Int) {
  width = before.width

  require after.width == width, after.scores == before.scores
  require 0 <= at < before.scores.size, 0 <= end <= before.scores.size
  require after.limbs[..at * width] == before.limbs[..at * width]
  require after.limbs[(at + 1) * width..] == before.limbs[(at + 1) * width..]
  decreases end

  claim after.sum_below(end) - before.sum_below(end)
    == if at < end { after.value_at(at) - before.value_at(at) } else { 0 }

  if end == 0 { return }
  last = end - 1
  only_one_row_changes(before, after, at, last)
  prove last == at
    or after.limbs[last * width..end * width] == before.limbs[last * width..end * width]
}

fn add_product(edit sum: [u64], number: [u64], times: Nat) {
  claim limbs_value(sum) == limbs_value(old sum) + limbs_value(number) * times.value()

  if times.limbs is [factor] {
    add_multiple(edit sum, number, factor)
  } else {
    // This allocates, but it's much quicker than going limb by limb if both numbers are long.
    add_multiple(edit sum, Nat.from_limbs(number).mul(times).limbs, 1)
  }
}

fn add_multiple(edit sum: [u64], number: [u64], factor: u64) {
  require number.size <= sum.size
  claim limbs_value(sum) == limbs_value(old sum) + limbs_value(number) * factor

  var carry: u64 = 0
  for at, limb in number {
    invariant limbs_value(sum) + place_value(2 * at) * carry
      == limbs_value(old sum) + limbs_value(number[..at]) * factor

    proof big.prefix_value_step(number, at)
    carry = add_to_limb(edit sum, at, limb, factor, carry)
  }

  var at = number.size
  while carry != 0 {
    invariant at >= 0
      and limbs_value(sum) + place_value(2 * at) * carry
        == limbs_value(old sum) + limbs_value(number) * factor

    carry = add_to_limb(edit sum, at, 0, 0, carry)
    at += 1
  }
}

// Adds `a * b + carry` to one limb, and returns the next carry.
inline fn add_to_limb(edit sum: [u64], at: Int, a: u64, b: u64, carry: u64) -> u64 {
  require 0 <= at < sum.size
  claim limbs_value(sum) + place_value(2 * at + 2) * result
    == limbs_value(old sum) + place_value(2 * at) * (a * b + carry)

  partial = a *% b +% sum[at]
  low = partial +% carry
  high = a.mul_high(b) + u64(partial < sum[at]) + u64(low < partial)
  proof big.value_after_store(sum, at, low)
  proof big.limb_and_carry_value(at, low, high, a * b + sum[at] + carry)
  sum[at] = low
  high
}
