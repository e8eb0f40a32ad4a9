// Exact fractions of any size, which are rounded only when they're printed.
import big { Nat }

// It needn't be in lowest terms, so compare fractions with `compare` and not with `==`.
pub data Fraction { numerator: Nat, denominator: Nat } where not denominator.is_zero()

pub fn nat(number: Int) -> Nat {
  require number >= 0
  claim result.value() == number

  Nat.from_u64(u64(number))
}

pub fn Fraction.new(numerator: Int, denominator: Int = 1) -> Fraction {
  Fraction { numerator: nat(numerator), denominator: nat(denominator) }
}

pub spec fn Fraction.is_at_most(self, other: Fraction) -> Bool {
  @numerator.value() * other.denominator.value() <= other.numerator.value() * @denominator.value()
}

// A fraction as claims work with it, by the rules taught at school.
pub spec data Ratio { top: Int, bottom: Int } where bottom > 0

pub spec fn Fraction.ratio(self) -> Ratio {
  Ratio { top: @numerator.value(), bottom: @denominator.value() }
}

pub spec fn Ratio.is_worth(self, other: Ratio) -> Bool {
  @top * other.bottom == other.top * @bottom
}

pub spec fn Ratio.times(self, factor: Int) -> Ratio {
  Ratio { top: @top * factor, bottom: @bottom }
}

spec fn Ratio.plus(self, other: Ratio) -> Ratio {
  Ratio { top: @top * other.bottom + other.top * @bottom, bottom: @bottom * other.bottom }
}

pub spec fn sum_of(terms: [Ratio]) -> Ratio {
  last = terms.last() else return Ratio { top: 0, bottom: 1 }
  sum_of(terms[..terms.size - 1]).plus(last)
}

// Returns -1, 0 or 1, as this fraction is less than, equal to or greater than the other.
pub fn Fraction.compare(self, other: Fraction) -> Int {
  claim (result <= 0) == @is_at_most(other)
  claim (result >= 0) == other.is_at_most(self)

  @numerator.mul(other.denominator).compare(other.numerator.mul(@denominator))
}

pub fn Fraction.times(self, factor: Int) -> Fraction {
  claim result.ratio() == @ratio().times(factor)

  Fraction { numerator: @numerator.mul(nat(factor)), denominator: @denominator }
}

fn Fraction.plus(take self, other: Fraction) -> Fraction {
  claim result.ratio().is_worth(@ratio().plus(other.ratio()))

  // Chances under one plan share a denominator, which would otherwise grow with each group.
  if @denominator == other.denominator {
    return Fraction { numerator: @numerator.add(other.numerator), denominator: @denominator }
  }

  Fraction {
    numerator: @numerator.mul(other.denominator).add(other.numerator.mul(@denominator)),
    denominator: @denominator.mul(other.denominator),
  }
}

pub fn Fraction.complement(self) -> Fraction {
  rest = @denominator.checked_sub(@numerator) else panic("a chance isn't above one")
  Fraction { numerator: rest, denominator: @denominator }
}

pub fn quotient(dividend: Nat, divisor: Nat) -> Nat {
  division = dividend.div_rem(divisor) else panic("callers never divide by zero")
  division.quotient
}

fn Fraction.reduced(self) -> Fraction {
  common = @numerator.gcd(@denominator)
  Fraction { numerator: quotient(@numerator, common), denominator: quotient(@denominator, common) }
}

pub Fraction is Shown {
  fn text(self) -> Text {
    Fraction { numerator, denominator } = @reduced()
    if denominator == nat(1) { "{numerator}" } else { "{numerator}/{denominator}" }
  }
}

fn Fraction.nearest_tenths(self) -> Nat {
  // It's off by no more than half a tenth, and a half goes up.
  spec excess = result.value() * @denominator.value() - 10 * @numerator.value()
  claim -@denominator.value() < 2 * excess <= @denominator.value()

  quotient(@numerator.mul(nat(20)).add(@denominator), @denominator.mul(nat(2)))
}

// Rounds to one decimal place. Only zero itself is written as 0.0.
pub fn Fraction.decimal(self) -> Text {
  tenths = @nearest_tenths()
  if tenths.is_zero() and not @numerator.is_zero() { return "<0.1" }

  digits = tenths.decimal().pad_start(2, '0')
  "{digits[..digits.size - 1]}.{digits[digits.size - 1..]}"
}

// Rounding never makes a chance look impossible or certain when it isn't.
pub fn Fraction.percent(self) -> Text {
  rounded = @times(100).decimal()
  if rounded == "100.0" and @numerator != @denominator { ">99.9%" } else { "{rounded}%" }
}

pub fn total(fractions: [Fraction]) -> Fraction {
  require fractions.size > 0
  spec terms = fractions.map(term => term.ratio())
  claim result.ratio().is_worth(sum_of(terms))

  var sum = fractions[0]
  for at in 1..fractions.size {
    spec before = sum.ratio()
    sum = sum.plus(fractions[at])
    proof adding_keeps_worth(before, sum_of(terms[..at]), terms[at], sum.ratio())
  }

  sum
}

pub fn lowest(fractions: [Fraction]) -> Fraction {
  require fractions.size > 0
  claim fractions.has(result)
  claim every other in fractions { result.is_at_most(other) }

  var found = 0
  for at, candidate in fractions {
    if candidate.compare(fractions[found]) < 0 { found = at }
  }

  fractions[found]
}

pub fn highest(fractions: [Fraction]) -> Fraction {
  require fractions.size > 0
  claim fractions.has(result)
  claim every other in fractions { other.is_at_most(result) }

  fractions[find_highest(fractions, tiebreaks: fractions)]
}

// True if `winner` is the position of the highest fraction, where a tie goes to the highest
// tiebreak, and then to the earliest.
pub spec fn is_winner(winner: Int, fractions: [Fraction], tiebreaks: [Fraction]) -> Bool {
  0 <= winner < fractions.size
    and fractions.size == tiebreaks.size
    and every rival in 0..fractions.size { holds_off(winner, rival, fractions, tiebreaks) }
}

spec fn holds_off(winner: Int, rival: Int, fractions: [Fraction], tiebreaks: [Fraction]) -> Bool {
  require 0 <= winner < fractions.size,
    0 <= rival < fractions.size,
    fractions.size == tiebreaks.size

  if not fractions[rival].is_at_most(fractions[winner]) { return false }
  if not fractions[winner].is_at_most(fractions[rival]) { return true }
  if not tiebreaks[rival].is_at_most(tiebreaks[winner]) { return false }
  not tiebreaks[winner].is_at_most(tiebreaks[rival]) or winner <= rival
}

pub fn find_highest(fractions: [Fraction], tiebreaks: [Fraction]) -> Int {
  require fractions.size == tiebreaks.size, fractions.size > 0
  claim is_winner(result, fractions, tiebreaks)

  var found = 0
  for at, candidate in fractions {
    invariant found <= at
    invariant every earlier in 0..at { holds_off(found, earlier, fractions, tiebreaks) }

    order = candidate.compare(fractions[found])
    if order > 0 or (order == 0 and tiebreaks[at].compare(tiebreaks[found]) > 0) { found = at }
  }

  found
}

proof fn adding_keeps_worth(a: Ratio, b: Ratio, term: Ratio, sum: Ratio) {
  require a.is_worth(b), sum.is_worth(a.plus(term))
  claim sum.is_worth(b.plus(term))
}

pub proof fn order_is_transitive(a: Fraction, b: Fraction, c: Fraction) {
  about a.is_at_most(b), b.is_at_most(c)
  claim if a.is_at_most(b) and b.is_at_most(c) { a.is_at_most(c) }
}
