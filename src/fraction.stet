// Exact fractions that are never negative. Scores are worked out in these, so that no rounding
// error can decide a digit or a winner.
import big { Nat }

// A fraction needn't be in lowest terms, so use `compare` to ask whether two have the same value.
pub data Fraction { top: Nat, bottom: Nat } where not bottom.is_zero()

pub fn nat(n: Int) -> Nat {
  require n >= 0
  claim result.value() == n

  Nat.from_u64(u64(n))
}

pub fn Fraction.new(top: Int, bottom: Int) -> Fraction {
  require top >= 0, bottom > 0

  Fraction { top: nat(top), bottom: nat(bottom) }
}

pub fn Fraction.zero() -> Fraction { Fraction(0, 1) }

// The sum is over the least common denominator, which keeps a long sum's numbers small.
pub fn Fraction.plus(self, other: Fraction) -> Fraction {
  if @top.is_zero() { return other }
  if other.top.is_zero() { return self }
  if @bottom == other.bottom {
    return Fraction { top: @top.add(other.top), bottom: copy @bottom }
  }

  common = @bottom.gcd(other.bottom)
  scale = exact_quotient(other.bottom, common)
  other_scale = exact_quotient(@bottom, common)
  Fraction { top: @top.mul(scale).add(other.top.mul(other_scale)), bottom: @bottom.mul(scale) }
}

pub fn Fraction.times(self, other: Fraction) -> Fraction {
  Fraction { top: @top.mul(other.top), bottom: @bottom.mul(other.bottom) }
}

// Returns -1, 0 or 1 if this is less than, equal to or greater than the other.
pub fn Fraction.compare(self, other: Fraction) -> Int {
  @top.mul(other.bottom).compare(other.top.mul(@bottom))
}

// A running total of many fractions. A total's denominator grows with each new one that it meets,
// which makes adding to it slow. So this adds the terms in pairs, then pairs of pairs, and so on,
// and few of the additions are of large numbers.
pub type Sum { parts: List<Part> }

// The total of some neighboring terms. Each part has more of them than the next.
data Part { term_count: Int, total: Fraction }

pub fn Sum.new() -> Sum { Sum { parts: [] } }

pub fn Sum.add(edit self, take term: Fraction) {
  var part = Part { term_count: 1, total: term }
  while @parts.last() is some(last) and last.term_count == part.term_count {
    part = Part { term_count: 2 * part.term_count, total: last.total.plus(part.total) }
    _ = @parts.pop()
  }

  @parts.push(part)
}

pub fn Sum.total(self) -> Fraction {
  var total = Fraction.zero()
  for part in reverse @parts { total = total.plus(part.total) }
  total
}

// Rounds down.
pub fn quotient(dividend: Nat, divisor: Nat) -> Nat {
  division = dividend.div_rem(divisor) else panic("the divisor isn't zero")
  division.quotient
}

pub fn exact_quotient(multiple: Nat, divisor: Nat) -> Nat {
  claim result.value() * divisor.value() == multiple.value()

  division = multiple.div_rem(divisor) else panic("the divisor isn't zero")
  if not division.remainder.is_zero() { panic("the divisor leaves no remainder") }
  division.quotient
}
