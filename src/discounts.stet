// nDCG's discounts, 1 / log2(rank + 1). They aren't fractions, so they're counted in whole units of
// 2^-256. Each rank adds under 400 units to a logarithm's error, so even a trillion ranks down, a
// discount has 60 good digits. Sums and ratios of positive numbers lose almost none of them.
import big { Nat }
import ./fraction { nat, quotient }

pub const unit_bits = 256

// `totals[n]` is the sum for ranks 1 to n, so a tie of any size takes one subtraction.
pub type Discounts { totals: List<Nat> }

pub fn Discounts.new(last_rank: Size) -> Discounts {
  scaled_log_of_two = log_step(1).shl(unit_bits)
  var totals: List<Nat> = [nat(0)], log = nat(0)
  for rank in 1..=last_rank {
    log = log.add(log_step(rank))
    totals.push(totals[rank - 1].add(quotient(scaled_log_of_two, log)))
  }

  Discounts { totals }
}

// Returns the sum for the `count` ranks that follow the first `above`.
pub fn Discounts.sum(self, above: Int, count: Int) -> Nat {
  @totals[above + count].checked_sub(@totals[above]) else panic("the totals rise")
}

// Returns ln(n + 1) - ln(n), which is 2/x + 2/3x^3 + 2/5x^5 + … for x = 2n + 1.
fn log_step(n: Int) -> Nat {
  x = nat(2 * n + 1)
  square = x.mul(x)
  var sum = nat(0), power = quotient(nat(2).shl(unit_bits), x), exponent = 1
  while not power.is_zero() {
    sum = sum.add(quotient(power, nat(exponent)))
    power = quotient(power, square)
    exponent += 2
  }

  sum
}
