type Bottom = u8 where it > 0

test "fractions add, multiply and compare as at school" (a: u8, b: Bottom, c: u8, d: Bottom) {
  x = Fraction(a, b)
  y = Fraction(c, d)
  expect x.plus(y).compare(Fraction(Int(a) * d + Int(c) * b, Int(b) * d)) == 0
  expect x.times(y).compare(Fraction(Int(a) * c, Int(b) * d)) == 0
  expect x.compare(y) == (Int(a) * d - Int(c) * b).sign()
}

test "a sum stays exact when its denominator outgrows an Int" {
  var sum = Fraction.zero()
  for n in 1..200 { sum = sum.plus(Fraction(1, n * (n + 1))) }
  expect sum.compare(Fraction(199, 200)) == 0
  expect 64 < sum.bottom.bit_length() < 320
}

test "a Sum is the total of its terms, after each one" (terms: List<(u8, Bottom)>) {
  var sum = Sum(), plain = Fraction.zero()
  expect sum.total().compare(plain) == 0
  for (top, bottom) in terms {
    sum.add(Fraction(top, bottom))
    plain = plain.plus(Fraction(top, bottom))
    expect sum.total().compare(plain) == 0
  }
}

test "a Sum of thousands of terms is exact" {
  count = each(1_023, 1_024, 1_025, 5_000)
  var sum = Sum()
  for n in 1..=count { sum.add(Fraction(1, n * (n + 1))) }
  expect sum.total().compare(Fraction(count, count + 1)) == 0
}
