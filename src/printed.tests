fn fit_of(text: Str, top: Int, bottom: Int) -> Fit {
  printed = Printed.read(text) else panic("the test's score is readable")
  printed.fit(Fraction(top, bottom))
}

test "every printed digit counts, and a trailing zero is one" {
  expect fit_of("0.35", 3_526, 10_000) == :rounds
  expect fit_of("0.350", 3_526, 10_000) == :misses
  expect fit_of("0.353", 3_526, 10_000) == :rounds
  expect fit_of("35.3%", 3_526, 10_000) == :rounds
  expect fit_of("35.3", 3_526, 10_000) == :misses
  expect fit_of("1.00", 999, 1_000) == :rounds
}

test "cutting digits off isn't rounding" {
  expect fit_of(".667", 2, 3) == :rounds and fit_of(".666", 2, 3) == :misses
}

test "digits past a float's precision count" {
  expect fit_of("0.3333333333333333333333333", 1, 3) == :rounds
  expect fit_of("0.3333333333333333333333334", 1, 3) == :misses
}

test "only an exact half fits both neighbors" {
  expect fit_of(each("0.12", "0.13"), 1, 8) == :halfway
  expect fit_of("0.12", 125_000_000_000_000_001, 1_000_000_000_000_000_000) == :misses
  expect fit_of("0.13", 124_999_999_999_999_999, 1_000_000_000_000_000_000) == :misses
}

test "anything else isn't a score" {
  text = each("", ".", "%", "1.", "-0.5", "+1", "1e-3", "0,5", "0.5*", "1.2.3", "5%%", "½")
  expect Printed.read(text) is none
}

test "a score reads back as it was printed" (digits: u32, is_percent: Bool) {
  printed = Printed { digits: nat(digits), style: Style { places: each(0, 1, 3, 12), is_percent } }
  expect Printed.read(printed.text()) == printed
}

test "any score reads back in any style" (top: u32, style: Style) {
  printed = style.round(Fraction(top, 7))
  expect Printed.read(printed.text()) == printed
}

expect Style { places: 2 }.round(Fraction(1, 8)).text() == "0.13"
expect Style { places: 3 }.round(Fraction(1, 300)).text() == "0.003"
expect Style { places: 0, is_percent: true }.round(Fraction(2, 3)).text() == "67%"

test "more than 5,000 digits on either side of the point are refused" {
  most = "1".repeat(5_000)
  expect Printed.read("{most}.{most}") is not none
  expect Printed.read(each("{most}1", "{most}1.5", ".{most}1", "0.{most}1")) is none
}
