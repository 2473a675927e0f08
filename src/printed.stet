// Scores as a table prints them, and the rule for when an exact score reproduces one.
import big { Nat }
import ./fraction { Fraction, nat }

// The digits after the point, as printed. The limit is that of the library's parser.
pub type Places = Int where 0 <= it <= big.max_decimal_digits

pub data Style { places: Places, is_percent: Bool = false }

// `digits` is the number without its point, so 0.350 and 35.0% both have 350.
pub data Printed { digits: Nat, style: Style }

// How many steps of the last printed digit make 1.
fn Style.scale(self) -> Nat {
  nat(10).pow(if @is_percent { @places + 2 } else { @places })
}

// Reads a score such as 0.350, .35, 1 or 35.0%.
pub fn Printed.read(text: Str) -> Printed? {
  number = text.strip_suffix("%") else text
  (whole, after_point) = number.cut('.')
  if after_point == "" { return none }
  decimals = after_point else ""
  places = try Places.of(decimals.size)
  digits = try Nat.parse_decimal("{whole}{decimals}", max_digits: big.max_decimal_digits + places)
  Printed { digits, style: Style { places, is_percent: text.ends_with("%") } }
}

pub fn Printed.text(self) -> Text {
  padded = @digits.decimal().pad_start(@style.places + 1, '0')
  point = padded.size - @style.places
  number = if @style.places == 0 { padded } else { "{padded[..point]}.{padded[point..]}" }
  if @style.is_percent { "{number}%" } else { number }
}

pub fn Printed.value(self) -> Fraction {
  claim gap(self, result) == 0

  Fraction { top: @digits, bottom: @style.scale() }
}

// Only repeated documents can take a score above 1, so such a number may be missing its %.
pub fn Printed.looks_like_percentage(self) -> Bool {
  claim result == (not @style.is_percent and @digits.value() > big.power(10, @style.places))

  not @style.is_percent and @digits.compare(@style.scale()) > 0
}

// Rounds to the nearest number of this style, and a half upward.
pub fn Style.round(self, score: Fraction) -> Printed {
  claim result.style == self and result.fit(score) != :misses

  doubled = score.top.mul(@scale()).mul(nat(2))
  division = doubled.add(score.bottom).div_rem(score.bottom.mul(nat(2)))
    else panic("a denominator isn't zero")
  Printed { digits: division.quotient, style: self }
}

// A score is `halfway` if it's exactly between these digits and their neighbor.
pub type Fit = rounds | halfway | misses

// The distance from the score to the printed number, in steps of the last digit, times the score's
// denominator.
pub spec fn gap(printed: Printed, score: Fraction) -> Int {
  places = printed.style.places + if printed.style.is_percent { 2 } else { 0 }
  (score.top.value() * big.power(10, places) - printed.digits.value() * score.bottom.value()).abs()
}

pub fn Printed.fit(self, score: Fraction) -> Fit {
  claim (result == :rounds) == (2 * gap(self, score) < score.bottom.value())
  claim (result == :halfway) == (2 * gap(self, score) == score.bottom.value())

  exact = score.top.mul(@style.scale())
  shown = @digits.mul(score.bottom)
  distance = exact.checked_sub(shown) else shown.checked_sub(exact) else panic("one is larger")
  order = distance.mul(nat(2)).compare(score.bottom)
  if order < 0 { :rounds } else if order == 0 { :halfway } else { :misses }
}

// A table with one digit mistyped can't pass for the real one.
pub proof fn no_other_digits_fit(real: Printed, mistyped: Printed, score: Fraction) {
  require real.style == mistyped.style, real.digits.value() != mistyped.digits.value()

  claim if real.fit(score) == :rounds and mistyped.fit(score) returns fit { fit == :misses }
}
