// Discounted cumulative gain, in the discounts' units, and the roundings that make an nDCG of it.
import big { Nat }
import ./conventions { Gain, Ideal }
import ./discounts { Discounts, unit_bits }
import ./experiment { Grade }
import ./fraction { Fraction, nat, quotient }
import ./printed { Style }
import ./ranking { Ranking }

// Over all of a group's orders, each of its places holds the group's mean gain.
pub fn earned(ranking: Ranking, cutoff: Int, gain: Gain, discounts: Discounts) -> Nat {
  var sum = nat(0), found = 0
  for group in ranking.groups {
    if group.above >= cutoff { break }
    var gains = nat(0)
    for grade in ranking.found_grades[found..found + group.correct] {
      gains = gains.add(gain_of(grade, gain))
    }

    discount = discounts.sum(group.above, min(group.size, cutoff - group.above))
    sum = sum.add(quotient(gains.mul(discount), nat(group.size)))
    found += group.correct
  }

  sum
}

// What the ideal ranking earns.
pub fn possible(
  ranking: Ranking,
  cutoff: Int,
  gain: Gain,
  ideal: Ideal,
  discounts: Discounts,
) -> Nat {
  grades = match ideal {
    :judged => ranking.answer_grades
    :retrieved => ranking.found_grades.sorted()
  }

  var sum = nat(0), above = 0
  for run in reverse grades.last_items(cutoff).chunks_by(grade => grade) {
    sum = sum.add(gain_of(run[0], gain).mul(discounts.sum(above, run.size)))
    above += run.size
  }

  sum
}

fn gain_of(grade: Grade, gain: Gain) -> Nat {
  require grade > 0

  match gain {
    :linear => nat(grade)
    :exponential => nat(1).shl(grade).checked_sub(nat(1)) else panic("a power of two is at least 1")
    :binary => nat(1)
  }
}

// Rounds a query's score down to whole units. Each query would otherwise bring a large denominator
// of its own to the mean.
pub fn in_units(score: Fraction) -> Fraction {
  Fraction { top: quotient(score.top.shl(unit_bits), score.bottom), bottom: nat(1).shl(unit_bits) }
}

// Rounds a method's nDCG to the 30 places that are its score. The first rounding drops the
// discounts' error, which would otherwise decide a value that's truly halfway.
pub fn rounded(value: Fraction) -> Fraction {
  Style { places: 30 }.round(Style { places: 50 }.round(value).value()).value()
}
