// The choices that an evaluator makes, usually without saying so.

// How results with equal scores are ordered.
pub type Ties =
  | average      // the mean over every order
  | file_order   // as they were saved
  | document_id  // the greater id first
  | best_case    // higher grades first
  | worst_case   // lower grades first

// Which empty queries are left out. One that stays scores 0.
pub table Empty   | skips_no_results: Bool | skips_no_answers: Bool {
  zero            | false                  | false
  skip_no_results | true                   | false
  skip_no_answers | false                  | true
  skip_both       | true                   | true
}

// Which copies stay when a document is ranked more than once for a query.
pub type Duplicates =
  | keep_best  // the one that ranks highest
  | keep_last  // the one that was saved last
  | keep_all   // each of them, and each gets credit

// How the queries' scores become one.
pub type Averaging =
  | per_query  // the mean of the queries' scores
  | pooled     // all the credit earned, over all that was possible

// What a correct document gains in nDCG.
pub type Gain =
  | linear       // its grade
  | exponential  // 2^grade - 1
  | binary       // 1

// What nDCG's ideal ranking is built from.
pub type Ideal =
  | judged     // all the query's answers
  | retrieved  // the method's results at any rank, with each copy that stays

// What's possible for MAP@k.
pub type Divisor =
  | all_correct  // the number of correct answers
  | capped       // that or k, whichever is less

// The choices that only some metrics have. The defaults are the corrected ones.
pub data Formula { gain: Gain = :linear, ideal: Ideal = :judged, divisor: Divisor = :all_correct }

// Says which of those metrics are being scored.
pub data Scope { has_ndcg: Bool, has_map_at_k: Bool }

// Corrects each choice that's for none of the metrics in this scope.
pub fn Formula.within(self, scope: Scope) -> Formula {
  Formula {
    gain: if scope.has_ndcg { @gain } else { corrected.formula.gain },
    ideal: if scope.has_ndcg { @ideal } else { corrected.formula.ideal },
    divisor: if scope.has_map_at_k { @divisor } else { corrected.formula.divisor },
  }
}

// Returns every way to make the choices that are for these metrics.
pub fn Scope.formulas(self) -> List<Formula> {
  claim every formula: Formula { result.has(formula) == (formula.within(self) == formula) }
  claim result.all_distinct(formula => formula)

  all = Gain.all.flat_map(gain => Ideal.all.flat_map(ideal => Divisor.all.map(divisor => Formula {
    gain,
    ideal,
    divisor,
  })))

  all.filter(formula => formula.within(self) == formula)
}

pub data Conventions {
  ties: Ties,
  empty: Empty,
  duplicates: Duplicates,
  averaging: Averaging,
  formula: Formula = Formula {},
}

pub const corrected = Conventions {
  ties: :average,
  empty: :zero,
  duplicates: :keep_best,
  averaging: :per_query,
}

// `quirk` makes just one choice that isn't the corrected one, and `whole` makes that choice too.
pub spec fn is_quirk_of(quirk: Conventions, whole: Conventions) -> Bool {
  departures = [
    quirk.ties != corrected.ties,
    quirk.empty != corrected.empty,
    quirk.duplicates != corrected.duplicates,
    quirk.averaging != corrected.averaging,
    quirk.formula.gain != corrected.formula.gain,
    quirk.formula.ideal != corrected.formula.ideal,
    quirk.formula.divisor != corrected.formula.divisor,
  ]
  departures.count(departs => departs) == 1
    and (quirk.ties == corrected.ties or quirk.ties == whole.ties)
    and (quirk.empty == corrected.empty or quirk.empty == whole.empty)
    and (quirk.duplicates == corrected.duplicates or quirk.duplicates == whole.duplicates)
    and (quirk.averaging == corrected.averaging or quirk.averaging == whole.averaging)
    and (quirk.formula.gain == corrected.formula.gain or quirk.formula.gain == whole.formula.gain)
    and (quirk.formula.ideal == corrected.formula.ideal
      or quirk.formula.ideal == whole.formula.ideal)
    and (quirk.formula.divisor == corrected.formula.divisor
      or quirk.formula.divisor == whole.formula.divisor)
}

// Returns, for each choice here that isn't the corrected one, the conventions with only that quirk.
pub fn Conventions.quirks(self) -> List<Conventions> {
  claim every quirk: Conventions { result.has(quirk) == is_quirk_of(quirk, self) }

  alone = [
    Conventions { ..corrected, ties: @ties },
    Conventions { ..corrected, empty: @empty },
    Conventions { ..corrected, duplicates: @duplicates },
    Conventions { ..corrected, averaging: @averaging },
    Conventions { ..corrected, formula: Formula { gain: @formula.gain } },
    Conventions { ..corrected, formula: Formula { ideal: @formula.ideal } },
    Conventions { ..corrected, formula: Formula { divisor: @formula.divisor } },
  ]

  alone.filter(conventions => conventions != corrected)
}
