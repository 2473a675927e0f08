// A method's score over all of its queries.
import ./conventions { Averaging, Conventions, Empty, corrected }
import ./experiment { Query }
import ./fraction { Fraction, nat }
import ./metric { Credit, Metric }
import ./ranking { arrange }

// Returns none if the conventions leave nothing to divide by.
pub fn score(queries: [Query], metric: Metric, conventions: Conventions) -> Fraction? {
  rankings = queries.map(query => arrange(query, conventions.ties, conventions.duplicates))
  credits = rankings.map(ranking => metric.credit(ranking))
  average(credits, conventions.empty, conventions.averaging)
}

pub fn average(credits: [Credit], empty: Empty, averaging: Averaging) -> Fraction? {
  var earned = Fraction.zero(), possible = nat(0)
  for credit in credits {
    if is_skipped(credit, empty) { continue }
    match averaging {
      :per_query => {
        // With no correct answers nothing is possible, and the query scores 0.
        if credit.possible > 0 {
          earned = earned.plus(credit.earned.times(Fraction(1, credit.possible)))
        }

        possible = possible.add(nat(1))
      }
      :pooled => {
        earned = earned.plus(credit.earned)
        possible = possible.add(nat(credit.possible))
      }
    }
  }

  if possible.is_zero() { return none }
  earned.times(Fraction { top: nat(1), bottom: possible })
}

fn is_skipped(credit: Credit, empty: Empty) -> Bool {
  (empty.skips_no_results and not credit.has_results)
    or (empty.skips_no_answers and not credit.has_answers)
}
