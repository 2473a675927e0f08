// A method's score over all of its queries.
import ./conventions { Averaging, Conventions, Empty, corrected }
import ./experiment { Query }
import ./fraction { Fraction, nat }
import ./metric { Credit, Metric }
import ./ranking { Ranking, arrange_all, is_reordered }

// Returns none if the conventions leave nothing to divide by.
pub fn score(queries: [Query], metric: Metric, conventions: Conventions) -> Fraction? {
  rankings = arrange_all(queries, conventions.ties, conventions.duplicates)
  average(credits_of(rankings, metric), conventions.empty, conventions.averaging)
}

pub fn credits_of(rankings: [Ranking], metric: Metric) -> List<Credit> {
  rankings.map(ranked => metric.credit(ranked))
}

pub fn average(credits: [Credit], empty: Empty, averaging: Averaging) -> Fraction? {
  var earned = Fraction.zero(), possible = nat(0)
  for credit in credits {
    if is_skipped(credit, empty) { continue }
    match averaging {
      :per_query => {
        // With no correct answers nothing is possible, and the query scores 0.
        if credit.possible > 0 {
          earned = earned.plus(credit.earned.times(Fraction(1, credit.possible)))
        }

        possible = possible.add(nat(1))
      }
      :pooled => {
        earned = earned.plus(credit.earned)
        possible = possible.add(nat(credit.possible))
      }
    }
  }

  if possible.is_zero() { return none }
  earned.times(Fraction { top: nat(1), bottom: possible })
}

fn is_skipped(credit: Credit, empty: Empty) -> Bool {
  (empty.skips_no_results and not credit.has_results)
    or (empty.skips_no_answers and not credit.has_answers)
}

pub proof fn corrected_scores_ignore_order(a: [Query], b: [Query], metric: Metric) {
  require is_reordered(a, b)

  claim if score(a, metric, corrected) returns x and score(b, metric, corrected) returns y {
    x == y
  }

  ranking.reordered_queries_rank_alike(a, b)
}
