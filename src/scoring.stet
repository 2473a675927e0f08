// A method's score over all of its queries.
import big { Nat }
import ./conventions { Averaging, Conventions, Empty, Formula, corrected }
import ./dcg
import ./discounts { Discounts }
import ./experiment { Query }
import ./fraction { Fraction, nat }
import ./metric { Credit, Metric }
import ./ranking { Ranking, arrange_all, is_reordered }

// Returns none if the conventions leave nothing to divide by.
pub fn score(queries: [Query], metric: Metric, conventions: Conventions) -> Fraction? {
  rankings = arrange_all(queries, conventions.ties, conventions.duplicates)
  tallies = tallies_of(
    rankings,
    metric,
    metric.own_part(conventions.formula),
    metric.discounts_for(queries),
  )
  average(tallies, metric, conventions.empty, conventions.averaging)
}

// The totals of the queries that every convention for empty ones treats alike. So the queries are
// added up once, however many ways they're then averaged.
pub data Tally {
  has_results: Bool,
  has_answers: Bool,
  query_count: Size = 0,
  scores: Fraction = Fraction.zero(),
  earned: Fraction = Fraction.zero(),
  possible: Nat = Nat.zero(),
}

pub fn tallies_of(
  rankings: [Ranking],
  metric: Metric,
  formula: Formula,
  discounts: Discounts,
) -> List<Tally> {
  var tallies = Map<(Bool, Bool), Tally>()
  for ranked in rankings {
    has_results = ranked.has_results
    has_answers = not ranked.answer_grades.is_empty()
    edit tally =
      tallies.get_or_insert_by((has_results, has_answers), () => Tally { has_results, has_answers })
    tally.add(metric, metric.credit(ranked, formula, discounts))
  }

  tallies.values()
}

fn Tally.add(edit self, metric: Metric, credit: Credit) {
  @query_count += 1
  @scores = @scores.plus(metric.query_score(credit))
  @earned = @earned.plus(credit.earned)
  @possible = @possible.add(credit.possible)
}

pub fn average(tallies: [Tally], metric: Metric, empty: Empty, averaging: Averaging) -> Fraction? {
  var earned = Fraction.zero(), possible = nat(0)
  for tally in tallies {
    if is_skipped(tally, empty) { continue }
    match averaging {
      :per_query => {
        earned = earned.plus(tally.scores)
        possible = possible.add(nat(tally.query_count))
      }
      :pooled => {
        earned = earned.plus(tally.earned)
        possible = possible.add(tally.possible)
      }
    }
  }

  if possible.is_zero() { return none }
  value = earned.times(Fraction { top: nat(1), bottom: possible })
  if metric is :ndcg(_) { dcg.rounded(value) } else { value }
}

fn is_skipped(tally: Tally, empty: Empty) -> Bool {
  (empty.skips_no_results and not tally.has_results)
    or (empty.skips_no_answers and not tally.has_answers)
}

pub proof fn corrected_scores_ignore_order(a: [Query], b: [Query], metric: Metric) {
  require is_reordered(a, b)

  claim if score(a, metric, corrected) returns x and score(b, metric, corrected) returns y {
    x == y
  }

  ranking.reordered_queries_rank_alike(a, b)
}

// A switch changes no metric that it isn't for.
pub proof fn other_switches_are_ignored(
  queries: [Query],
  metric: Metric,
  a: Conventions,
  b: Conventions,
) {
  require b == Conventions { ..a, formula: b.formula }
  require if metric is :ndcg(_) {
    a.formula.gain == b.formula.gain and a.formula.ideal == b.formula.ideal
  }

  require if metric is :average_precision_at(_) { a.formula.divisor == b.formula.divisor }

  claim if score(queries, metric, a) returns x {
    score(queries, metric, b) returns _ and score(queries, metric, b) == x
  }
}
