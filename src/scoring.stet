// A method's score over all of its queries.
import big { Nat }
import ./conventions { Averaging, Conventions, Empty, Formula, corrected }
import ./dcg
import ./discounts { Discounts }
import ./experiment { Experiment, Method, Query }
import ./fraction { Fraction, Sum, nat }
import ./metric { Credit, Metric }
import ./ranking { Ranking, arrange_all, is_reordered }

// What a method's score is, worked out on its own. No command calls this, but the claims and tests
// measure against it. search.stet shares work between scores, and is proved to give the same ones,
// so neither may be written in terms of the other.
//
// Returns none if the conventions leave nothing to divide by.
pub fn score(
  experiment: Experiment,
  method: Size,
  metric: Metric,
  conventions: Conventions,
) -> Fraction? {
  Scorer(experiment, metric, conventions).score(experiment.methods[method])
}

// Scores any of an experiment's methods, and goes through its answers only once.
pub type Scorer {
  metric: Metric,
  conventions: Conventions,
  discounts: Discounts,
  answer_tallies: List<Tally>,  // those of `empty_rankings`
}

pub fn Scorer.new(experiment: Experiment, metric: Metric, conventions: Conventions) -> Scorer {
  discounts = metric.discounts_for(experiment)
  formula = metric.own_part(conventions.formula)
  answer_tallies = tallies_of(empty_rankings(experiment), metric, formula, discounts)
  Scorer { metric, conventions, discounts, answer_tallies }
}

pub fn Scorer.score(self, method: Method) -> Fraction? {
  rankings = arrange_all(method.queries, @conventions.ties, @conventions.duplicates)
  formula = @metric.own_part(@conventions.formula)
  ranked_tallies = tallies_of(rankings, @metric, formula, @discounts)
  average(
    ranked_tallies, @answer_tallies, @metric, formula, @conventions.empty, @conventions.averaging,
  )
}

// One for each query of the answers. They have no results, so any conventions would do.
pub fn empty_rankings(experiment: Experiment) -> List<Ranking> {
  arrange_all(experiment.answer_queries, corrected.ties, corrected.duplicates)
}

// The totals of the queries that have correct answers, or of those that don't. So the queries are
// added up once, however many ways they're then averaged.
pub data Tally {
  has_answers: Bool,
  query_count: Size,
  scores: Fraction,
  earned: Fraction,
  possible: Nat,
}

// One long query can bring a huge denominator. A Sum keeps that out of most of the additions,
// wherever the query comes.
data RunningTally {
  query_count: Size = 0,
  scores: Sum = Sum(),
  earned: Sum = Sum(),
  possible: Nat = Nat.zero(),
}

pub fn tallies_of(
  rankings: [Ranking],
  metric: Metric,
  formula: Formula,
  discounts: Discounts,
) -> List<Tally> {
  var tallies = Map<Bool, RunningTally>()
  for ranked in rankings {
    edit tally =
      tallies.get_or_insert_by(not ranked.answer_grades.is_empty(), () => RunningTally {})
    tally.add(metric, metric.credit(ranked, formula, discounts))
  }

  tallies.map((has_answers, tally) => Tally {
    has_answers,
    query_count: tally.query_count,
    scores: tally.scores.total(),
    earned: tally.earned.total(),
    possible: copy tally.possible,
  })
}

fn RunningTally.add(edit self, metric: Metric, take credit: Credit) {
  @query_count += 1
  @scores.add(metric.query_score(credit))
  @possible = @possible.add(credit.possible)
  @earned.add(take credit.earned)
}

// `ranked_tallies` are of the method's own queries, and `answer_tallies` are of the empty rankings
// of all of them. Both were tallied with this formula.
pub fn average(
  ranked_tallies: [Tally],
  answer_tallies: [Tally],
  metric: Metric,
  formula: Formula,
  empty: Empty,
  averaging: Averaging,
) -> Fraction? {
  is_pooled = averaging == :pooled

  // A query with no results, or no correct answers, earns nothing whether or not it's left out.
  var earned = Fraction.zero()
  for tally in ranked_tallies {
    earned = earned.plus(if is_pooled { tally.earned } else { tally.scores })
  }

  // What's possible for a query doesn't depend on its results, except that a retrieved ideal is
  // built from them. Then a query with no results has nothing to add to the pool.
  pools_results = is_pooled and formula.ideal == :retrieved
  counted = if empty.skips_no_results or pools_results { ranked_tallies } else { answer_tallies }
  var possible = nat(0)
  for tally in counted {
    if empty.skips_no_answers and not tally.has_answers { continue }
    possible = possible.add(if is_pooled { tally.possible } else { nat(tally.query_count) })
  }

  if possible.is_zero() { return none }
  value = earned.times(Fraction { top: nat(1), bottom: possible })
  if metric is :ndcg(_) { dcg.rounded(value) } else { value }
}

pub proof fn corrected_scores_ignore_order(
  a: Experiment,
  b: Experiment,
  method: Size,
  metric: Metric,
) {
  require a.answer_queries == b.answer_queries
  require method < a.methods.size, a.methods.size == b.methods.size
  require every at in 0..a.methods.size {
    is_reordered(a.methods[at].queries, b.methods[at].queries)
  }

  claim if score(a, method, metric, corrected) returns x
      and score(b, method, metric, corrected) returns y {
    x == y
  }

  ranking.reordered_queries_rank_alike(a.methods[method].queries, b.methods[method].queries)
  prove if metric.discounts_for(a) returns x and metric.discounts_for(b) returns y { x == y }
}

// A switch changes no metric that it isn't for.
pub proof fn other_switches_are_ignored(
  experiment: Experiment,
  method: Size,
  metric: Metric,
  a: Conventions,
  b: Conventions,
) {
  require b == Conventions { ..a, formula: b.formula }
  require if metric is :ndcg(_) {
    a.formula.gain == b.formula.gain and a.formula.ideal == b.formula.ideal
  }

  require if metric is :average_precision(some(_)) { a.formula.divisor == b.formula.divisor }

  claim if score(experiment, method, metric, a) returns x {
    score(experiment, method, metric, b) returns _ and score(experiment, method, metric, b) == x
  }
}
