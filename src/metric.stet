// The metrics for one query. Each gives its mean over every order of the ranking's groups, by a
// formula, so a large tie needs no list of its orders.
import big { Nat }
import ./conventions { Divisor, Formula, Scope }
import ./dcg
import ./discounts { Discounts }
import ./experiment { Experiment, Query }
import ./fraction { Fraction, Sum, exact_quotient, nat }
import ./ranking { Group, Ranking }

pub type Cutoff = Int where it >= 1

// A metric whose cutoff is none goes through the whole ranking. That isn't the same metric as one
// with the largest cutoff, which has another name and, for MAP, a choice of divisor.
pub type Metric =
  | precision(Cutoff)
  | recall(Cutoff)
  | reciprocal_rank(Cutoff?)
  | average_precision(Cutoff?)
  | ndcg(Cutoff?)

fn Metric.cutoff(self) -> Cutoff? {
  match self {
    :precision(cutoff) | :recall(cutoff) => cutoff
    :reciprocal_rank(cutoff) | :average_precision(cutoff) | :ndcg(cutoff) => cutoff
  }
}

// The last rank that earns credit. With no cutoff, it's one that no ranking reaches.
fn Metric.last_rank(self) -> Cutoff { @cutoff() else Int.max_value() }

pub const metric_names = "P@k, R@k, MRR, MRR@k, MAP, MAP@k, nDCG or nDCG@k"

// Reads a name such as P@5, R@10, MRR or MAP, in either case.
pub fn Metric.read(name: Str) -> Metric? {
  upper = name.upper_ascii()
  (measure, suffix) = upper.cut('@')
  cutoff: Cutoff? = if suffix is some(digits) { try read_cutoff(digits) } else { none }
  match measure {
    "P" => :precision(try cutoff)
    "R" => :recall(try cutoff)
    "MRR" => :reciprocal_rank(cutoff)
    "MAP" => :average_precision(cutoff)
    "NDCG" => :ndcg(cutoff)
    else => none
  }
}

fn read_cutoff(digits: Str) -> Cutoff? { Cutoff.of(try digits.parse_digits(10)) }

pub fn Metric.label(self) -> Text {
  measure = match self {
    :precision(_) => "P"
    :recall(_) => "R"
    :reciprocal_rank(_) => "MRR"
    :average_precision(_) => "MAP"
    :ndcg(_) => "nDCG"
  }

  if @cutoff() is some(cutoff) { "{measure}@{cutoff}" } else { measure }
}

const max_ndcg_places = 20

// Says why this metric can't be printed with so many digits after the point, if it can't.
pub fn Metric.places_problem(self, places: Int) -> Text? {
  if self is not :ndcg(_) or places <= max_ndcg_places { return none }
  "{@label()} can't have more than {max_ndcg_places} digits after the point"
}

pub fn scope_of(metrics: [Metric]) -> Scope {
  Scope {
    has_ndcg: metrics.any(metric => metric is :ndcg(_)),
    has_map_at_k: metrics.any(metric => metric is :average_precision(some(_))),
  }
}

// Keeps only the choices that are for this metric.
pub fn Metric.own_part(self, formula: Formula) -> Formula { formula.within(scope_of([self])) }

// Returns the discounts that this metric needs, for any method and under any conventions.
pub fn Metric.discounts_for(self, experiment: Experiment) -> Discounts {
  if self is not :ndcg(_) { return Discounts(0) }
  ranked = experiment.methods.map(method => longest(method.queries)).max() else 0
  Discounts(min(max(ranked, longest(experiment.answer_queries)), @last_rank()))
}

fn longest(queries: [Query]) -> Size {
  queries.map(query => max(query.hits.size, query.answer_grades.size)).max() else 0
}

// A query's score is `earned` over `possible`. They're kept apart since pooling adds each up.
pub data Credit { earned: Fraction, possible: Nat }

fn Credit.new(take earned: Fraction, possible: Int) -> Credit {
  Credit { earned, possible: nat(possible) }
}

pub fn Metric.credit(self, ranking: Ranking, formula: Formula, discounts: Discounts) -> Credit {
  groups = ranking.groups
  answer_count = ranking.answer_grades.size
  last_rank = @last_rank()
  match self {
    :precision(_) => Credit(correct_within(groups, last_rank), last_rank)
    :recall(_) => Credit(correct_within(groups, last_rank), answer_count)
    :reciprocal_rank(_) => Credit(reciprocal_rank(groups, last_rank), 1)
    :average_precision(_) =>
      Credit(precision_sum(groups, last_rank), divide_by(formula.divisor, answer_count, last_rank))
    :ndcg(_) => Credit {
      earned: Fraction {
        top: dcg.earned(ranking, last_rank, formula.gain, discounts),
        bottom: nat(1),
      },
      possible: dcg.possible(ranking, last_rank, formula.gain, formula.ideal, discounts),
    }
  }
}

// A query where nothing is possible scores 0.
pub fn Metric.query_score(self, credit: Credit) -> Fraction {
  if credit.possible.is_zero() { return Fraction.zero() }
  score = Fraction { top: credit.earned.top, bottom: credit.earned.bottom.mul(credit.possible) }
  if self is :ndcg(_) { dcg.in_units(score) } else { score }
}

fn divide_by(divisor: Divisor, answer_count: Int, cutoff: Int) -> Int {
  match divisor {
    :all_correct => answer_count
    :capped => min(answer_count, cutoff)
  }
}

// Each place in a group is as likely as any other to hold a correct result.
fn correct_within(groups: [Group], cutoff: Cutoff) -> Fraction {
  var sum = Fraction.zero()
  for group in groups {
    if group.above >= cutoff { break }
    places = min(group.size, cutoff - group.above)
    sum = sum.plus(Fraction(group.correct * places, group.size))
  }

  sum
}

// If the first correct result has `behind` places after it in its group, the others can fill those
// in (`behind` choose `others`) ways. The ranks are weighted by that.
fn reciprocal_rank(groups: [Group], cutoff: Cutoff) -> Fraction {
  group = groups.first() else return Fraction.zero()
  others = group.correct - 1
  var sum = Sum(), ways = nat(1), all_ways = nat(0)
  for behind in others..group.size {
    rank = group.above + group.size - behind
    if rank <= cutoff { sum.add(Fraction { top: copy ways, bottom: nat(rank) }) }
    all_ways = all_ways.add(ways)
    ways = exact_quotient(ways.mul(nat(behind + 1)), nat(behind + 1 - others))
  }

  sum.total().times(Fraction { top: nat(1), bottom: all_ways })
}

// Adds up the precision at each correct result. Given that one place in a group holds a correct
// result, each place ahead of it there holds one of the others with the same chance.
fn precision_sum(groups: [Group], cutoff: Cutoff) -> Fraction {
  var sum = Sum(), found = 0
  for group in groups {
    if group.above >= cutoff { break }
    other_places = max(group.size - 1, 1)  // A lone result has none, and nothing is ahead of it.
    var precisions = Sum()
    for ahead in 0..min(group.size, cutoff - group.above) {
      correct_so_far = (found + 1) * other_places + ahead * (group.correct - 1)
      precisions.add(Fraction(correct_so_far, group.above + ahead + 1))
    }

    sum.add(precisions.total().times(Fraction(group.correct, group.size * other_places)))
    found += group.correct
  }

  sum.total()
}
