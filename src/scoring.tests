import random
import ./conventions { Averaging, Duplicates, Empty, Ties }
import ./experiment { Hit }
import ./grades { with_grades }
import ./helpers { Sketches, query_of, score_of }
import ./model { max_hits, model_ndcg, model_score }
import ./study { Study }

const metrics: List<Metric> = [
  :precision(1),
  :precision(3),
  :precision(10),
  :recall(2),
  :recall(6),
  :reciprocal_rank(none),
  :reciprocal_rank(2),
  :reciprocal_rank(5),
  :average_precision(none),
  :average_precision(2),
  :average_precision(6),
  :ndcg(2),
  :ndcg(5),
  :ndcg(none),
]

fn is_score(found: Fraction?, top: Int, bottom: Int) -> Bool {
  if found is some(value) {
    bottom > 0 and value.compare(Fraction(top, bottom)) == 0
  } else {
    bottom == 0
  }
}

fn agrees_with_model(
  found: Fraction?,
  queries: [Query],
  metric: Metric,
  conventions: Conventions,
) -> Bool {
  if metric is :ndcg(cutoff) {
    digits = model_ndcg(queries, cutoff else Int.max_value(), conventions)
    return found == digits.map(top => Fraction { top, bottom: nat(10).pow(30) })
  }

  (top, bottom) = model_score(queries, metric, conventions)
  is_score(found, top, bottom)
}

fn corrected_score(queries: [Query], metric: Metric) -> Fraction {
  score_of(queries, metric, corrected) else panic("there's a query")
}

test "each convention for empty queries leaves out its own" {
  queries = [query_of(1, "A1"), query_of(1, ""), query_of(0, "a1"), query_of(0, "b1")]
  (empty, counted) =
    each((Empty.zero, 4), (:skip_no_results, 3), (:skip_no_answers, 2), (:skip_both, 1))
  expect is_score(score_of(queries, :recall(5), Conventions { ..corrected, empty }), 1, counted)
}

test "pooling gives more weight to a query with more answers" {
  queries = [query_of(1, "A1"), query_of(4, "A1")]
  expect is_score(score_of(queries, :recall(5), corrected), 5, 8)
  expect is_score(
    score_of(queries, :recall(5), Conventions { ..corrected, averaging: :pooled }),
    2,
    5,
  )
}

test "there's no score when every query is left out" {
  expect score_of([query_of(1, "")], :recall(5), Conventions { ..corrected, empty: :skip_both })
    is none
}

test "wrong results aren't the same as none" {
  conventions = Conventions { ..corrected, empty: :skip_no_results }
  expect is_score(score_of([query_of(1, "a1")], :recall(5), conventions), 0, 1)
  expect score_of([query_of(1, "")], :recall(5), conventions) is none
}

test "the largest cutoff doesn't overflow" {
  queries = [query_of(1, "A1"), query_of(1, "A1")]
  conventions = Conventions { ..corrected, averaging: each(Averaging.all) }
  expect is_score(score_of(queries, :precision(Int.max_value()), conventions), 1, Int.max_value())
}

test "every score agrees with the plain model" (sketches: Sketches, conventions: Conventions) {
  queries = sketches.map(sketch => sketch.query())
  for metric in metrics {
    expect agrees_with_model(score_of(queries, metric, conventions), queries, metric, conventions)
  }
}

test "every score of a study's files agrees with the plain join and model" (
  seed: u64,
  empty: Empty,
  duplicates: Duplicates,
  averaging: Averaging,
  formula: Formula,
) {
  var rng = random.new(seed)
  drawn = Study.draw(edit rng, max_hits)
  joined = experiment.load(drawn.rankings(), drawn.answers())
  graded = with_grades(joined, drawn.answers())
  expect joined.methods.map(method => method.name) == drawn.names
  for at, method in drawn.methods() {
    for ties in Ties.all {
      conventions = Conventions { ties, empty, duplicates, averaging, formula }
      metric = metrics[rng.below(metrics.size)]
      loaded = if metric is :ndcg(_) { graded } else { joined }
      found = score(loaded, at, metric, conventions)
      expect agrees_with_model(found, method.queries, metric, conventions)
    }
  }
}

test "a tie of any size up to ten agrees with the plain model" {
  size = each(1..=10)
  correct = each(0..=size)
  tie = "{"CDEFGHIJKL"[..correct]}{"cdefghijkl"[correct..size]}".char_list().map(id => "{id}2")
  queries = [query_of(correct + 2, "{each("A3", "a3")} {tie.join(" ")} B1")]
  for metric in metrics {
    expect agrees_with_model(score_of(queries, metric, corrected), queries, metric, corrected)
  }
}

// Renaming would catch a tie that's broken by the documents' ids.
test "shuffling and renaming results changes no corrected score" (sketches: Sketches, seed: u64) {
  var rng = random.new(seed), names: List<Text> = ["v", "w", "x", "y", "z"]
  rng.shuffle(edit names)
  queries = sketches.map(sketch => sketch.query())
  var changed = copy queries
  for edit query in changed {
    rng.shuffle(edit query.hits)
    for edit hit in query.hits { hit.document = names[hit.document[0] - 'a'] }
  }

  for metric in metrics {
    expect corrected_score(changed, metric).compare(corrected_score(queries, metric)) == 0
  }
}

test "repeating a result or giving up on a query never raises a corrected score" (
  sketches: Sketches,
) {
  queries = sketches.map(sketch => sketch.query())
  var repeated = copy queries, given_up = copy queries
  repeated[0].hits = queries[0].hits + queries[0].hits
  given_up[0].hits = []
  for metric in metrics {
    honest = corrected_score(queries, metric)
    expect honest.compare(Fraction(1, 1)) <= 0
    expect corrected_score(repeated, metric).compare(honest) == 0
    expect corrected_score(given_up, metric).compare(honest) <= 0
  }
}

test "a capped divisor changes MAP@k, but not MAP or R@k" {
  queries = [query_of(3, "A2 B1")]
  capped = Conventions { ..corrected, formula: Formula { divisor: :capped } }
  expect is_score(score_of(queries, :average_precision(2), corrected), 2, 3)
  expect is_score(score_of(queries, :average_precision(2), capped), 1, 1)
  other = each(Metric.average_precision(4), :average_precision(none), :recall(2))
  expect is_score(score_of(queries, other, capped), 2, 3)
}
