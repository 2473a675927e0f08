// Signs that the files don't mean what they're scored as. The files can't prove it, so these are
// only warned of. Finding a warning can't print anything or fail.
import ./experiment { Experiment, Method, Query }
import ./input { Input }
import ./published { Cell }
import ./screen { Source }

// Of the queries with two different scores, how many rise.
pub data Trend { rising: Size, varied: Size }

pub type Warning =
  | left_out(count: Size, first_id: Text)
  | scores_rise(method: Text, trend: Trend)
  | all_tied(method: Text)
  | nothing_listed(method: Text)
  | begins_with_mark(Source)
  | bare_percentage(method: Text, cell: Cell)

// The warnings that both commands give, once the rankings and answers are accepted.
pub fn on_loading(loaded: Experiment) -> List<Warning> uses nothing {
  claim succeeds

  var found = List<Warning>()
  if loaded.unjudged_queries.first() is some(id) {
    found.push(:left_out(loaded.unjudged_queries.size, id))
  }

  for method in loaded.methods { found.append(warnings_for(method)) }
  found
}

// The warnings that may say why no combination reproduces the table.
pub fn on_no_match(
  rankings: Input,
  answers: Input,
  cells: [Cell],
  loaded: Experiment,
) -> List<Warning> uses nothing {
  claim succeeds

  // The old module keeps the mark, so it may have printed a table from misread files.
  var found = List<Warning>()
  if rankings.has_mark() { found.push(:begins_with_mark(:rankings)) }
  if answers.has_mark() { found.push(:begins_with_mark(:answers)) }
  if cells.first_where(cell => cell.printed.looks_like_percentage()) is some(cell) {
    found.push(:bare_percentage(loaded.methods[cell.method].name, cell))
  }

  found
}

spec fn has_two_scores(query: Query) -> Bool {
  any a in query.hits {
    any b in query.hits { a.level != b.level }
  }
}

spec fn has_two_documents(query: Query) -> Bool {
  any a in query.hits {
    any b in query.hits { a.document != b.document }
  }
}

spec fn rises(query: Query) -> Bool {
  has_two_scores(query)
    and every at in 1..query.hits.size { query.hits[at].level >= query.hits[at - 1].level }
}

spec fn is_best_first(query: Query) -> Bool {
  every at in 1..query.hits.size { query.hits[at].level <= query.hits[at - 1].level }
}

fn warnings_for(method: Method) -> List<Warning> {
  spec varied = method.queries.count(query => has_two_scores(query))
  spec rising = method.queries.count(query => rises(query))
  spec has_order = any query in method.queries { has_two_scores(query) }
  spec needs_order = any query in method.queries { has_two_documents(query) }
  spec meets = any query in method.queries {
    any hit in query.hits { hit.is_listed }
  }

  // There are only these three kinds, and each names this method.
  claim every warning in result {
    warning is :scores_rise(name, _) | :all_tied(name) | :nothing_listed(name)
      and name == method.name
  }

  // Each warning comes once if its rule says so, and one on the scores comes first.
  claim result.count(warning => warning is :scores_rise(_, _))
    == if 2 * rising > varied { 1 } else { 0 }
  claim result.count(warning => warning is :all_tied(_))
    == if needs_order and not has_order { 1 } else { 0 }
  claim every at, warning in result {
    if warning is :all_tied(_) { at == 0 }
  }

  claim result.count(warning => warning is :nothing_listed(_)) == if meets { 0 } else { 1 }
  claim every at, warning in result {
    if warning is :scores_rise(_, trend) {
      at == 0 and trend.rising == rising and trend.varied == varied
    }
  }

  // A user whose file is saved best first is never told to doubt its scores.
  claim if every query in method.queries { is_best_first(query) } {
    every warning in result { warning is not :scores_rise(_, _) }
  }

  // Silence means that the scores put something in order, or that there was nothing to order.
  claim if result.is_empty() { has_order or not needs_order }

  var found = List<Warning>()
  trend = trend_of(method.queries)
  if 2 * trend.rising > trend.varied { found.push(:scores_rise(method.name, trend)) }
  if trend.varied == 0 and method.queries.any(query => has_rivals(query)) {
    found.push(:all_tied(method.name))
  }

  if not method.queries.any(query => has_listed_hit(query)) {
    found.push(:nothing_listed(method.name))
  }

  found
}

fn trend_of(queries: [Query]) -> Trend {
  Trend {
    rising: queries.count(query => is_varied(query) and never_falls(query)),
    varied: queries.count(query => is_varied(query)),
  }
}

fn is_varied(query: Query) -> Bool { query.hits.any(hit => hit.level != query.hits[0].level) }

fn never_falls(query: Query) -> Bool { query.hits.map(hit => hit.level).is_sorted() }

fn has_rivals(query: Query) -> Bool {
  query.hits.any(hit => hit.document != query.hits[0].document)
}

fn has_listed_hit(query: Query) -> Bool { query.hits.any(hit => hit.is_listed) }

pub fn Warning.message(self) -> Text {
  match self {
    :left_out(count, first_id) =>
      "left out {count.with_noun("query", "queries")} that the answers don't mention, "
        + "starting with {first_id}"
    :scores_rise(method, trend) =>
      "{method}'s scores rise down the file in {trend.rising} of {trend.varied} queries, "
        + "but a higher score ranks first; they may be distances, or RANK and SCORE may be swapped"
    :all_tied(method) =>
      "{method}'s results all tie in every query; RANK is ignored, so their order must be in SCORE"
    :nothing_listed(method) =>
      "the answers list none of {method}'s results; the two files may spell their ids differently"
    :begins_with_mark(source) => "the {source.name} begin with a byte-order mark, "
      + "which the old module reads as part of a query's id"
    :bare_percentage(method, cell) =>
      "{method}'s {cell.metric.label()} is {cell.printed.text()}, which is above 1; "
        + "if the table is in percentages, end each score with %"
  }
}
