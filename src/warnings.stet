// Signs that a method's lines don't mean what they're scored as. The files can't prove it, so these
// are only warned of.
import ./experiment { Method, Query }

// Of the queries with two different scores, how many rise.
pub data Trend { rising: Size, varied: Size }

pub type Warning = scores_rise(Trend) | all_tied | nothing_listed

spec fn has_two_scores(query: Query) -> Bool {
  any a in query.hits {
    any b in query.hits { a.level != b.level }
  }
}

spec fn has_two_documents(query: Query) -> Bool {
  any a in query.hits {
    any b in query.hits { a.document != b.document }
  }
}

spec fn rises(query: Query) -> Bool {
  has_two_scores(query)
    and every at in 1..query.hits.size { query.hits[at].level >= query.hits[at - 1].level }
}

spec fn is_best_first(query: Query) -> Bool {
  every at in 1..query.hits.size { query.hits[at].level <= query.hits[at - 1].level }
}

pub fn warnings_for(method: Method) -> List<Warning> {
  spec varied = method.queries.count(query => has_two_scores(query))
  spec rising = method.queries.count(query => rises(query))
  spec has_order = any query in method.queries { has_two_scores(query) }
  spec needs_order = any query in method.queries { has_two_documents(query) }
  spec meets = any query in method.queries {
    any hit in query.hits { hit.is_listed }
  }

  // Each warning comes once if its rule says so, and one on the scores comes first.
  claim result.count(warning => warning is :scores_rise(_))
    == if 2 * rising > varied { 1 } else { 0 }
  claim result.count(warning => warning is :all_tied)
    == if needs_order and not has_order { 1 } else { 0 }
  claim every at, warning in result {
    if warning is :all_tied { at == 0 }
  }

  claim result.count(warning => warning is :nothing_listed) == if meets { 0 } else { 1 }
  claim every at, warning in result {
    if warning is :scores_rise(trend) {
      at == 0 and trend.rising == rising and trend.varied == varied
    }
  }

  // A user whose file is saved best first is never told to doubt its scores.
  claim if every query in method.queries { is_best_first(query) } {
    every warning in result { warning is not :scores_rise(_) }
  }

  // Silence means that the scores put something in order, or that there was nothing to order.
  claim if result.is_empty() { has_order or not needs_order }

  var found = List<Warning>()
  trend = trend_of(method.queries)
  if 2 * trend.rising > trend.varied { found.push(:scores_rise(trend)) }
  if trend.varied == 0 and method.queries.any(query => has_rivals(query)) { found.push(:all_tied) }
  if not method.queries.any(query => has_listed_hit(query)) { found.push(:nothing_listed) }
  found
}

fn trend_of(queries: [Query]) -> Trend {
  Trend {
    rising: queries.count(query => is_varied(query) and never_falls(query)),
    varied: queries.count(query => is_varied(query)),
  }
}

fn is_varied(query: Query) -> Bool { query.hits.any(hit => hit.level != query.hits[0].level) }

fn never_falls(query: Query) -> Bool { query.hits.map(hit => hit.level).is_sorted() }

fn has_rivals(query: Query) -> Bool {
  query.hits.any(hit => hit.document != query.hits[0].document)
}

fn has_listed_hit(query: Query) -> Bool { query.hits.any(hit => hit.is_listed) }

pub fn Warning.message(self, method: Str) -> Text {
  match self {
    :scores_rise(trend) =>
      "{method}'s scores rise down the file in {trend.rising} of {trend.varied} queries, "
        + "but a higher score ranks first; they may be distances, or RANK and SCORE may be swapped"
    :all_tied =>
      "{method}'s results all tie in every query; RANK is ignored, so their order must be in SCORE"
    :nothing_listed =>
      "the answers list none of {method}'s results; the two files may spell their ids differently"
  }
}
