// Signs that a method's lines don't mean what they're scored as. The files can't prove it, so these
// are only warned of.
import ./experiment { Method, Query }

// Of the queries with two different scores, how many rise.
pub data Trend { rising: Size, varied: Size }

pub type Warning = scores_rise(Trend) | nothing_listed

pub fn warnings_for(method: Method) -> List<Warning> {
  var found = List<Warning>()
  trend = trend_of(method.queries)
  if 2 * trend.rising > trend.varied { found.push(:scores_rise(trend)) }
  if not method.queries.any(query => has_listed_hit(query)) { found.push(:nothing_listed) }
  found
}

fn trend_of(queries: [Query]) -> Trend {
  Trend {
    rising: queries.count(query => is_varied(query) and never_falls(query)),
    varied: queries.count(query => is_varied(query)),
  }
}

fn is_varied(query: Query) -> Bool { query.hits.any(hit => hit.level != query.hits[0].level) }

fn never_falls(query: Query) -> Bool { query.hits.map(hit => hit.level).is_sorted() }

fn has_listed_hit(query: Query) -> Bool { query.hits.any(hit => hit.is_listed) }

pub fn Warning.message(self, method: Str) -> Text {
  match self {
    :scores_rise(trend) =>
      "{method}'s scores rise down the file in {trend.rising} of {trend.varied} queries, "
        + "but a higher score ranks first; they may be distances, or RANK and SCORE may be swapped"
    :nothing_listed =>
      "the answers list none of {method}'s results; the two files may spell their ids differently"
  }
}
