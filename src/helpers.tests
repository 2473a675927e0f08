import ./experiment { Hit, Query }

// Builds a query from hits such as "A3 b3 c1". The letter is the document, which is correct if it's
// a capital, and the number is its score.
pub fn query_of(answer_count: Size, hits: Str) -> Query {
  Query {
    answer_count,
    hits: hits.words().map(word => Hit {
      level: word[1..].to_int() else panic("a hit has a score"),
      document: word[..1].lower_ascii(),
      is_correct: word[0] is 'A'..='Z',
    }),
  }
}
