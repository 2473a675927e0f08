// The lab's old Python module, legacy/labeval.py. lab.py answers the port.

// A row is listed if the answers have its query and document together, at any grade.
pub data Row { document: Text, score: F64, is_correct: Bool, is_listed: Bool }

// `position` is in `query_ids`. The rows are in the order that they were saved, with any repeats.
pub data JoinedQuery { position: Size, rows: List<Row> }

// A method has the queries of the answers file that it ranked, in that file's order.
pub data JoinedMethod { name: Text, queries: List<JoinedQuery> }

// The answers file's queries come as two flat lists, which cross from Python faster than records.
// An unjudged query is one that was ranked, but isn't in that file.
pub data Joined {
  methods: List<JoinedMethod>,
  query_ids: List<Text>,
  answer_counts: List<Size>,
  unjudged_queries: List<Text>,
} where answer_counts.size == query_ids.size

pub data BadLine { message: Text }

pub port Lab {
  join(rankings: Str, answers: Str) readonly -> Joined fails BadLine

  // The table that the old evaluator prints, shortcuts and all. Only tests ask for it.
  old_table(rankings: Str, answers: Str) readonly -> Text
}
