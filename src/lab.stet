// The lab's old Python module, legacy/labeval.py. lab.py answers the port.

// A row is listed if the answers have its query and document together, at any grade.
pub data Row { document: Text, score: F64, is_correct: Bool, is_listed: Bool }

// The rows are in the order that they were saved, with any repeats.
pub data JoinedQuery { id: Text, answer_count: Size, rows: List<Row> }

// A method has every query of the answers file, even if it returned nothing for one.
pub data JoinedMethod { name: Text, queries: List<JoinedQuery> }

// An unjudged query is one that was ranked, but isn't in the answers file.
pub data Joined { methods: List<JoinedMethod>, unjudged_queries: List<Text> }

pub data BadLine { message: Text }

pub port Lab {
  join(rankings: Str, answers: Str) readonly -> Joined fails BadLine

  // The table that the old evaluator prints, shortcuts and all. Only tests ask for it.
  old_table(rankings: Str, answers: Str) readonly -> Text
}
