// An experiment's saved rankings, joined to the correct answers by the lab's old module.
import ./lab { Lab }
import ./screen

// A level orders and ties just as the saved score does, and has none of a float's odd cases.
pub type Level = Int where it > Int.min_value()

pub const max_grade = 100

// A wrong document has 0. A correct one has 1 from the old join, until `with_grades` gives its own.
pub type Grade = u8 where it <= max_grade

// The grades of some correct documents, from the lowest up.
pub type Grades = List<Grade> where it.is_sorted()

// Hits are ordered by level, and then by document. One that the answers list may be right or wrong.
pub data Hit { level: Level, document: Text, grade: Grade, is_listed: Bool }

pub Hit is Ordered

pub fn Hit.is_correct(self) -> Bool { @grade > 0 }

// The hits are in the order that they were saved, with any repeats.
pub data Query { id: Text, answer_grades: Grades, hits: List<Hit> }

// A method has only the queries that it ranked, so the others cost it nothing.
pub data Method { name: Text, queries: List<Query> }
  where queries.all(query => not query.hits.is_empty())

// `answer_queries` has every query of the answers, with no hits. An unjudged query is one that was
// ranked, but isn't in the answers.
pub data Experiment {
  methods: List<Method>,
  answer_queries: List<Query>,
  unjudged_queries: List<Text>,
}

// Input that the program refuses, with a message for the user.
pub data BadInput { message: Text }

pub fn load(rankings: Str, answers: Str) -> Experiment {
  screen.check(:answers, answers)
  screen.check(:rankings, rankings)
  joined = Lab.join(rankings, answers) catch e { fail BadInput { message: e.message } }
  if joined.methods.is_empty() { fail BadInput { message: "rankings: there are no results" } }
  if joined.query_ids.is_empty() { fail BadInput { message: "answers: there are no queries" } }

  answer_queries = List.filled_by(joined.query_ids.size, at => Query {
    id: joined.query_ids[at],
    answer_grades: List.filled(joined.answer_counts[at], Grade(1)),
    hits: [],
  })

  methods = joined.methods.map(method => Method {
    name: method.name,
    queries: method.queries.map(
      query => with_hits(answer_queries[query.position], method.name, query.rows)
    ),
  })

  Experiment { methods, answer_queries, unjudged_queries: joined.unjudged_queries }
}

// The old join lets a score of NaN through, and that has no place in any order.
fn with_hits(query: Query, method: Str, rows: [lab.Row]) -> Query {
  hits = rows.map(row => {
    level = level_of(row.score) else fail BadInput {
      message: "rankings: {method}'s score for {row.document} in {query.id} isn't a number",
    }

    grade: Grade = if row.is_correct { 1 } else { 0 }
    Hit { level, document: row.document, grade, is_listed: row.is_listed }
  })

  Query { ..query, hits }
}

// A float's bits, without its sign, rise with its magnitude. Both zeros come out as 0.
fn level_of(score: F64) -> Level? {
  if score.is_nan() { return none }
  magnitude = Int(score.bits() & 0x7fff_ffff_ffff_ffff)
  if score < 0.0 { -magnitude } else { magnitude }
}
