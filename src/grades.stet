// The answers' grades. The old join only says right or wrong, which is enough for all but nDCG.
import ./experiment { BadInput, Experiment, Grade, Grades, Hit, Method, Query, max_grade }

type CorrectGrade = Grade where it > 0

// Only the grades differ. The same results are correct, and there are as many correct answers.
spec fn is_regraded_query(graded: Query, joined: Query) -> Bool {
  graded.id == joined.id
    and graded.answer_grades.size == joined.answer_grades.size
    and graded.hits.size == joined.hits.size
    and every at, hit in graded.hits {
      hit == Hit { ..joined.hits[at], grade: hit.grade }
        and hit.is_correct() == joined.hits[at].is_correct()
    }
}

spec fn are_regraded(graded: [Query], joined: [Query]) -> Bool {
  graded.size == joined.size and every at, query in graded { is_regraded_query(query, joined[at]) }
}

spec fn is_regraded_method(graded: Method, joined: Method) -> Bool {
  graded.name == joined.name and are_regraded(graded.queries, joined.queries)
}

pub spec fn is_regraded(graded: Experiment, joined: Experiment) -> Bool {
  graded.unjudged_queries == joined.unjudged_queries
    and are_regraded(graded.answer_queries, joined.answer_queries)
    and graded.methods.size == joined.methods.size
    and every at, method in graded.methods { is_regraded_method(method, joined.methods[at]) }
}

// Takes an experiment with the answers that it was loaded from, and fills in their grades.
pub fn with_grades(take joined: Experiment, answers: Str) -> Experiment {
  claim if succeeds { is_regraded(result, old joined) }

  graded = read_grades(answers)
  regrade_all(edit joined.answer_queries, graded)
  for edit method in joined.methods { regrade_all(edit method.queries, graded) }
  joined
}

fn regrade_all(edit queries: List<Query>, graded: Map<Text, Map<Text, CorrectGrade>>) {
  claim are_regraded(queries, old queries)

  for edit query in queries {
    documents = graded.get(query.id) else continue  // The query has no correct answer.
    regrade(edit query, documents)
  }
}

fn regrade(edit query: Query, documents: Map<Text, CorrectGrade>) {
  claim is_regraded_query(query, old query)

  if documents.size != query.answer_grades.size { panic("the join counted the same answers") }
  query.answer_grades = documents.map((_, grade) => Grade(grade)).sorted()
  for edit hit in query.hits {
    if not hit.is_correct() { continue }
    hit.grade = documents.get(hit.document) else panic("the join read the same answers")
  }
}

// Returns the grades above 0, by query and then by document.
fn read_grades(answers: Str) -> Map<Text, Map<Text, CorrectGrade>> {
  var graded = Map<Text, Map<Text, CorrectGrade>>()
  for index, line in answers.lines() {
    if line.is_blank() { continue }
    [query, _, document, number] = line.words().list() else panic("the join accepted this line")

    // The join takes whole numbers of any size, so one may not fit in an Int.
    if number.starts_with("-") or number.to_int() == 0 { continue }
    grade = read_grade(number) else fail bad_line(index, "a grade above {max_grade}")
    if graded.get_or_insert(query, Map()).get_or_insert(document, grade) != grade {
      fail bad_line(index, "two different grades for {document} in {query}")
    }
  }

  graded
}

fn read_grade(number: Str) -> CorrectGrade? { CorrectGrade.of(try number.to_int()) }

fn bad_line(index: Int, problem: Str) -> BadInput {
  BadInput { message: "answers, line {index + 1}: nDCG can't use {problem}" }
}
