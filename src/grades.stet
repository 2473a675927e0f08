// The answers' grades. The old join only says right or wrong, which is enough for all but nDCG.
import ./experiment { BadInput, Experiment, Grade, max_grade }

// Takes an experiment with the answers that it was loaded from, and fills in their grades.
pub fn with_grades(take joined: Experiment, answers: Str) -> Experiment {
  graded = read_grades(answers)
  for at, id in joined.query_ids {
    documents = graded.get(id) else continue  // The query has no correct answer.
    grades = documents.values().sorted()
    for edit method in joined.methods {
      edit query = method.queries[at]
      query.answer_grades = grades
      for edit hit in query.hits {
        if not hit.is_correct() { continue }
        hit.grade = documents.get(hit.document) else panic("the join read the same answers")
      }
    }
  }

  joined
}

// Returns the grades above 0, by query and then by document.
fn read_grades(answers: Str) -> Map<Text, Map<Text, Grade>> {
  var graded = Map<Text, Map<Text, Grade>>()
  for index, line in answers.lines() {
    if line.is_blank() { continue }
    [query, _, document, number] = line.words().list() else panic("the join accepted this line")

    // The join takes whole numbers of any size, so one may not fit in an Int.
    if number.starts_with("-") or number.to_int() == 0 { continue }
    grade = read_grade(number) else fail bad_line(index, "a grade above {max_grade}")
    if graded.get_or_insert(query, Map()).get_or_insert(document, grade) != grade {
      fail bad_line(index, "two different grades for {document} in {query}")
    }
  }

  graded
}

fn read_grade(number: Str) -> Grade? { Grade.of(try number.to_int()) }

fn bad_line(index: Int, problem: Str) -> BadInput {
  BadInput { message: "answers, line {index + 1}: nDCG can't use {problem}" }
}
