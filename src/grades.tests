import random
import ./experiment { load }
import ./helpers { experiment_of }
import ./study { Study }

// The grade of the one result, or else the refusal.
fn outcome(answers: Str) -> Text {
  joined = load("q Q0 a 1 1 m", answers)
  graded = with_grades(joined, answers) catch e { return e.message }
  "{graded.methods[0].queries[0].hits[0].grade}"
}

test "a grade may be up to 100, and may be repeated in any spelling" {
  expect outcome("q 0 a 100") == "100"
  expect outcome("q 0 a 2\n\tq 0 a +2 \u{c}\n \nq 0 a {"0".repeat(30)}2\nr 0 a 3\nq 0 b 4") == "2"
}

test "grades of 0 or less are all alike" {
  expect outcome("q 0 a 0\nq 0 a -0\nq 0 a +00\nq 0 a -101\nq 0 a -{"9".repeat(30)}") == "0"
}

test "a grade above 100 is refused, even if nobody ranked its document" {
  expect outcome("q 0 a 1\n\nr 0 b {each("101", "+256", "9".repeat(30))}")
    == "answers, line 3: nDCG can't use a grade above 100"
}

test "the first line at fault is named, which for a pair is the later one" {
  expect outcome("q 0 a 1\nq 0 b 2\nq 0 b 1\nq 0 a 2\nq 0 c 101")
    == "answers, line 3: nDCG can't use two different grades for b in q"
  expect outcome("q 0 a 1\nq 0 c 101\nq 0 a 2")
    == "answers, line 2: nDCG can't use a grade above 100"
}

fn all_grades(experiment: Experiment) -> List<(List<Grade>, List<Grade>)> {
  queries = experiment.answer_queries + experiment.methods.flat_map(method => method.queries)
  queries.map(query => (copy query.answer_grades[..], query.hits.map(hit => hit.grade)))
}

test "every answer and hit has the grade that a plain join gives it" (seed: u64) {
  var rng = random.new(seed)
  drawn = Study.draw(edit rng, 12)
  graded = with_grades(load(drawn.rankings(), drawn.answers()), drawn.answers())
  expect all_grades(graded) == all_grades(experiment_of(drawn.methods()))
}
