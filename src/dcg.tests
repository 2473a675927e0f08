import random { Rng }
import ./conventions { Conventions, Formula, corrected }
import ./experiment { Hit, Query }
import ./helpers { score_of }
import ./metric { Cutoff }

// Each answer is given by its grade, and each result by its answer's position, best first.
fn ranked(grades: [Int], results: [Int]) -> Query {
  Query {
    id: "q",
    answer_grades: grades.filter(grade => grade > 0).map(grade => Grade(grade)).sorted(),
    hits: List.filled_by(results.size, at => Hit {
      level: -at,
      document: "d{results[at]}",
      grade: Grade(grades[results[at]]),
      is_listed: true,
    }),
  }
}

// The first is correct.
fn draw_grades(edit rng: Rng) -> List<Int> {
  highest = [1, 3, 100][rng.below(3)]
  [highest] + List.filled_by(rng.below(40), _ => rng.below(highest + 1))
}

fn draw_cutoff(edit rng: Rng) -> Cutoff? {
  match rng.below(5) {
    0 => none
    1 => Int.max_value()
    else => 1 + rng.below(20)
  }
}

fn may_pass_one(conventions: Conventions) -> Bool {
  conventions.duplicates == :keep_all and conventions.formula.ideal == :judged
}

test "an nDCG is never above 1" (seed: u64, conventions: Conventions) {
  if may_pass_one(conventions) { return }
  var rng = random.new(seed)
  queries = List.filled_by(1 + rng.below(3), _ => {
    grades = draw_grades(edit rng)

    // A small pool repeats the best document, which is the likeliest way to pass 1.
    pool = 1 + rng.below(1 + rng.below(grades.size))
    var query = ranked(grades, List.filled_by(1 + rng.below(60), _ => rng.below(pool)))
    for edit hit in query.hits { hit.level = rng.below(8) }
    query
  })

  found = score_of(queries, :ndcg(draw_cutoff(edit rng)), conventions)
  if found is some(value) { expect value.compare(Fraction(1, 1)) <= 0 }
}

test "an ideal ranking scores exactly 1, whether or not its equal grades tie" (
  seed: u64,
  conventions: Conventions,
  has_ties: Bool,
) {
  if may_pass_one(conventions) { return }
  var rng = random.new(seed)
  grades = draw_grades(edit rng).sorted().reversed()
  var query = ranked(grades, List.filled_by(grades.size, at => at))
  if has_ties {
    for edit hit in query.hits { hit.level = hit.grade }
  }

  query.hits.push(query.hits[rng.below(grades.size)])
  rng.shuffle(edit query.hits)
  expect score_of([query], :ndcg(draw_cutoff(edit rng)), conventions)?.compare(Fraction(1, 1)) == 0
}

test "copies can pass a judged ideal" {
  conventions = Conventions { ..corrected, duplicates: :keep_all }
  expect score_of([ranked([1], [0, 0])], :ndcg(none), conventions)?.compare(Fraction(1, 1)) == 1
}

// 1 / log2(3) is twice 1 / log2(9).
test "methods with the same true nDCG tie, however they came by it" {
  at_rank_8 = ranked([7, 0, 0, 0, 0, 0, 0, 0], [1, 2, 3, 4, 5, 6, 7, 0])
  expect score_of([ranked([3, 0], [1, 0]), ranked([1], [])], :ndcg(none), corrected)
    == score_of([at_rank_8, at_rank_8], :ndcg(none), corrected)
}

// Rank 7 earns a third of 3, out of 3 + (2^31 - 1) + 4 × (2^29 - 1) + 1 + 1, which is 2^32. The
// last query earns 1 more, and 2^-31 ends in a 5 at the 31st place.
test "a true half at the 31st place rounds upward" {
  unranked = [31, 29, 29, 29, 29, 1].map(grade => ranked([grade], []))
  queries = [ranked([2, 0, 0, 0, 0, 0, 0], [1, 2, 3, 4, 5, 6, 0])] + unranked + [ranked([1], [0])]
  conventions = Conventions {
    ..corrected,
    averaging: :pooled,
    formula: Formula { gain: :exponential },
  }

  found = score_of(queries, :ndcg(none), conventions) else panic("something is possible")
  expect Style { places: 32 }.round(found).text() == "0.00000000046566128730773925781300"
}

test "a query where nothing is possible scores 0, and pooling only those leaves no score" {
  queries = [ranked([2, 0], [1])]
  conventions = Conventions {
    ..corrected,
    empty: :skip_both,
    formula: Formula { ideal: :retrieved },
  }

  expect score_of(queries, :ndcg(none), conventions)?.compare(Fraction.zero()) == 0
  expect score_of(queries, :ndcg(none), Conventions { ..conventions, averaging: :pooled }) is none
}
