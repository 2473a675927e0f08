import ./helpers { query_of }

fn correct_ranks(hits: Str, ties: Ties, duplicates: Duplicates) -> List<Int> {
  arrange(query_of(2, hits), ties, duplicates).groups.map(group => group.above + 1)
}

test "each convention breaks a tie in its own way" {
  hits = "z1 a2 D2 b2 c2 E2 f2 y3"
  expect correct_ranks(hits, :file_order, :keep_best) == [3, 6]
  expect correct_ranks(hits, :document_id, :keep_best) == [3, 4]
  expect correct_ranks(hits, :best_case, :keep_best) == [2, 3]
  expect correct_ranks(hits, :worst_case, :keep_best) == [6, 7]
  expect arrange(query_of(2, hits), :average, :keep_best).groups
    == [Group { above: 1, size: 6, correct: 2 }]
}

test "ids are compared as text, so d9 ranks above d10" {
  ids: List<Text> = ["d10", "D9", "d9", "é", "d1", "d100"]
  (correct, above) = each(("é", 0), ("d9", 1), ("d100", 2), ("d10", 3), ("d1", 4), ("D9", 5))
  hits = ids.map(document => Hit {
    level: 1,
    document,
    grade: if document == correct { 1 } else { 0 },
    is_listed: true,
  })

  expect arrange(
    Query { id: "q", answer_grades: [1], hits },
    :document_id,
    each(Duplicates.all),
  ).groups == [Group { above, size: 1, correct: 1 }]
}

test "each convention keeps its own copies of a document" {
  hits = "A3 A5 b4 b4 c2 A1"
  ties = each(Ties.all)
  expect correct_ranks(hits, ties, :keep_best) == [1]
  expect correct_ranks(hits, ties, :keep_last) == [3]
  expect correct_ranks(hits, ties, :keep_all) == [1, 4, 6]
}
