// Puts a query's hits in order, under the conventions for ties and duplicates.
import ./conventions { Duplicates, Ties }
import ./experiment { Grade, Grades, Hit, Query }

// Neighboring results whose order is left open. Where ties are broken, each has one result.
// `above` counts the results that rank higher, and `correct` those inside that are right.
pub data Group { above: Size, size: Size, correct: Size } where 1 <= correct <= size

// All that a metric needs to know of a query. It only has the groups with a correct result.
pub data Ranking {
  answer_grades: Grades,
  groups: List<Group>,
  found_grades: List<Grade>,  // those of the correct results, a group at a time
}

pub fn arrange(query: Query, ties: Ties, duplicates: Duplicates) -> Ranking {
  ordered = match duplicates {
    :keep_best => first_copies(best_first(query.hits, ties))
    :keep_last => best_first(first_copies(query.hits.reversed()).reversed(), ties)
    :keep_all => best_first(query.hits, ties)
  }

  Ranking {
    answer_grades: query.answer_grades,
    groups: groups_of(ordered, ties),
    found_grades: ordered.map(hit => hit.grade).filter(grade => grade > 0),
  }
}

pub fn arrange_all(queries: [Query], ties: Ties, duplicates: Duplicates) -> List<Ranking> {
  claim result.size == queries.size
  claim every i in 0..queries.size {
    arrange(queries[i], ties, duplicates) returns _
      and arrange(queries[i], ties, duplicates) == result[i]
  }

  queries.map(query => arrange(query, ties, duplicates))
}

fn best_first(hits: [Hit], ties: Ties) -> List<Hit> {
  match ties {
    // Any order would do for `average`. One that ignores the saved order makes it plain that
    // nothing after this can depend on it.
    :average | :document_id => hits.sorted().reversed()
    :file_order => hits.sorted_by(hit => -hit.level)
    :best_case => hits.sorted_by(hit => (-hit.level, -Int(hit.grade)))
    :worst_case => hits.sorted_by(hit => (-hit.level, hit.grade))
  }
}

fn first_copies(hits: [Hit]) -> List<Hit> {
  var seen = Set<Str>(), kept = List<Hit>()
  for hit in hits {
    if seen.add(hit.document) { kept.push(hit) }
  }

  kept
}

fn groups_of(ordered: [Hit], ties: Ties) -> List<Group> {
  runs = if ties == :average {
    ordered.chunks_by(hit => hit.level)
  } else {
    ordered.chunks(1).list()
  }

  var groups = List<Group>(), above = 0
  for run in runs {
    correct = run.count(hit => hit.is_correct())
    if correct > 0 { groups.push(Group { above, size: run.size, correct }) }
    above += run.size
  }

  groups
}

proof fn averaged_ties_ignore_order(a: Query, b: Query) {
  require a.answer_grades == b.answer_grades, is_permutation(a.hits, b.hits)

  claim if arrange(a, :average, :keep_best) returns x
      and arrange(b, :average, :keep_best) returns y {
    x == y
  }

  prove a.hits.sorted() == b.hits.sorted()
}

// The same queries, but with each one's hits saved in any order. Reordering ties is one such
// change.
pub spec fn is_reordered(a: [Query], b: [Query]) -> Bool {
  a.size == b.size and every i in 0..a.size {
    a[i].answer_grades == b[i].answer_grades and is_permutation(a[i].hits, b[i].hits)
  }
}

pub proof fn reordered_queries_rank_alike(a: [Query], b: [Query]) {
  require is_reordered(a, b)

  claim if arrange_all(a, :average, :keep_best) returns x
      and arrange_all(b, :average, :keep_best) returns y {
    x == y
  }

  if arrange_all(a, :average, :keep_best) returns x
      and arrange_all(b, :average, :keep_best) returns y {
    prove every i in 0..a.size { x[i] == y[i] } by { averaged_ties_ignore_order(a[i], b[i]) }
  }
}
