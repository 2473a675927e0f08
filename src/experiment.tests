fn refusal(rankings: Str, answers: Str) -> Text {
  _ = load(rankings, answers) catch e { return e.message }
  "accepted"
}

test "the join marks each hit, and keeps repeats and the saved order" {
  rankings = "q Q0 b 1 0.5 m\r\n\nq\tQ0 a 2 0.9 m\nq Q0 x 3 0.1 m\nq Q0 a 4 0.2 m"
  query = load(rankings, "q 0 a 2\nq 0 a 1\nq 0 b 0\nq 0 c 1\nq 0 x -1\n").methods[0].queries[0]
  expect query.answer_grades.size == 2
  expect query.hits.map(hit => hit.document) == ["b", "a", "x", "a"]
  expect query.hits.map(hit => hit.is_correct()) == [false, true, false, true]
}

test "a hit is listed at any grade, but only for its own query" {
  rankings = "q Q0 a 1 4 m\nq Q0 b 2 3 m\nq Q0 c 3 2 m\nq Q0 d 4 1 m\n"
  query = load(rankings, "q 0 a 1\nq 0 b 0\nq 0 c -1\nr 0 d 1\n").methods[0].queries[0]
  expect query.hits.map(hit => hit.is_listed) == [true, true, true, false]
}

test "a method has the answers' queries that it ranked, in their order, and no other" {
  rankings = "q3 Q0 a 1 1 z\nq1 Q0 a 1 1 z\nq2 Q0 a 1 1 y\nq9 Q0 a 1 1 y\n"
  loaded = load(rankings, "q1 0 a 1\nq2 0 a 0\nq4 0 a 1\nq4 0 b 1\nq3 0 a 1\n")
  expect loaded.methods.map(method => method.name) == ["y", "z"]
  expect outline(loaded.methods[0].queries) == "q2 0 1"
  expect outline(loaded.methods[1].queries) == "q1 1 1, q3 1 1"
  expect outline(loaded.answer_queries) == "q1 1 0, q2 0 0, q4 2 0, q3 1 0"
  expect loaded.unjudged_queries == ["q9"]
}

// Each query's id, and how many correct answers and hits it has.
fn outline(queries: [Query]) -> Text {
  queries.map(query => "{query.id} {query.answer_grades.size} {query.hits.size}").join(", ")
}

test "input that can't be understood is refused" {
  rankings = "q Q0 a 1 1 m\n"
  answers = "q 0 a 1\n"
  expect refusal(rankings + "q a 1", answers)
    == "rankings, line 2: expected QUERY Q0 DOCUMENT RANK SCORE METHOD"
  expect refusal("q Q0 a 1 high m", answers) == "rankings, line 1: the score isn't a number"
  expect refusal("q Q0 a 1 nan m", answers) == "rankings: m's score for a in q isn't a number"
  expect refusal("\n", answers) == "rankings: there are no results"
  expect refusal(rankings, "q a") == "answers, line 1: expected QUERY 0 DOCUMENT GRADE"
  expect refusal(rankings, "q 0 a yes") == "answers, line 1: the grade isn't a whole number"
  expect refusal(rankings, answers + "q 0 a 0")
    == "answers, line 2: the document is marked both right and wrong"
  expect refusal(rankings, "") == "answers: there are no queries"
}

test "a character that can't be seen is refused, wherever it is in a line" {
  (char, code) = each(
    ("\u{0}", "0000"),
    ("\r", "000D"),
    ("\u{1a}", "001A"),
    ("\u{1f}", "001F"),
    ("\u{7f}", "007F"),
    ("\u{85}", "0085"),
    ("\u{a0}", "00A0"),
    ("\u{ad}", "00AD"),
    ("\u{200b}", "200B"),
    ("\u{200e}", "200E"),
    ("\u{2028}", "2028"),
  )

  rankings = "q Q0 a 1 1 m"
  answers = "q 0 a 1"
  problem = "line 2: there's an invisible character, U+{code}"
  for at in 0..rankings.size {
    expect refusal("\n{rankings[..at]}{char}{rankings[at..]}", answers) == "rankings, {problem}"
  }

  for at in 0..answers.size {
    expect refusal(rankings, "\n{answers[..at]}{char}{answers[at..]}") == "answers, {problem}"
  }
}

test "white space at the end of a line is accepted, a form feed included" {
  end = each(" ", "\t", "\u{c}", " \u{c}\t")
  expect load("q Q0 a 1 1 m{end}\n{end}\n", "q 0 a 1{end}\n{end}\n")
    == load("q Q0 a 1 1 m", "q 0 a 1")
}

test "an id isn't taken for another that looks just like it" {
  (char, code) = each(("\u{fe0f}", "FE0F"), ("\u{3164}", "3164"), ("\u{200d}", "200D"))
  expect refusal("q Q0 d1 1 1 m", "q 0 d1{char} 1")
    == "answers, line 1: there's an invisible character, U+{code}"
}

test "a comment isn't taken for a query" {
  expect refusal("q Q0 a 1 1 m", each("# qrels version 2", " #q 0 b 1", "#") + "\nq 0 a 1")
    == "answers, line 1: a line can't begin with #"
  expect refusal("#q Q0 a 1 1 m", "q 0 a 1") == "rankings, line 1: a line can't begin with #"
}

test "an id may be in any script, and have any punctuation" {
  id = each("a_1", "é", "文書", "C#", "می\u{200c}رود", "١٠")
  method = load("{id} Q0 {id} 1 1 {id}\r\r\n", "{id}\t0\t{id}\t1 \r\n").methods[0]
  expect method.name == id and method.queries.size == 1
  expect method.queries[0].hits.map(hit => hit.document == id and hit.is_correct()) == [true]
}

test "a number that only Python would read is refused" {
  number = each("1_0", "0_1", "1_000.5", "1e1_0", "١٠", "１")
  expect refusal("\nq Q0 a 1 {number} m", "q 0 a 1") == "rankings, line 2: the score isn't a number"
  expect refusal("q Q0 a 1 1 m", "q 0 a {number}")
    == "answers, line 1: the grade isn't a whole number"
}

expect refusal("q_1 Q0 é_1 1 1 m_1", "q_1 0 é_1 1") == "accepted"

// Every way to join one to four of these pieces.
fn spellings() -> List<Text> {
  pieces: List<Text> = ["0", "1", "-", "+", ".", "e", "_", ",", "x", "٣", "inf", "nan"]
  var all = copy pieces
  for _ in 1..4 {
    all = pieces + all.flat_map(start => pieces.map(piece => start + piece))
  }

  all
}

fn only_hit(score: Str, grade: Str) -> Hit? {
  loaded = load("q Q0 a 1 {score} m", "q 0 a {grade}") catch _ { return none }
  loaded.methods[0].queries[0].hits[0]
}

// Stet's parser shares nothing with Python's, which the join uses. It only reads finite numbers.
fn second_reading(word: Str) -> F64? {
  match word {
    "inf" | "+inf" => F64.infinity()
    "-inf" => -F64.infinity()
    else => word.to_float()
  }
}

test "a score or a grade is read as a second parser reads it, or is refused as that refuses it" {
  for word in spellings() {
    level = if second_reading(word) is some(score) { level_of(score) } else { none }
    expect (word, only_hit(word, "1")?.level) == (word, level)
    expect (word, only_hit("1", word)?.is_correct())
      == (word, word.to_int().map(grade => grade > 0))
  }
}

test "levels order and tie as scores do" (a: F64, b: F64) {
  expect (level_of(a) is none) == a.is_nan()
  if level_of(a) is some(x) and level_of(b) is some(y) {
    expect (x < y) == (a < b) and (x == y) == (a == b)
  }
}

expect level_of(-0.0) == level_of(0.0)
