// Whole experiments drawn from a seed: their files, and what a plain join makes of them.
import random { Rng }
import ./experiment { Grade, Hit, Query }
import ./helpers { PlainMethod }

// As text, these sort differently than they would by number, by length or without case.
const documents: List<Text> = [
  "d9", "d10", "d1", "d01", "D9", "d100", "9", "10", "d2", "é", "z", "d_1",
]

const query_ids: List<Text> = ["q9", "q10", "Q9", "q09"]

// In the order that the program lists them.
const method_names: List<Text> = ["Z", "a-rather-long-name", "m10", "m9"]

// The ways to write each of five scores, from the lowest up. As text they'd sort differently too.
const spellings: List<List<Text>> = [
  ["-10", "-1e1"],
  ["-2.5", "-2.50"],
  ["0", "-0.0", "+.0"],
  ["9", "09", "9."],
  ["10", "1E1", "10.0"],
]

// `level` is a position in `spellings`.
pub data Saved { method: Text, query: Text, document: Text, level: Size, score: Text }
pub data Judgment { query: Text, document: Text, grade: Int }

pub data Study {
  names: List<Text>,
  queries: List<Text>,
  saved: List<Saved>,
  judgments: List<Judgment>,
}

// There are two to four methods, and one to four queries. The first query has a correct answer and
// results from every method, so every score exists. The others often lack one or both.
pub fn Study.draw(edit rng: Rng, max_results: Int) -> Study {
  var study = Study {
    names: method_names[..2 + rng.below(3)],
    queries: query_ids[..1 + rng.below(4)],
    saved: [],
    judgments: [],
  }

  pool = documents[..2 + rng.below(documents.size - 1)]
  levels = 1 + rng.below(spellings.size)
  for at, query in copy study.queries {
    has_answers = at == 0 or rng.below(3) > 0
    surely_judged = pick(edit rng, pool)
    study.judgments.push(Judgment {
      query,
      document: surely_judged,
      grade: if has_answers { 1 } else { 0 },
    })

    for document in pool {
      if document == surely_judged or not has_answers or rng.below(4) == 0 { continue }
      study.judgments.push(Judgment { query, document, grade: rng.below(4) - 1 })
    }

    for method in copy study.names {
      if at > 0 and rng.below(3) == 0 { continue }
      for _ in 0..1 + rng.below(max_results) {
        level = rng.below(levels)
        document = pick(edit rng, pool)
        study.saved.push(Saved {
          method,
          query,
          document,
          level,
          score: pick(edit rng, spellings[level]),
        })
      }
    }
  }

  rng.shuffle(edit study.saved)
  study
}

fn pick(edit rng: Rng, words: [Text]) -> Text { words[rng.below(words.size)] }

// Saves each method's lines for a query worst first, best first or as they were. Lines of different
// queries stay mixed.
pub fn Study.reorder(edit self, edit rng: Rng) {
  var directions = Map<(Text, Text), Int>()
  for method in @names {
    for query in @queries { directions[(method, query)] = [1, 1, -1, 0][rng.below(4)] }
  }

  @saved.sort_by(
    line => line.level * (directions.get((line.method, line.query)) else panic("it was drawn"))
  )
}

// Some methods give each query a single score, or do that for all but one query.
pub fn Study.flatten(edit self, edit rng: Rng) {
  for method in copy @names {
    if rng.below(2) == 0 { continue }
    spared = rng.below(2 * @queries.size)
    for at, query in copy @queries {
      if at == spared { continue }
      level = rng.below(spellings.size)
      for edit line in @saved {
        if line.method != method or line.query != query { continue }
        line.level = level
        line.score = pick(edit rng, spellings[level])
      }
    }
  }
}

// Some methods spell their documents in a way that the answers don't, on every line or all but one.
pub fn Study.misspell(edit self, edit rng: Rng) {
  for method in copy @names {
    if rng.below(2) == 0 { continue }
    var should_spare = rng.below(2) == 0
    for edit line in @saved {
      if line.method != method { continue }
      if not should_spare { line.document = "doc-{line.document}" }
      should_spare = false
    }
  }
}

// The answers stop mentioning one query, which isn't the first.
pub fn Study.leave_out_a_query(edit self, edit rng: Rng) {
  if @queries.size == 1 { return }
  query = @queries.remove(1 + rng.below(@queries.size - 1))
  @judgments.retain(line => line.query != query)
}

// Each line's RANK is its position, so it changes when the lines are shuffled.
pub fn Study.rankings(self) -> Text {
  var text = ""
  for at, line in @saved {
    text.add("{line.query} Q0 {line.document} {at} {line.score} {line.method}\n")
  }

  text
}

pub fn Study.answers(self) -> Text {
  @judgments.map(line => "{line.query} 0 {line.document} {line.grade}\n").join("")
}

pub fn Study.methods(self) -> List<PlainMethod> {
  @names.map(name => PlainMethod { name, queries: @queries.map(query => @joined(name, query)) })
}

fn Study.joined(self, method: Str, query: Str) -> Query {
  listed = @judgments.filter(line => line.query == query)
  correct = listed.filter(line => line.grade > 0)
  hits = @saved.filter(line => line.method == method and line.query == query).map(line => Hit {
    level: line.level,
    document: line.document,
    grade: Grade(correct.first_where(answer => answer.document == line.document)?.grade else 0),
    is_listed: listed.any(answer => answer.document == line.document),
  })

  Query { id: query, answer_grades: correct.map(answer => Grade(answer.grade)).sorted(), hits }
}
