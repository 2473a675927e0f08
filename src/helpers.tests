import ./conventions {
  Averaging, Conventions, Divisor, Duplicates, Empty, Formula, Gain, Ideal, Ties,
}
import ./experiment { Experiment, Grade, Hit, Method, Query }
import ./fraction { Fraction }
import ./metric { Metric }
import ./scoring

// Builds a query from hits such as "A3 b3 c1". The letter is the document, which is correct if it's
// a capital, and the number is its score.
pub fn query_of(answer_count: Size, hits: Str) -> Query {
  Query {
    id: "q",
    answer_grades: List.filled(answer_count, Grade(1)),
    hits: hits.words().map(word => Hit {
      level: word[1..].to_int() else panic("a hit has a score"),
      document: word[..1].lower_ascii(),
      grade: if word[0] is 'A'..='Z' { 1 } else { 0 },
      is_listed: true,
    }),
  }
}

// The plain models' method, which has every query of the answers, even one that it didn't rank.
pub data PlainMethod { name: Text, queries: List<Query> }

pub fn experiment_of(methods: [PlainMethod]) -> Experiment {
  Experiment {
    methods: methods.map(method => Method {
      name: method.name,
      queries: method.queries.filter(query => not query.hits.is_empty()),
    }),
    answer_queries: methods[0].queries.map(query => Query { ..query, hits: [] }),
    unjudged_queries: [],
  }
}

// The score of an experiment's only method.
pub fn score_of(queries: [Query], metric: Metric, conventions: Conventions) -> Fraction? {
  scoring.score(experiment_of([PlainMethod { name: "m", queries }]), 0, metric, conventions)
}

// Generated queries have few documents and scores, so that ties and repeats are common.
pub type Letter = a | b | c | d | e
pub type Height = Int where 1 <= it <= 3
pub type Lines = List<(Letter, Height)> where it.size <= 5
pub type Answers = List<Letter> where it.size <= 5
pub data Sketch { lines: Lines, answers: Answers }
pub type Sketches = List<Sketch> where 1 <= it.size <= 4

fn Sketch.grade(self, letter: Letter) -> Grade { Grade(@answers.count(answer => answer == letter)) }

pub fn Sketch.query(self) -> Query {
  Query {
    id: "q",
    answer_grades: Letter.all.map(letter => @grade(letter)).filter(grade => grade > 0).sorted(),
    hits: @lines.map(((letter, level)) => Hit {
      level,
      document: letter.name,
      grade: @grade(letter),
      is_listed: @answers.has(letter),
    }),
  }
}

pub fn every_combination() -> List<Conventions> {
  var all = List<Conventions>()
  for n in 0..120 {
    all.push(Conventions {
      ties: Ties.all[n / 24],
      duplicates: Duplicates.all[n / 8 % 3],
      empty: Empty.all[n / 2 % 4],
      averaging: Averaging.all[n % 2],
    })
  }

  all
}

// The combinations that a table of these metrics calls for, in the order of the report's rows.
pub fn combinations_for(metrics: [Metric]) -> List<Conventions> {
  divisors = if metrics.any(metric => metric.label().starts_with("MAP@")) { 2 } else { 1 }
  count = divisors * if metrics.any(metric => metric.label().starts_with("nDCG")) { 6 } else { 1 }
  every_combination().flat_map(conventions => List.filled_by(count, n => Conventions {
    ..conventions,
    formula: Formula {
      gain: [Gain.linear, :exponential, :binary][n / divisors / 2],
      ideal: [Ideal.judged, :retrieved][n / divisors % 2],
      divisor: [Divisor.all_correct, :capped][n % divisors],
    },
  }))
}
