import ./experiment { load }
import ./fraction { nat }
import ./helpers { PlainMethod, Sketch, Sketches, every_combination, experiment_of, query_of }
import ./lab { Lab }
import ./metric { Metric }
import ./model { model_score }
import ./printed { Printed, Style }
import ./published { read_table }

fn matches(experiment: Experiment, cells: [Cell]) -> List<Conventions> {
  matching(try_all(experiment, cells), cells).map(trial => trial.conventions)
}

test "data with no ties, repeats or empty queries matches every combination" {
  experiment = experiment_of([PlainMethod { name: "m", queries: [query_of(1, "a2 B1")] }])
  expect matches(experiment, read_table("method MAP\nm 0.500", ["m"])) == every_combination()
  expect matches(experiment, read_table("method MAP MRR\nm 0.500 0.501", ["m"])).is_empty()
}

test "having no score doesn't reproduce a zero" {
  experiment = experiment_of([PlainMethod { name: "m", queries: [query_of(1, "")] }])
  found = matches(experiment, read_table("method MAP\nm 0.0", ["m"]))
  expect found == every_combination().filter(conventions => not conventions.empty.skips_no_results)
}

// The table is the model's own, to two places, under hidden conventions.
test "the matches are just those that the plain model finds" (
  first: Sketches,
  second: Sketches,
  hidden: Conventions,
) {
  // Both methods have the same answers, and the second may rank fewer of their queries.
  others = List.filled_by(first.size, at => Sketch {
    answers: first[at].answers,
    lines: if at < second.size { second[at].lines } else { [] },
  })

  methods = [first[..], others[..]].map(sketches => PlainMethod {
    name: "m",
    queries: sketches.map(sketch => sketch.query()),
  })

  var cells = List<Cell>(), expected = every_combination()
  for (method, metric) in [
    (1, Metric.precision(2)),
    (0, :average_precision(none)),
    (1, :recall(3)),
  ] {
    queries = methods[method].queries
    (top, bottom) = model_score(queries, metric, hidden)
    if bottom == 0 { continue }
    digits = (200 * top + bottom) / (2 * bottom)
    cells.push(Cell {
      method,
      metric,
      printed: Printed { digits: nat(digits), style: Style { places: 2 } },
    })

    expected.retain(conventions => {
      (a, b) = model_score(queries, metric, conventions)
      b > 0 and (2 * digits - 1) * b <= 200 * a <= (2 * digits + 1) * b
    })
  }

  // The hidden formula is for none of these metrics.
  expect expected.has(Conventions { ..hidden, formula: Formula {} })
  expect matches(experiment_of(methods), cells) == expected
}

test "a table that the old module printed is traced to its shortcuts" (sketches: Sketches) {
  // The first query makes sure that the files and the table aren't empty.
  var rankings = "first Q0 a 0 1 m\n", answers = "first 0 a 1\n"
  for query, sketch in sketches {
    for (letter, level) in sketch.lines { rankings.add("{query} Q0 {letter.name} 0 {level} m\n") }
    for letter in sketch.answers { answers.add("{query} 0 {letter.name} 1\n") }
    answers.add("{query} 0 unranked 0\n")
  }

  cells = read_table(Lab.old_table(rankings, answers), ["m"])
  expect cells.size == 4
  expect matches(load(rankings, answers), cells).has(Conventions {
    ties: :best_case,
    empty: :skip_no_results,
    duplicates: :keep_all,
    averaging: :pooled,
  })
}
