// The explain command: the tables that it traces, and its whole report.
import random
import server/scenarios { CommandResult, run_command, write_file }
import ../helpers { PlainMethod, combinations_for }
import ../lab { Lab }
import ../main {
  check_brief, example_table, explain_files, on_empty_disk, plain_lines, refused, with_example,
  write_study,
}
import ../metric { Metric }
import ../model { model_score }
import ../model_report { Reported, expected_report }
import ../model_warnings { expected_warnings, percent_warning }
import ../study { Study }

test "explain traces the example to the old shortcuts" with scenarios {
  with_example(() => {
    expect run_command("explain rankings answers table") == CommandResult {
      stdout: """
        Reproduced. Every printed digit is matched by 2 of 120 combinations:

        ties       empty            duplicates  averaging
        best-case  skip-no-results  keep-all    pooled
        best-case  skip-both        keep-all    pooled

        Under the corrected conventions (average, zero, keep-best, per-query):

        method  metric  published  corrected
        bm25    P@5     0.475      0.475
        bm25    R@5     0.613      0.640
        bm25    MRR     0.750      0.750
        bm25    MAP     0.511      0.531
        fusion  P@5     0.514      0.425
        fusion  R@5     0.643      0.563
        fusion  MRR     0.790      0.692
        fusion  MAP     0.573      0.467
        votes   P@5     0.475      0.433
        votes   R@5     0.613      0.539
        votes   MRR     0.875      0.782
        votes   MAP     0.552      0.447

        The winning method:

        metric  published  corrected  winner
        P@5     fusion     bm25       changes
        R@5     fusion     bm25       changes
        MRR     votes      votes      same
        MAP     fusion     bm25       changes

        Quirks that are enough to change the winner on their own:

        quirk                    metric  winner
        --ties best-case         P@5     bm25 = votes
        --ties best-case         MAP     votes
        --empty skip-no-results  P@5     fusion
        --empty skip-no-results  R@5     fusion
        --empty skip-no-results  MRR     fusion
        --empty skip-no-results  MAP     fusion
        --empty skip-both        P@5     fusion
        --empty skip-both        R@5     fusion
        --empty skip-both        MRR     fusion
        --empty skip-both        MAP     fusion

        """,
    }
  })
}

test "one wrong digit is enough for a table not to be reproduced" with scenarios {
  with_example(() => {
    write_file("typo", example_table.replace("0.552", "0.553"))
    result = run_command("explain rankings answers typo")
    expect result.exit_code == 1 and result.stdout.contains("votes MAP is 0.552, not 0.553\n")
  })
}

test "a table of percentages is traced, and corrected in percentages" with scenarios {
  with_example(() => {
    write_file("table", "method MAP\nbm25 51.1%\nfusion 57.3%\nvotes 0.552\n")
    result = run_command("explain rankings answers table")
    lines = plain_lines(result.stdout)
    expect result.exit_code == 0 and lines.has("best-case skip-no-results keep-all pooled")
    expect lines.has("bm25 MAP 51.1% 53.1%") and lines.has("votes MAP 0.552 0.447")
    expect lines.has("MAP fusion bm25 changes")
  })
}

test "explain reads what score prints" with scenarios {
  with_example(() => {
    write_file("scored", run_command("score rankings answers --ties document-id").stdout)
    result = run_command("explain rankings answers scored")
    expect result.exit_code == 0
    expect result.stdout.lines().any(
      line => line.words().list().first_items(4)
        == ["document-id", "zero", "keep-best", "per-query"]
    )
  })
}

test "explain reads the most places that score prints" with scenarios {
  with_example(() => {
    write_file("scored", run_command("score rankings answers -m MAP --places 5000").stdout)
    expect run_command("explain rankings answers scored").exit_code == 0
  })
}

test "explain refuses a bad table" with scenarios {
  with_example(() => {
    write_file("other", "method MAP\nbert 0.5\n")
    expect run_command("explain rankings answers other")
      == refused("table, line 2: the rankings have no method named bert")
  })
}

test "a table must spell a method in the same case as the rankings" with scenarios {
  rankings = "q1 Q0 d1 1 9 m\n"
  answers = "q1 0 d1 1\n"
  reported = "method MRR\nm 1.0\nM 1.0\n"
  on_empty_disk(() => {
    expect explain_files(rankings, answers, reported)
      == refused("table, line 3: the rankings have no method named M")
  })
}

test "the old module's table of several methods is traced to its shortcuts" (seed: u64)
    with scenarios {
  var rng = random.new(seed)
  drawn = Study.draw(edit rng, 40)
  on_empty_disk(() => {
    write_study(drawn)
    write_file("table", Lab.old_table(drawn.rankings(), drawn.answers()))
    result = run_command("explain rankings answers table")
    expect result.exit_code == 0 and result.stderr == expected_warnings(drawn)
    expect plain_lines(result.stdout)
      .any(line => line.starts_with("best-case skip-no-results keep-all pooled"))
  })
}

// Writes the model's scores under hidden conventions, with the rows in any order. Some scores are
// left out. In some tables a few are mistyped, and in some they have different numbers of places.
fn publish(methods: [PlainMethod], metrics: [Metric], edit rng: random.Rng) -> List<Reported> {
  combinations = combinations_for(metrics)
  hidden = combinations[rng.below(combinations.size)]
  has_typos = rng.below(2) == 0
  is_uneven = rng.below(2) == 0
  var order = List.filled_by(methods.size, at => at), reported = List<Reported>()
  var text = "method {metrics.map(metric => metric.label()).join(" ")}"
  rng.shuffle(edit order)
  for method in order {
    text.add("\n{methods[method].name}")
    for metric in metrics {
      if not reported.is_empty() and rng.below(4) == 0 {
        text.add(" -")
        continue
      }

      (top, bottom) = model_score(methods[method].queries, metric, hidden)
      places = if is_uneven { rng.below(3) } else { 2 }
      var cell = Reported { method, metric, hundredths: 0, places }
      if bottom > 0 { cell = cell.showing(top, bottom) }
      if has_typos and rng.below(4) == 0 { cell.hundredths += cell.step() }
      reported.push(cell)
      text.add(" {cell.text()}")
    }
  }

  write_file("table", text)
  reported
}

fn check_report(drawn: Study, metrics: [Metric], edit rng: random.Rng) {
  methods = drawn.methods()
  write_study(drawn)
  reported = publish(methods, metrics, edit rng)
  expected = expected_report(methods, reported)
  result = run_command("explain rankings answers table")
  expect plain_lines(result.stdout) == expected
  expect result.exit_code == if expected[0].starts_with("Reproduced") { 0 } else { 1 }

  var warnings = expected_warnings(drawn)
  if result.exit_code == 1 and reported.first_where(cell => cell.hundredths > 100) is some(cell) {
    warnings.add(percent_warning(methods[cell.method].name, cell.metric.label(), cell.text()))
  }

  expect result.stderr == warnings
  check_brief(result)
}

test "the report on P@k, R@k, MRR and MAP is what the plain model says" (seed: u64) with scenarios {
  set_time_limit(120s)
  var rng = random.new(seed)
  drawn = Study.draw(edit rng, 7)
  metrics = [Metric.precision(2), :recall(3), :reciprocal_rank(none), :average_precision(none)]
  on_empty_disk(() => check_report(drawn, metrics, edit rng))
}

// Any column but the first may turn out to have only dashes.
test "the report on MRR@k, MAP@k and nDCG is what the plain model says" (seed: u64) with scenarios {
  set_time_limit(120s)
  var rng = random.new(seed)
  drawn = Study.draw(edit rng, 4)
  var metrics = [Metric.reciprocal_rank(2), :average_precision(2), :ndcg(2), :ndcg(none)]
  rng.shuffle(edit metrics)
  on_empty_disk(() => check_report(drawn, metrics[..2], edit rng))
}
