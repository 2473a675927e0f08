// rescore explain RANKINGS ANSWERS TABLE
// rescore score RANKINGS ANSWERS
import cli
import io
import system
import ./conventions {
  Averaging, Conventions, Divisor, Duplicates, Empty, Formula, Gain, Ideal, Ties, corrected,
}
import ./experiment { BadInput, Experiment }
import ./explanation { Explanation }
import ./grades { is_regraded, with_grades }
import ./input { Input }
import ./lab { Lab }
import ./metric { Metric, metric_names, scope_of }
import ./printed { Places, Style }
import ./published
import ./report
import ./screen
import ./search { reports_ndcg, reproduces_table }
import ./warnings { Warning }

// No text reaches the old join unless it has passed the screen.
claim before Lab.join(rankings, answers) {
  screen.check(:rankings, rankings) returned _ and screen.check(:answers, answers) returned _
}

// Finds out why a published score differs from the one that its saved rankings get.
type Command =
  // find the conventions that reproduce a published table
  | explain(rankings: cli.File, answers: cli.File, table: cli.File, Explaining)
  // score the rankings under one set of conventions
  | score(rankings: cli.File, answers: cli.File, Scoring)

data Explaining {
  is_brief: Bool,  // fold the list of combinations into fewer rows
}

data Scoring {
  // P@k, R@k, MRR[@k], MAP[@k] or nDCG[@k], once for each column (P@5, R@5, MRR and MAP if none)
  metrics: List<Text>,
  places: Places = 3,                             // digits after the point
  ties: Ties = corrected.ties,                    // how equal scores are ordered
  empty: Empty = corrected.empty,                 // which empty queries are left out
  duplicates: Duplicates = corrected.duplicates,  // which copies of a document stay
  averaging: Averaging = corrected.averaging,     // how the queries' scores become one
  gain: Gain = corrected.formula.gain,            // what a grade gains in nDCG
  ideal: Ideal = corrected.formula.ideal,         // what nDCG's ideal ranking is built from
  divisor: Divisor = corrected.formula.divisor,   // what's possible for MAP@k
}

Command is cli.Cli
Explaining is cli.Cli { is_brief as "--brief" }

Scoring is cli.Cli {
  metrics as "-m --metric NAME",
  ties as "--ties",
  empty as "--empty",
  duplicates as "--duplicates",
  averaging as "--averaging",
  gain as "--gain",
  ideal as "--ideal",
  divisor as "--divisor"
}

const usual_metrics: List<Metric> = [
  :precision(5),
  :recall(5),
  :reciprocal_rank(none),
  :average_precision(none),
]

fn load_experiment(rankings: Input, answers: Input) -> Experiment {
  loaded = experiment.load(rankings.text(), answers.text())
  warn(warnings.on_loading(loaded))
  loaded
}

// Only nDCG reads the grades, so only it refuses answers for them.
fn graded_for(metrics: [Metric], take loaded: Experiment, answers: Input) -> Experiment {
  if not scope_of(metrics).has_ndcg { return loaded }
  with_grades(loaded, answers.text())
}

// This can't reach standard output, and has no failure that could change the exit code.
fn warn(found: [Warning]) uses Stderr {
  claim succeeds

  for warning in found { io.print_error("rescore: {warning.message()}") }
}

fn run_explain(
  rankings_path: Path,
  answers_path: Path,
  table_path: Path,
  options: Explaining,
) -> u8 {
  // The exit code says whether any combination reproduces the table that was read, from the joined
  // results. Only their grades may change, and only if the table reports an nDCG.
  claim if succeeds {
    any experiment.load(_, _) returned joined {
      any graded_for(_, given, _) returned saved {
        any published.read_table(_, _) returned reported {
          given == joined
            and (if reports_ndcg(reported) { is_regraded(saved, joined) } else { saved == joined })
            and (result == 0)
              == any conventions: Conventions { reproduces_table(conventions, saved, reported) }
        }
      }
    }
  }

  table = input.read_text(table_path)
  rankings = Input.read(rankings_path)
  answers = Input.read(answers_path)
  loaded = load_experiment(rankings, answers)
  cells = published.read_table(table, loaded.methods.map(method => method.name))
  graded = graded_for(cells.map(cell => cell.metric), loaded, answers)
  explanation = Explanation(graded, cells)
  io.write_stdout(report.explanation_text(explanation, options.is_brief))
  if explanation.is_reproduced() { return 0 }

  warn(warnings.on_no_match(rankings, answers, cells, graded))
  1
}

fn run_score(rankings_path: Path, answers_path: Path, options: Scoring) -> u8 {
  named = options.metrics.map(name => Metric.read(name)
    else fail BadInput { message: "{name} isn't {metric_names}" })

  metrics = if named.is_empty() { usual_metrics } else { named }
  for metric in metrics {
    if metric.places_problem(options.places) is some(message) { fail BadInput { message } }
  }

  conventions = Conventions {
    ties: options.ties,
    empty: options.empty,
    duplicates: options.duplicates,
    averaging: options.averaging,
    formula: Formula { gain: options.gain, ideal: options.ideal, divisor: options.divisor },
  }

  rankings = Input.read(rankings_path)
  answers = Input.read(answers_path)
  graded = graded_for(metrics, load_experiment(rankings, answers), answers)
  io.write_stdout(report.score_table(graded, metrics, conventions, Style {
    places: options.places,
  }))

  0
}

fn main() -> u8 {
  command = cli.read<Command>("rescore") catch e { return cli.report(e) }
  match command {
    :explain(rankings, answers, table, options) =>
      run_explain(rankings.path(), answers.path(), table.path(), options)
    :score(rankings, answers, options) => run_score(rankings.path(), answers.path(), options)
  } catch e {
    match e {
      BadInput(bad) => io.report(2, "rescore: {system.unquoted_line(bad.message)}")
      io.Error(reason) => io.report(3, "rescore: output was lost: {reason}")
    }
  }
}
