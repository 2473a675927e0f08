// The table that the score command prints.
import unicode
import ./conventions { Conventions }
import ./experiment { Experiment }
import ./fraction { Fraction }
import ./metric { Metric }
import ./printed { Style }
import ./scoring { Scorer }

pub fn score_table(
  experiment: Experiment,
  metrics: [Metric],
  conventions: Conventions,
  style: Style,
) -> Text {
  scorers = metrics.map(metric => Scorer(experiment, metric, conventions))
  var rows: List<List<Text>> = [["method"] + metrics.map(metric => metric.label())]
  for method in experiment.methods {
    scores = scorers.map(scorer => shown(scorer.score(method), style))
    rows.push([method.name] + scores)
  }

  unicode.format_table(rows, [])
}

pub fn shown(score: Fraction?, style: Style) -> Text {
  if score is some(value) { style.round(value).text() } else { "-" }
}
