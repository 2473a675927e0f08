// All that the commands write to standard output: score's table, and explain's report.
import unicode
import ./conventions { Conventions, corrected }
import ./experiment { Experiment }
import ./explanation { Explanation }
import ./folding { Row }
import ./fraction { Fraction }
import ./metric { Metric }
import ./printed { Style }
import ./published { Cell }
import ./scoring { Scorer }
import ./search { Trial }
import ./switches { command_line, switches_of }
import ./winners { Verdict, verdict }

pub fn score_table(
  experiment: Experiment,
  metrics: [Metric],
  conventions: Conventions,
  style: Style,
) -> Text {
  scorers = metrics.map(metric => Scorer(experiment, metric, conventions))
  var rows: List<List<Text>> = [["method"] + metrics.map(metric => metric.label())]
  for method in experiment.methods {
    scores = scorers.map(scorer => shown(scorer.score(method), style))
    rows.push([method.name] + scores)
  }

  unicode.format_table(rows, [])
}

pub fn explanation_text(found: Explanation, is_brief: Bool = false) -> Text {
  outcome = if found.is_reproduced() {
    match_section(found, is_brief)
  } else {
    near_miss_section(found, is_brief)
  }

  var sections: List<Text> = [outcome, correction_section(found), winner_section(found)]
  if quirk_section(found) is some(section) { sections.push(section) }
  sections.join("\n")
}

fn match_section(found: Explanation, is_brief: Bool) -> Text {
  count = "{found.matches.size} of {found.trials.size}"
  table = combination_table(found, found.matches, is_brief, trial => halfway_note(found, trial))
  "Reproduced. Every printed digit is matched by {count} combinations:\n\n{table}"
}

fn halfway_note(found: Explanation, trial: Trial) -> Text {
  var names = List<Text>()
  for at, cell in found.cells {
    if trial.scores[at] is some(score) and cell.printed.fit(score) == :halfway {
      names.push(cell_name(found, cell))
    }
  }

  if names.is_empty() { "" } else { "exactly halfway: {names.join(", ")}" }
}

fn near_miss_section(found: Explanation, is_brief: Bool) -> Text {
  heading =
    "Not reproduced. None of the {found.trials.size} combinations matches every printed digit."
  closest = found.closest()
  matched = found.cells.size - closest[0].misses(found.cells).size
  if matched == 0 { return "{heading}\nNone matches even one score.\n" }

  table = combination_table(found, closest, is_brief, trial => miss_note(found, trial))
  "{heading}\nThe closest match {matched} of the {found.cells.size} scores:\n\n{table}"
}

fn miss_note(found: Explanation, trial: Trial) -> Text {
  notes = trial.misses(found.cells).map(at => {
    cell = found.cells[at]
    score = shown(trial.scores[at], cell.printed.style)
    "{cell_name(found, cell)} is {score}, not {cell.printed.text()}"
  })

  notes.join("; ")
}

fn combination_table(
  found: Explanation,
  trials: [Trial],
  is_brief: Bool,
  note: fn(Trial) -> Text,
) -> Text {
  scope = found.scope()
  columns = switches_of(corrected, scope)
  listed = trials.map(trial => Row {
    cells: switches_of(trial.conventions, scope).map(switch => [switch.value]),
    note: note(trial),
  })

  rows = if is_brief { folding.fold(listed, columns.size) } else { listed }
  var lines: List<List<Text>> = [columns.map(switch => switch.name)]
  for row in rows {
    var line = List.filled_by(columns.size, at => columns[at].choice_text(row.cells[at]))
    if not row.note.is_empty() { line.push(row.note) }
    lines.push(line)
  }

  unicode.format_table(lines, [])
}

fn correction_section(found: Explanation) -> Text {
  scores = found.scores_under(corrected)
  var rows: List<List<Text>> = [["method", "metric", "published", "corrected"]]
  for at, cell in found.cells {
    rows.push([
      found.experiment.methods[cell.method].name,
      cell.metric.label(),
      cell.printed.text(),
      shown(scores[at], cell.printed.style),
    ])
  }

  conventions = switches_of(corrected, found.scope()).map(switch => switch.value).join(", ")
  "Under the corrected conventions ({conventions}):\n\n{unicode.format_table(rows, [])}"
}

fn winner_section(found: Explanation) -> Text {
  var rows: List<List<Text>> = [["metric", "published", "corrected", "winner"]]
  for metric in found.metrics() {
    before = found.published_winners(metric)
    after = found.winners_under(corrected, metric)
    rows.push([
      metric.label(),
      winner_names(found, before),
      winner_names(found, after),
      verdict_text(verdict(before, after), found.is_rounding_only(metric)),
    ])
  }

  "The winning method:\n\n{unicode.format_table(rows, [])}"
}

table verdict_text(change: Verdict, is_rounding_only: Bool) -> Str {
  :same        | _     => "same"
  :tie_differs | false => "the tie differs"
  :tie_differs | true  => "the tie differs (rounding only)"
  :changes     | false => "changes"
  :changes     | true  => "changes (rounding only)"
}

fn quirk_section(found: Explanation) -> Text? {
  var rows = List<List<Text>>()
  for blame in found.blames() {
    rows.push([
      command_line(blame.quirk, found.scope()),
      blame.metric.label(),
      winner_names(found, found.winners_under(blame.quirk, blame.metric)),
    ])
  }

  if rows.is_empty() { return none }
  rows.insert(0, ["quirk", "metric", "winner"])
  "Quirks that are enough to change the winner on their own:\n\n{unicode.format_table(rows, [])}"
}

fn winner_names(found: Explanation, methods: [Size]) -> Text {
  methods.map(method => found.experiment.methods[method].name).join(" = ")
}

fn cell_name(found: Explanation, cell: Cell) -> Text {
  "{found.experiment.methods[cell.method].name} {cell.metric.label()}"
}

fn shown(score: Fraction?, style: Style) -> Text {
  if score is some(value) { style.round(value).text() } else { "-" }
}
