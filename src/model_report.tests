// What explain should print, worked out plainly from the model's scores. Each line has single
// spaces between its words, and blank lines are left out.
import ./conventions { Conventions }
import ./helpers { PlainMethod, combinations_for }
import ./metric { Metric }
import ./model { model_score }

// One score of a published table, which has up to two places.
pub data Reported { method: Size, metric: Metric, hundredths: Int, places: Int = 2 }

// How many hundredths its last digit is worth.
pub fn Reported.step(self) -> Int { [100, 10, 1][@places] }

pub fn Reported.text(self) -> Text {
  full = two_places(@hundredths)
  full[..full.size - [3, 1, 0][@places]]
}

// The same cell, but with this score rounded to its places.
pub fn Reported.showing(self, top: Int, bottom: Int) -> Reported {
  Reported { ..self, hundredths: hundredths_of(top, bottom * @step()) * @step() }
}

// A bottom of 0 means that there's no score. That takes two quirks, `pooled` and `retrieved`, so it
// never comes up among the winners.
data Ratio { top: Int, bottom: Int } where bottom >= 0
data Outcome { choices: List<Text>, scores: List<Ratio> }
data Paper { methods: [PlainMethod], reported: [Reported] }

const switches: List<Text> = [
  "ties", "empty", "duplicates", "averaging", "gain", "ideal", "divisor",
]

const corrected_choices: List<Text> = [
  "average", "zero", "keep-best", "per-query", "linear", "judged", "all-correct",
]

pub fn hundredths_of(top: Int, bottom: Int) -> Int { (200 * top + bottom) / (2 * bottom) }

pub fn two_places(hundredths: Int) -> Text { "{hundredths / 100}.{(hundredths % 100).zero_pad(2)}" }

fn Ratio.rounded(self, cell: Reported) -> Text {
  if @bottom == 0 { "-" } else { cell.showing(@top, @bottom).text() }
}

// Is positive if this is over half a step from the printed number, and 0 if it's exactly half.
fn Ratio.excess(self, cell: Reported) -> Int {
  if @bottom == 0 { return 1 }
  (200 * @top - 2 * cell.hundredths * @bottom).abs() - cell.step() * @bottom
}

fn Ratio.exceeds(self, other: Ratio) -> Bool {
  i128(@top) * other.bottom > i128(other.top) * @bottom
}

pub fn expected_report(methods: [PlainMethod], reported: [Reported]) -> List<Text> {
  paper = Paper { methods, reported }
  outcomes = combinations_for(paper.metrics()).map(conventions => paper.outcome(conventions))
  matches = outcomes.filter(outcome => paper.miss_notes(outcome).is_empty())
  finding = if matches.is_empty() {
    paper.near_miss_lines(outcomes)
  } else {
    paper.match_lines(matches, outcomes.size)
  }

  finding
    + paper.corrected_lines(scores_for(paper.tried(corrected_choices), outcomes))
    + paper.quirk_lines(matches, outcomes)
}

fn scores_for(choices: [Text], outcomes: [Outcome]) -> List<Ratio> {
  outcomes.filter(outcome => outcome.choices == choices)[0].scores
}

// Takes a word for each switch, and keeps those of the switches that this table calls for.
fn Paper.tried(self, words: [Text]) -> List<Text> {
  var kept = copy words[..4]
  if @reports("nDCG") { kept.extend(words[4..6]) }
  if @reports("MAP@") { kept.push(words[6]) }
  kept
}

fn Paper.reports(self, prefix: Str) -> Bool {
  @reported.any(cell => cell.metric.label().starts_with(prefix))
}

fn Paper.outcome(self, conventions: Conventions) -> Outcome {
  Conventions { ties, empty, duplicates, averaging, formula } = conventions
  names: List<Text> = [
    ties.name,
    empty.name,
    duplicates.name,
    averaging.name,
    formula.gain.name,
    formula.ideal.name,
    formula.divisor.name,
  ]
  Outcome {
    choices: @tried(names).map(name => name.replace("_", "-")),
    scores: @reported.map(cell => {
      (top, bottom) = model_score(@methods[cell.method].queries, cell.metric, conventions)
      Ratio { top, bottom }
    }),
  }
}

fn Paper.match_lines(self, matches: [Outcome], tried: Int) -> List<Text> {
  var lines: List<Text> = [
    "Reproduced. Every printed digit is matched by {matches.size} of {tried} combinations:",
    @tried(switches).join(" "),
  ]

  for outcome in matches {
    var halves = List<Text>()
    for at, cell in @reported {
      if outcome.scores[at].excess(cell) == 0 { halves.push(@label(cell)) }
    }

    note = if halves.is_empty() { "" } else { " exactly halfway: {halves.join(", ")}" }
    lines.push(outcome.choices.join(" ") + note)
  }

  lines
}

fn Paper.near_miss_lines(self, outcomes: [Outcome]) -> List<Text> {
  heading: Text =
    "Not reproduced. None of the {outcomes.size} combinations matches every printed digit."
  for missed in 1..@reported.size {
    closest = outcomes.filter(outcome => @miss_notes(outcome).size == missed)
    if closest.is_empty() { continue }
    count = "The closest match {@reported.size - missed} of the {@reported.size} scores:"
    return [heading, count, @tried(switches).join(" ")]
      + closest.map(outcome => "{outcome.choices.join(" ")} {@miss_notes(outcome).join("; ")}")
  }

  [heading, "None matches even one score."]
}

fn Paper.miss_notes(self, outcome: Outcome) -> List<Text> {
  var notes = List<Text>()
  for at, cell in @reported {
    score = outcome.scores[at]
    if score.excess(cell) > 0 {
      notes.push("{@label(cell)} is {score.rounded(cell)}, not {cell.text()}")
    }
  }

  notes
}

fn Paper.corrected_lines(self, scores: [Ratio]) -> List<Text> {
  var lines: List<Text> = [
    "Under the corrected conventions ({@tried(corrected_choices).join(", ")}):",
    "method metric published corrected",
  ]

  for at, cell in @reported {
    lines.push("{@label(cell)} {cell.text()} {scores[at].rounded(cell)}")
  }

  lines.push("The winning method:")
  lines.push("metric published corrected winner")
  for metric in @metrics() {
    before = @winners(@reported.map(cell => Ratio { top: cell.hundredths, bottom: 100 }), metric)
    after = @winners(scores, metric)
    verdict = if before.all(name => not after.has(name)) {
      "changes"
    } else if before == after {
      "same"
    } else {
      "the tie differs"
    }

    var note = if verdict == "same" { "" } else { " (rounding only)" }
    for at, cell in @reported {
      if cell.metric == metric and scores[at].excess(cell) > 0 { note = "" }
    }

    lines.push("{metric.label()} {before.join(" = ")} {after.join(" = ")} {verdict}{note}")
  }

  lines
}

fn Paper.quirk_lines(self, matches: [Outcome], outcomes: [Outcome]) -> List<Text> {
  var lines = List<Text>()
  for outcome in matches {
    for at, choice in outcome.choices {
      var alone = @tried(corrected_choices)
      alone[at] = choice
      for metric in @metrics() {
        names = @winners(scores_for(alone, outcomes), metric)
        if names != @winners(scores_for(@tried(corrected_choices), outcomes), metric) {
          lines.push_unique(
            "--{@tried(switches)[at]} {choice} {metric.label()} {names.join(" = ")}"
          )
        }
      }
    }
  }

  headings: List<Text> = [
    "Quirks that are enough to change the winner on their own:",
    "quirk metric winner",
  ]
  if lines.is_empty() { [] } else { headings + lines }
}

fn Paper.winners(self, scores: [Ratio], metric: Metric) -> List<Text> {
  var best = Ratio { top: 0, bottom: 1 }, names = List<Text>()
  for at, cell in @reported {
    if cell.metric != metric or best.exceeds(scores[at]) { continue }
    if scores[at].exceeds(best) { names.clear() }
    best = scores[at]
    names.push(@methods[cell.method].name)
  }

  names
}

fn Paper.metrics(self) -> List<Metric> {
  var metrics = List<Metric>()
  for cell in @reported { metrics.push_unique(cell.metric) }
  metrics
}

fn Paper.label(self, cell: Reported) -> Text {
  "{@methods[cell.method].name} {cell.metric.label()}"
}
