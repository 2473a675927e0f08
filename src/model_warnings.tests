// What both commands should write to standard error, worked out from the lines of a study's files
// by the rules in README.md.
import ./study { Study }

pub fn rising_warning(method: Str, rising: Int, varied: Int) -> Text {
  "rescore: {method}'s scores rise down the file in {rising} of {varied} queries, "
    + "but a higher score ranks first; they may be distances, or RANK and SCORE may be swapped\n"
}

pub fn tied_warning(method: Str) -> Text {
  "rescore: {method}'s results all tie in every query; "
    + "RANK is ignored, so their order must be in SCORE\n"
}

pub fn unlisted_warning(method: Str) -> Text {
  "rescore: the answers list none of {method}'s results; "
    + "the two files may spell their ids differently\n"
}

pub fn mark_warning(file: Str) -> Text {
  "rescore: the {file} begin with a byte-order mark, "
    + "which the old module reads as part of a query's id\n"
}

pub fn percent_warning(method: Str, metric: Str, score: Str) -> Text {
  "rescore: {method}'s {metric} is {score}, which is above 1; "
    + "if the table is in percentages, end each score with %\n"
}

pub fn expected_warnings(study: Study) -> Text {
  mentioned = Set.of(study.judgments.map(line => line.query))
  left_out = Set.of(study.saved.map(line => line.query)).difference(mentioned).keys().sorted()
  var text = ""
  if left_out.first() is some(id) {
    count = if left_out.size == 1 { "1 query" } else { "{left_out.size} queries" }
    text.add("rescore: left out {count} that the answers don't mention, starting with {id}\n")
  }

  for method in study.names {
    var varied = 0, rising = 0, most_documents = 0
    for query in mentioned {
      lines = study.saved.filter(line => line.method == method and line.query == query)
      most_documents = max(most_documents, Set.of(lines.map(line => line.document)).size)
      if Set.of(lines.map(line => line.level)).size < 2 { continue }
      var has_fallen = false
      for at in 1..lines.size {
        if lines[at].level < lines[at - 1].level { has_fallen = true }
      }

      varied += 1
      if not has_fallen { rising += 1 }
    }

    if rising > varied - rising { text.add(rising_warning(method, rising, varied)) }
    if varied == 0 and most_documents >= 2 { text.add(tied_warning(method)) }

    ranked =
      study.saved.filter(line => line.method == method).map(line => (line.query, line.document))
    if not study.judgments.any(line => ranked.has((line.query, line.document))) {
      text.add(unlisted_warning(method))
    }
  }

  text
}
