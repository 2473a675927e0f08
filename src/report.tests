import ./helpers { PlainMethod, experiment_of, query_of }
import ./published { read_table }

// The correct result is at rank 1 or 2 for `tied`, and at rank 4 for `low`.
fn lines_for(table: Str) -> List<Text> {
  methods = [
    PlainMethod { name: "tied", queries: [query_of(1, "A1 b1")] },
    PlainMethod { name: "low", queries: [query_of(1, "b4 c3 d2 A1")] },
  ]

  cells = read_table(table, ["tied", "low"])
  explanation_text(Explanation(experiment_of(methods), cells))
    .lines()
    .map(line => line.words().list().join(" "))
}

test "every match has a line" {
  lines = lines_for("method MRR\ntied 1.00")
  expect lines[0] == "Reproduced. Every printed digit is matched by 48 of 120 combinations:"
  expect lines.count(line => line.starts_with("file-order ")) == 24
  expect lines.count(line => line.starts_with("best-case ")) == 24
  expect lines.has("best-case skip-no-answers keep-last pooled")
}

test "a match that rests on an exact half says so" {
  expect lines_for("method MRR\ntied 0.75\nlow {each("0.2", "0.3")}")[3]
    == "average zero keep-best per-query exactly halfway: low MRR"
}

test "a near miss isn't called reproduced" {
  lines = lines_for("method MRR\ntied 0.75\nlow 0.26")
  expect lines[0] == "Not reproduced. None of the 120 combinations matches every printed digit."
  expect lines[1] == "The closest match 1 of the 2 scores:"
  expect lines[4] == "average zero keep-best per-query low MRR is 0.25, not 0.26"
  expect lines_for("method MRR\ntied 0.1")[1] == "None matches even one score."
}

test "the corrected winner comes from exact scores, and the published one from its digits" {
  lines = lines_for("method P@4 P@2 MRR\ntied 0.25 0.5 0.5\nlow 0.25 0.6 0.5")
  expect lines.last_items(3) == [
    "P@4 tied = low tied = low same",
    "P@2 low tied changes",
    "MRR tied = low tied the tie differs",
  ]

  // Both corrected scores print as 0 here.
  expect lines_for("method P@3\ntied 0\nlow 0").last()
    == "P@3 tied = low tied the tie differs (rounding only)"
}

// A match may have any convention for duplicates, empty queries and averaging, but only ties
// matter.
test "a quirk is blamed only if a match has it, and it changes a winner" {
  expect lines_for("method P@1\ntied 0.00\nlow 0.00").last_items(3) == [
    "quirk metric winner",
    "--ties document-id P@1 tied = low",
    "--ties worst-case P@1 tied = low",
  ]

  expect not lines_for("method P@1\ntied 1.00\nlow 0.00").has("quirk metric winner")
}
