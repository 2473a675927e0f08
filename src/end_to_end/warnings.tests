// The warnings that both commands write to standard error, and their order.
import random
import server/scenarios { CommandResult, run_command, write_file }
import ../helpers { every_combination }
import ../lab { Lab }
import ../main {
  check_brief, example_answers, example_rankings, expected_scores, explain_files, on_empty_disk,
  plain_lines, refused, score_files, switches_for, two_results, with_example, write_study,
}
import ../model_report { Reported, expected_report, two_places }
import ../model_warnings {
  expected_warnings, percent_warning, rising_warning, tied_warning, unlisted_warning,
}
import ../study { Study }

// Runs `score` for MRR on files with these contents.
fn score_mrr(rankings: Str, answers: Str, switches: Str = "") -> CommandResult {
  score_files(rankings, answers, "-m MRR {switches}")
}

// Queries that the answers don't mention

test "a query that the answers don't mention is left out, with a warning" with scenarios {
  with_example(() => {
    write_file("few", "\u{feff}q1 Q0 d02 1 1 m\nq99 Q0 d02 1 1 m\n")
    expect run_command("score few answers -m MRR") == CommandResult {
      stdout: "method  MRR\nm       0.125\n",
      stderr: "rescore: left out 1 query that the answers don't mention, starting with q99\n",
    }
  })
}

test "the warning on left-out queries counts each one once" with scenarios {
  with_example(() => {
    write_file("few", "q98 Q0 a 1 1 m\nq99 Q0 a 1 1 m\nq99 Q0 a 1 1 n\n")
    expect run_command("score few answers").stderr
      == "rescore: left out 2 queries that the answers don't mention, starting with q98\n"
        + unlisted_warning("m")
        + unlisted_warning("n")
  })
}

// Scores that rise down the file

fn with_rank_and_score_swapped(text: [u8]) -> Text {
  text.utf8_lossy()
    .lines()
    .map(line => {
      var fields = line.words().list()
      fields.swap(3, 4)
      fields.join(" ") + "\n"
    })
    .join("")
}

test "swapped RANK and SCORE columns are warned of, and their table is still traced"
    with scenarios {
  swapped = with_rank_and_score_swapped(example_rankings)
  warnings =
    rising_warning("bm25", 8, 8) + rising_warning("fusion", 7, 7) + rising_warning("votes", 8, 8)
  with_example(() => {
    write_file("rankings", swapped)
    scored = run_command("score rankings answers -m MRR")
    expect scored.exit_code == 0 and plain_lines(scored.stdout).has("bm25 0.556")
    expect scored.stderr == warnings

    write_file("table", Lab.old_table(swapped, example_answers.utf8_lossy()))
    explained = run_command("explain rankings answers table")
    expect explained.exit_code == 0 and explained.stderr == warnings
    expect plain_lines(explained.stdout)
      .any(line => line.starts_with("best-case skip-no-results keep-all pooled"))
  })
}

test "one query is enough for a warning that scores rise" with scenarios {
  on_empty_disk(() => {
    expect score_mrr("q1 Q0 d1 9.5 1 m\nq1 Q0 d2 7.25 2 m\nq1 Q0 d3 4.0 3 m\n", "q1 0 d1 1\n")
      == CommandResult { stdout: "method  MRR\nm       0.333\n", stderr: rising_warning("m", 1, 1) }
  })
}

test "explain warns of scores that are distances" with scenarios {
  on_empty_disk(() => {
    write_file(
      "r",
      "q1 Q0 d1 1 9 bm25\nq1 Q0 d2 2 8 bm25\nq1 Q0 d1 1 0.1 dense\nq1 Q0 d2 2 0.4 dense\n",
    )
    write_file("a", "q1 0 d1 1\n")
    write_file("t", "method MRR\ndense 1.000\n")
    expect run_command("explain r a t") == CommandResult {
      exit_code: 1,
      stdout: """
        Not reproduced. None of the 120 combinations matches every printed digit.
        None matches even one score.

        Under the corrected conventions (average, zero, keep-best, per-query):

        method  metric  published  corrected
        dense   MRR     1.000      0.500

        The winning method:

        metric  published  corrected  winner
        MRR     dense      dense      same

        """,
      stderr: rising_warning("dense", 1, 1),
    }
  })
}

test "scores that rise in just half of the queries aren't warned of" with scenarios {
  rankings = "q1 Q0 d1 1 1 m\nq1 Q0 d2 2 2 m\nq2 Q0 d1 1 2 m\nq2 Q0 d2 2 1 m\n"
  on_empty_disk(() => {
    expect score_mrr(rankings, "q1 0 d1 1\nq2 0 d1 1\n")
      == CommandResult { stdout: "method  MRR\nm       0.750\n" }
  })
}

test "only a query with two different scores counts toward rising, wherever its lines are"
    with scenarios {
  rankings = """
    q1 Q0 d1 1 1 m
    q2 Q0 d1 1 -2 m
    q1 Q0 d2 2 2 m
    q2 Q0 d2 2 -1 m
    q1 Q0 d3 3 2 m
    q3 Q0 d1 1 5 m
    q3 Q0 d2 2 4 m
    q4 Q0 d1 1 1 m
    q4 Q0 d2 2 1.0 m
    q5 Q0 d1 1 7 m

    """
  on_empty_disk(() => {
    expect score_mrr(rankings, "q1 0 d1 1\nq2 0 d1 1\nq3 0 d1 1\nq4 0 d1 1\nq5 0 d1 1\n")
      == CommandResult { stdout: "method  MRR\nm       0.717\n", stderr: rising_warning("m", 2, 3) }
  })
}

test "a repeated document's lower score stops a query from rising" with scenarios {
  on_empty_disk(() => {
    expect score_mrr("q1 Q0 d1 1 1 m\nq1 Q0 d2 2 2 m\nq1 Q0 d1 3 0 m\n", "q1 0 d1 1\n")
      == CommandResult { stdout: "method  MRR\nm       0.500\n" }
  })
}

test "scores that are the same float neither rise nor fall" with scenarios {
  (low, high) = each(("1e999", "2e999"), ("1e-400", "2e-400"), ("-0.0", "0"))
  on_empty_disk(() => {
    expect score_mrr("q Q0 a 1 {low} m\nq Q0 b 2 {high} m\n", "q 0 a 1\n")
      == CommandResult { stdout: "method  MRR\nm       0.750\n", stderr: tied_warning("m") }
    expect score_mrr("q Q0 c 1 -1 m\nq Q0 b 2 {high} m\nq Q0 a 3 {low} m\n", "q 0 a 1\n")
      == CommandResult { stdout: "method  MRR\nm       0.750\n", stderr: rising_warning("m", 1, 1) }
  })
}

// Results that all tie

test "a run whose order is only in RANK is warned of" with scenarios {
  on_empty_disk(() => {
    expect score_mrr("q1 Q0 d1 1 0 m\nq1 Q0 d2 2 0 m\n", "q1 0 d1 1\n")
      == CommandResult { stdout: "method  MRR\nm       0.750\n", stderr: tied_warning("m") }
  })
}

test "scores that differ only between queries, or in a left-out one, are warned of as all tied"
    with scenarios {
  rankings = "q1 Q0 d1 1 1 m\nq1 Q0 d2 2 1.0 m\nq2 Q0 d1 1 7 m\nq9 Q0 d1 1 2 m\nq9 Q0 d2 2 1 m\n"
  on_empty_disk(() => {
    expect explain_files(rankings, "q1 0 d1 1\nq2 0 d1 1\n", "method MRR\nm 0.875\n", "--brief")
      == CommandResult {
        stdout: """
          Reproduced. Every printed digit is matched by 24 of 120 combinations:

          ties     empty  duplicates  averaging
          average  any    any         any

          Under the corrected conventions (average, zero, keep-best, per-query):

          method  metric  published  corrected
          m       MRR     0.875      0.875

          The winning method:

          metric  published  corrected  winner
          MRR     m          m          same

          """,
        stderr: "rescore: left out 1 query that the answers don't mention, starting with q9\n"
          + tied_warning("m"),
      }
  })
}

test "one query with two scores silences the warning on ties, even for one document"
    with scenarios {
  rankings = "q1 Q0 d1 1 0 m\nq1 Q0 d2 2 0 m\nq2 Q0 d1 1 2 m\nq2 Q0 {each("d1", "d2")} 2 1 m\n"
  on_empty_disk(() => {
    expect score_mrr(rankings, "q1 0 d1 1\nq2 0 d1 1\n")
      == CommandResult { stdout: "method  MRR\nm       0.875\n" }
  })
}

test "copies of one document aren't warned of as all tied" with scenarios {
  on_empty_disk(() => {
    expect score_mrr("q1 Q0 d1 1 0 m\nq1 Q0 d1 2 0 m\nq2 Q0 d2 1 0 m\n", "q1 0 d1 1\nq2 0 d2 1\n")
      == CommandResult { stdout: "method  MRR\nm       1.000\n" }
  })
}

// Ids that don't meet

test "answers that spell their ids differently are warned of" with scenarios {
  warnings = unlisted_warning("bm25") + unlisted_warning("fusion") + unlisted_warning("votes")
  with_example(() => {
    write_file("answers", example_answers.replace("d", "D"))
    expect run_command("score rankings answers -m MRR") == CommandResult {
      stdout: "method  MRR\nbm25    0.000\nfusion  0.000\nvotes   0.000\n",
      stderr: warnings,
    }

    explained = run_command("explain rankings answers table")
    expect explained.exit_code == 1 and explained.stderr == warnings
  })
}

test "a document that's only listed for another query doesn't meet the answers" with scenarios {
  rankings = "q1 Q0 d1 1 2 new\nq2 Q0 d2 1 2 new\nq1 Q0 D1 1 2 old\nq1 Q0 d2 2 1 old\n"
  on_empty_disk(() => {
    expect score_mrr(rankings, "q1 0 d1 1\nq2 0 d2 1\n") == CommandResult {
      stdout: "method  MRR\nnew     1.000\nold     0.000\n",
      stderr: unlisted_warning("old"),
    }
  })
}

test "a result that's listed as wrong does meet the answers" with scenarios {
  on_empty_disk(() => {
    expect score_mrr("q1 Q0 d2 1 2 m\nq1 Q0 d3 2 1 m\n", "q1 0 d1 1\nq1 0 d2 {each(0, -1)}\n")
      == CommandResult { stdout: "method  MRR\nm       0.000\n" }
  })
}

test "a method whose queries the answers never mention is warned of" with scenarios {
  on_empty_disk(() => {
    expect score_mrr("1 Q0 d1 1 2 m\n", "q1 0 d1 1\n", "--empty skip-no-results") == CommandResult {
      stdout: "method  MRR\nm       -\n",
      stderr: "rescore: left out 1 query that the answers don't mention, starting with 1\n"
        + unlisted_warning("m"),
    }
  })
}

test "ids meet only if they're the same bytes" with scenarios {
  on_empty_disk(() => {
    expect score_mrr("q Q0 \u{e9} 1 1 m\n", "q 0 e\u{301} 1\n")
      == CommandResult { stdout: "method  MRR\nm       0.000\n", stderr: unlisted_warning("m") }
  })
}

// Percentages without %

test "percentages without their sign get a hint" with scenarios {
  reported = "method P@1 P@2 MRR\nm 100% 50.0 100.0\n"
  on_empty_disk(() => {
    expect explain_files(two_results, "q1 0 d1 1\n", reported, "--brief") == CommandResult {
      exit_code: 1,
      stdout: """
        Not reproduced. None of the 120 combinations matches every printed digit.
        The closest match 1 of the 3 scores:

        ties  empty  duplicates  averaging
        any   any    any         any        m P@2 is 0.5, not 50.0; m MRR is 1.0, not 100.0

        Under the corrected conventions (average, zero, keep-best, per-query):

        method  metric  published  corrected
        m       P@1     100%       100%
        m       P@2     50.0       0.5
        m       MRR     100.0      1.0

        The winning method:

        metric  published  corrected  winner
        P@1     m          m          same
        P@2     m          m          same
        MRR     m          m          same

        """,
      stderr: percent_warning("m", "P@2", "50.0"),
    }
  })
}

test "a score above 1 gets no hint on percentages if the table is reproduced" with scenarios {
  rankings = "q1 Q0 d1 1 9 m\nq1 Q0 d1 2 8 m\n"
  on_empty_disk(() => {
    expect explain_files(rankings, "q1 0 d1 1\n", "method R@2\nm 2.00\n", "--brief")
      == CommandResult {
        stdout: """
          Reproduced. Every printed digit is matched by 40 of 120 combinations:

          ties  empty  duplicates  averaging
          any   any    keep-all    any

          Under the corrected conventions (average, zero, keep-best, per-query):

          method  metric  published  corrected
          m       R@2     2.00       1.00

          The winning method:

          metric  published  corrected  winner
          R@2     m          m          same

          """,
      }
  })
}

// Several warnings together

// Each method's scores rise and its ids don't meet the answers', and one query is left out.
const doubtful_rankings = "q Q0 x 1 1 n\nq Q0 y 2 2 n\nq Q0 x 1 1 m\nq Q0 y 2 2 m\nz Q0 a 1 1 m\n"

test "the methods' warnings follow the one on left-out queries, a method at a time" with scenarios {
  on_empty_disk(() => {
    expect score_mrr(doubtful_rankings, "q 0 a 1\n").stderr
      == "rescore: left out 1 query that the answers don't mention, starting with z\n"
        + rising_warning("m", 1, 1)
        + unlisted_warning("m")
        + rising_warning("n", 1, 1)
        + unlisted_warning("n")
  })
}

test "refused rankings or answers get no warning" with scenarios {
  on_empty_disk(() => {
    expect score_mrr(doubtful_rankings + "q Q0 a 1 nan o\n", "q 0 a 1\n")
      == refused("rankings: o's score for a in q isn't a number")
    expect score_mrr(doubtful_rankings, "q 0 a 1\nq 0 a 0\n")
      == refused("answers, line 2: the document is marked both right and wrong")
    expect score_mrr(doubtful_rankings, "") == refused("answers: there are no queries")
  })
}

// A score as a table may have it, and how the hint spells it if it calls for one.
table Spelling | word: Str                    | hinted: Str? {
  dash         | "-"                          | none
  fraction     | ".475"                       | none
  one          | "01.000"                     | none
  percentage   | "47.5%"                      | none
  over_a_whole | "150%"                       | none
  bare         | "47.5"                       | "47.5"
  whole        | "2"                          | "2"
  padded       | "007.50"                     | "7.50"
  barely_over  | "1.000000000000000000000001" | "1.000000000000000000000001"
}

// Nothing reproduces the last score. The rows aren't in the order of the methods' names.
test "the hint on percentages names the first score above 1, after every other warning" (
  scores: [Spelling; 4],
  has_mark: Bool,
) with scenarios {
  [a, b, c, d] = scores
  reported = "method map p@5 MRR\nn {a.word} {b.word} -\nm {c.word} {d.word} 0.9\n"
  mark = if has_mark { "\u{feff}" } else { "" }
  on_empty_disk(() => {
    usual = explain_files(doubtful_rankings, "{mark}q 0 a 1\n", "method MRR\nm 0.9\n").stderr
    expect usual.contains("byte-order mark") == has_mark

    var hint = ""
    for at, score in reverse scores {
      if score.hinted is some(word) {
        hint = percent_warning(["n", "m"][at / 2], ["MAP", "P@5"][at % 2], word)
      }
    }

    result = explain_files(doubtful_rankings, "{mark}q 0 a 1\n", reported)
    expect result.exit_code == 1 and result.stderr == usual + hint
  })
}

test "both commands warn as the plain model does, and print what they otherwise would" (seed: u64)
    with scenarios {
  var rng = random.new(seed)
  var drawn = Study.draw(edit rng, 5)
  if rng.below(2) == 0 { drawn.flatten(edit rng) }
  drawn.reorder(edit rng)
  drawn.misspell(edit rng)
  if rng.below(3) == 0 { drawn.leave_out_a_query(edit rng) }
  chosen = every_combination()[rng.below(120)]
  methods = drawn.methods()
  on_empty_disk(() => {
    write_study(drawn)
    scored = run_command("score rankings answers -m MAP --places 2 {switches_for(chosen)}")
    expect scored.stderr == expected_warnings(drawn)
    expect scored.exit_code == 0 and plain_lines(scored.stdout) == expected_scores(methods, chosen)

    // The table reports only the first method.
    reported = [
      Reported { method: 0, metric: :reciprocal_rank(none), hundredths: rng.below(2) * 100 },
    ]
    write_file("table", "method MRR\n{methods[0].name} {two_places(reported[0].hundredths)}\n")
    expected = expected_report(methods, reported)
    explained = run_command("explain rankings answers table")
    expect explained.stderr == expected_warnings(drawn)
    expect plain_lines(explained.stdout) == expected
    expect explained.exit_code == if expected[0].starts_with("Reproduced") { 0 } else { 1 }
    check_brief(explained)
  })
}
