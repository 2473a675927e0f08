// What explain says of the winning method.
import server/scenarios { CommandResult, run_command, write_file }
import ../main { explain_files, four_results, on_empty_disk, plain_lines, with_example }
import ../model_warnings { tied_warning }

// z has the best MRR.
test "a method that the table leaves out doesn't compete, and isn't in the report" with scenarios {
  rankings = "q1 Q0 d1 1 9 x\nq1 Q0 d2 2 9 x\nq1 Q0 d2 1 9 y\nq1 Q0 d1 2 8 y\nq1 Q0 d1 1 9 z\n"
  answers = "q1 0 d1 1\n"
  reported = "method MRR\ny 50.0%\nx 50.0%\n"
  on_empty_disk(() => {
    expect explain_files(rankings, answers, reported, "--brief") == CommandResult {
      stdout: """
        Reproduced. Every printed digit is matched by 48 of 120 combinations:

        ties                    empty  duplicates  averaging
        document-id/worst-case  any    any         any

        Under the corrected conventions (average, zero, keep-best, per-query):

        method  metric  published  corrected
        y       MRR     50.0%      50.0%
        x       MRR     50.0%      75.0%

        The winning method:

        metric  published  corrected  winner
        MRR     y = x      x          the tie differs

        Quirks that are enough to change the winner on their own:

        quirk               metric  winner
        --ties document-id  MRR     y = x
        --ties worst-case   MRR     y = x

        """,
      stderr: tied_warning("x"),
    }
  })
}

test "a change of winner that's rounding only says so, and its quirks are still listed"
    with scenarios {
  with_example(() => {
    write_file("table", "method P@5\nvotes 0.4\nfusion 0.425\n")
    result = run_command("explain rankings answers table")
    lines = plain_lines(result.stdout)
    expect result.exit_code == 0 and lines.has("P@5 fusion votes changes (rounding only)")
    expect lines.count(line => line.starts_with("--")) == 3
  })
}

test "a shared win that's rounding only says so" with scenarios {
  rankings = """
    q1 Q0 d2 1 9 x
    q1 Q0 d1 2 8 x
    q2 Q0 d2 1 9 x
    q2 Q0 d3 2 8 x
    q2 Q0 d1 3 7 x
    q1 Q0 d2 1 9 y
    q1 Q0 d1 2 8 y
    q2 Q0 d2 1 9 y
    q2 Q0 d3 2 8 y
    q2 Q0 d4 3 7 y
    q2 Q0 d1 4 6 y

    """
  on_empty_disk(() => {
    expect explain_files(
      rankings,
      "q1 0 d1 1\nq2 0 d1 1\n",
      "method MRR\nx 0.4\ny 0.4\n",
      "--brief",
    )
      == CommandResult {
        stdout: """
          Reproduced. Every printed digit is matched by 120 of 120 combinations:

          ties  empty  duplicates  averaging
          any   any    any         any

          Under the corrected conventions (average, zero, keep-best, per-query):

          method  metric  published  corrected
          x       MRR     0.4        0.4
          y       MRR     0.4        0.4

          The winning method:

          metric  published  corrected  winner
          MRR     x = y      x          the tie differs (rounding only)

          """,
      }
  })
}

// The exact scores are 0.25 and 0.2.
test "a verdict can be rounding only by an exact half" with scenarios {
  rankings = four_results + four_results.replace(" m", " n") + "q1 Q0 d5 5 10 n\n"
  on_empty_disk(() => {
    for (score, note) in [("0.2", " (rounding only)"), ("0.20", "")] {
      result = explain_files(rankings, "q1 0 d4 1\n", "method MRR\nm {score}\nn 0.2\n")
      expect plain_lines(result.stdout).has("MRR m = n m the tie differs{note}")
    }
  })
}

test "a verdict is rounding only by its own metric's scores, whatever the others are"
    with scenarios {
  rankings = """
    q1 Q0 d1 1 9 x
    q2 Q0 d2 1 9 x
    q2 Q0 d3 2 8 x
    q2 Q0 d1 3 7 x
    q1 Q0 d1 1 9 y
    q2 Q0 d2 1 9 y
    q2 Q0 d3 2 8 y
    q2 Q0 d4 3 7 y
    q2 Q0 d1 4 6 y

    """
  answers = "q1 0 d1 1\nq2 0 d1 1\nq3 0 d1 1\n"
  reported = "method MRR P@3\nx 0.4 0.10\ny 0.417 0.11\n"
  on_empty_disk(() => {
    expect explain_files(rankings, answers, reported, "--brief") == CommandResult {
      exit_code: 1,
      stdout: """
        Not reproduced. None of the 120 combinations matches every printed digit.
        The closest match 3 of the 4 scores:

        ties  empty                 duplicates  averaging
        any   zero/skip-no-answers  any         any        x P@3 is 0.22, not 0.10

        Under the corrected conventions (average, zero, keep-best, per-query):

        method  metric  published  corrected
        x       MRR     0.4        0.4
        x       P@3     0.10       0.22
        y       MRR     0.417      0.417
        y       P@3     0.11       0.11

        The winning method:

        metric  published  corrected  winner
        MRR     y          x          changes (rounding only)
        P@3     y          x          changes

        """,
    }
  })
}
