// explain --brief. The drawn tables of the other files go through `check_brief` as well.
import server/scenarios { CommandResult }
import ../main { explain_files, on_empty_disk, plain_lines, refused, score_files, two_results }

const tied_rankings =
  "q1 Q0 d1 1 9 m\nq1 Q0 d2 2 9 m\nq1 Q0 d3 3 7 m\nq2 Q0 d1 1 5 m\nq2 Q0 d2 2 4 m\n"

const tied_answers = "q1 0 d2 1\nq1 0 d3 3\nq1 0 d4 2\nq2 0 d2 1\n"

test "--brief folds the matches, and still counts combinations" with scenarios {
  reported = "method MRR MAP\nm 0.750 0.528\n"
  on_empty_disk(() => {
    expect explain_files(tied_rankings, tied_answers, reported, "--brief") == CommandResult {
      stdout: """
        Reproduced. Every printed digit is matched by 24 of 120 combinations:

        ties                   empty  duplicates  averaging
        document-id/best-case  any    any         per-query

        Under the corrected conventions (average, zero, keep-best, per-query):

        method  metric  published  corrected
        m       MRR     0.750      0.625
        m       MAP     0.528      0.486

        The winning method:

        metric  published  corrected  winner
        MRR     m          m          same
        MAP     m          m          same

        """,
    }
  })
}

test "--brief says any for a switch that doesn't matter" with scenarios {
  reported = "method MRR nDCG\nm 0.50 0.63\n"
  on_empty_disk(() => {
    expect explain_files(two_results, "q1 0 d2 1\n", reported, "--brief") == CommandResult {
      stdout: """
        Reproduced. Every printed digit is matched by 720 of 720 combinations:

        ties  empty  duplicates  averaging  gain  ideal
        any   any    any         any        any   any

        Under the corrected conventions (average, zero, keep-best, per-query, linear, judged):

        method  metric  published  corrected
        m       MRR     0.50       0.50
        m       nDCG    0.63       0.63

        The winning method:

        metric  published  corrected  winner
        MRR     m          m          same
        nDCG    m          m          same

        """,
    }
  })
}

test "--brief lists a cell's values in README.md's order" with scenarios {
  reported = "method  nDCG@3  MAP@2\nm       0.535   0.375\n"
  on_empty_disk(() => {
    expect explain_files(tied_rankings, tied_answers, reported, "--brief") == CommandResult {
      stdout: """
        Reproduced. Every printed digit is matched by 24 of 1440 combinations:

        ties                   empty  duplicates  averaging  gain         ideal   divisor
        file-order/worst-case  any    any         per-query  exponential  judged  capped

        Under the corrected conventions (average, zero, keep-best, per-query, linear, judged, all-correct):

        method  metric  published  corrected
        m       nDCG@3  0.535      0.559
        m       MAP@2   0.375      0.375

        The winning method:

        metric  published  corrected  winner
        nDCG@3  m          m          same
        MAP@2   m          m          same

        """,
    }
  })
}

test "--brief folds the matches that rest on an exact half apart from the others" with scenarios {
  rankings = "q1 Q0 d1 1 9 m\nq1 Q0 d2 2 8 m\nq1 Q0 d3 3 5 m\nq1 Q0 d4 4 5 m\n"
  reported = "method MRR\nm 0.3\n"
  on_empty_disk(() => {
    expect explain_files(rankings, "q1 0 d4 1\n", reported, "--brief") == CommandResult {
      stdout: """
        Reproduced. Every printed digit is matched by 120 of 120 combinations:

        ties                           empty  duplicates  averaging
        average/document-id/best-case  any    any         any
        file-order/worst-case          any    any         any        exactly halfway: m MRR

        Under the corrected conventions (average, zero, keep-best, per-query):

        method  metric  published  corrected
        m       MRR     0.3        0.3

        The winning method:

        metric  published  corrected  winner
        MRR     m          m          same

        """,
    }
  })
}

test "--brief folds the closest combinations by the scores that they miss" with scenarios {
  reported = "method MRR MAP\nm 0.750 0.900\n"
  on_empty_disk(() => {
    expect explain_files(tied_rankings, tied_answers, reported, "--brief") == CommandResult {
      exit_code: 1,
      stdout: """
        Not reproduced. None of the 120 combinations matches every printed digit.
        The closest match 1 of the 2 scores:

        ties                   empty  duplicates  averaging
        document-id/best-case  any    any         per-query  m MAP is 0.528, not 0.900
        document-id/best-case  any    any         pooled     m MAP is 0.542, not 0.900

        Under the corrected conventions (average, zero, keep-best, per-query):

        method  metric  published  corrected
        m       MRR     0.750      0.625
        m       MAP     0.900      0.486

        The winning method:

        metric  published  corrected  winner
        MRR     m          m          same
        MAP     m          m          same

        """,
    }
  })
}

test "--brief has nothing to fold if no score is matched" with scenarios {
  reported = "method MRR\nm 0.90\n"
  on_empty_disk(() => {
    expect explain_files(two_results, "q1 0 d2 1\n", reported, "--brief") == CommandResult {
      exit_code: 1,
      stdout: """
        Not reproduced. None of the 120 combinations matches every printed digit.
        None matches even one score.

        Under the corrected conventions (average, zero, keep-best, per-query):

        method  metric  published  corrected
        m       MRR     0.90       0.50

        The winning method:

        metric  published  corrected  winner
        MRR     m          m          same

        """,
    }
  })
}

// The MRR is 0.5 if `a` loses its tie, or if only its last copy is kept. One row for all of those
// would say `any` in every column, though 48 of the combinations give another score.
test "--brief keeps rows apart where one would list combinations that don't belong" with scenarios {
  rankings = "q Q0 a 1 9 m\nq Q0 b 2 9 m\nq Q0 a 3 1 m\nq Q0 a 1 1 n\n"
  (score, note) = each(("1.00", ""), ("0.90", " n MRR is 1.00, not 0.90"))
  on_empty_disk(() => {
    result = explain_files(rankings, "q 0 a 1\n", "method MRR\nm 0.50\nn {score}\n", "--brief")
    expect plain_lines(result.stdout.split_text("\n\n").list()[1]) == [
      "ties empty duplicates averaging",
      "average/file-order/best-case any keep-last any{note}",
      "document-id/worst-case any any any{note}",
    ]
  })
}

test "score refuses --brief" with scenarios {
  on_empty_disk(() => {
    expect score_files(two_results, "q1 0 d2 1\n", "--brief")
      == refused("unknown option --brief (see --help)")
  })
}
