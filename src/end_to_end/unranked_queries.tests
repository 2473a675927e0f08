// Queries that are in the answers, but that a method didn't rank.
import server/scenarios { CommandResult }
import ../main { explain_files, on_empty_disk, score_files }

const partial_rankings = "q1 Q0 d1 1 9 x\nq2 Q0 d2 1 9 y\nq2 Q0 d1 2 8 y\n"
const whole_answers = "q1 0 d1 1\nq2 0 d1 1\nq3 0 d1 3\nq3 0 d2 1\nq4 0 d1 0\n"

test "score pools the queries that a method didn't rank" with scenarios {
  switches = "-m nDCG@10 -m MAP@1 -m MRR --empty skip-no-answers --averaging pooled "
    + "--gain exponential --divisor capped"
  on_empty_disk(() => {
    expect score_files(partial_rankings, whole_answers, switches) == CommandResult {
      stdout: """
        method  nDCG@10  MAP@1  MRR
        x       0.104    0.333  0.333
        y       0.066    0.000  0.167

        """,
    }
  })
}

test "explain counts the queries that a method didn't rank" with scenarios {
  reported = "method MRR MAP\nx 0.333 0.250\ny 0.167 0.125\n"
  on_empty_disk(() => {
    expect explain_files(partial_rankings, whole_answers, reported, "--brief") == CommandResult {
      stdout: """
        Reproduced. Every printed digit is matched by 15 of 120 combinations:

        ties  empty            duplicates  averaging
        any   skip-no-answers  any         pooled

        Under the corrected conventions (average, zero, keep-best, per-query):

        method  metric  published  corrected
        x       MRR     0.333      0.250
        x       MAP     0.250      0.250
        y       MRR     0.167      0.125
        y       MAP     0.125      0.125

        The winning method:

        metric  published  corrected  winner
        MRR     x          x          same
        MAP     x          x          same

        """,
    }
  })
}
