// The columns that papers print, which are nDCG, MRR@k and MAP@k, and the switches that they add.
import server/scenarios { CommandResult }
import ../main { explain_files, four_results, on_empty_disk, plain_lines, refused, score_files }

const five_grades = "q1 0 d1 -1\nq1 0 d2 1\nq1 0 d3 3\nq1 0 d4 2\nq1 0 d5 3\n"

const paper_rankings = """
  q1 Q0 d2 1 9 bm25
  q1 Q0 d3 2 8 bm25
  q1 Q0 d4 3 7 bm25
  q2 Q0 d1 1 3 bm25
  q2 Q0 d2 2 3 bm25
  q2 Q0 d3 3 3 bm25
  q2 Q0 d1 4 1 bm25
  q3 Q0 d1 1 1 bm25
  q4 Q0 d1 1 1 bm25
  q1 Q0 d1 1 9 dense
  q1 Q0 d5 2 8 dense
  q1 Q0 d4 3 7 dense
  q2 Q0 d2 1 3 dense
  q2 Q0 d1 2 2 dense
  q2 Q0 d3 3 1 dense
  q3 Q0 d1 1 1 dense

  """

const paper_answers = """
  q1 0 d1 3
  q1 0 d2 2
  q1 0 d3 2
  q1 0 d4 1
  q2 0 d1 2
  q2 0 d3 1
  q3 0 d1 1
  q4 0 d1 0
  q5 0 d1 1

  """

test "score takes the columns that papers print, in either case" with scenarios {
  on_empty_disk(() => {
    switches = "-m NDCG@3 -m ndcg -m mrr@1 -m MAP@2 --places 20"
    expect score_files(four_results, five_grades, switches) == CommandResult {
      stdout: """
        method  nDCG@3                  nDCG                    MRR@1                   MAP@2
        m       0.36161648742095498443  0.47320298005372575599  0.00000000000000000000  0.12500000000000000000

        """,
    }
  })
}

test "a tie that straddles the cutoff gets the mean of its orders" with scenarios {
  rankings = "q1 Q0 d1 1 9 m\nq1 Q0 d2 2 5 m\nq1 Q0 d3 3 5 m\nq1 Q0 d4 4 5 m\n"
  on_empty_disk(() => {
    expect score_files(rankings, "q1 0 d2 1\nq1 0 d4 3\n", "-m nDCG@2 -m MRR@2 -m MAP@3 --places 4")
      == CommandResult { stdout: "method  nDCG@2  MRR@2   MAP@3\nm       0.2317  0.3333  0.3333\n" }
  })
}

test "--gain, --ideal and --divisor change only the metrics that they're for" with scenarios {
  switches = "-m nDCG@3 -m MAP@2 -m MAP@10 -m MAP -m R@2 --gain exponential --ideal retrieved --divisor capped"
  on_empty_disk(() => {
    expect score_files(four_results, five_grades, switches) == CommandResult {
      stdout: """
        method  nDCG@3  MAP@2  MAP@10  MAP    R@2
        m       0.440   0.250  0.479   0.479  0.250

        """,
    }
  })
}

test "a retrieved ideal has every copy that's kept, and pools with the other queries'"
    with scenarios {
  rankings = """
    q1 Q0 d1 1 5 m
    q1 Q0 d2 2 5 m
    q1 Q0 d2 3 4 m
    q2 Q0 d1 1 2 m
    q2 Q0 d2 2 1 m
    q3 Q0 d9 1 1 m

    """
  answers = "q1 0 d1 1\nq1 0 d2 2\nq1 0 d3 3\nq2 0 d2 1\nq3 0 d1 2\n"
  switches = "--ties best-case --duplicates keep-all --averaging pooled --ideal retrieved"
  on_empty_disk(() => {
    expect score_files(rankings, answers, "-m nDCG@3 {switches} --places 4")
      == CommandResult { stdout: "method  nDCG@3\nm       0.8950\n" }
  })
}

// Three queries score exactly a third, and the fourth retrieves nothing correct but isn't skipped.
test "an nDCG that's truly 0.25 is exactly halfway" with scenarios {
  var rankings = ""
  for query in 1..=3 {
    for rank in 1..=7 { rankings.add("q{query} Q0 d{rank} {rank} {8 - rank} deep\n") }
  }

  rankings.add("q4 Q0 d1 1 1 deep\n")
  answers = "q1 0 d7 2\nq2 0 d7 1\nq3 0 d7 3\nq4 0 d7 1\n"
  switches = "-m nDCG@10 --empty skip-no-answers --ideal retrieved --places 1"
  on_empty_disk(() => {
    expect score_files(rankings, answers, switches)
      == CommandResult { stdout: "method  nDCG@10\ndeep    0.3\n" }
    result = explain_files(rankings, answers, "method nDCG@10\ndeep {each("0.2", "0.3")}\n")
    expect plain_lines(result.stdout)[2]
      == "average zero keep-best per-query linear judged exactly halfway: deep nDCG@10"
  })
}

test "explain traces an nDCG to its gain, and blames that for the winner" with scenarios {
  reported = "method  nDCG@3  MRR@2\nbm25    0.460   0.567\ndense   0.476   0.500\n"
  on_empty_disk(() => {
    expect explain_files(paper_rankings, paper_answers, reported) == CommandResult {
      stdout: """
        Reproduced. Every printed digit is matched by 2 of 720 combinations:

        ties     empty  duplicates  averaging  gain         ideal
        average  zero   keep-best   per-query  exponential  judged
        average  zero   keep-all    per-query  exponential  judged

        Under the corrected conventions (average, zero, keep-best, per-query, linear, judged):

        method  metric  published  corrected
        bm25    nDCG@3  0.460      0.505
        bm25    MRR@2   0.567      0.567
        dense   nDCG@3  0.476      0.467
        dense   MRR@2   0.500      0.500

        The winning method:

        metric  published  corrected  winner
        nDCG@3  dense      bm25       changes
        MRR@2   bm25       bm25       same

        Quirks that are enough to change the winner on their own:

        quirk               metric  winner
        --gain exponential  nDCG@3  dense

        """,
    }
  })
}

test "the divisor is tried only if the table reports a MAP@k" with scenarios {
  (scores, count) = each(("0.517 - -", 240), ("- 0.517 -", 120), ("- - 0.567", 120))
  on_empty_disk(() => {
    result = explain_files(paper_rankings, paper_answers, "method MAP@2 MAP MRR@2\nbm25 {scores}\n")
    expect result.stdout.contains(" {count} combinations")
    expect result.stdout.contains("all-correct") == (count == 240)
  })
}

test "the largest cutoff isn't the same as none, so its MAP@k has the divisor tried"
    with scenarios {
  rankings = "q1 Q0 d1 1 9 m\nq1 Q0 d2 2 8 m\n"
  answers = "q1 0 d2 1\nq1 0 d3 1\n"
  reported =
    "method MAP MAP@9223372036854775807 MRR MRR@9223372036854775807\nm 0.25 0.25 0.50 0.50\n"
  on_empty_disk(() => {
    expect explain_files(rankings, answers, reported, "--brief") == CommandResult {
      stdout: """
        Reproduced. Every printed digit is matched by 240 of 240 combinations:

        ties  empty  duplicates  averaging  divisor
        any   any    any         any        any

        Under the corrected conventions (average, zero, keep-best, per-query, all-correct):

        method  metric                   published  corrected
        m       MAP                      0.25       0.25
        m       MAP@9223372036854775807  0.25       0.25
        m       MRR                      0.50       0.50
        m       MRR@9223372036854775807  0.50       0.50

        The winning method:

        metric                   published  corrected  winner
        MAP                      m          m          same
        MAP@9223372036854775807  m          m          same
        MRR                      m          m          same
        MRR@9223372036854775807  m          m          same

        """,
    }
  })
}

test "an nDCG column of dashes adds no switch, and refuses no grade" with scenarios {
  reported = "method nDCG@3 MAP@2\nbm25 - 0.517\ndense - 0.350\n"
  on_empty_disk(() => {
    expect explain_files(paper_rankings, paper_answers + "q1 0 d1 1\n", reported) == CommandResult {
      stdout: """
        Reproduced. Every printed digit is matched by 2 of 240 combinations:

        ties     empty  duplicates  averaging  divisor
        average  zero   keep-best   per-query  capped
        average  zero   keep-all    per-query  capped

        Under the corrected conventions (average, zero, keep-best, per-query, all-correct):

        method  metric  published  corrected
        bm25    MAP@2   0.517      0.417
        dense   MAP@2   0.350      0.300

        The winning method:

        metric  published  corrected  winner
        MAP@2   bm25       bm25       same

        """,
    }
  })
}

test "grades are refused only when an nDCG is asked for" with scenarios {
  (grade, problem) = each((1, "two different grades for d1 in q1"), (101, "a grade above 100"))
  rankings = "q1 Q0 d1 1 2 m\nq1 Q0 d2 2 1 m\n"
  answers = "q1 0 d1 3\nq1 0 d2 0\nq1 0 d1 {grade}\n"
  refusal = refused("answers, line 3: nDCG can't use {problem}")
  on_empty_disk(() => {
    expect score_files(rankings, answers, "-m nDCG@3") == refusal
    expect explain_files(rankings, answers, "method MAP nDCG\nm 1.0 1.0\n") == refusal
    expect score_files(rankings, answers, "-m MAP@3")
      == CommandResult { stdout: "method  MAP@3\nm       1.000\n" }
    expect explain_files(rankings, answers, "method MAP nDCG\nm 1.0 -\n").exit_code == 0
  })
}

test "only an nDCG is refused for more than 20 digits after the point" with scenarios {
  name = each("nDCG", "nDCG@3")
  unit = each("", "%")
  most = "0.{"5".repeat(20)}"
  problem = "{name} can't have more than 20 digits after the point"
  on_empty_disk(() => {
    expect score_files(four_results, five_grades, "-m MAP -m {name} --places 21")
      == refused(problem)
    expect score_files(four_results, five_grades, "-m MAP@3 -m MRR@3 --places 21").exit_code == 0
    expect explain_files(four_results, five_grades, "method {name}\nm {most}0{unit}\n")
      == refused("table, line 2: {problem}")
    reported = "method {name} MAP@3\nm {most}{unit} {most}0{unit}\n"
    expect explain_files(four_results, five_grades, reported).exit_code == 1
  })
}
