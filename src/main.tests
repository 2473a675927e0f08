import server/scenarios { CommandResult, run_command, write_file }
import ./helpers { PlainMethod, combinations_for, every_combination }
import ./model { model_score }
import ./model_brief { check_folded_list }
import ./model_report { Reported, expected_report, hundredths_of, two_places }
import ./study { Study }

pub const example_rankings: [u8] = embed "../example/rankings.txt"
pub const example_answers: [u8] = embed "../example/answers.txt"
pub const example_table: [u8] = embed "../example/published.txt"

// One query, whose results are d1, d2 and so on, best first.
pub const two_results = "q1 Q0 d1 1 9 m\nq1 Q0 d2 2 8 m\n"
pub const four_results = "q1 Q0 d1 1 9 m\nq1 Q0 d2 2 8 m\nq1 Q0 d3 3 7 m\nq1 Q0 d4 4 6 m\n"

pub fn on_empty_disk(scene: fn()) { scenarios.run(main, autostart: false, scene) }

// The disk begins with the files rankings, answers and table, from example/.
pub fn with_example(scene: fn()) {
  scenarios.run(
    main,
    autostart: false,
    files: [("rankings", example_rankings), ("answers", example_answers), ("table", example_table)],
    scene,
  )
}

pub fn score_files(rankings: Str, answers: Str, switches: Str) -> CommandResult {
  write_file("r", rankings)
  write_file("a", answers)
  run_command("score r a {switches}")
}

pub fn explain_files(
  rankings: Str,
  answers: Str,
  reported: Str,
  switches: Str = "",
) -> CommandResult {
  write_file("r", rankings)
  write_file("a", answers)
  write_file("t", reported)
  run_command("explain r a t {switches}")
}

pub fn write_study(drawn: Study) {
  write_file("rankings", drawn.rankings())
  write_file("answers", drawn.answers())
}

pub fn switches_for(chosen: Conventions) -> Text {
  switches = "--ties {chosen.ties.name} --empty {chosen.empty.name} "
    + "--duplicates {chosen.duplicates.name} --averaging {chosen.averaging.name}"
  switches.replace("_", "-")
}

pub fn refused(message: Str) -> CommandResult {
  CommandResult { exit_code: 2, stderr: "rescore: {message}\n" }
}

// The lines that aren't blank, with single spaces between their words.
pub fn plain_lines(text: Str) -> List<Text> {
  text.lines().filter(line => not line.is_blank()).map(line => line.words().list().join(" "))
}

// The plain model's table of MAP, to two places.
pub fn expected_scores(methods: [PlainMethod], chosen: Conventions) -> List<Text> {
  rows = methods.map(method => {
    (top, bottom) = model_score(method.queries, :average_precision, chosen)
    "{method.name} {two_places(hundredths_of(top, bottom))}"
  })

  ["method MAP"] + rows
}

// Takes what `explain` gave without --brief. With it, only the list of combinations may differ.
pub fn check_brief(full: CommandResult) {
  brief = run_command("explain rankings answers table --brief")
  var paragraphs = brief.stdout.split_text("\n\n").list()
  if not full.stdout.contains("None matches even one score.") {
    full_list = full.stdout.split_text("\n\n").list()[1]
    check_folded_list(paragraphs[1], full_list)
    paragraphs[1] = full_list
  }

  expect CommandResult { ..brief, stdout: paragraphs.join("\n\n") } == full
}

const paper_rankings = """
  q1 Q0 d2 1 9 bm25
  q1 Q0 d3 2 8 bm25
  q1 Q0 d4 3 7 bm25
  q2 Q0 d1 1 3 bm25
  q2 Q0 d2 2 3 bm25
  q2 Q0 d3 3 3 bm25
  q2 Q0 d1 4 1 bm25
  q3 Q0 d1 1 1 bm25
  q4 Q0 d1 1 1 bm25
  q1 Q0 d1 1 9 dense
  q1 Q0 d5 2 8 dense
  q1 Q0 d4 3 7 dense
  q2 Q0 d2 1 3 dense
  q2 Q0 d1 2 2 dense
  q2 Q0 d3 3 1 dense
  q3 Q0 d1 1 1 dense

  """

const paper_answers = """
  q1 0 d1 3
  q1 0 d2 2
  q1 0 d3 2
  q1 0 d4 1
  q2 0 d1 2
  q2 0 d3 1
  q3 0 d1 1
  q4 0 d1 0
  q5 0 d1 1

  """

test "the divisor is tried only if the table reports a MAP@k" with scenarios {
  (scores, count) = each(("0.517 - -", 240), ("- 0.517 -", 120), ("- - 0.567", 120))
  on_empty_disk(() => {
    result = explain_files(paper_rankings, paper_answers, "method MAP@2 MAP MRR@2\nbm25 {scores}\n")
    expect result.stdout.contains(" {count} combinations")
    expect result.stdout.contains("all-correct") == (count == 240)
  })
}

const five_grades = "q1 0 d1 -1\nq1 0 d2 1\nq1 0 d3 3\nq1 0 d4 2\nq1 0 d5 3\n"

test "score takes the columns that papers print, in either case" with scenarios {
  on_empty_disk(() => {
    switches = "-m NDCG@3 -m ndcg -m mrr@1 -m MAP@2 --places 20"
    expect score_files(four_results, five_grades, switches) == CommandResult {
      stdout: """
        method  nDCG@3                  nDCG                    MRR@1                   MAP@2
        m       0.36161648742095498443  0.47320298005372575599  0.00000000000000000000  0.12500000000000000000

        """,
    }
  })
}

test "grades are refused only when an nDCG is asked for" with scenarios {
  (grade, problem) = each((1, "two different grades for d1 in q1"), (101, "a grade above 100"))
  rankings = "q1 Q0 d1 1 2 m\nq1 Q0 d2 2 1 m\n"
  answers = "q1 0 d1 3\nq1 0 d2 0\nq1 0 d1 {grade}\n"
  refusal = refused("answers, line 3: nDCG can't use {problem}")
  on_empty_disk(() => {
    expect score_files(rankings, answers, "-m nDCG@3") == refusal
    expect explain_files(rankings, answers, "method MAP nDCG\nm 1.0 1.0\n") == refusal
    expect score_files(rankings, answers, "-m MAP@3")
      == CommandResult { stdout: "method  MAP@3\nm       1.000\n" }
    expect explain_files(rankings, answers, "method MAP nDCG\nm 1.0 -\n").exit_code == 0
  })
}

test "a column of dashes reports nothing" with scenarios {
  reported = "method nDCG@3 MAP@2\nbm25 - 0.517\ndense - 0.350\n"
  on_empty_disk(() => {
    expect explain_files(paper_rankings, paper_answers + "q1 0 d1 1\n", reported) == CommandResult {
      stdout: """
        Reproduced. Every printed digit is matched by 2 of 240 combinations:

        ties     empty  duplicates  averaging  divisor
        average  zero   keep-best   per-query  capped
        average  zero   keep-all    per-query  capped

        Under the corrected conventions (average, zero, keep-best, per-query, all-correct):

        method  metric  published  corrected
        bm25    MAP@2   0.517      0.417
        dense   MAP@2   0.350      0.300

        The winning method:

        metric  published  corrected  winner
        MAP@2   bm25       bm25       same

        """,
    }
  })
}

test "each new switch changes only its own metrics" with scenarios {
  switches = "-m nDCG@3 -m MAP@2 -m MAP@10 -m MAP -m R@2 --gain exponential --ideal retrieved --divisor capped"
  on_empty_disk(() => {
    expect score_files(four_results, five_grades, switches) == CommandResult {
      stdout: """
        method  nDCG@3  MAP@2  MAP@10  MAP    R@2
        m       0.440   0.250  0.479   0.479  0.250

        """,
    }
  })
}

test "a tie that straddles the cutoff gets the mean of its orders" with scenarios {
  rankings = "q1 Q0 d1 1 9 m\nq1 Q0 d2 2 5 m\nq1 Q0 d3 3 5 m\nq1 Q0 d4 4 5 m\n"
  on_empty_disk(() => {
    expect score_files(rankings, "q1 0 d2 1\nq1 0 d4 3\n", "-m nDCG@2 -m MRR@2 -m MAP@3 --places 4")
      == CommandResult { stdout: "method  nDCG@2  MRR@2   MAP@3\nm       0.2317  0.3333  0.3333\n" }
  })
}

test "a retrieved ideal has every copy that's kept, and pools with the other queries'"
    with scenarios {
  rankings = """
    q1 Q0 d1 1 5 m
    q1 Q0 d2 2 5 m
    q1 Q0 d2 3 4 m
    q2 Q0 d1 1 2 m
    q2 Q0 d2 2 1 m
    q3 Q0 d9 1 1 m

    """
  answers = "q1 0 d1 1\nq1 0 d2 2\nq1 0 d3 3\nq2 0 d2 1\nq3 0 d1 2\n"
  switches = "--ties best-case --duplicates keep-all --averaging pooled --ideal retrieved"
  on_empty_disk(() => {
    expect score_files(rankings, answers, "-m nDCG@3 {switches} --places 4")
      == CommandResult { stdout: "method  nDCG@3\nm       0.8950\n" }
  })
}

// Three queries score exactly a third, and the fourth retrieves nothing correct but isn't skipped.
test "an nDCG that's truly 0.25 is exactly halfway" with scenarios {
  var rankings = ""
  for query in 1..=3 {
    for rank in 1..=7 { rankings.add("q{query} Q0 d{rank} {rank} {8 - rank} deep\n") }
  }

  rankings.add("q4 Q0 d1 1 1 deep\n")
  answers = "q1 0 d7 2\nq2 0 d7 1\nq3 0 d7 3\nq4 0 d7 1\n"
  switches = "-m nDCG@10 --empty skip-no-answers --ideal retrieved --places 1"
  on_empty_disk(() => {
    expect score_files(rankings, answers, switches)
      == CommandResult { stdout: "method  nDCG@10\ndeep    0.3\n" }
    result = explain_files(rankings, answers, "method nDCG@10\ndeep {each("0.2", "0.3")}\n")
    expect plain_lines(result.stdout)[2]
      == "average zero keep-best per-query linear judged exactly halfway: deep nDCG@10"
  })
}

test "explain traces an nDCG to its gain, and blames that for the winner" with scenarios {
  reported = "method  nDCG@3  MRR@2\nbm25    0.460   0.567\ndense   0.476   0.500\n"
  on_empty_disk(() => {
    expect explain_files(paper_rankings, paper_answers, reported) == CommandResult {
      stdout: """
        Reproduced. Every printed digit is matched by 2 of 720 combinations:

        ties     empty  duplicates  averaging  gain         ideal
        average  zero   keep-best   per-query  exponential  judged
        average  zero   keep-all    per-query  exponential  judged

        Under the corrected conventions (average, zero, keep-best, per-query, linear, judged):

        method  metric  published  corrected
        bm25    nDCG@3  0.460      0.505
        bm25    MRR@2   0.567      0.567
        dense   nDCG@3  0.476      0.467
        dense   MRR@2   0.500      0.500

        The winning method:

        metric  published  corrected  winner
        nDCG@3  dense      bm25       changes
        MRR@2   bm25       bm25       same

        Quirks that are enough to change the winner on their own:

        quirk               metric  winner
        --gain exponential  nDCG@3  dense

        """,
    }
  })
}

const partial_rankings = "q1 Q0 d1 1 9 x\nq2 Q0 d2 1 9 y\nq2 Q0 d1 2 8 y\n"
const whole_answers = "q1 0 d1 1\nq2 0 d1 1\nq3 0 d1 3\nq3 0 d2 1\nq4 0 d1 0\n"

test "queries that a method didn't rank are in its pool" with scenarios {
  switches = "-m nDCG@10 -m MAP@1 -m MRR --empty skip-no-answers --averaging pooled "
    + "--gain exponential --divisor capped"
  on_empty_disk(() => {
    expect score_files(partial_rankings, whole_answers, switches) == CommandResult {
      stdout: """
        method  nDCG@10  MAP@1  MRR
        x       0.104    0.333  0.333
        y       0.066    0.000  0.167

        """,
    }
  })
}

test "explain counts those queries too" with scenarios {
  reported = "method MRR MAP\nx 0.333 0.250\ny 0.167 0.125\n"
  on_empty_disk(() => {
    expect explain_files(partial_rankings, whole_answers, reported, "--brief") == CommandResult {
      stdout: """
        Reproduced. Every printed digit is matched by 15 of 120 combinations:

        ties  empty            duplicates  averaging
        any   skip-no-answers  any         pooled

        Under the corrected conventions (average, zero, keep-best, per-query):

        method  metric  published  corrected
        x       MRR     0.333      0.250
        x       MAP     0.250      0.250
        y       MRR     0.167      0.125
        y       MAP     0.125      0.125

        The winning method:

        metric  published  corrected  winner
        MRR     x          x          same
        MAP     x          x          same

        """,
    }
  })
}

test "only an nDCG is refused for more than 20 digits after the point" with scenarios {
  name = each("nDCG", "nDCG@3")
  unit = each("", "%")
  most = "0.{"5".repeat(20)}"
  problem = "{name} can't have more than 20 digits after the point"
  on_empty_disk(() => {
    expect score_files(four_results, five_grades, "-m MAP -m {name} --places 21")
      == refused(problem)
    expect score_files(four_results, five_grades, "-m MAP@3 -m MRR@3 --places 21").exit_code == 0
    expect explain_files(four_results, five_grades, "method {name}\nm {most}0{unit}\n")
      == refused("table, line 2: {problem}")
    reported = "method {name} MAP@3\nm {most}{unit} {most}0{unit}\n"
    expect explain_files(four_results, five_grades, reported).exit_code == 1
  })
}

const tied_rankings =
  "q1 Q0 d1 1 9 m\nq1 Q0 d2 2 9 m\nq1 Q0 d3 3 7 m\nq2 Q0 d1 1 5 m\nq2 Q0 d2 2 4 m\n"

const tied_answers = "q1 0 d2 1\nq1 0 d3 3\nq1 0 d4 2\nq2 0 d2 1\n"

test "--brief folds the matches, and still counts combinations" with scenarios {
  reported = "method MRR MAP\nm 0.750 0.528\n"
  on_empty_disk(() => {
    expect explain_files(tied_rankings, tied_answers, reported, "--brief") == CommandResult {
      stdout: """
        Reproduced. Every printed digit is matched by 24 of 120 combinations:

        ties                   empty  duplicates  averaging
        document-id/best-case  any    any         per-query

        Under the corrected conventions (average, zero, keep-best, per-query):

        method  metric  published  corrected
        m       MRR     0.750      0.625
        m       MAP     0.528      0.486

        The winning method:

        metric  published  corrected  winner
        MRR     m          m          same
        MAP     m          m          same

        """,
    }
  })
}

test "a switch that doesn't matter says any" with scenarios {
  reported = "method MRR nDCG\nm 0.50 0.63\n"
  on_empty_disk(() => {
    expect explain_files(two_results, "q1 0 d2 1\n", reported, "--brief") == CommandResult {
      stdout: """
        Reproduced. Every printed digit is matched by 720 of 720 combinations:

        ties  empty  duplicates  averaging  gain  ideal
        any   any    any         any        any   any

        Under the corrected conventions (average, zero, keep-best, per-query, linear, judged):

        method  metric  published  corrected
        m       MRR     0.50       0.50
        m       nDCG    0.63       0.63

        The winning method:

        metric  published  corrected  winner
        MRR     m          m          same
        nDCG    m          m          same

        """,
    }
  })
}

test "a folded cell's values are in README.md's order" with scenarios {
  reported = "method  nDCG@3  MAP@2\nm       0.535   0.375\n"
  on_empty_disk(() => {
    expect explain_files(tied_rankings, tied_answers, reported, "--brief") == CommandResult {
      stdout: """
        Reproduced. Every printed digit is matched by 24 of 1440 combinations:

        ties                   empty  duplicates  averaging  gain         ideal   divisor
        file-order/worst-case  any    any         per-query  exponential  judged  capped

        Under the corrected conventions (average, zero, keep-best, per-query, linear, judged, all-correct):

        method  metric  published  corrected
        m       nDCG@3  0.535      0.559
        m       MAP@2   0.375      0.375

        The winning method:

        metric  published  corrected  winner
        nDCG@3  m          m          same
        MAP@2   m          m          same

        """,
    }
  })
}

test "matches that rest on an exact half are folded apart from the others" with scenarios {
  rankings = "q1 Q0 d1 1 9 m\nq1 Q0 d2 2 8 m\nq1 Q0 d3 3 5 m\nq1 Q0 d4 4 5 m\n"
  reported = "method MRR\nm 0.3\n"
  on_empty_disk(() => {
    expect explain_files(rankings, "q1 0 d4 1\n", reported, "--brief") == CommandResult {
      stdout: """
        Reproduced. Every printed digit is matched by 120 of 120 combinations:

        ties                           empty  duplicates  averaging
        average/document-id/best-case  any    any         any
        file-order/worst-case          any    any         any        exactly halfway: m MRR

        Under the corrected conventions (average, zero, keep-best, per-query):

        method  metric  published  corrected
        m       MRR     0.3        0.3

        The winning method:

        metric  published  corrected  winner
        MRR     m          m          same

        """,
    }
  })
}

test "the closest combinations are folded by the scores that they miss" with scenarios {
  reported = "method MRR MAP\nm 0.750 0.900\n"
  on_empty_disk(() => {
    expect explain_files(tied_rankings, tied_answers, reported, "--brief") == CommandResult {
      exit_code: 1,
      stdout: """
        Not reproduced. None of the 120 combinations matches every printed digit.
        The closest match 1 of the 2 scores:

        ties                   empty  duplicates  averaging
        document-id/best-case  any    any         per-query  m MAP is 0.528, not 0.900
        document-id/best-case  any    any         pooled     m MAP is 0.542, not 0.900

        Under the corrected conventions (average, zero, keep-best, per-query):

        method  metric  published  corrected
        m       MRR     0.750      0.625
        m       MAP     0.900      0.486

        The winning method:

        metric  published  corrected  winner
        MRR     m          m          same
        MAP     m          m          same

        """,
    }
  })
}

test "--brief has nothing to fold if no score is matched" with scenarios {
  reported = "method MRR\nm 0.90\n"
  on_empty_disk(() => {
    expect explain_files(two_results, "q1 0 d2 1\n", reported, "--brief") == CommandResult {
      exit_code: 1,
      stdout: """
        Not reproduced. None of the 120 combinations matches every printed digit.
        None matches even one score.

        Under the corrected conventions (average, zero, keep-best, per-query):

        method  metric  published  corrected
        m       MRR     0.90       0.50

        The winning method:

        metric  published  corrected  winner
        MRR     m          m          same

        """,
    }
  })
}

// The MRR is 0.5 if `a` loses its tie, or if only its last copy is kept. One row for all of those
// would say `any` in every column, though 48 of the combinations give another score.
test "--brief keeps rows apart where one would list combinations that don't belong" with scenarios {
  rankings = "q Q0 a 1 9 m\nq Q0 b 2 9 m\nq Q0 a 3 1 m\nq Q0 a 1 1 n\n"
  (score, note) = each(("1.00", ""), ("0.90", " n MRR is 1.00, not 0.90"))
  on_empty_disk(() => {
    result = explain_files(rankings, "q 0 a 1\n", "method MRR\nm 0.50\nn {score}\n", "--brief")
    expect plain_lines(result.stdout.split_text("\n\n").list()[1]) == [
      "ties empty duplicates averaging",
      "average/file-order/best-case any keep-last any{note}",
      "document-id/worst-case any any any{note}",
    ]
  })
}

test "score refuses --brief" with scenarios {
  on_empty_disk(() => {
    expect score_files(two_results, "q1 0 d2 1\n", "--brief")
      == refused("unknown option --brief (see --help)")
  })
}

test "a winner that only rounding changes is marked, and its quirks are still listed"
    with scenarios {
  with_example(() => {
    write_file("table", "method P@5\nvotes 0.4\nfusion 0.425\n")
    result = run_command("explain rankings answers table")
    lines = plain_lines(result.stdout)
    expect result.exit_code == 0 and lines.has("P@5 fusion votes changes (rounding only)")
    expect lines.count(line => line.starts_with("--")) == 3
  })
}

test "so is a tie that only rounding makes" with scenarios {
  rankings = """
    q1 Q0 d2 1 9 x
    q1 Q0 d1 2 8 x
    q2 Q0 d2 1 9 x
    q2 Q0 d3 2 8 x
    q2 Q0 d1 3 7 x
    q1 Q0 d2 1 9 y
    q1 Q0 d1 2 8 y
    q2 Q0 d2 1 9 y
    q2 Q0 d3 2 8 y
    q2 Q0 d4 3 7 y
    q2 Q0 d1 4 6 y

    """
  on_empty_disk(() => {
    expect explain_files(
      rankings,
      "q1 0 d1 1\nq2 0 d1 1\n",
      "method MRR\nx 0.4\ny 0.4\n",
      "--brief",
    )
      == CommandResult {
        stdout: """
          Reproduced. Every printed digit is matched by 120 of 120 combinations:

          ties  empty  duplicates  averaging
          any   any    any         any

          Under the corrected conventions (average, zero, keep-best, per-query):

          method  metric  published  corrected
          x       MRR     0.4        0.4
          y       MRR     0.4        0.4

          The winning method:

          metric  published  corrected  winner
          MRR     x = y      x          the tie differs (rounding only)

          """,
      }
  })
}

// The exact scores are 0.25 and 0.2.
test "an exact half counts as reproduced for that mark" with scenarios {
  rankings = four_results + four_results.replace(" m", " n") + "q1 Q0 d5 5 10 n\n"
  on_empty_disk(() => {
    for (score, note) in [("0.2", " (rounding only)"), ("0.20", "")] {
      result = explain_files(rankings, "q1 0 d4 1\n", "method MRR\nm {score}\nn 0.2\n")
      expect plain_lines(result.stdout).has("MRR m = n m the tie differs{note}")
    }
  })
}

test "that mark goes by the metric's own scores, whatever the rest of the table does"
    with scenarios {
  rankings = """
    q1 Q0 d1 1 9 x
    q2 Q0 d2 1 9 x
    q2 Q0 d3 2 8 x
    q2 Q0 d1 3 7 x
    q1 Q0 d1 1 9 y
    q2 Q0 d2 1 9 y
    q2 Q0 d3 2 8 y
    q2 Q0 d4 3 7 y
    q2 Q0 d1 4 6 y

    """
  answers = "q1 0 d1 1\nq2 0 d1 1\nq3 0 d1 1\n"
  reported = "method MRR P@3\nx 0.4 0.10\ny 0.417 0.11\n"
  on_empty_disk(() => {
    expect explain_files(rankings, answers, reported, "--brief") == CommandResult {
      exit_code: 1,
      stdout: """
        Not reproduced. None of the 120 combinations matches every printed digit.
        The closest match 3 of the 4 scores:

        ties  empty                 duplicates  averaging
        any   zero/skip-no-answers  any         any        x P@3 is 0.22, not 0.10

        Under the corrected conventions (average, zero, keep-best, per-query):

        method  metric  published  corrected
        x       MRR     0.4        0.4
        x       P@3     0.10       0.22
        y       MRR     0.417      0.417
        y       P@3     0.11       0.11

        The winning method:

        metric  published  corrected  winner
        MRR     y          x          changes (rounding only)
        P@3     y          x          changes

        """,
    }
  })
}
