import random
import server/scenarios { CommandResult, run_command, write_file }
import ./helpers { PlainMethod, combinations_for, every_combination }
import ./model { model_score }
import ./model_brief { check_folded_list }
import ./model_report { Reported, expected_report, hundredths_of, two_places }
import ./model_warnings {
  expected_warnings, percent_warning, rising_warning, tied_warning, unlisted_warning,
}
import ./study { Study }

pub const example_rankings: [u8] = embed "../example/rankings.txt"
pub const example_answers: [u8] = embed "../example/answers.txt"
pub const example_table: [u8] = embed "../example/published.txt"

// One query, whose results are d1, d2 and so on, best first.
pub const two_results = "q1 Q0 d1 1 9 m\nq1 Q0 d2 2 8 m\n"
pub const four_results = "q1 Q0 d1 1 9 m\nq1 Q0 d2 2 8 m\nq1 Q0 d3 3 7 m\nq1 Q0 d4 4 6 m\n"

pub fn on_empty_disk(scene: fn()) { scenarios.run(main, autostart: false, scene) }

// The disk begins with the files rankings, answers and table, from example/.
pub fn with_example(scene: fn()) {
  scenarios.run(
    main,
    autostart: false,
    files: [("rankings", example_rankings), ("answers", example_answers), ("table", example_table)],
    scene,
  )
}

pub fn score_files(rankings: Str, answers: Str, switches: Str) -> CommandResult {
  write_file("r", rankings)
  write_file("a", answers)
  run_command("score r a {switches}")
}

pub fn explain_files(
  rankings: Str,
  answers: Str,
  reported: Str,
  switches: Str = "",
) -> CommandResult {
  write_file("r", rankings)
  write_file("a", answers)
  write_file("t", reported)
  run_command("explain r a t {switches}")
}

pub fn write_study(drawn: Study) {
  write_file("rankings", drawn.rankings())
  write_file("answers", drawn.answers())
}

pub fn switches_for(chosen: Conventions) -> Text {
  switches = "--ties {chosen.ties.name} --empty {chosen.empty.name} "
    + "--duplicates {chosen.duplicates.name} --averaging {chosen.averaging.name}"
  switches.replace("_", "-")
}

pub fn refused(message: Str) -> CommandResult {
  CommandResult { exit_code: 2, stderr: "rescore: {message}\n" }
}

// The lines that aren't blank, with single spaces between their words.
pub fn plain_lines(text: Str) -> List<Text> {
  text.lines().filter(line => not line.is_blank()).map(line => line.words().list().join(" "))
}

// The plain model's table of MAP, to two places.
pub fn expected_scores(methods: [PlainMethod], chosen: Conventions) -> List<Text> {
  rows = methods.map(method => {
    (top, bottom) = model_score(method.queries, :average_precision, chosen)
    "{method.name} {two_places(hundredths_of(top, bottom))}"
  })

  ["method MAP"] + rows
}

// Takes what `explain` gave without --brief. With it, only the list of combinations may differ.
pub fn check_brief(full: CommandResult) {
  brief = run_command("explain rankings answers table --brief")
  var paragraphs = brief.stdout.split_text("\n\n").list()
  if not full.stdout.contains("None matches even one score.") {
    full_list = full.stdout.split_text("\n\n").list()[1]
    check_folded_list(paragraphs[1], full_list)
    paragraphs[1] = full_list
  }

  expect CommandResult { ..brief, stdout: paragraphs.join("\n\n") } == full
}

test "a query that wasn't judged is left out, with a warning" with scenarios {
  with_example(() => {
    write_file("few", "\u{feff}q1 Q0 d02 1 1 m\nq99 Q0 d02 1 1 m\n")
    expect run_command("score few answers -m MRR") == CommandResult {
      stdout: "method  MRR\nm       0.125\n",
      stderr: "rescore: left out 1 query that the answers don't mention, starting with q99\n",
    }
  })
}

test "the warning counts each query that was left out once" with scenarios {
  with_example(() => {
    write_file("few", "q98 Q0 a 1 1 m\nq99 Q0 a 1 1 m\nq99 Q0 a 1 1 n\n")
    expect run_command("score few answers").stderr
      == "rescore: left out 2 queries that the answers don't mention, starting with q98\n"
        + unlisted_warning("m")
        + unlisted_warning("n")
  })
}

fn with_rank_and_score_swapped(text: [u8]) -> Text {
  text.utf8_lossy()
    .lines()
    .map(line => {
      var fields = line.words().list()
      fields.swap(3, 4)
      fields.join(" ") + "\n"
    })
    .join("")
}

test "swapped RANK and SCORE columns are warned of, and their table is still traced"
    with scenarios {
  swapped = with_rank_and_score_swapped(example_rankings)
  warnings =
    rising_warning("bm25", 8, 8) + rising_warning("fusion", 7, 7) + rising_warning("votes", 8, 8)
  with_example(() => {
    write_file("rankings", swapped)
    scored = run_command("score rankings answers -m MRR")
    expect scored.exit_code == 0 and plain_lines(scored.stdout).has("bm25 0.556")
    expect scored.stderr == warnings

    write_file("table", Lab.old_table(swapped, example_answers.utf8_lossy()))
    explained = run_command("explain rankings answers table")
    expect explained.exit_code == 0 and explained.stderr == warnings
    expect plain_lines(explained.stdout)
      .any(line => line.starts_with("best-case skip-no-results keep-all pooled"))
  })
}

// Runs `score` for MRR on files with these contents.
fn score_mrr(rankings: Str, answers: Str, switches: Str = "") -> CommandResult {
  score_files(rankings, answers, "-m MRR {switches}")
}

test "one query is enough for a warning that scores rise" with scenarios {
  on_empty_disk(() => {
    expect score_mrr("q1 Q0 d1 9.5 1 m\nq1 Q0 d2 7.25 2 m\nq1 Q0 d3 4.0 3 m\n", "q1 0 d1 1\n")
      == CommandResult { stdout: "method  MRR\nm       0.333\n", stderr: rising_warning("m", 1, 1) }
  })
}

test "explain warns of scores that are distances" with scenarios {
  on_empty_disk(() => {
    write_file(
      "r",
      "q1 Q0 d1 1 9 bm25\nq1 Q0 d2 2 8 bm25\nq1 Q0 d1 1 0.1 dense\nq1 Q0 d2 2 0.4 dense\n",
    )
    write_file("a", "q1 0 d1 1\n")
    write_file("t", "method MRR\ndense 1.000\n")
    expect run_command("explain r a t") == CommandResult {
      exit_code: 1,
      stdout: """
        Not reproduced. None of the 120 combinations matches every printed digit.
        None matches even one score.

        Under the corrected conventions (average, zero, keep-best, per-query):

        method  metric  published  corrected
        dense   MRR     1.000      0.500

        The winning method:

        metric  published  corrected  winner
        MRR     dense      dense      same

        """,
      stderr: rising_warning("dense", 1, 1),
    }
  })
}

test "scores that rise in just half of the queries aren't warned of" with scenarios {
  rankings = "q1 Q0 d1 1 1 m\nq1 Q0 d2 2 2 m\nq2 Q0 d1 1 2 m\nq2 Q0 d2 2 1 m\n"
  on_empty_disk(() => {
    expect score_mrr(rankings, "q1 0 d1 1\nq2 0 d1 1\n")
      == CommandResult { stdout: "method  MRR\nm       0.750\n" }
  })
}

test "only a query with two different scores counts, wherever its lines are" with scenarios {
  rankings = """
    q1 Q0 d1 1 1 m
    q2 Q0 d1 1 -2 m
    q1 Q0 d2 2 2 m
    q2 Q0 d2 2 -1 m
    q1 Q0 d3 3 2 m
    q3 Q0 d1 1 5 m
    q3 Q0 d2 2 4 m
    q4 Q0 d1 1 1 m
    q4 Q0 d2 2 1.0 m
    q5 Q0 d1 1 7 m

    """
  on_empty_disk(() => {
    expect score_mrr(rankings, "q1 0 d1 1\nq2 0 d1 1\nq3 0 d1 1\nq4 0 d1 1\nq5 0 d1 1\n")
      == CommandResult { stdout: "method  MRR\nm       0.717\n", stderr: rising_warning("m", 2, 3) }
  })
}

test "a repeated document's lower score stops a query from rising" with scenarios {
  on_empty_disk(() => {
    expect score_mrr("q1 Q0 d1 1 1 m\nq1 Q0 d2 2 2 m\nq1 Q0 d1 3 0 m\n", "q1 0 d1 1\n")
      == CommandResult { stdout: "method  MRR\nm       0.500\n" }
  })
}

test "scores that are the same float neither rise nor fall" with scenarios {
  (low, high) = each(("1e999", "2e999"), ("1e-400", "2e-400"), ("-0.0", "0"))
  on_empty_disk(() => {
    expect score_mrr("q Q0 a 1 {low} m\nq Q0 b 2 {high} m\n", "q 0 a 1\n")
      == CommandResult { stdout: "method  MRR\nm       0.750\n", stderr: tied_warning("m") }
    expect score_mrr("q Q0 c 1 -1 m\nq Q0 b 2 {high} m\nq Q0 a 3 {low} m\n", "q 0 a 1\n")
      == CommandResult { stdout: "method  MRR\nm       0.750\n", stderr: rising_warning("m", 1, 1) }
  })
}

test "a run whose order is only in RANK is warned of" with scenarios {
  on_empty_disk(() => {
    expect score_mrr("q1 Q0 d1 1 0 m\nq1 Q0 d2 2 0 m\n", "q1 0 d1 1\n")
      == CommandResult { stdout: "method  MRR\nm       0.750\n", stderr: tied_warning("m") }
  })
}

test "different scores in other queries, or in one that's left out, don't silence that warning"
    with scenarios {
  rankings = "q1 Q0 d1 1 1 m\nq1 Q0 d2 2 1.0 m\nq2 Q0 d1 1 7 m\nq9 Q0 d1 1 2 m\nq9 Q0 d2 2 1 m\n"
  on_empty_disk(() => {
    expect explain_files(rankings, "q1 0 d1 1\nq2 0 d1 1\n", "method MRR\nm 0.875\n", "--brief")
      == CommandResult {
        stdout: """
          Reproduced. Every printed digit is matched by 24 of 120 combinations:

          ties     empty  duplicates  averaging
          average  any    any         any

          Under the corrected conventions (average, zero, keep-best, per-query):

          method  metric  published  corrected
          m       MRR     0.875      0.875

          The winning method:

          metric  published  corrected  winner
          MRR     m          m          same

          """,
        stderr: "rescore: left out 1 query that the answers don't mention, starting with q9\n"
          + tied_warning("m"),
      }
  })
}

test "one query with two different scores silences it, even for one document" with scenarios {
  rankings = "q1 Q0 d1 1 0 m\nq1 Q0 d2 2 0 m\nq2 Q0 d1 1 2 m\nq2 Q0 {each("d1", "d2")} 2 1 m\n"
  on_empty_disk(() => {
    expect score_mrr(rankings, "q1 0 d1 1\nq2 0 d1 1\n")
      == CommandResult { stdout: "method  MRR\nm       0.875\n" }
  })
}

test "copies of one document don't need an order" with scenarios {
  on_empty_disk(() => {
    expect score_mrr("q1 Q0 d1 1 0 m\nq1 Q0 d1 2 0 m\nq2 Q0 d2 1 0 m\n", "q1 0 d1 1\nq2 0 d2 1\n")
      == CommandResult { stdout: "method  MRR\nm       1.000\n" }
  })
}

test "both commands warn as the plain model does, and print what they otherwise would" (seed: u64)
    with scenarios {
  var rng = random.new(seed)
  var drawn = Study.draw(edit rng, 5)
  if rng.below(2) == 0 { drawn.flatten(edit rng) }
  drawn.reorder(edit rng)
  drawn.misspell(edit rng)
  if rng.below(3) == 0 { drawn.leave_out_a_query(edit rng) }
  chosen = every_combination()[rng.below(120)]
  methods = drawn.methods()
  on_empty_disk(() => {
    write_study(drawn)
    scored = run_command("score rankings answers -m MAP --places 2 {switches_for(chosen)}")
    expect scored.stderr == expected_warnings(drawn)
    expect scored.exit_code == 0 and plain_lines(scored.stdout) == expected_scores(methods, chosen)

    // The table reports only the first method.
    reported = [Reported { method: 0, metric: :reciprocal_rank, hundredths: rng.below(2) * 100 }]
    write_file("table", "method MRR\n{methods[0].name} {two_places(reported[0].hundredths)}\n")
    expected = expected_report(methods, reported)
    explained = run_command("explain rankings answers table")
    expect explained.stderr == expected_warnings(drawn)
    expect plain_lines(explained.stdout) == expected
    expect explained.exit_code == if expected[0].starts_with("Reproduced") { 0 } else { 1 }
    check_brief(explained)
  })
}

test "answers that spell their ids differently are warned of" with scenarios {
  warnings = unlisted_warning("bm25") + unlisted_warning("fusion") + unlisted_warning("votes")
  with_example(() => {
    write_file("answers", example_answers.replace("d", "D"))
    expect run_command("score rankings answers -m MRR") == CommandResult {
      stdout: "method  MRR\nbm25    0.000\nfusion  0.000\nvotes   0.000\n",
      stderr: warnings,
    }

    explained = run_command("explain rankings answers table")
    expect explained.exit_code == 1 and explained.stderr == warnings
  })
}

test "a document that's only listed for another query doesn't meet the answers" with scenarios {
  rankings = "q1 Q0 d1 1 2 new\nq2 Q0 d2 1 2 new\nq1 Q0 D1 1 2 old\nq1 Q0 d2 2 1 old\n"
  on_empty_disk(() => {
    expect score_mrr(rankings, "q1 0 d1 1\nq2 0 d2 1\n") == CommandResult {
      stdout: "method  MRR\nnew     1.000\nold     0.000\n",
      stderr: unlisted_warning("old"),
    }
  })
}

test "a result that's listed as wrong does meet the answers" with scenarios {
  on_empty_disk(() => {
    expect score_mrr("q1 Q0 d2 1 2 m\nq1 Q0 d3 2 1 m\n", "q1 0 d1 1\nq1 0 d2 {each(0, -1)}\n")
      == CommandResult { stdout: "method  MRR\nm       0.000\n" }
  })
}

test "a method whose queries the answers never mention is warned of" with scenarios {
  on_empty_disk(() => {
    expect score_mrr("1 Q0 d1 1 2 m\n", "q1 0 d1 1\n", "--empty skip-no-results") == CommandResult {
      stdout: "method  MRR\nm       -\n",
      stderr: "rescore: left out 1 query that the answers don't mention, starting with 1\n"
        + unlisted_warning("m"),
    }
  })
}

test "ids meet only if they're the same bytes" with scenarios {
  on_empty_disk(() => {
    expect score_mrr("q Q0 \u{e9} 1 1 m\n", "q 0 e\u{301} 1\n")
      == CommandResult { stdout: "method  MRR\nm       0.000\n", stderr: unlisted_warning("m") }
  })
}

// Each method earns both warnings, and one query is left out.
const doubtful_rankings = "q Q0 x 1 1 n\nq Q0 y 2 2 n\nq Q0 x 1 1 m\nq Q0 y 2 2 m\nz Q0 a 1 1 m\n"

test "the warnings follow the one on left-out queries, a method at a time" with scenarios {
  on_empty_disk(() => {
    expect score_mrr(doubtful_rankings, "q 0 a 1\n").stderr
      == "rescore: left out 1 query that the answers don't mention, starting with z\n"
        + rising_warning("m", 1, 1)
        + unlisted_warning("m")
        + rising_warning("n", 1, 1)
        + unlisted_warning("n")
  })
}

test "refused rankings or answers get no warning" with scenarios {
  on_empty_disk(() => {
    expect score_mrr(doubtful_rankings + "q Q0 a 1 nan o\n", "q 0 a 1\n")
      == refused("rankings: o's score for a in q isn't a number")
    expect score_mrr(doubtful_rankings, "q 0 a 1\nq 0 a 0\n")
      == refused("answers, line 2: the document is marked both right and wrong")
    expect score_mrr(doubtful_rankings, "") == refused("answers: there are no queries")
  })
}

const paper_rankings = """
  q1 Q0 d2 1 9 bm25
  q1 Q0 d3 2 8 bm25
  q1 Q0 d4 3 7 bm25
  q2 Q0 d1 1 3 bm25
  q2 Q0 d2 2 3 bm25
  q2 Q0 d3 3 3 bm25
  q2 Q0 d1 4 1 bm25
  q3 Q0 d1 1 1 bm25
  q4 Q0 d1 1 1 bm25
  q1 Q0 d1 1 9 dense
  q1 Q0 d5 2 8 dense
  q1 Q0 d4 3 7 dense
  q2 Q0 d2 1 3 dense
  q2 Q0 d1 2 2 dense
  q2 Q0 d3 3 1 dense
  q3 Q0 d1 1 1 dense

  """

const paper_answers = """
  q1 0 d1 3
  q1 0 d2 2
  q1 0 d3 2
  q1 0 d4 1
  q2 0 d1 2
  q2 0 d3 1
  q3 0 d1 1
  q4 0 d1 0
  q5 0 d1 1

  """

test "the divisor is tried only if the table reports a MAP@k" with scenarios {
  (scores, count) = each(("0.517 - -", 240), ("- 0.517 -", 120), ("- - 0.567", 120))
  on_empty_disk(() => {
    result = explain_files(paper_rankings, paper_answers, "method MAP@2 MAP MRR@2\nbm25 {scores}\n")
    expect result.stdout.contains(" {count} combinations")
    expect result.stdout.contains("all-correct") == (count == 240)
  })
}

const five_grades = "q1 0 d1 -1\nq1 0 d2 1\nq1 0 d3 3\nq1 0 d4 2\nq1 0 d5 3\n"

test "score takes the columns that papers print, in either case" with scenarios {
  on_empty_disk(() => {
    switches = "-m NDCG@3 -m ndcg -m mrr@1 -m MAP@2 --places 20"
    expect score_files(four_results, five_grades, switches) == CommandResult {
      stdout: """
        method  nDCG@3                  nDCG                    MRR@1                   MAP@2
        m       0.36161648742095498443  0.47320298005372575599  0.00000000000000000000  0.12500000000000000000

        """,
    }
  })
}

test "grades are refused only when an nDCG is asked for" with scenarios {
  (grade, problem) = each((1, "two different grades for d1 in q1"), (101, "a grade above 100"))
  rankings = "q1 Q0 d1 1 2 m\nq1 Q0 d2 2 1 m\n"
  answers = "q1 0 d1 3\nq1 0 d2 0\nq1 0 d1 {grade}\n"
  refusal = refused("answers, line 3: nDCG can't use {problem}")
  on_empty_disk(() => {
    expect score_files(rankings, answers, "-m nDCG@3") == refusal
    expect explain_files(rankings, answers, "method MAP nDCG\nm 1.0 1.0\n") == refusal
    expect score_files(rankings, answers, "-m MAP@3")
      == CommandResult { stdout: "method  MAP@3\nm       1.000\n" }
    expect explain_files(rankings, answers, "method MAP nDCG\nm 1.0 -\n").exit_code == 0
  })
}

test "a column of dashes reports nothing" with scenarios {
  reported = "method nDCG@3 MAP@2\nbm25 - 0.517\ndense - 0.350\n"
  on_empty_disk(() => {
    expect explain_files(paper_rankings, paper_answers + "q1 0 d1 1\n", reported) == CommandResult {
      stdout: """
        Reproduced. Every printed digit is matched by 2 of 240 combinations:

        ties     empty  duplicates  averaging  divisor
        average  zero   keep-best   per-query  capped
        average  zero   keep-all    per-query  capped

        Under the corrected conventions (average, zero, keep-best, per-query, all-correct):

        method  metric  published  corrected
        bm25    MAP@2   0.517      0.417
        dense   MAP@2   0.350      0.300

        The winning method:

        metric  published  corrected  winner
        MAP@2   bm25       bm25       same

        """,
    }
  })
}

test "each new switch changes only its own metrics" with scenarios {
  switches = "-m nDCG@3 -m MAP@2 -m MAP@10 -m MAP -m R@2 --gain exponential --ideal retrieved --divisor capped"
  on_empty_disk(() => {
    expect score_files(four_results, five_grades, switches) == CommandResult {
      stdout: """
        method  nDCG@3  MAP@2  MAP@10  MAP    R@2
        m       0.440   0.250  0.479   0.479  0.250

        """,
    }
  })
}

test "a tie that straddles the cutoff gets the mean of its orders" with scenarios {
  rankings = "q1 Q0 d1 1 9 m\nq1 Q0 d2 2 5 m\nq1 Q0 d3 3 5 m\nq1 Q0 d4 4 5 m\n"
  on_empty_disk(() => {
    expect score_files(rankings, "q1 0 d2 1\nq1 0 d4 3\n", "-m nDCG@2 -m MRR@2 -m MAP@3 --places 4")
      == CommandResult { stdout: "method  nDCG@2  MRR@2   MAP@3\nm       0.2317  0.3333  0.3333\n" }
  })
}

test "a retrieved ideal has every copy that's kept, and pools with the other queries'"
    with scenarios {
  rankings = """
    q1 Q0 d1 1 5 m
    q1 Q0 d2 2 5 m
    q1 Q0 d2 3 4 m
    q2 Q0 d1 1 2 m
    q2 Q0 d2 2 1 m
    q3 Q0 d9 1 1 m

    """
  answers = "q1 0 d1 1\nq1 0 d2 2\nq1 0 d3 3\nq2 0 d2 1\nq3 0 d1 2\n"
  switches = "--ties best-case --duplicates keep-all --averaging pooled --ideal retrieved"
  on_empty_disk(() => {
    expect score_files(rankings, answers, "-m nDCG@3 {switches} --places 4")
      == CommandResult { stdout: "method  nDCG@3\nm       0.8950\n" }
  })
}

// Three queries score exactly a third, and the fourth retrieves nothing correct but isn't skipped.
test "an nDCG that's truly 0.25 is exactly halfway" with scenarios {
  var rankings = ""
  for query in 1..=3 {
    for rank in 1..=7 { rankings.add("q{query} Q0 d{rank} {rank} {8 - rank} deep\n") }
  }

  rankings.add("q4 Q0 d1 1 1 deep\n")
  answers = "q1 0 d7 2\nq2 0 d7 1\nq3 0 d7 3\nq4 0 d7 1\n"
  switches = "-m nDCG@10 --empty skip-no-answers --ideal retrieved --places 1"
  on_empty_disk(() => {
    expect score_files(rankings, answers, switches)
      == CommandResult { stdout: "method  nDCG@10\ndeep    0.3\n" }
    result = explain_files(rankings, answers, "method nDCG@10\ndeep {each("0.2", "0.3")}\n")
    expect plain_lines(result.stdout)[2]
      == "average zero keep-best per-query linear judged exactly halfway: deep nDCG@10"
  })
}

test "explain traces an nDCG to its gain, and blames that for the winner" with scenarios {
  reported = "method  nDCG@3  MRR@2\nbm25    0.460   0.567\ndense   0.476   0.500\n"
  on_empty_disk(() => {
    expect explain_files(paper_rankings, paper_answers, reported) == CommandResult {
      stdout: """
        Reproduced. Every printed digit is matched by 2 of 720 combinations:

        ties     empty  duplicates  averaging  gain         ideal
        average  zero   keep-best   per-query  exponential  judged
        average  zero   keep-all    per-query  exponential  judged

        Under the corrected conventions (average, zero, keep-best, per-query, linear, judged):

        method  metric  published  corrected
        bm25    nDCG@3  0.460      0.505
        bm25    MRR@2   0.567      0.567
        dense   nDCG@3  0.476      0.467
        dense   MRR@2   0.500      0.500

        The winning method:

        metric  published  corrected  winner
        nDCG@3  dense      bm25       changes
        MRR@2   bm25       bm25       same

        Quirks that are enough to change the winner on their own:

        quirk               metric  winner
        --gain exponential  nDCG@3  dense

        """,
    }
  })
}

const partial_rankings = "q1 Q0 d1 1 9 x\nq2 Q0 d2 1 9 y\nq2 Q0 d1 2 8 y\n"
const whole_answers = "q1 0 d1 1\nq2 0 d1 1\nq3 0 d1 3\nq3 0 d2 1\nq4 0 d1 0\n"

test "queries that a method didn't rank are in its pool" with scenarios {
  switches = "-m nDCG@10 -m MAP@1 -m MRR --empty skip-no-answers --averaging pooled "
    + "--gain exponential --divisor capped"
  on_empty_disk(() => {
    expect score_files(partial_rankings, whole_answers, switches) == CommandResult {
      stdout: """
        method  nDCG@10  MAP@1  MRR
        x       0.104    0.333  0.333
        y       0.066    0.000  0.167

        """,
    }
  })
}

test "explain counts those queries too" with scenarios {
  reported = "method MRR MAP\nx 0.333 0.250\ny 0.167 0.125\n"
  on_empty_disk(() => {
    expect explain_files(partial_rankings, whole_answers, reported, "--brief") == CommandResult {
      stdout: """
        Reproduced. Every printed digit is matched by 15 of 120 combinations:

        ties  empty            duplicates  averaging
        any   skip-no-answers  any         pooled

        Under the corrected conventions (average, zero, keep-best, per-query):

        method  metric  published  corrected
        x       MRR     0.333      0.250
        x       MAP     0.250      0.250
        y       MRR     0.167      0.125
        y       MAP     0.125      0.125

        The winning method:

        metric  published  corrected  winner
        MRR     x          x          same
        MAP     x          x          same

        """,
    }
  })
}

test "only an nDCG is refused for more than 20 digits after the point" with scenarios {
  name = each("nDCG", "nDCG@3")
  unit = each("", "%")
  most = "0.{"5".repeat(20)}"
  problem = "{name} can't have more than 20 digits after the point"
  on_empty_disk(() => {
    expect score_files(four_results, five_grades, "-m MAP -m {name} --places 21")
      == refused(problem)
    expect score_files(four_results, five_grades, "-m MAP@3 -m MRR@3 --places 21").exit_code == 0
    expect explain_files(four_results, five_grades, "method {name}\nm {most}0{unit}\n")
      == refused("table, line 2: {problem}")
    reported = "method {name} MAP@3\nm {most}{unit} {most}0{unit}\n"
    expect explain_files(four_results, five_grades, reported).exit_code == 1
  })
}

const tied_rankings =
  "q1 Q0 d1 1 9 m\nq1 Q0 d2 2 9 m\nq1 Q0 d3 3 7 m\nq2 Q0 d1 1 5 m\nq2 Q0 d2 2 4 m\n"

const tied_answers = "q1 0 d2 1\nq1 0 d3 3\nq1 0 d4 2\nq2 0 d2 1\n"

test "--brief folds the matches, and still counts combinations" with scenarios {
  reported = "method MRR MAP\nm 0.750 0.528\n"
  on_empty_disk(() => {
    expect explain_files(tied_rankings, tied_answers, reported, "--brief") == CommandResult {
      stdout: """
        Reproduced. Every printed digit is matched by 24 of 120 combinations:

        ties                   empty  duplicates  averaging
        document-id/best-case  any    any         per-query

        Under the corrected conventions (average, zero, keep-best, per-query):

        method  metric  published  corrected
        m       MRR     0.750      0.625
        m       MAP     0.528      0.486

        The winning method:

        metric  published  corrected  winner
        MRR     m          m          same
        MAP     m          m          same

        """,
    }
  })
}

test "a switch that doesn't matter says any" with scenarios {
  reported = "method MRR nDCG\nm 0.50 0.63\n"
  on_empty_disk(() => {
    expect explain_files(two_results, "q1 0 d2 1\n", reported, "--brief") == CommandResult {
      stdout: """
        Reproduced. Every printed digit is matched by 720 of 720 combinations:

        ties  empty  duplicates  averaging  gain  ideal
        any   any    any         any        any   any

        Under the corrected conventions (average, zero, keep-best, per-query, linear, judged):

        method  metric  published  corrected
        m       MRR     0.50       0.50
        m       nDCG    0.63       0.63

        The winning method:

        metric  published  corrected  winner
        MRR     m          m          same
        nDCG    m          m          same

        """,
    }
  })
}

test "a folded cell's values are in README.md's order" with scenarios {
  reported = "method  nDCG@3  MAP@2\nm       0.535   0.375\n"
  on_empty_disk(() => {
    expect explain_files(tied_rankings, tied_answers, reported, "--brief") == CommandResult {
      stdout: """
        Reproduced. Every printed digit is matched by 24 of 1440 combinations:

        ties                   empty  duplicates  averaging  gain         ideal   divisor
        file-order/worst-case  any    any         per-query  exponential  judged  capped

        Under the corrected conventions (average, zero, keep-best, per-query, linear, judged, all-correct):

        method  metric  published  corrected
        m       nDCG@3  0.535      0.559
        m       MAP@2   0.375      0.375

        The winning method:

        metric  published  corrected  winner
        nDCG@3  m          m          same
        MAP@2   m          m          same

        """,
    }
  })
}

test "matches that rest on an exact half are folded apart from the others" with scenarios {
  rankings = "q1 Q0 d1 1 9 m\nq1 Q0 d2 2 8 m\nq1 Q0 d3 3 5 m\nq1 Q0 d4 4 5 m\n"
  reported = "method MRR\nm 0.3\n"
  on_empty_disk(() => {
    expect explain_files(rankings, "q1 0 d4 1\n", reported, "--brief") == CommandResult {
      stdout: """
        Reproduced. Every printed digit is matched by 120 of 120 combinations:

        ties                           empty  duplicates  averaging
        average/document-id/best-case  any    any         any
        file-order/worst-case          any    any         any        exactly halfway: m MRR

        Under the corrected conventions (average, zero, keep-best, per-query):

        method  metric  published  corrected
        m       MRR     0.3        0.3

        The winning method:

        metric  published  corrected  winner
        MRR     m          m          same

        """,
    }
  })
}

test "the closest combinations are folded by the scores that they miss" with scenarios {
  reported = "method MRR MAP\nm 0.750 0.900\n"
  on_empty_disk(() => {
    expect explain_files(tied_rankings, tied_answers, reported, "--brief") == CommandResult {
      exit_code: 1,
      stdout: """
        Not reproduced. None of the 120 combinations matches every printed digit.
        The closest match 1 of the 2 scores:

        ties                   empty  duplicates  averaging
        document-id/best-case  any    any         per-query  m MAP is 0.528, not 0.900
        document-id/best-case  any    any         pooled     m MAP is 0.542, not 0.900

        Under the corrected conventions (average, zero, keep-best, per-query):

        method  metric  published  corrected
        m       MRR     0.750      0.625
        m       MAP     0.900      0.486

        The winning method:

        metric  published  corrected  winner
        MRR     m          m          same
        MAP     m          m          same

        """,
    }
  })
}

test "--brief has nothing to fold if no score is matched" with scenarios {
  reported = "method MRR\nm 0.90\n"
  on_empty_disk(() => {
    expect explain_files(two_results, "q1 0 d2 1\n", reported, "--brief") == CommandResult {
      exit_code: 1,
      stdout: """
        Not reproduced. None of the 120 combinations matches every printed digit.
        None matches even one score.

        Under the corrected conventions (average, zero, keep-best, per-query):

        method  metric  published  corrected
        m       MRR     0.90       0.50

        The winning method:

        metric  published  corrected  winner
        MRR     m          m          same

        """,
    }
  })
}

// The MRR is 0.5 if `a` loses its tie, or if only its last copy is kept. One row for all of those
// would say `any` in every column, though 48 of the combinations give another score.
test "--brief keeps rows apart where one would list combinations that don't belong" with scenarios {
  rankings = "q Q0 a 1 9 m\nq Q0 b 2 9 m\nq Q0 a 3 1 m\nq Q0 a 1 1 n\n"
  (score, note) = each(("1.00", ""), ("0.90", " n MRR is 1.00, not 0.90"))
  on_empty_disk(() => {
    result = explain_files(rankings, "q 0 a 1\n", "method MRR\nm 0.50\nn {score}\n", "--brief")
    expect plain_lines(result.stdout.split_text("\n\n").list()[1]) == [
      "ties empty duplicates averaging",
      "average/file-order/best-case any keep-last any{note}",
      "document-id/worst-case any any any{note}",
    ]
  })
}

test "score refuses --brief" with scenarios {
  on_empty_disk(() => {
    expect score_files(two_results, "q1 0 d2 1\n", "--brief")
      == refused("unknown option --brief (see --help)")
  })
}

test "a winner that only rounding changes is marked, and its quirks are still listed"
    with scenarios {
  with_example(() => {
    write_file("table", "method P@5\nvotes 0.4\nfusion 0.425\n")
    result = run_command("explain rankings answers table")
    lines = plain_lines(result.stdout)
    expect result.exit_code == 0 and lines.has("P@5 fusion votes changes (rounding only)")
    expect lines.count(line => line.starts_with("--")) == 3
  })
}

test "so is a tie that only rounding makes" with scenarios {
  rankings = """
    q1 Q0 d2 1 9 x
    q1 Q0 d1 2 8 x
    q2 Q0 d2 1 9 x
    q2 Q0 d3 2 8 x
    q2 Q0 d1 3 7 x
    q1 Q0 d2 1 9 y
    q1 Q0 d1 2 8 y
    q2 Q0 d2 1 9 y
    q2 Q0 d3 2 8 y
    q2 Q0 d4 3 7 y
    q2 Q0 d1 4 6 y

    """
  on_empty_disk(() => {
    expect explain_files(
      rankings,
      "q1 0 d1 1\nq2 0 d1 1\n",
      "method MRR\nx 0.4\ny 0.4\n",
      "--brief",
    )
      == CommandResult {
        stdout: """
          Reproduced. Every printed digit is matched by 120 of 120 combinations:

          ties  empty  duplicates  averaging
          any   any    any         any

          Under the corrected conventions (average, zero, keep-best, per-query):

          method  metric  published  corrected
          x       MRR     0.4        0.4
          y       MRR     0.4        0.4

          The winning method:

          metric  published  corrected  winner
          MRR     x = y      x          the tie differs (rounding only)

          """,
      }
  })
}

// The exact scores are 0.25 and 0.2.
test "an exact half counts as reproduced for that mark" with scenarios {
  rankings = four_results + four_results.replace(" m", " n") + "q1 Q0 d5 5 10 n\n"
  on_empty_disk(() => {
    for (score, note) in [("0.2", " (rounding only)"), ("0.20", "")] {
      result = explain_files(rankings, "q1 0 d4 1\n", "method MRR\nm {score}\nn 0.2\n")
      expect plain_lines(result.stdout).has("MRR m = n m the tie differs{note}")
    }
  })
}

test "that mark goes by the metric's own scores, whatever the rest of the table does"
    with scenarios {
  rankings = """
    q1 Q0 d1 1 9 x
    q2 Q0 d2 1 9 x
    q2 Q0 d3 2 8 x
    q2 Q0 d1 3 7 x
    q1 Q0 d1 1 9 y
    q2 Q0 d2 1 9 y
    q2 Q0 d3 2 8 y
    q2 Q0 d4 3 7 y
    q2 Q0 d1 4 6 y

    """
  answers = "q1 0 d1 1\nq2 0 d1 1\nq3 0 d1 1\n"
  reported = "method MRR P@3\nx 0.4 0.10\ny 0.417 0.11\n"
  on_empty_disk(() => {
    expect explain_files(rankings, answers, reported, "--brief") == CommandResult {
      exit_code: 1,
      stdout: """
        Not reproduced. None of the 120 combinations matches every printed digit.
        The closest match 3 of the 4 scores:

        ties  empty                 duplicates  averaging
        any   zero/skip-no-answers  any         any        x P@3 is 0.22, not 0.10

        Under the corrected conventions (average, zero, keep-best, per-query):

        method  metric  published  corrected
        x       MRR     0.4        0.4
        x       P@3     0.10       0.22
        y       MRR     0.417      0.417
        y       P@3     0.11       0.11

        The winning method:

        metric  published  corrected  winner
        MRR     y          x          changes (rounding only)
        P@3     y          x          changes

        """,
    }
  })
}

test "percentages without their sign get a hint" with scenarios {
  reported = "method P@1 P@2 MRR\nm 100% 50.0 100.0\n"
  on_empty_disk(() => {
    expect explain_files(two_results, "q1 0 d1 1\n", reported, "--brief") == CommandResult {
      exit_code: 1,
      stdout: """
        Not reproduced. None of the 120 combinations matches every printed digit.
        The closest match 1 of the 3 scores:

        ties  empty  duplicates  averaging
        any   any    any         any        m P@2 is 0.5, not 50.0; m MRR is 1.0, not 100.0

        Under the corrected conventions (average, zero, keep-best, per-query):

        method  metric  published  corrected
        m       P@1     100%       100%
        m       P@2     50.0       0.5
        m       MRR     100.0      1.0

        The winning method:

        metric  published  corrected  winner
        P@1     m          m          same
        P@2     m          m          same
        MRR     m          m          same

        """,
      stderr: percent_warning("m", "P@2", "50.0"),
    }
  })
}

test "a score above 1 gets no hint if the table is reproduced" with scenarios {
  rankings = "q1 Q0 d1 1 9 m\nq1 Q0 d1 2 8 m\n"
  on_empty_disk(() => {
    expect explain_files(rankings, "q1 0 d1 1\n", "method R@2\nm 2.00\n", "--brief")
      == CommandResult {
        stdout: """
          Reproduced. Every printed digit is matched by 40 of 120 combinations:

          ties  empty  duplicates  averaging
          any   any    keep-all    any

          Under the corrected conventions (average, zero, keep-best, per-query):

          method  metric  published  corrected
          m       R@2     2.00       1.00

          The winning method:

          metric  published  corrected  winner
          R@2     m          m          same

          """,
      }
  })
}

// A score as a table may have it, and how the hint spells it if it calls for one.
table Spelling | word: Str                    | hinted: Str? {
  dash         | "-"                          | none
  fraction     | ".475"                       | none
  one          | "01.000"                     | none
  percentage   | "47.5%"                      | none
  over_a_whole | "150%"                       | none
  bare         | "47.5"                       | "47.5"
  whole        | "2"                          | "2"
  padded       | "007.50"                     | "7.50"
  barely_over  | "1.000000000000000000000001" | "1.000000000000000000000001"
}

// Nothing reproduces the last score. The rows aren't in the order of the methods' names.
test "the hint names the first score above 1, after every other warning" (
  scores: [Spelling; 4],
  has_mark: Bool,
) with scenarios {
  [a, b, c, d] = scores
  reported = "method map p@5 MRR\nn {a.word} {b.word} -\nm {c.word} {d.word} 0.9\n"
  mark = if has_mark { "\u{feff}" } else { "" }
  on_empty_disk(() => {
    usual = explain_files(doubtful_rankings, "{mark}q 0 a 1\n", "method MRR\nm 0.9\n").stderr
    expect usual.contains("byte-order mark") == has_mark

    var hint = ""
    for at, score in reverse scores {
      if score.hinted is some(word) {
        hint = percent_warning(["n", "m"][at / 2], ["MAP", "P@5"][at % 2], word)
      }
    }

    result = explain_files(doubtful_rankings, "{mark}q 0 a 1\n", reported)
    expect result.exit_code == 1 and result.stderr == usual + hint
  })
}
