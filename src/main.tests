import server/scenarios { CommandResult, run_command, write_file }
import ./helpers { PlainMethod, combinations_for, every_combination }
import ./model { model_score }
import ./model_brief { check_folded_list }
import ./model_report { Reported, expected_report, hundredths_of, two_places }
import ./study { Study }

pub const example_rankings: [u8] = embed "../example/rankings.txt"
pub const example_answers: [u8] = embed "../example/answers.txt"
pub const example_table: [u8] = embed "../example/published.txt"

// One query, whose results are d1, d2 and so on, best first.
pub const two_results = "q1 Q0 d1 1 9 m\nq1 Q0 d2 2 8 m\n"
pub const four_results = "q1 Q0 d1 1 9 m\nq1 Q0 d2 2 8 m\nq1 Q0 d3 3 7 m\nq1 Q0 d4 4 6 m\n"

pub fn on_empty_disk(scene: fn()) { scenarios.run(main, autostart: false, scene) }

// The disk begins with the files rankings, answers and table, from example/.
pub fn with_example(scene: fn()) {
  scenarios.run(
    main,
    autostart: false,
    files: [("rankings", example_rankings), ("answers", example_answers), ("table", example_table)],
    scene,
  )
}

pub fn score_files(rankings: Str, answers: Str, switches: Str) -> CommandResult {
  write_file("r", rankings)
  write_file("a", answers)
  run_command("score r a {switches}")
}

pub fn explain_files(
  rankings: Str,
  answers: Str,
  reported: Str,
  switches: Str = "",
) -> CommandResult {
  write_file("r", rankings)
  write_file("a", answers)
  write_file("t", reported)
  run_command("explain r a t {switches}")
}

pub fn write_study(drawn: Study) {
  write_file("rankings", drawn.rankings())
  write_file("answers", drawn.answers())
}

pub fn switches_for(chosen: Conventions) -> Text {
  switches = "--ties {chosen.ties.name} --empty {chosen.empty.name} "
    + "--duplicates {chosen.duplicates.name} --averaging {chosen.averaging.name}"
  switches.replace("_", "-")
}

pub fn refused(message: Str) -> CommandResult {
  CommandResult { exit_code: 2, stderr: "rescore: {message}\n" }
}

// The lines that aren't blank, with single spaces between their words.
pub fn plain_lines(text: Str) -> List<Text> {
  text.lines().filter(line => not line.is_blank()).map(line => line.words().list().join(" "))
}

// The plain model's table of MAP, to two places.
pub fn expected_scores(methods: [PlainMethod], chosen: Conventions) -> List<Text> {
  rows = methods.map(method => {
    (top, bottom) = model_score(method.queries, :average_precision, chosen)
    "{method.name} {two_places(hundredths_of(top, bottom))}"
  })

  ["method MAP"] + rows
}

// Takes what `explain` gave without --brief. With it, only the list of combinations may differ.
pub fn check_brief(full: CommandResult) {
  brief = run_command("explain rankings answers table --brief")
  var paragraphs = brief.stdout.split_text("\n\n").list()
  if not full.stdout.contains("None matches even one score.") {
    full_list = full.stdout.split_text("\n\n").list()[1]
    check_folded_list(paragraphs[1], full_list)
    paragraphs[1] = full_list
  }

  expect CommandResult { ..brief, stdout: paragraphs.join("\n\n") } == full
}

test "a winner that only rounding changes is marked, and its quirks are still listed"
    with scenarios {
  with_example(() => {
    write_file("table", "method P@5\nvotes 0.4\nfusion 0.425\n")
    result = run_command("explain rankings answers table")
    lines = plain_lines(result.stdout)
    expect result.exit_code == 0 and lines.has("P@5 fusion votes changes (rounding only)")
    expect lines.count(line => line.starts_with("--")) == 3
  })
}

test "so is a tie that only rounding makes" with scenarios {
  rankings = """
    q1 Q0 d2 1 9 x
    q1 Q0 d1 2 8 x
    q2 Q0 d2 1 9 x
    q2 Q0 d3 2 8 x
    q2 Q0 d1 3 7 x
    q1 Q0 d2 1 9 y
    q1 Q0 d1 2 8 y
    q2 Q0 d2 1 9 y
    q2 Q0 d3 2 8 y
    q2 Q0 d4 3 7 y
    q2 Q0 d1 4 6 y

    """
  on_empty_disk(() => {
    expect explain_files(
      rankings,
      "q1 0 d1 1\nq2 0 d1 1\n",
      "method MRR\nx 0.4\ny 0.4\n",
      "--brief",
    )
      == CommandResult {
        stdout: """
          Reproduced. Every printed digit is matched by 120 of 120 combinations:

          ties  empty  duplicates  averaging
          any   any    any         any

          Under the corrected conventions (average, zero, keep-best, per-query):

          method  metric  published  corrected
          x       MRR     0.4        0.4
          y       MRR     0.4        0.4

          The winning method:

          metric  published  corrected  winner
          MRR     x = y      x          the tie differs (rounding only)

          """,
      }
  })
}

// The exact scores are 0.25 and 0.2.
test "an exact half counts as reproduced for that mark" with scenarios {
  rankings = four_results + four_results.replace(" m", " n") + "q1 Q0 d5 5 10 n\n"
  on_empty_disk(() => {
    for (score, note) in [("0.2", " (rounding only)"), ("0.20", "")] {
      result = explain_files(rankings, "q1 0 d4 1\n", "method MRR\nm {score}\nn 0.2\n")
      expect plain_lines(result.stdout).has("MRR m = n m the tie differs{note}")
    }
  })
}

test "that mark goes by the metric's own scores, whatever the rest of the table does"
    with scenarios {
  rankings = """
    q1 Q0 d1 1 9 x
    q2 Q0 d2 1 9 x
    q2 Q0 d3 2 8 x
    q2 Q0 d1 3 7 x
    q1 Q0 d1 1 9 y
    q2 Q0 d2 1 9 y
    q2 Q0 d3 2 8 y
    q2 Q0 d4 3 7 y
    q2 Q0 d1 4 6 y

    """
  answers = "q1 0 d1 1\nq2 0 d1 1\nq3 0 d1 1\n"
  reported = "method MRR P@3\nx 0.4 0.10\ny 0.417 0.11\n"
  on_empty_disk(() => {
    expect explain_files(rankings, answers, reported, "--brief") == CommandResult {
      exit_code: 1,
      stdout: """
        Not reproduced. None of the 120 combinations matches every printed digit.
        The closest match 3 of the 4 scores:

        ties  empty                 duplicates  averaging
        any   zero/skip-no-answers  any         any        x P@3 is 0.22, not 0.10

        Under the corrected conventions (average, zero, keep-best, per-query):

        method  metric  published  corrected
        x       MRR     0.4        0.4
        x       P@3     0.10       0.22
        y       MRR     0.417      0.417
        y       P@3     0.11       0.11

        The winning method:

        metric  published  corrected  winner
        MRR     y          x          changes (rounding only)
        P@3     y          x          changes

        """,
    }
  })
}
