// What the tests in end_to_end/ share. They run main on a simulated machine, a feature to a file.
import server/scenarios { CommandResult, run_command, write_file }
import ./helpers { PlainMethod }
import ./model { model_score }
import ./model_brief { check_folded_list }
import ./model_report { hundredths_of, two_places }
import ./study { Study }

pub const example_rankings: [u8] = embed "../example/rankings.txt"
pub const example_answers: [u8] = embed "../example/answers.txt"
pub const example_table: [u8] = embed "../example/published.txt"

// One query, whose results are d1, d2 and so on, best first.
pub const two_results = "q1 Q0 d1 1 9 m\nq1 Q0 d2 2 8 m\n"
pub const four_results = "q1 Q0 d1 1 9 m\nq1 Q0 d2 2 8 m\nq1 Q0 d3 3 7 m\nq1 Q0 d4 4 6 m\n"

pub fn on_empty_disk(scene: fn()) { scenarios.run(main, autostart: false, scene) }

// The disk begins with the files rankings, answers and table, from example/.
pub fn with_example(scene: fn()) {
  scenarios.run(
    main,
    autostart: false,
    files: [("rankings", example_rankings), ("answers", example_answers), ("table", example_table)],
    scene,
  )
}

pub fn score_files(rankings: Str, answers: Str, switches: Str) -> CommandResult {
  write_file("r", rankings)
  write_file("a", answers)
  run_command("score r a {switches}")
}

pub fn explain_files(
  rankings: Str,
  answers: Str,
  reported: Str,
  switches: Str = "",
) -> CommandResult {
  write_file("r", rankings)
  write_file("a", answers)
  write_file("t", reported)
  run_command("explain r a t {switches}")
}

pub fn write_study(drawn: Study) {
  write_file("rankings", drawn.rankings())
  write_file("answers", drawn.answers())
}

pub fn switches_for(chosen: Conventions) -> Text {
  switches = "--ties {chosen.ties.name} --empty {chosen.empty.name} "
    + "--duplicates {chosen.duplicates.name} --averaging {chosen.averaging.name}"
  switches.replace("_", "-")
}

pub fn refused(message: Str) -> CommandResult {
  CommandResult { exit_code: 2, stderr: "rescore: {message}\n" }
}

// The lines that aren't blank, with single spaces between their words.
pub fn plain_lines(text: Str) -> List<Text> {
  text.lines().filter(line => not line.is_blank()).map(line => line.words().list().join(" "))
}

// The plain model's table of MAP, to two places.
pub fn expected_scores(methods: [PlainMethod], chosen: Conventions) -> List<Text> {
  rows = methods.map(method => {
    (top, bottom) = model_score(method.queries, :average_precision(none), chosen)
    "{method.name} {two_places(hundredths_of(top, bottom))}"
  })

  ["method MAP"] + rows
}

// Takes what `explain` gave without --brief. With it, only the list of combinations may differ.
pub fn check_brief(full: CommandResult) {
  brief = run_command("explain rankings answers table --brief")
  var paragraphs = brief.stdout.split_text("\n\n").list()
  if not full.stdout.contains("None matches even one score.") {
    full_list = full.stdout.split_text("\n\n").list()[1]
    check_folded_list(paragraphs[1], full_list)
    paragraphs[1] = full_list
  }

  expect CommandResult { ..brief, stdout: paragraphs.join("\n\n") } == full
}
