// How both commands read their files, and what they do if they can't write their output.
import random
import server/scenarios { CommandResult, run_command, write_file }
import ../lab { Lab }
import ../main {
  check_brief, example_answers, example_rankings, example_table, explain_files, four_results,
  on_empty_disk, refused, score_files, two_results, with_example, write_study,
}
import ../model_warnings { mark_warning }
import ../study { Study }

test "lines may end in a lone CR, as they may for the old module" with scenarios {
  (name, contents) =
    each(("rankings", example_rankings), ("answers", example_answers), ("table", example_table))
  with_example(() => {
    usual = run_command("explain rankings answers table")
    write_file(name, contents.replace("\n", "\r"))
    expect run_command("explain rankings answers table") == usual
  })
}

test "a file may mix line endings, and have white space before them" with scenarios {
  rankings = "q1 Q0 d1 1 9 m\u{c}\rq1 Q0 d2 2 8 m\r\nq3 Q0 d1 1 9 m\rq9 Q0 d1 1 9 m\n"
  answers = "q1 0 d2 3\rq1 0 d3 1 \rq2 0 d1 1\rq3 0 d1 0\r"
  switches = "-m nDCG -m R@2 --gain binary --empty skip-both"
  on_empty_disk(() => {
    expect score_files(rankings, answers, switches) == CommandResult {
      stdout: "method  nDCG   R@2\nm       0.387  0.500\n",
      stderr: "rescore: left out 1 query that the answers don't mention, starting with q9\n",
    }
  })
}

test "each kind of line ending counts as one line in a message" with scenarios {
  end = each("\n", "\r\n", "\r")
  with_example(() => {
    write_file("bad", "q 0 a 1{end}{end}q 0 b{end}")
    expect run_command("score rankings bad")
      == refused("answers, line 3: expected QUERY 0 DOCUMENT GRADE")
  })
}

test "a file's own byte-order mark is ignored, and is named if the old module tripped on it"
    with scenarios {
  (name, contents) = each(("rankings", example_rankings), ("answers", example_answers))
  with_example(() => {
    unmarked = run_command("explain rankings answers table")
    write_file(name, concat(["\u{feff}", contents]))
    write_file("table", concat(["\u{feff}\n", example_table]))
    expect run_command("explain rankings answers table") == unmarked

    [rankings, answers] = ["rankings", "answers"].filter_map(file => scenarios.read_file(file))
      else panic("both files exist")
    write_file("table", Lab.old_table(rankings, answers))
    result = run_command("explain rankings answers table")
    expect result.exit_code == 1
    expect result.stderr == mark_warning(name)
    check_brief(result)
  })
}

test "a byte-order mark doesn't hide the first answer's grade" with scenarios {
  on_empty_disk(() => {
    expect score_files(four_results, "\u{feff}q1 0 d1 3\rq1 0 d2 4\r", "-m nDCG@1")
      == CommandResult { stdout: "method  nDCG@1\nm       0.750\n" }
  })
}

test "all three files may begin with a byte-order mark, and keep their grades" with scenarios {
  rankings = "\u{feff}q1 Q0 d1 1 9 m\nq1 Q0 d2 2 8 m\n"
  answers = "\u{feff}q1 0 d1 3\nq1 0 d2 4\n"
  reported = "\u{feff}method nDCG@1 MRR\nm 0.750 0.900\n"
  on_empty_disk(() => {
    expect explain_files(rankings, answers, reported, "--brief") == CommandResult {
      exit_code: 1,
      stdout: """
        Not reproduced. None of the 720 combinations matches every printed digit.
        The closest match 1 of the 2 scores:

        ties  empty  duplicates  averaging  gain    ideal
        any   any    any         any        linear  any    m MRR is 1.000, not 0.900

        Under the corrected conventions (average, zero, keep-best, per-query, linear, judged):

        method  metric  published  corrected
        m       nDCG@1  0.750      0.750
        m       MRR     0.900      1.000

        The winning method:

        metric  published  corrected  winner
        nDCG@1  m          m          same
        MRR     m          m          same

        """,
      stderr: mark_warning("rankings") + mark_warning("answers"),
    }
  })
}

test "a byte-order mark on the rankings' second line is refused" with scenarios {
  rankings = "\u{feff}q1 Q0 d1 1 9 m\n\u{feff}q1 Q0 d2 2 8 m\n"
  answers = "q1 0 d1 1\n"
  on_empty_disk(() => {
    expect score_files(rankings, answers, "")
      == refused("rankings, line 2: there's a byte-order mark, perhaps where two files were joined")
  })
}

test "only one byte-order mark is ignored in a table" with scenarios {
  on_empty_disk(() => {
    expect explain_files(two_results, "q1 0 d1 1\n", "\u{feff}\u{feff}\nmethod MRR\nm 1\n")
      == refused("table, line 1: expected a header like: method P@5 MAP")
  })
}

test "a byte-order mark where two files were joined is refused" with scenarios {
  with_example(() => {
    write_file("joined", "\u{feff}q1 0 d02 1\n\u{feff}q1 0 d14 1\n")
    expect run_command(each("score rankings joined", "explain rankings joined table"))
      == refused("answers, line 2: there's a byte-order mark, perhaps where two files were joined")

    write_file("joined", "\u{feff}\u{feff}q1 Q0 d02 1 1 m\n")
    expect run_command("score joined answers")
      == refused("rankings, line 1: there's a byte-order mark, perhaps where two files were joined")
  })
}

// All that the two commands print under the corrected conventions, to so many places. The matches
// and their quirks may depend on the saved order, and nothing matches this table.
fn corrected_output(drawn: Study, metrics: Str, places: Int) -> Text {
  write_study(drawn)
  scores = " 99.{"0".repeat(places)}".repeat(metrics.words().count())
  write_file("table", "method {metrics}\n" + drawn.names.map(name => "{name}{scores}\n").join(""))
  scored = run_command("score rankings answers --places {places} -m {metrics.replace(" ", " -m ")}")
  explained = run_command("explain rankings answers table")
  expect scored.exit_code == 0 and explained.exit_code == 1
  expect explained.stdout.contains("The winning method:")
  scored.stdout + explained.stdout
}

test "shuffling the files' lines changes no corrected score or winner" (seed: u64) with scenarios {
  set_time_limit(120s)
  var rng = random.new(seed)
  drawn = Study.draw(edit rng, 40)
  var shuffled = copy drawn
  rng.shuffle(edit shuffled.saved)
  rng.shuffle(edit shuffled.judgments)
  on_empty_disk(() => {
    for (metrics, places) in [("P@1 P@5 R@5 R@10 MRR MAP", 30), ("nDCG@3 nDCG MRR@2 MAP@5", 20)] {
      expect corrected_output(shuffled, metrics, places) == corrected_output(drawn, metrics, places)
    }
  })
}

test "lost output isn't taken for success, or for a table that isn't reproduced" with scenarios {
  with_example(() => {
    command = each("score rankings answers", "explain rankings answers table")
    process = scenarios.start_command(command, has_piped_output: true)
    process.close_output()
    expect process.wait_for_exit(60s) == 3
  })
}
