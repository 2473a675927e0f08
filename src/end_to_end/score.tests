// The score command: its table, its switches and what it refuses.
import random
import server/scenarios { CommandResult, run_command, write_file }
import ../helpers { every_combination }
import ../main {
  expected_scores, on_empty_disk, plain_lines, refused, score_files, switches_for, with_example,
  write_study,
}
import ../study { Study }

test "score uses the corrected conventions unless it's told otherwise" with scenarios {
  with_example(() => {
    expect run_command("score rankings answers") == CommandResult {
      stdout: """
        method  P@5    R@5    MRR    MAP
        bm25    0.475  0.640  0.750  0.531
        fusion  0.425  0.563  0.692  0.467
        votes   0.433  0.539  0.782  0.447

        """,
    }

    switches = "--ties best-case --empty skip-no-results --duplicates keep-all --averaging pooled"
    expect run_command("score rankings answers -m map -m P@5 --places 2 {switches}").stdout == """
      method  MAP   P@5
      bm25    0.51  0.48
      fusion  0.57  0.51
      votes   0.55  0.48

      """
  })
}

test "score prints the plain model's scores under any switches" (seed: u64) with scenarios {
  var rng = random.new(seed)
  drawn = Study.draw(edit rng, 7)
  chosen = every_combination()[rng.below(120)]
  on_empty_disk(() => {
    write_study(drawn)
    result = run_command("score rankings answers -m MAP --places 2 {switches_for(chosen)}")
    expect plain_lines(result.stdout) == expected_scores(drawn.methods(), chosen)
  })
}

test "score keeps a document's last line, and breaks ties by id as text" with scenarios {
  rankings = "q1 Q0 d1 1 9 run\nq1 Q0 d10 2 5 run\nq1 Q0 d9 1 5 run\nq1 Q0 d1 2 1 run\n"
  answers = "q1 0 d10 1\nq1 0 d1 1\n"
  switches = "-m P@1 -m MRR -m MAP --ties document-id --duplicates keep-last"
  on_empty_disk(() => {
    expect score_files(rankings, answers, switches)
      == CommandResult { stdout: "method  P@1    MRR    MAP\nrun     0.000  0.500  0.583\n" }
  })
}

// The first run has a at rank 1, and the second has b there with a higher score.
test "runs that share a METHOD are scored as one method" with scenarios {
  rankings = "q Q0 a 1 5 run\nq Q0 b 2 4 run\nq Q0 b 1 9 run\nq Q0 a 2 1 run\n"
  on_empty_disk(() => {
    expect score_files(rankings, "q 0 a 1\n", "-m MRR")
      == CommandResult { stdout: "method  MRR\nrun     0.500\n" }
  })
}

test "a score with nothing to divide by prints as a dash" with scenarios {
  on_empty_disk(() => {
    write_file("few", "q Q0 a 1 1 m\n")
    write_file("wrong", "q 0 a 0\n")
    expect run_command("score few wrong -m MAP -m MRR --averaging pooled")
      == CommandResult { stdout: "method  MAP  MRR\nm       -    0.000\n" }
  })
}

test "score refuses a missing file, swapped files, and an unknown metric or value" with scenarios {
  with_example(() => {
    expect run_command("score x answers") == refused(`"x": no such file or folder`)
    expect run_command("score rankings answers -m F1")
      == refused("F1 isn't P@k, R@k, MRR, MRR@k, MAP, MAP@k, nDCG or nDCG@k")
    expect run_command("score answers rankings")
      == refused("answers, line 1: expected QUERY 0 DOCUMENT GRADE")
    expect run_command("score rankings answers --ties random").exit_code == 2
  })
}
