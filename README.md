# Why the published score differs

You have an experiment's saved rankings, but they don't give the scores that were published.
`rescore` scores them under 120 combinations of conventions, lists every one that reproduces the
table to its last printed digit, and shows whether the winner survives the corrected conventions.

The lab's old Python module, legacy/labeval.py, still joins the rankings to the correct answers, and
`rescore` calls it for that. The metrics are rewritten, in exact fractions. The module and the
experiment in example/ are both invented, and example/published.txt is what that module prints.

## Running it
Building needs Python 3.11 or later and a C compiler. Keep rescore.foreign beside the program.

    stet build -o tmp/rescore
    tmp/rescore explain example/rankings.txt example/answers.txt example/published.txt

Among other things, that prints:

    Reproduced. Every printed digit is matched by 2 of 120 combinations:

    ties       empty            duplicates  averaging
    best-case  skip-no-results  keep-all    pooled
    best-case  skip-both        keep-all    pooled

    metric  published  corrected  winner
    P@5     fusion     bm25       changes
    R@5     fusion     bm25       changes
    MRR     votes      votes      same
    MAP     fusion     bm25       changes

Both match because every query here has a correct answer, so this table can't tell them apart. The
report also gives the corrected scores, and the quirks that change a winner on their own. If
nothing matches, it lists the closest combinations and the scores that each one misses.

To see the scores under one combination:

    tmp/rescore score example/rankings.txt example/answers.txt
    tmp/rescore score example/rankings.txt example/answers.txt --ties best-case -m P@3 -m MAP --places 4

The exit code is 0 for success, 1 if the table isn't reproduced, 2 for bad input, and 3 if the
output couldn't be written. `explain` takes about 6 seconds and 450 MB for a million ranked lines.
The time for one tie grows with the square of its size, to about 40 seconds for 100,000 results.

## The files
All three are UTF-8, with spaces or tabs between the fields. The first two are TREC's formats.

| File | Each line | |
|-|-|-|
| Rankings | `QUERY Q0 DOCUMENT RANK SCORE METHOD` | A higher score ranks first. RANK is ignored. |
| Answers | `QUERY 0 DOCUMENT GRADE` | A grade above 0 is correct. A document that isn't listed is wrong. |
| Table | `method P@5 MAP`, and then rows like `bm25 0.475 51.1%` | `-` is a score that wasn't reported. |

## Metrics and conventions
For each query, a metric is the credit that was earned over the credit that was possible.

| Metric | Earned | Possible |
|-|-|-|
| P@k | correct results in the top k | k |
| R@k | correct results in the top k | the correct answers |
| MRR | 1 / the rank of the first correct result | 1 |
| MAP | the sum of the precision at each correct result | the correct answers |

The corrected conventions are in bold, and are the defaults.

| Switch | Value | Meaning |
|-|-|-|
| `--ties` | **average** | the mean over every order of the results with equal scores |
| | file-order | as they were saved |
| | document-id | the greater id first, compared as text |
| | best-case, worst-case | correct results first, or last |
| `--empty` | **zero** | a query with no results, or no correct answers, scores 0 |
| | skip-no-results, skip-no-answers, skip-both | such queries are left out |
| `--duplicates` | **keep-best** | a repeated document keeps its highest place, and the results below move up |
| | keep-last | it keeps the line that was saved last |
| | keep-all | every copy stays and earns credit, so a score can pass 1 |
| `--averaging` | **per-query** | the mean of the queries' scores |
| | pooled | all that was earned over all that was possible, which only changes R@k and MAP |

## What's proved, and what's tested
The proofs are about runs that finish. They don't rule out a crash.

- **Digits.** A score counts as reproduced exactly when it's within half a step of the last printed
  digit. An exact half fits both neighbors (see NOTES.md), and any other score fits only one.
- **Matches.** Every combination is tried, on the scores that `score` works out for it, and the
  matches are exactly the combinations that reproduce every score of the table.
- **Ties.** Under the corrected conventions, no reordering of a query's joined results, tied or not,
  changes any score.
- **Winners.** Of the scores that are compared, the winners are exactly those that none exceeds.
  Picking those scores from the table is only tested.

The rest is only tested:

- The metrics' formulas and the switches' meanings, against a plain model that lists every order of
  each tie. Renaming documents or repeating results changes no corrected score.
- That a table which the old module printed is traced to its shortcuts, on generated experiments
  and on one of a million lines.
- The Python join, reading the table, refusing bad input, and printing the report. Each run checks
  that what Python returns has the right types, and that no score is NaN.
