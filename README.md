# Why the published score differs

You have an experiment's saved rankings, but they don't give the scores that were published.
`rescore` scores them under 120 to 1,440 combinations of conventions, lists every one that reproduces
the table to its last printed digit, and shows whether the winner survives the corrected conventions.

The lab's old Python module, legacy/labeval.py, still joins the rankings to the correct answers, and
`rescore` calls it for that. The metrics are rewritten, in exact fractions, or to 30 places for nDCG.
The module and the experiment in example/ are both invented, and example/published.txt is what that
module prints.

## Running it
Building needs Python 3.11 or later and a C compiler. Keep rescore.foreign beside the program.

    stet build -o tmp/rescore
    tmp/rescore explain example/rankings.txt example/answers.txt example/published.txt

Among other things, that prints:

    Reproduced. Every printed digit is matched by 2 of 120 combinations:

    ties       empty            duplicates  averaging
    best-case  skip-no-results  keep-all    pooled
    best-case  skip-both        keep-all    pooled

    metric  published  corrected  winner
    P@5     fusion     bm25       changes
    R@5     fusion     bm25       changes
    MRR     votes      votes      same
    MAP     fusion     bm25       changes

Both match because every query here has a correct answer, so this table can't tell them apart. The
report also gives the corrected scores, and the quirks that change a winner on their own. If
nothing matches, it lists the closest combinations and the scores that each one misses.

A verdict other than `same` ends in `(rounding only)` if the corrected conventions reproduce every
score that the table reports for that metric, exact halves included. A true 0.433 that's printed as
0.4 loses to 0.425, for example, with no quirk at all. The other metrics don't matter to this, and it
changes neither the list of quirks nor the exit code.

To see the scores under one combination:

    tmp/rescore score example/rankings.txt example/answers.txt
    tmp/rescore score example/rankings.txt example/answers.txt --ties best-case -m P@3 -m MAP --places 4

The exit code is 0 for success, 1 if the table isn't reproduced, 2 for bad input, and 3 if the
output couldn't be written.

## Time and memory
These are `explain`'s figures for a million ranked lines, measured by hand on four cores. Another
machine, or a busy one, can take twice as long. Memory includes Python's process. Other columns
weren't timed, and each one adds to the time.

| Methods | Each method's queries | P@5, R@5, MRR and MAP | nDCG@10, MRR@10 and MAP@100 | Memory |
|-|-|-|-|-|
| 2 to 100 | 200 to 5,000, of 40 to 1,000 results | 7 s | 8 s | 400 MB |
| 1 | 10 of 100,000 results, half of them correct | 20 s | 8 s | 420 MB |
| 1 | 100,000 of 10 results | 9 s | 17 s | 480 MB |
| 1 | one of 100,000 results and 180,000 of 5, in any order | 15 s | 22 s | 600 MB |
| 100 | 5,000 of 2 results | 12 s | 22 s | 600 MB |
| 1 | a million of 1 result | 22 s | 45 to 60 s | 1.1 GB |

With the first set of columns, one tie of a million results takes half a minute, and about four
minutes if half of them are correct.

The answers are paid for once, and a query that a method didn't rank costs that method next to
nothing. With answers for 500,000 queries, 20 methods that ranked 50 of them take 2 to 3 s and 240 MB,
as one method does, in either command and with either set of columns.

## A graded example
example/graded-answers.txt grades the same correct answers from 1 to 3, and
example/graded-published.txt is a table of the columns that papers print.

    tmp/rescore explain example/rankings.txt example/graded-answers.txt example/graded-published.txt

Among other things, that prints:

    Reproduced. Every printed digit is matched by 2 of 1440 combinations:

    ties        empty            duplicates  averaging  gain         ideal   divisor
    file-order  zero             keep-best   per-query  exponential  judged  capped
    file-order  skip-no-answers  keep-best   per-query  exponential  judged  capped

    quirk               metric   winner
    --ties file-order   MRR@10   bm25
    --gain exponential  nDCG@10  votes

So these switches give the published table:

    tmp/rescore score example/rankings.txt example/graded-answers.txt -m nDCG@10 -m MRR@10 -m MAP@3 \
      --ties file-order --gain exponential --divisor capped

That prints:

    method  nDCG@10  MRR@10  MAP@3
    bm25    0.525    0.750   0.549
    fusion  0.511    0.692   0.493
    votes   0.508    0.729   0.354

## A shorter list
A table often can't tell many of the combinations apart. `explain --brief` folds the list of matches,
or that of the closest combinations, and changes nothing else. example/mrr-published.txt has just one
column of the first example's table.

    tmp/rescore explain example/rankings.txt example/answers.txt example/mrr-published.txt --brief

Among other things, that prints:

    Reproduced. Every printed digit is matched by 8 of 120 combinations:

    ties       empty                      duplicates          averaging
    best-case  skip-no-results/skip-both  keep-best/keep-all  any

A row stands for every choice of one value from each cell, and `any` is all of a switch's values. The
heading still counts combinations. Rows are folded only if they have the same note, on exact halves or
missed scores, or have none. They go in the order of their first combinations in the full list.

The rows of a note become one, unless that would list a combination that doesn't belong. If a table
needs either certain ties or `keep-last`, one row would say `any` for both, so there are two:

```
ties                          empty  duplicates  averaging
average/file-order/best-case  any    keep-last   any
document-id/worst-case        any    any         any
```

## The files
All three are UTF-8, with spaces or tabs between the fields, and lines that end in LF, CR LF or CR.
The first two are TREC's formats.

| File | Each line | |
|-|-|-|
| Rankings | `QUERY Q0 DOCUMENT RANK SCORE METHOD` | A higher score ranks first. RANK is ignored. |
| Answers | `QUERY 0 DOCUMENT GRADE` | A grade above 0 is correct. A document that isn't listed is wrong. |
| Table | `method P@5 MAP`, and then rows like `bm25 0.475 51.1%` | `-` is a score that wasn't reported. |

A line that the old module would misread is refused: one with a number like `1_0`, a `#` comment, or
an invisible character, such as the byte-order mark that's left where two files were joined.

When an nDCG is asked for, by `-m` or by a reported score, answers are also refused if they have a
grade above 100, or two different grades above 0 for one query and document. The message names the
first line at fault, which for a pair is the later one.

## Warnings
Some mistakes can't be proved from the files, so both commands just warn of them, on standard error.
For the first three below, they check every method in the rankings, whatever the table and the
switches are. A warning changes no score, nothing on standard output and no exit code.

**Rankings that are read backward.** Take the queries that the answers mention, and in which a method
saved at least two different scores. Such a query *rises* if, in the order that the method's lines
for it were saved, repeats included, no score is lower than the one before. Scores compare as they do
for ties, and RANK isn't read. If more than half of those queries rise:

    rescore: METHOD's scores rise down the file in N of M queries, but a higher score ranks first; they may be distances, or RANK and SCORE may be swapped

This goes by the order of the lines. So backward scores in a shuffled file go unnoticed, and a good
file that was saved worst first is warned of.

**An order that's only in RANK.** Take a method's lines for the queries that the answers mention. If
no query has two different scores, and some query has two different documents:

    rescore: METHOD's results all tie in every query; RANK is ignored, so their order must be in SCORE

Scores compare as they do for ties. One query with two different scores is enough to silence this
warning, however many others are all ties.

**Ids that don't meet.** Ids are compared byte for byte, so `D01` isn't `d01`, and `é` as one
character isn't `e` with an accent. If none of a method's lines has a query and document that the
answers list together, at any grade:

    rescore: the answers list none of METHOD's results; the two files may spell their ids differently

That includes a method whose queries the answers never mention. One id that meets is enough to
silence this warning, however many others are misspelled.

These three warnings follow the one on queries that are left out because the answers don't mention them.
They go in the order that `score` lists the methods, and a method with two gets them in the order
above. Refused rankings or answers get none of them, though the warnings do come before a refusal of grades
that nDCG can't use.

**Percentages without `%`.** Only `explain` gives this one, once, after every other warning. If the
table isn't reproduced, and it has a score above 1 with no `%`:

    rescore: METHOD's METRIC is SCORE, which is above 1; if the table is in percentages, end each score with %

It names the first such score, row by row and left to right, spelled as in the report. The table is
still read as it's written. Percentages of 1 or less go unnoticed.

## Metrics and conventions
For each query, a metric is the credit that was earned over the credit that was possible.

| Metric | Earned | Possible |
|-|-|-|
| P@k | correct results in the top k | k |
| R@k | correct results in the top k | the correct answers |
| MRR | 1 / the rank of the first correct result | 1 |
| MRR@k | the same, if that's in the top k | 1 |
| MAP | the sum of the precision at each correct result | the correct answers |
| MAP@k | that sum over the top k | the correct answers, or see `--divisor` |
| nDCG | the sum of gain / log2(rank + 1) | that sum for the ideal ranking, highest gain first |
| nDCG@k | that sum over the top k | that sum over the ideal ranking's top k |

Names may be in either case. A document that's unlisted, or graded 0 or less, gains nothing, and a
query where nothing is possible scores 0.

Logarithms aren't fractions, so a method's nDCG is worked out to 50 places and then rounded to 30.
That number is its score for digits, exact halves and winners, so a true 0.25 is exactly 0.25. An
nDCG with more than 20 digits after the point is refused, in a table or by `--places`.

The corrected conventions are in bold, and are the defaults.

| Switch | Value | Meaning |
|-|-|-|
| `--ties` | **average** | the mean over every order of the results with equal scores |
| | file-order | as they were saved |
| | document-id | the greater id first, compared as text |
| | best-case, worst-case | higher grades first, or lower ones |
| `--empty` | **zero** | a query with no results, or no correct answers, scores 0 |
| | skip-no-results, skip-no-answers, skip-both | such queries are left out |
| `--duplicates` | **keep-best** | a repeated document keeps its highest place, and the results below move up |
| | keep-last | it keeps the line that was saved last |
| | keep-all | every copy stays and earns credit, so a score can pass 1 |
| `--averaging` | **per-query** | the mean of the queries' scores |
| | pooled | all that was earned over all that was possible, which doesn't change P@k, MRR or MRR@k |
| `--gain` | **linear** | a correct document gains its grade |
| | exponential | it gains 2^grade − 1 |
| | binary | it gains 1 |
| `--ideal` | **judged** | the ideal ranking is built from all the query's answers |
| | retrieved | it's built from the method's results at any rank, with every copy that `--duplicates` keeps |
| `--divisor` | **all-correct** | MAP@k is out of the number of correct answers |
| | capped | it's out of that or k, whichever is less |

`--gain` and `--ideal` change only nDCG and nDCG@k, and `--divisor` only MAP@k, not plain MAP.
`explain` tries and shows each only if the table reports a score that it's for, which a column of
only `-` doesn't. That makes 120, 240, 720 or 1,440 combinations. Which queries `--empty` skips
doesn't depend on `--ideal`.

## What's proved, and what's tested
The proofs cover the middle of the program. They start once the files have been read, from the
table's scores and the *joined results*, which are each method's results marked right or wrong. They
stop before the findings are turned into text. They take each score as the program computes it, so
**that a score is right for its metric and conventions is only tested.** They're about runs that
finish, and don't rule out a crash or a slow run.

- **Digits.** A score counts as reproduced exactly when it rounds to every printed digit. An exact
  half may round either way, so 0.125 fits both 0.12 and 0.13.
- **Switches.** `--gain`, `--ideal` and `--divisor` change only the metrics that they're for. Each is
  tried exactly when the table reports such a metric, and leaving one untried hides no match.
- **Matches.** Every tried combination that reproduces the whole table is a match, once, and no other
  is.
- **Exit code.** Once `explain` has printed its report, it returns 0 exactly when some combination,
  tried or not, reproduces the table from the joined results. Nothing in those is changed first,
  except that grades are added if the table reports an nDCG, which leaves the same results correct.
  That the grades are the answers' own, in the ideal ranking too, is only tested.
- **Near misses.** The closest combinations are exactly the tried ones that miss the fewest scores,
  and a combination's misses are exactly the scores that it doesn't reproduce.
- **Folding.** `--brief`'s folding loses, adds and repeats no combination, and changes no note. That
  it's given the right list, that the list gets shorter, and that the cells are printed rightly, `any`
  included, is only tested.
- **Ties.** Under the corrected conventions, reordering a query's joined results, tied or not, changes
  no score. That shuffling a file's lines does no more than reorder those results is only tested.
- **Winners.** Of the methods that the table reports for a metric, the winners are exactly those with
  the highest score, whether by the printed numbers or under a tried combination. Someone wins unless
  nobody has a score. Two sets of winners are called the "same" exactly when they are. Otherwise the
  winner "changes" exactly when they have no method in common. A verdict is found to be "rounding
  only" exactly when the winners differ and the corrected conventions reproduce that metric's scores.
- **Quirks.** A quirk is one switch's value that isn't the corrected one. It's blamed for a metric
  exactly when a match has it, and that quirk alone gives winners that differ from the corrected
  ones. Making or breaking a shared win counts.
- **Warnings.** The warnings on rising scores, on results that all tie and on ids are each found once
  for a method, exactly when their rules say so, in that order and with the right N and M. A method
  whose results are all saved best first is never said to rise. The code that prints them can't write
  to standard output, or return an error. Finding which queries and results the answers list is only
  tested. For the hint on percentages, a score qualifies exactly when it's above 1 with no `%`, and
  printing the hint can't reach standard output or fail. When it's printed, and which score it names,
  is only tested.
- **Input.** Rankings and answers reach the old module's join only after passing the check for lines
  that it would misread. That the check catches those lines is only tested.

The rest is only tested. A drawn experiment has two to four methods and up to four queries, with
ties, repeats, empty queries, and ids such as `d9` and `d10`.

- **The join, the metrics' formulas and the switches' meanings,** against a plain join and a model
  that lists the orders of each tie, for up to 12 results a query. Renaming documents or repeating
  results changes no corrected score, for up to five. `score` is also run with drawn switches.
- **nDCG.** All 30 places are compared with that model's, and 20 with an evaluator in Python, on a
  million lines with grades up to 100. Unless `keep-all` is combined with `judged`, it's never above
  1, and an ideal ranking scores exactly 1, on drawn queries with up to 40 answers.
- **Reading the table and printing the report.** Every word that `explain` prints, and its exit
  code, is compared with a plain model's, on drawn tables with gaps, typos and uneven places.
- **`--brief`.** On those drawn tables, its list is read back and compared with the full one: the
  cells, the notes, the order, and that a note has one row whenever one is exact. The rest of the
  report, the warnings and the exit code are compared with a run without it.
- **Printing the warnings.** Both commands' standard error is compared with a plain model's, on
  drawn files that are tied, reordered and misspelled, for up to five results a query. Their standard
  output and exit codes are compared with a model that knows nothing of warnings. The built program
  is also tried on a million backward lines, and with a standard error that can't be written. The
  hint on percentages is checked on drawn tables, whose scores are spelled in nine ways.
- **Shuffling the lines of the files** changes no corrected score or winner in either command, for
  up to 40 results a query. `score` is also tried on a million lines.
- **A table that the old module printed is traced to its shortcuts,** for up to 40 results a query,
  on a million lines, and with any line endings. That leaves out files which `rescore` refuses, and
  tables which the module got wrong by misreading a file or by a float's error (see NOTES.md).
- **Refusing bad input,** by examples. Some 22,000 spellings of a score or a grade are also compared
  with a second parser, and every character that Unicode calls invisible is tried in an id.
- **Time.** Up to 40 methods take at most three times as long as one, if the others rank few of the
  queries. With long queries among short ones, `explain` takes at most three times as long for the
  orders of the answers that are tried as with the shortest first. Fifteen shapes of query, each with
  100,000 results, take at most 20 times as long to score as a plain one. A table of nDCG@10, MRR@10
  and MAP@100 over a million lines is traced in under a minute, for two methods with 250 queries or
  5,000.

Each run checks that what Python returns has the right types, that no judged query has a score
of NaN, that each of a method's queries has results, that adding grades leaves each query as many
correct answers as the join counted, and that the divisions which should be exact leave no remainder.
