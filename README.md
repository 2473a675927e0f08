# Why the published score differs

You have an experiment's saved rankings, but they don't give the scores that were published. The
cause is often a convention that nobody wrote down, such as how ties are broken. `rescore` scores the
rankings under every combination of such conventions, and lists each one that reproduces the table
to its last printed digit. It also shows whether the same method wins under corrected conventions.

The lab's old Python module, legacy/labeval.py, still joins the rankings to the correct answers, but
the metrics are rewritten. That module and the experiment in example/ are both invented.

## A first run
You need Stet, Python 3.11 or later and a C compiler. The build writes the program and a folder,
rescore.foreign, which must stay beside it.

    stet build -o tmp/rescore
    tmp/rescore explain example/rankings.txt example/answers.txt example/published.txt

The report begins with the combinations that match:

    Reproduced. Every printed digit is matched by 2 of 120 combinations:

    ties       empty            duplicates  averaging
    best-case  skip-no-results  keep-all    pooled
    best-case  skip-both        keep-all    pooled

These are the old module's shortcuts. Both rows match because every query here has a correct answer.
If nothing matches, the report lists the closest combinations and the scores that each one misses.

Next it gives the corrected scores, and then it says who wins each metric:

    metric  published  corrected  winner
    P@5     fusion     bm25       changes
    R@5     fusion     bm25       changes
    MRR     votes      votes      same
    MAP     fusion     bm25       changes

It ends with the *quirks*, or uncorrected conventions, that are enough to change a winner on their own.

## Your own files
`explain` takes three files, in this order. The first two are in TREC's formats.

| File | Each line | Meaning |
|-|-|-|
| Rankings | `QUERY Q0 DOCUMENT RANK SCORE METHOD` | A higher score ranks first, and RANK is ignored. |
| Answers | `QUERY 0 DOCUMENT GRADE` | A grade above 0 is correct, and a document that isn't listed is wrong. |
| Table | `method P@5 MAP`, and then rows like `bm25 0.475 51.1%` | A percentage ends in `%`, and `-` is a score that wasn't reported. |

All three are UTF-8, with spaces or tabs between the fields, and lines that end in LF, CR LF or CR.

- Runs that share a METHOD are scored as one method, so give each run its own name.
- A method that the table leaves out doesn't compete, and isn't in the report. A method with `-` for
  a metric doesn't compete for that one.
- The answers say which queries there are, so a query with no correct answer needs a line of grade 0.
- A line that the old module would misread is refused. That means a number like `1_0`, a `#` comment,
  or an invisible character, such as the byte-order mark that's left where two files were joined.

NOTES.md has the finer rules.

| Exit code | Meaning |
|-|-|
| 0 | The command succeeded. |
| 1 | The table isn't reproduced. |
| 2 | The input is bad, or Python can't start, as when rescore.foreign is missing. |
| 3 | The output couldn't be written. |
| 101 | The Python process was lost. |

## What's proved, and what's only tested
The proofs start once the files have been read, from the table's scores and the *joined results*,
which are each method's results marked right or wrong. They stop before the findings become text, and
they don't rule out a crash or a slow run. **That a score is right for its metric and conventions is
only tested,** since the proofs take each score as the program computes it.

These things are proved:

- A score counts as reproduced exactly when it rounds to every printed digit. An exact half may round
  either way, so 0.125 fits both 0.12 and 0.13.
- Every tried combination that reproduces the table is a match, once, and no other is. The closest
  combinations are exactly the tried ones that miss the fewest scores, and their misses are exactly
  the scores that they don't reproduce.
- `--gain`, `--ideal` and `--divisor` change only the metrics that they're for. Each is tried exactly
  when the table reports such a metric, and leaving one untried hides no match.
- Once `explain` has printed its report, it returns 0 exactly when some combination reproduces the
  table from the joined results. For an nDCG, grades are added to those first. That leaves the same
  results correct, but it's only tested that the grades are the answers' own.
- Under the corrected conventions, reordering a query's joined results, tied or not, changes no score.
- The winners are exactly the competing methods with the highest score, and someone wins unless nobody
  has a score. The verdict on them, "rounding only" included, follows the rules given below.
- A quirk is blamed for a metric exactly when a match has it, and it alone gives other winners than
  the corrected ones. Making or breaking a shared win counts.
- `--brief`'s folding loses, adds and repeats no combination, and changes no note. It's only tested
  that it's given the right list, and that the list gets shorter.
- A method's three warnings are each found once, exactly when their rules say so, in order and with
  the right counts. Results that are all saved best first are never said to rise. A score qualifies
  for the hint on percentages exactly when it's above 1 with no `%`. The code that finds and prints
  any warning can't fail or write to standard output. Finding which results the answers list is only
  tested, and so is when the other warnings come and what they name.
- Rankings and answers reach the old module only after the check for lines that it would misread.
  It's only tested that the check catches those lines.

The rest is only tested. Most of those tests draw experiments of two to four methods and up to four
queries, with ties, repeats and empty queries.

- The join, the metrics and the switches are compared with a plain model that lists every order of
  each tie, for up to 12 results a query. An nDCG is also compared with an evaluator in Python on a
  million lines. On drawn queries, an ideal ranking's is exactly 1 and no other's is higher, unless
  `keep-all` is combined with `judged`.
- Every word that `explain` prints, its exit code and both commands' warnings are compared with plain
  models, on drawn tables with gaps and typos. The rows of `--brief` are compared with the full list.
- Shuffling the files' lines changes no corrected score or winner, and a table that the old module
  printed is traced to its shortcuts. Both are tried for up to 40 results a query, and the scores and
  the tracing on a million lines too. NOTES.md says which of that module's tables can't be traced.
- Refusals are tested by examples, by some 22,000 spellings of a number, and by every character that
  Unicode calls invisible.
- The commands in this file are run, and must print the lines that are shown. The times that are
  tested are under "Time and memory".

Each run also checks that Python returns the right types, that each of a method's queries has results
and none has a score of NaN, that the grades agree with the join's counts, and that the divisions
which should be exact leave no remainder.

## Scoring under one combination
`score` prints a table under the corrected conventions, or under the switches that you give it.

    tmp/rescore score example/rankings.txt example/answers.txt
    tmp/rescore score example/rankings.txt example/answers.txt --ties best-case -m P@3 -m MAP --places 4

For each query, a metric is the credit that was earned over the credit that was possible, or 0 if
nothing is possible. Its name may be in either case.

| Metric | Earned | Possible |
|-|-|-|
| P@k | correct results in the top k | k |
| R@k | correct results in the top k | the correct answers |
| MRR | 1 / the rank of the first correct result | 1 |
| MRR@k | the same, if that's in the top k | 1 |
| MAP | the sum of the precision at each correct result | the correct answers |
| MAP@k | that sum over the top k | the correct answers, or see `--divisor` |
| nDCG | the sum of gain / log2(rank + 1) over the correct results | that sum for the ideal ranking, highest gain first |
| nDCG@k | that sum over the top k | that sum over the ideal ranking's top k |

The corrected conventions are in bold.

| Switch | Value | Meaning |
|-|-|-|
| `--ties` | **average** | the mean over every order of the results with equal scores |
| | file-order | as they were saved |
| | document-id | the greater id first, compared as text |
| | best-case, worst-case | higher grades first, or lower ones |
| `--empty` | **zero** | a query with no results, or no correct answers, scores 0 |
| | skip-no-results, skip-no-answers, skip-both | such queries are left out, whatever `--ideal` is |
| `--duplicates` | **keep-best** | a repeated document keeps its highest place, and the results below move up |
| | keep-last | it keeps the line that was saved last |
| | keep-all | every copy stays and earns credit, so a score can pass 1 |
| `--averaging` | **per-query** | the mean of the queries' scores |
| | pooled | all that was earned over all that was possible, which doesn't change P@k, MRR or MRR@k |
| `--gain` | **linear** | a correct document gains its grade |
| | exponential | it gains 2^grade − 1 |
| | binary | it gains 1 |
| `--ideal` | **judged** | the ideal ranking is built from all the query's answers |
| | retrieved | it's built from the method's results at any rank, with every copy that `--duplicates` keeps |
| `--divisor` | **all-correct** | MAP@k is out of the number of correct answers |
| | capped | it's out of that or k, whichever is less |

`--gain` and `--ideal` are for nDCG and nDCG@k, and `--divisor` is for MAP@k but not plain MAP.
`explain` tries each only if the table reports a score that it's for, so it tries 120, 240, 720 or
1,440 combinations.

## Graded answers
Scores are exact fractions, except that an nDCG is worked out to 50 places and then rounded to 30. You
can ask for up to 20 of them. This example has grades from 1 to 3, and the columns that papers print.

    tmp/rescore explain example/rankings.txt example/graded-answers.txt example/graded-published.txt

The report has these lines:

    Reproduced. Every printed digit is matched by 2 of 1440 combinations:

    ties        empty            duplicates  averaging  gain         ideal   divisor
    file-order  zero             keep-best   per-query  exponential  judged  capped
    file-order  skip-no-answers  keep-best   per-query  exponential  judged  capped

    quirk               metric   winner
    --ties file-order   MRR@10   bm25
    --gain exponential  nDCG@10  votes

So these switches give the published table:

    tmp/rescore score example/rankings.txt example/graded-answers.txt -m nDCG@10 -m MRR@10 -m MAP@3 \
      --ties file-order --gain exponential --divisor capped

That prints:

    method  nDCG@10  MRR@10  MAP@3
    bm25    0.525    0.750   0.549
    fusion  0.511    0.692   0.493
    votes   0.508    0.729   0.354

## More on the report
The verdict is `same` if the published and corrected winners are the same methods, and `changes` if
they have no method in common. Otherwise `the tie differs`. A verdict other than `same` ends in
`(rounding only)` if the corrected conventions reproduce all of that metric's scores. For example, a
true 0.433 that's printed as 0.4 loses to 0.425 with no quirk at all.

A match that rests on an exact half has a note that says so.

A table often can't tell many combinations apart, and `--brief` folds them into fewer rows.

    tmp/rescore explain example/rankings.txt example/answers.txt example/mrr-published.txt --brief

That report begins:

    Reproduced. Every printed digit is matched by 8 of 120 combinations:

    ties       empty                      duplicates          averaging
    best-case  skip-no-results/skip-both  keep-best/keep-all  any

A row stands for every choice of one value from each cell, and `any` is all of a switch's values. The
rows that have the same note, or none, become one unless that would list a combination that doesn't
belong.

## Warnings
Some mistakes can't be proved from the files, so `rescore` only warns of them, on standard error.
Both commands first warn of ranked queries that the answers don't mention, which are always left out.
Then they check each method's other queries for three signs, whatever the table and the switches are.
The methods go in the order that `score` lists them.

1. **The scores rise down the file.** A query rises if it has two different scores, and none is lower
   than the one saved before it, repeats included. The warning comes if more than half of the queries
   with two different scores rise. So backward scores in a shuffled file go unnoticed, and a good file
   that was saved worst first is warned of.
2. **The results all tie.** No query has two different scores, and some query has two different
   documents. The order may be only in RANK.
3. **The answers list none of the results.** None of the method's lines has a query and document that
   the answers list together, at any grade. Ids are compared byte for byte, and one that meets is
   enough to silence this warning.

If the table isn't reproduced, `explain` then warns of rankings or answers that begin with a
byte-order mark, which it ignores but the old module doesn't. Last, if the table has a score above 1
with no `%`, it names the first one and hints that the table may be in percentages.

## Time and memory
These are `explain`'s figures for a million ranked lines, measured by hand on four cores, with
Python's process included. Another machine can take twice as long, and each column adds to the time.

| Methods | Each method's queries | P@5, R@5, MRR and MAP | nDCG@10, MRR@10 and MAP@100 | Memory |
|-|-|-|-|-|
| 2 to 100 | 200 to 5,000, of 40 to 1,000 results | 7 s | 8 s | 400 MB |
| 1 | 10 of 100,000 results, half of them correct | 20 s | 8 s | 420 MB |
| 1 | 100,000 of 10 results | 9 s | 17 s | 480 MB |
| 1 | one of 100,000 results and 180,000 of 5, in any order | 15 s | 22 s | 600 MB |
| 100 | 5,000 of 2 results | 12 s | 22 s | 600 MB |
| 1 | a million of 1 result | 22 s | 45 to 60 s | 1.1 GB |

With the first set of columns, one tie of a million results takes half a minute, or about four minutes
if half of them are correct. Queries that a method didn't rank cost little: with answers for 500,000
queries, 20 methods that ranked 50 of them take 2 to 3 s and 240 MB.

Four limits are tested. These two go by the clock, so they include Python's join:

- Up to 40 methods take at most three times as long as one, if the others rank few of the queries.
- With long queries among short ones, each order of the answers that's tried takes at most three times
  as long as the shortest first.

These two go by the program's processor time, so they leave out Python's join:

- Fifteen shapes of query, each with 100,000 results, take at most 20 times as long as a plain one.
- A table of nDCG@10, MRR@10 and MAP@100 over a million lines is traced in under a minute, for two
  methods with 250 queries or 5,000.
