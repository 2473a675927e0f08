# Notes

## Open questions about the spec
None.

## Rules that must always hold
1. A reported score counts as reproduced only when it rounds to every printed digit.
2. Of the combinations that `explain` tries, every one that reproduces the whole table is listed, and
   no other is. Leaving a switch untried hides no match, because `--gain` and `--ideal` change only
   nDCG and nDCG@k, and `--divisor` only MAP@k.
3. Under the corrected conventions, reordering tied results never changes a score.
4. A method is called the winner only if no other scores higher, and a shared win names them all.
5. A table that the lab's old module printed is traced to that module's shortcuts. This yields to
   rules 1 and 6, so it doesn't cover a table that the module got wrong by a float's error or by
   misreading a file, a leading byte-order mark included.
6. Input that can't be understood is refused, and is never scored as if it were something else.
7. A warning is given once, exactly when its rule in README.md says so, and never changes a score,
   standard output or the exit code. So the old module's table of backward rankings is still traced.
8. Unless `keep-all` is combined with `judged`, an nDCG is never above 1, and a query with a correct
   answer, ranked ideally, scores exactly 1.
9. `--brief` changes only the list of matches, or that of the closest combinations. Its rows stand
   for exactly the combinations of the full list, each once and with its own note.
10. A verdict ends in "(rounding only)" exactly when it isn't "same", and the corrected conventions
    reproduce every score that the table reports for that metric.

## Other rules
Reading the files:
- Answers that mark one document both right and wrong for a query are refused.
- A saved score or grade is written in the digits 0 to 9.
- Saved scores tie when they're the same 64-bit float, so `1e999` ties with `2e999`. An infinite
  score is allowed. NaN isn't, except in a query that's left out because the answers don't mention it.
- A file may begin with one byte-order mark, which is ignored.
- The invisible characters that rankings and answers can't have include control characters and
  unusual spaces. A line may still end in spaces, tabs and form feeds. Zero-width joiners and
  invisible marks, such as variation selectors, are allowed in an id that has a visible character
  outside ASCII, since some scripts spell with them.
- When an nDCG is asked for, by `-m` or by a reported score, answers are refused if they have a grade
  above 100, or two different grades above 0 for one query and document. Every line counts, even if no
  method ranked its document. The message names the first line at fault, which for a pair is the later.
- The second field of rankings and answers isn't looked at, and nor is the first word of a table's
  header.
- A table's score has at most 5,000 digits on each side of its point. An nDCG with more than 20
  after it is refused, which goes by the digits as they're printed, in a percentage too.

Scores and the report:
- A table is compared with exact scores, so one that prints a float's noise, at some 16 digits,
  won't be reproduced. An nDCG's exact score is its value to 30 places, so a true 0.25 is exactly that.
- Where the conventions leave nothing to divide by, there's no score. It prints as `-`, and
  reproduces nothing, not even 0. That includes a pooled nDCG where nothing is possible in any query.
- The program rounds an exact half upward, both in what it prints and at an nDCG's 30th place.
- The published winner goes by the printed numbers, and every other winner by exact scores.
- `--brief`'s rows needn't be the fewest. Rows that differ in only one switch are folded, a switch at
  a time from the last column to the first, so no two of the rows that are left could be folded. They
  go in the order of their first combinations in the full list.

The order of messages:
- A bad switch or a file that can't be read stops the command first. Warnings about the rankings are
  printed as soon as those and the answers are accepted, and not if they're refused. So they come
  before any complaint about a table's contents.
- The grades that an nDCG can't use are looked for last, once the files and the table are otherwise
  accepted.
- The warnings on a byte-order mark and on percentages follow the report, so a run that can't write
  its report ends without them. The second looks for its score row by row, from left to right, and
  spells it as the report does.
