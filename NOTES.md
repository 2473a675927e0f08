# Notes

## Open questions about the spec
None.

## Rules that must always hold
1. A reported score counts as reproduced only when it rounds to every printed digit.
2. Every combination of conventions that reproduces the whole table is listed, and no other is.
3. Under the corrected conventions, reordering tied results never changes a score.
4. A method is called the winner only if no other scores higher, and a shared win names them all.
5. A table that the lab's old module printed is traced to that module's shortcuts. This yields to
   rules 1 and 6, so it doesn't cover a table that the module got wrong by a float's error or by
   misreading a file, a leading byte-order mark included.
6. Input that can't be understood is refused, and is never scored as if it were something else.
7. A method gets the warnings on rising scores, on results that all tie and on ids that don't meet,
   once each, exactly when their rules in README.md say so. The same goes for a table and the
   warning on percentages.
8. Those warnings never change a score, standard output or the exit code, so a table that the old
   module printed from backward rankings is still traced.
9. Unless `keep-all` is combined with `judged`, an nDCG is never above 1, and a query with a correct
   answer, ranked ideally, scores exactly 1.
10. `--gain` and `--ideal` change only nDCG and nDCG@k, and `--divisor` only MAP@k. So `explain`
    hides no match by leaving a switch untried, and rule 2 is about the switches that it tries.
11. A row of `--brief` stands for every choice of one value from each of its cells. Together the rows
    stand for exactly the combinations of the full list, each once and with its own note.
12. `--brief` changes only the list of matches, or that of the closest combinations. The rest of the
    report, the warnings and the exit code are the same with it as without.
13. A verdict ends in "(rounding only)" exactly when it isn't "same", and the corrected conventions
    reproduce every score that the table reports for that metric.

## Other rules
- Under the corrected conventions, a tie scores the mean of all its orders, an empty query scores 0,
  a repeated document keeps only its best score, and every query has the same weight.
- A score that's exactly halfway reproduces either neighbor, so 0.125 fits both 0.12 and 0.13. The
  report says when a match depends on that. Nothing further away counts.
- The answers file says which queries there are. A ranked query that it doesn't mention is left out
  under every convention, with a warning. A query with no correct answer needs a line of grade 0.
- Warnings about the rankings are printed as soon as those and the answers are accepted, so they come
  before any complaint about a table's contents. A bad switch or a file that can't be read stops the
  command before that.
- The warnings on percentages and on a byte-order mark follow the report, so a run that can't write
  its report ends without them.
- Answers that mark one document both right and wrong for a query are refused.
- The grades that an nDCG can't use are looked for last, once the files and the table are otherwise
  accepted. Every line of the answers counts, even if no method ranked its document.
- A saved score or grade is written in the digits 0 to 9 with no separators, so `1_0` is refused.
- A file may begin with one byte-order mark, which is ignored. If rankings or answers do, and the
  table isn't reproduced, a warning names the mark.
- Rankings or answers with another such mark are refused, and so are those with a control character,
  an unusual space or an invisible character. Zero-width joiners and invisible marks, such as
  variation selectors, are allowed in an id that has a visible character outside ASCII, since some
  scripts spell with them.
- White space at the end of a line is accepted, which there means spaces, tabs and form feeds.
- There are no comments. A line of rankings or answers that begins with `#` is refused.
- Saved scores tie when they're the same 64-bit float, so `1e999` ties with `2e999`. An infinite
  score is allowed. NaN isn't, except in a query that's left out because the answers don't mention it.
- Neither file's second field is looked at, and nor is the first word of a table's header.
- A table's score has at most 5,000 digits on each side of its point. It's a percentage only if it
  ends in `%`. An nDCG's limit of 20 digits after the point goes by the digits as they're printed,
  in a percentage too.
- A table is compared with exact scores, so one that prints a float's noise, at some 16 digits,
  won't be reproduced. An nDCG's exact score is its value rounded to 30 places, a half upward.
- Where the conventions leave nothing to divide by, there's no score. It prints as `-`, and
  reproduces nothing, not even 0. That includes a pooled nDCG where nothing is possible in any query.
- Scores that the program prints round an exact half upward.
- Only the methods that the table reports for a metric compete for it. The published winner goes by
  the printed numbers, and every other winner by exact scores.
- The winner "changes" if no published winner still wins. If some do, but the winners aren't all
  the same, "the tie differs".
- `--brief` may take several rows for one note, and they needn't be the fewest. Rows that differ in
  only one switch are folded, a switch at a time from the last column to the first, so no two of the
  rows that are left could be folded together.
