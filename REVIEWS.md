# Reviews

## 2027-01-08, at 3fdef4b
No wrong score, match, winner or exit code was found. One input is far too slow.

### What was tried
- 1,421 drawn experiments against a new model in Python, which lists every order of each tie. They
  had all eight metrics, repeats, empty queries, infinite scores, grades up to 100, ids outside ASCII,
  all three line endings, and tables with gaps, percentages, typos and exact halves. The scores to 20
  places, matches, near misses, notes, winners, quirks and exit codes all agreed. So did `--brief`:
  its combinations, cells and order, and the rest of its report.
- By hand: odd spellings of grades and scores, byte-order marks, the largest cutoff, 5,000 places,
  `score`'s output as a table, and a full or closed standard output. Also files that were empty,
  swapped, doubled, cut short or piped in, and the program reached through a link.
- Over a dozen shapes of about a million lines, and one of seven million (48 s, 1.3 GB).

### Bugs
**1. `explain` takes three minutes if a long query comes before many short ones in the answers.**

    awk 'BEGIN { for (d = 1; d <= 100000; d++) print "big Q0 d" d, d, -int(d / 40000), "m"
      for (q = 1; q <= 180000; q++) for (d = 1; d <= 5; d++) print "q" q, "Q0 d" d, d, -int(d / 2), "m" }' > rankings
    awk 'BEGIN { for (d = 2; d <= 100000; d += 2) print "big 0 d" d, 1 }' > big
    awk 'BEGIN { for (q = 1; q <= 180000; q++) for (d = 1; d <= 5; d += 2) print "q" q, "0 d" (q % 2 + d), 1 }' > small
    cat big small > first; cat small big > last
    rescore score rankings last > table
    time rescore explain rankings last table
    time rescore explain rankings first table

- Right: both take about the same time. README.md gives 6 to 20 seconds for a million lines in queries
  of up to 100,000 results, and the two answers files have the same lines.
- Seen, on four cores: `last` took 15 and 19 s, and `first` 184 and 179 s. The reports are identical.
- It takes an unusual mix of queries to be this slow. With no ties, and a tenth of the long query
  correct, it was 12 s against 34 s. With 21,683 queries of drawn lengths up to 100,000, it was 24 s.

**2. A form feed at the end of a line isn't refused.** This is harmless.
- Input: `score` on the rankings `printf 'q Q0 a 1 1 m\f\n'` and the answers `q 0 a 1`.
- Right: exit code 2, since NOTES.md refuses rankings or answers with a control character.
- Seen: exit code 0, with the scores of the line without it. Answers may end a line that way too, or
  have a line of only a form feed.

### For the owner to decide
Each follows the written rules, but can mislead with nothing on standard error. These use example/.
- **Runs that share a METHOD become one.** Some tools give every run the same tag. Renaming all three
  methods to one gives a MAP of 0.635, though the best of them has 0.531. Should many repeated
  documents get a warning?
- **One id that meets silences the warning on ids.** With every document in the answers in capitals
  but the first, bm25's MAP is 0.010, not 0.531.
- **Backward scores in a file that's sorted by document go unnoticed.** With the scores negated and the
  lines sorted that way, bm25's MAP is 0.382.
- **A method that the table leaves out is never mentioned.** With MRRs for only bm25 and fusion, the
  winner is "same", though votes has the best corrected score. And rankings that are cut short inside
  the last word gain a method, `vot`, which `explain` doesn't show. It just misses votes' scores.
- **Percentages without `%` get no hint.** Papers often print 47.5 for 0.475. The report says "None
  matches even one score", and shows the corrected score as 0.5.

## 2027-01-08, again, at 9e1a1a5
No wrong score, match, winner or exit code was found. Another kind of input is far too slow. The code
hasn't changed, so both bugs above are still open.

### What was tried
- 600 drawn experiments with ties too large to list: up to 300 results a query, 33 queries, shuffled
  lines, and methods with names like `-`, `MAP`, `any` and `0.5`. A new evaluator in floats printed all
  eight metrics under drawn switches, to 2, 3, 4 or 9 places. `explain` listed those switches every time.
- Every Unicode space at the end of a line in each file, with an nDCG. A table's byte-order mark before
  a blank line or an indent, odd scores and cutoffs, repeated switches, a folder, gzip and UTF-16.
- The call to Python: a stray labeval.py, a wrong or empty environment, a moved program, a missing
  rescore.foreign, closed standard input and error, and 16 runs at once. A signal leaves no Python
  running. If Python is killed or runs out of memory, the exit code is 101, which README.md doesn't list.
- Thirteen shapes of a million lines, with up to 1,000 methods, a million queries or 39 columns. Also 21
  million lines (211 s, 8.8 GB), and a file of 2.5 GB. Memory here includes Python's process.

### Bugs
**3. Many queries take minutes and gigabytes, even if no method ranked them.** This is 20 methods that
were run on 50 queries, with the answers of the whole collection. The rankings have 10,000 lines.

    awk 'BEGIN { for (m = 1; m <= 20; m++) for (q = 1; q <= 50; q++) for (d = 1; d <= 10; d++)
      print q, "Q0", d, d, -d, "m" m }' > rankings
    awk 'BEGIN { for (q = 1; q <= 500000; q++) print q, 0, q % 10 + 1, 1 }' > answers
    python3 legacy/labeval.py rankings answers > table
    time rescore explain rankings answers table

- Right: a few seconds, since a query with no results earns nothing under any convention. The old
  module takes 2 s and 210 MB on these files.
- Seen, on four cores: 105 s and 3 GB. With a table of nDCG@10, MRR@10 and MAP@100, 144 and 156 s.
  `score` took 64 s. With only the first 50 answers, `explain` takes under a second.
- README.md does say that the time grows with methods times queries. It doesn't say that unranked
  queries count, or that memory grows too.
- Short queries also break README.md's figures for a million lines, about 20 s and 450 MB. With those
  three columns, a million queries of one result took 92 and 97 s, and 1.2 GB. And 100 methods with
  5,000 queries of two results, a size that it names, took 32 to 41 s.

### For the owner to decide
Each follows the written rules, but can mislead with nothing on standard error.
- **Rounding alone can make the winner "change".** With example/, give a P@5 of `0.4` for votes and
  `0.425` for fusion. The corrected conventions reproduce both, and the published and corrected columns
  are identical. Yet the winner "changes" from fusion to votes, and three quirks are listed, because
  votes' 0.433 has fewer digits. Should the report say when a verdict comes only from rounding?
- **Different whole-number scores can tie,** since they're read as 64-bit floats. That can happen with
  times in nanoseconds. A correct result at 1700000000000000100, above a wrong one at
  1700000000000000000, has an MRR of 0.750, not 1.
- **A run whose order is only in RANK gets no warning.** With every SCORE in example/ set to 0, all the
  results tie, and bm25's MAP is 0.456, not 0.531.
- **The old module's own scores aren't reproduced if they're pasted unrounded.** Printed as `evaluate`
  returns them for example/, 4 of the 12 miss, and the exit code is 1. The near misses do show that
  only the 16th digit differs.

## Since those reviews
Bugs 1 and 3 are mended, and the owner has settled bug 2: a form feed at the end of a line stays
accepted. Percentages without `%` and a run whose order is only in RANK now get warnings, and a
verdict that comes from rounding alone says so. The other questions for the owner are still open.
