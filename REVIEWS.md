# Reviews

## 2027-01-08, at 3fdef4b
No wrong score, match, winner or exit code was found. One input is far too slow.

### What was tried
- 1,421 drawn experiments against a new model in Python, which lists every order of each tie. They
  had all eight metrics, repeats, empty queries, infinite scores, grades up to 100, ids outside ASCII,
  all three line endings, and tables with gaps, percentages, typos and exact halves. The scores to 20
  places, matches, near misses, notes, winners, quirks and exit codes all agreed. So did `--brief`:
  its combinations, cells and order, and the rest of its report.
- By hand: odd spellings of grades and scores, byte-order marks, the largest cutoff, 5,000 places,
  `score`'s output as a table, and a full or closed standard output. Also files that were empty,
  swapped, doubled, cut short or piped in, and the program reached through a link.
- Over a dozen shapes of about a million lines, and one of seven million (48 s, 1.3 GB).

### Bugs
**1. `explain` takes three minutes if a long query comes before many short ones in the answers.**

    awk 'BEGIN { for (d = 1; d <= 100000; d++) print "big Q0 d" d, d, -int(d / 40000), "m"
      for (q = 1; q <= 180000; q++) for (d = 1; d <= 5; d++) print "q" q, "Q0 d" d, d, -int(d / 2), "m" }' > rankings
    awk 'BEGIN { for (d = 2; d <= 100000; d += 2) print "big 0 d" d, 1 }' > big
    awk 'BEGIN { for (q = 1; q <= 180000; q++) for (d = 1; d <= 5; d += 2) print "q" q, "0 d" (q % 2 + d), 1 }' > small
    cat big small > first; cat small big > last
    rescore score rankings last > table
    time rescore explain rankings last table
    time rescore explain rankings first table

- Right: both take about the same time. README.md gives 6 to 20 seconds for a million lines in queries
  of up to 100,000 results, and the two answers files have the same lines.
- Seen, on four cores: `last` took 15 and 19 s, and `first` 184 and 179 s. The reports are identical.
- It takes an unusual mix of queries to be this slow. With no ties, and a tenth of the long query
  correct, it was 12 s against 34 s. With 21,683 queries of drawn lengths up to 100,000, it was 24 s.

**2. A form feed at the end of a line isn't refused.** This is harmless.
- Input: `score` on the rankings `printf 'q Q0 a 1 1 m\f\n'` and the answers `q 0 a 1`.
- Right: exit code 2, since NOTES.md refuses rankings or answers with a control character.
- Seen: exit code 0, with the scores of the line without it. Answers may end a line that way too, or
  have a line of only a form feed.

### For the owner to decide
Each follows the written rules, but can mislead with nothing on standard error. These use example/.
- **Runs that share a METHOD become one.** Some tools give every run the same tag. Renaming all three
  methods to one gives a MAP of 0.635, though the best of them has 0.531. Should many repeated
  documents get a warning?
- **One id that meets silences the warning on ids.** With every document in the answers in capitals
  but the first, bm25's MAP is 0.010, not 0.531.
- **Backward scores in a file that's sorted by document go unnoticed.** With the scores negated and the
  lines sorted that way, bm25's MAP is 0.382.
- **A method that the table leaves out is never mentioned.** With MRRs for only bm25 and fusion, the
  winner is "same", though votes has the best corrected score. And rankings that are cut short inside
  the last word gain a method, `vot`, which `explain` doesn't show. It just misses votes' scores.
- **Percentages without `%` get no hint.** Papers often print 47.5 for 0.475. The report says "None
  matches even one score", and shows the corrected score as 0.5.
