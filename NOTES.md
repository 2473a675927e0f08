# Notes

## Open questions about the spec
- **Which way does an exact half round?** The spec doesn't say, and an evaluator that adds floats
  may print 0.125 as 0.12 or as 0.13. So a score that's exactly halfway reproduces either
  neighbor, and the report says when a match depends on that. Nothing further away counts.
- **Which conventions are the corrected ones?** The spec only says that they ignore the order of
  ties. Here a tie scores the mean of all its orders, an empty query scores 0, a repeated document
  keeps only its best score, and every query has the same weight.
- **Which ranking metrics?** Precision and recall at a cutoff, MRR and MAP. nDCG is left out: its
  logarithms aren't fractions, so its digits couldn't be decided exactly as the others are.

## Rules that must always hold
1. A reported score counts as reproduced only when it rounds to every printed digit.
2. Every combination of conventions that reproduces the whole table is listed, and no other is.
3. Under the corrected conventions, reordering tied results never changes a score.
4. A method is called the winner only if no other scores higher, and a shared win names them all.
5. A table that the lab's old module printed is always traced to that module's shortcuts.
6. Input that can't be understood is refused, and is never scored as if it were something else.
