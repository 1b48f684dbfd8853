# Notes

## Open questions about the spec
- **Is "shifting" along the positions, or of the values?** Both are looked for. A constant is only
  added to a sequence's own terms, and not to its differences, totals or alternate terms.
- **Do the disguises combine?** A relationship has any shift and any rational scale, and at most one
  of differences, running totals, alternate terms and an added constant.
- **Which terms are "existing"?** All that the index holds when the correction arrives, even those
  that were added after the dismissal, or that lie outside the overlap.
- **Is a shorter resubmission a correction?** Not if it agrees as far as it goes. The longer version
  is kept and the report says so. So a last term can be corrected, but not simply taken away.

## Rules that must always hold
1. A relationship that's reported as holding holds exactly on every overlapping term, however large.
2. When new terms break a remembered match I'm told, and the term that's named is the first that
   disagrees.
3. A pair that I dismissed never comes back unless an existing term of one of the two is corrected.
4. A lookalike with an informative overlap isn't missed, in whichever order the two arrive.
5. I'm not shown matches that rest on runs of zeros or the like.
6. No sequence or ruling is lost to a crash, a bad input file or another editor's run.
