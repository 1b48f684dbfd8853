# Notes

## Open questions about the spec
- **Is "shifting" along the positions, or of the values?** Both are looked for. A constant is only
  added to a sequence's own terms, and not to its differences, totals or alternate terms.
- **Do the disguises combine?** A relationship has any shift and any rational scale, and at most one
  of differences, running totals, alternate terms and an added constant.
- **Which overlaps are "uninformative"?** Those that fail README.md's three tests. They discount a
  sparse pattern such as "1 if n is a square, else 0" as runs of zeros, though an editor might want
  it. They let through a cycle of six different digits, a cycle of four with one odd term, 13 bits
  after 19 zeros, and 50, 51, ..., 57 as the running totals of a constant. Should any of these change?
- **Should a broken match hide a shorter one that holds?** It does, so that a Fibonacci lookalike
  doesn't come straight back. But a pair whose copy broke after 30 terms isn't offered a different
  overlap of 20, which it would be had all its terms arrived at once. That falls short of rule 4.
- **Should a correction with fewer terms drop the rest?** It does, since they may be wrong too. The
  alternative is to keep the stored terms past its end.
- **Should resubmitting an unchanged sequence search it again?** It doesn't. So a pair that an older
  release missed is only found once one of the two changes.
- **Which terms are "existing"?** All that the index holds when the correction arrives, even those
  that were added after the dismissal, or that lie outside the overlap.
- **Is a shorter resubmission a correction?** Not if it agrees as far as it goes. The longer version
  is kept and the report says so. So a last term can be corrected, but not simply taken away.
- **May the last line lack its newline?** Only if it doesn't change a stored sequence, since it can't
  be told from a line that was cut short. So a file from a text editor that leaves the newline out is
  sometimes refused, and a new sequence that was cut is stored as it came. Should it always be refused?
- **Can an editor take a dismissal back?** No, since the spec gives a correction as the only way.

## Rules that must always hold
1. A relationship that's reported as holding holds exactly on every overlapping term, however large.
2. When new terms break a remembered match I'm told, and the term that's named is the first that
   disagrees.
3. A pair that I dismissed never comes back unless an existing term of one of the two is corrected.
4. A lookalike with an informative overlap isn't missed, in whichever order the two arrive.
5. I'm not shown matches that rest on runs of zeros or the like.
6. No sequence or ruling is lost to a crash, a bad input file or another editor's run.
7. No submission drops a remembered match, or my confirmation of it, without telling me.

## Other rules that a user would notice
- A pair has one match at a time, the simplest: a plain multiple, then an added constant, then the
  rest. Among equals, the newer sequence is given in terms of the older, and then the longest overlap.
  A tie goes to the smallest shift, then to README.md's order of disguises, with even terms before
  odd ones, and then to a negative shift.
- A candidate is reported once, and so is a break, unless a correction changes the disagreement.
- A broken pair is offered again only by a relationship that holds on more terms than the broken one
  did. That needs a new ruling, and the report names the broken match that it replaces.
- A correction that makes a broken match hold restores it, with its confirmation if it had one.
- A correction that leaves a match too little evidence withdraws it, even if it was confirmed.
- Only a pair with a remembered match can be ruled on. A broken match can be dismissed, but not
  confirmed.
- A name begins with a letter, and has ASCII letters, digits, `_`, `-` and `.`. Case matters.
- One bad line, or a name that's given twice, refuses the whole file.
- The index is saved before the report is printed. If a report is lost, `list` has its fresh and
  broken matches, but not what it withdrew, replaced or lifted.
