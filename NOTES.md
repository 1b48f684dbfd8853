# Notes

## Open questions about the spec
None.

## Rules that must always hold
1. Every printed formula is true, read in each sequence's own numbering. It holds exactly on the range
   given, which is every overlapping term, however large, or else it first fails at the term named.
2. When new terms break a remembered match, I'm told. No submission drops a remembered match, or my
   confirmation of it, without telling me.
3. A pair that I dismissed never comes back unless an existing term of one of the two is corrected. So
   a dismissal outlasts a removal, terms that are added at either end, and stored terms that are sent
   again, with their numbers or with no offset. Renumbering alone loses no ruling of either kind.
4. No stored term is lost by adding terms at either end, by resending stored terms with no offset, or
   to a version that begins two or more after the stored offset.
5. Resubmitting or renumbering the terms that the index already has never breaks a match, and never
   repeats a candidate or a break.
6. A lookalike with an informative overlap isn't missed, in whichever order the two arrive. That
   includes a sparse pattern with enough different distances. There are two exceptions, where I've
   already been shown the pair: it's dismissed, or it has a broken match that held on as many terms
   or more.
7. I'm not shown matches that rest on runs of zeros or the like. A run of zeros, or evenly spaced 1s
   among 0s, is never varied, however long it is.
8. No sequence or ruling is lost to a crash, a bad input file or another editor's run.
9. A removal changes no other sequence, and no match or ruling between two others. No match is shown
   with a sequence that isn't in the index.

## Other rules that a user would notice
Input:
- A name begins with a letter, and has ASCII letters, digits, `_`, `-` and `.`. Case matters.
- An offset or an n may have a plus sign or leading zeros, as a term may. The 15 digits are its
  value's, and only a b-file's first n is held to them.
- A b-file's digits are kept as they are, so `b45.txt` is for A45. A filename that gives no valid name
  exits 2 before any file is read.
- One bad line, a b-file without terms, or a name that's given twice refuses the whole submission.
- A last line with no newline is accepted if it changes no stored sequence and lifts no dismissal. So
  a new sequence that was cut short is stored as it came.

Versions of a sequence:
- A correction gives another value to any term that the index holds, even one that was added after a
  dismissal, or that lies outside the overlap. It drops the terms that it lacks, at either end.
- A shorter version that agrees as far as it goes isn't a correction. The longer one is kept, and is
  searched by all of its terms. So a last term can be corrected, but not simply taken away. Taking a
  first term away needs an offset.
- A stretch that begins just after the last stored term has no n in common, and is refused. But
  renumbering comes first: if it agrees from the first terms, it renumbers the sequence.
- A removed sequence that's sent again with no offset is numbered from 0, even in judging whether it's
  corrected. If it has no n in common with the removed version, it's accepted, and lifts no dismissal.
  Once it's back, later versions are compared only with the terms that it has then.

The search:
- Disguises don't combine. A relationship has any shift and scale, and at most one of differences,
  running totals, alternate terms and an added constant.
- A running total has no value before the term where it starts.
- In a sparse pattern, neighbors are at distance 1. Only terms inside the overlap count, and zeros
  before its first nonzero term or after its last give no distance.
- Leading zeros count toward a pattern's 32 terms, so 13 bits after 19 zeros can pass.
- A pair has one match at a time, the simplest: a plain multiple, then an added constant, then the
  rest. Among equals, the newer sequence is given in terms of the older, and then the longest overlap.
  A tie goes to the smallest shift, then to README.md's order of disguises, with even terms before
  odd ones, and then to a negative shift.

Matches and rulings:
- A candidate is reported once. A break isn't reported again just because its term has a new number.
- A broken match held only on the terms before its first disagreement, so one that's broken in front
  may be replaced. What replaces it needs a new ruling.
- A correction that makes a broken match hold restores it, with its confirmation if it had one.
- A correction that leaves a match too little evidence withdraws it, even if it was confirmed.
- An editor can't take a dismissal back.
- The index is saved before the report is printed. If a report is lost, `list` has its fresh and
  broken matches, but not what it withdrew, replaced or lifted.
