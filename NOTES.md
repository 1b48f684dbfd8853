# Notes

## Open questions about the spec
None.

## Rules that must always hold
1. A relationship that's reported as holding holds exactly on every overlapping term, however large.
2. When new terms break a remembered match I'm told, and the term that's named is the first that
   disagrees.
3. A pair that I dismissed never comes back unless an existing term of one of the two is corrected.
   A dismissal outlasts a removal.
4. A lookalike with an informative overlap isn't missed, in whichever order the two arrive. That
   includes a sparse pattern with enough different distances. There are two exceptions, where I've
   already been shown the pair: it's dismissed, or it has a broken match that held on as many terms
   or more.
5. I'm not shown matches that rest on runs of zeros or the like. A run of zeros, or evenly spaced 1s
   among 0s, is never varied, however long it is.
6. No sequence or ruling is lost to a crash, a bad input file or another editor's run.
7. No submission drops a remembered match, or my confirmation of it, without telling me.
8. Resubmitting the terms that the index already has never repeats a candidate or a break, and never
   lifts a dismissal.
9. Every printed formula, read in each sequence's own numbering, holds exactly on the range given, or
   first fails at the term named.
10. Renumbering alone never breaks a match, repeats a candidate or a break, or loses a ruling.
11. Adding terms at either end never loses a stored term or lifts a dismissal.
12. A removal changes no other sequence, and no match or ruling between two others.
13. No match is shown with a sequence that isn't in the index.
14. A version that begins two or more after the stored offset never loses a stored term.
15. Resending stored terms with no offset never loses a term or lifts a dismissal.
16. Making a run faster never changes the matches and breaks that it reports.

## Other rules that a user would notice
- An offset or an n may have a plus sign or leading zeros, as a term may. The 15 digits are its
  value's, and only a b-file's first n is held to them.
- A b-file's digits are kept as they are, so `b45.txt` is for A45. A filename that gives no valid name
  exits 2 before any file is read.
- A stretch that agrees both from the first terms and by its numbers is a renumbering.
- A stretch that begins just after the last stored term has no n in common, and is refused. But
  renumbering comes first: if it agrees from the first terms, it renumbers the sequence.
- A running total has no value before the term where it starts. The search only looks for totals from
  a sequence's first term.
- In a sparse pattern, neighbors are at distance 1. Only terms inside the overlap count, and zeros
  before its first nonzero term or after its last give no distance.
- A sequence that's resubmitted shorter is searched by all of its stored terms.
- Disguises don't combine. A relationship has any shift and scale, and at most one of differences,
  running totals, alternate terms and an added constant.
- A cycle of six different values, a flawed cycle, 13 bits after 19 zeros, and a constant's running
  totals are judged by README.md's three tests like anything else, and can pass.
- A pair has one match at a time, the simplest: a plain multiple, then an added constant, then the
  rest. Among equals, the newer sequence is given in terms of the older, and then the longest overlap.
  A tie goes to the smallest shift, then to README.md's order of disguises, with even terms before
  odd ones, and then to a negative shift.
- A candidate is reported once. A break isn't reported again while the same term disagrees first with
  the same values, whatever its number.
- A broken pair is offered again only by a relationship that holds on more terms than the broken one
  did. That needs a new ruling, and the report names the broken match that it replaces. A match held
  only on the terms before its first disagreement, so one that's broken in front may be replaced.
- A correction gives another value to any term that the index holds, even one that was added after a
  dismissal, or that lies outside the overlap. It drops the terms that it lacks, at either end.
- A shorter version that agrees as far as it goes isn't a correction, and the longer one is kept. So
  a last term can be corrected, but not simply taken away. Taking a first term away needs an offset.
- A correction that makes a broken match hold restores it, with its confirmation if it had one.
- A correction that leaves a match too little evidence withdraws it, even if it was confirmed.
- Only a pair with a remembered match can be ruled on. A broken match can be dismissed, but not
  confirmed. An editor can't take a dismissal back.
- A removed sequence that's sent again with no offset is numbered from 0, even in judging whether it's
  corrected. If it has no n in common with the removed version, it's accepted, and lifts no dismissal.
  Once it's back, later versions are compared only with the terms that it has then.
- A correction to either sequence lifts a dismissal while the other is removed, and no report says so.
- A name begins with a letter, and has ASCII letters, digits, `_`, `-` and `.`. Case matters.
- One bad line, a b-file without terms, or a name that's given twice refuses the whole submission.
- A file's last line with no newline is refused only if it would change a stored sequence's terms or
  offset, or lift a removed sequence's dismissal. So a new sequence that was cut short is stored as it
  came.
- The index is saved before the report is printed. If a report is lost, `list` has its fresh and
  broken matches, but not what it withdrew, replaced or lifted.
