// A sequence's terms with their numbering, and what a submitted version does to them.
import bytes { Bytes }
import ./spelling
import ./terms { Comparison, Terms }

// The n of a sequence's first term, which has at most 15 digits.
pub type Offset = Int where -999_999_999_999_999 <= it <= 999_999_999_999_999

pub data Sequence { offset: Offset, terms: Terms }

pub Sequence is Bytes {
  version = 2

  // Earlier releases saved only the terms, and numbered them from 0.
  fn upgrade(take old: Terms) -> Sequence { Sequence { offset: 0, terms: old } }
}

// A sequence as it was submitted.
pub data Version { offset: Offset?, terms: Terms }

pub fn Sequence.of(submitted: Version) -> Sequence {
  Sequence { offset: submitted.offset else 0, terms: submitted.terms }
}

// What a submission does to a sequence.
pub type Change = added | extended | corrected | unchanged | shorter | renumbered

// A shorter version that agrees as far as it goes takes nothing away from the stored one.
pub fn Change.alters_terms(self) -> Bool { self is :added | :extended | :corrected }

// What a version does to the stored sequence.
pub data Revision {
  change: Change,
  former_offset: Offset? = none,  // if the stored offset changes
  // The position of the version's first term among the stored ones. It's 0 unless the two agree by
  // their numbers, and negative if it comes before them.
  start: Int = 0,
} where start >= 0 or change is :extended

pub fn Revision.alters_sequence(self) -> Bool {
  @change.alters_terms() or @former_offset is not none
}

// Returns how many terms are added in front of the stored ones.
pub fn Revision.prepended(self) -> Size { max(-@start, 0) }

// With the first of `theirs` at position `start` of `ours`, the two agree wherever both have a
// term.
spec fn agree(ours: [Int], theirs: [Int], start: Int) -> Bool {
  every k in max(start, 0)..min(ours.size, start + theirs.size) { ours[k] == theirs[k - start] }
}

// `whole` has all of `part`, from position `start` on.
pub spec fn has_at(whole: Terms, start: Int, part: Terms) -> Bool {
  0 <= start <= whole.values().size - part.values().size
    and agree(whole.values(), part.values(), start)
}

// The version gives no offset, and `whole` has all its terms, in order and with nothing between.
pub spec fn is_excerpt(submitted: Version, whole: Terms) -> Bool {
  submitted.offset is none and spelling.has_run(whole.values(), submitted.terms.values())
}

// The two differ at a position that both reach, and also at an n that both have.
pub spec fn contradicts(stored: Sequence, offset: Int, other: Terms) -> Bool {
  terms.conflict(stored.terms, other)
    and not agree(stored.terms.values(), other.values(), offset - stored.offset)
}

// README.md's meanings of a version, going by the integers alone. It's none if that's refused.
pub spec fn expected_revision(stored: Sequence, submitted: Version) -> Revision? {
  offset = submitted.offset else stored.offset
  (ours, theirs) = (stored.terms.values().size, submitted.terms.values().size)
  former_offset: Offset? = if offset == stored.offset { none } else { stored.offset }
  if not terms.conflict(stored.terms, submitted.terms) {
    if theirs > ours { return Revision { change: :extended, former_offset } }
    if theirs < ours { return Revision { change: :shorter, former_offset } }
    if offset == stored.offset { return Revision { change: :unchanged } }
    return Revision { change: :renumbered, former_offset }
  }

  if is_excerpt(submitted, stored.terms) { return Revision { change: :shorter } }
  if offset >= stored.offset + ours or stored.offset >= offset + theirs { return none }
  if contradicts(stored, offset, submitted.terms) {
    if offset >= stored.offset + 2 { return none }
    return Revision { change: :corrected, former_offset }
  }

  start = offset - stored.offset
  if start < 0 { return Revision { change: :extended, former_offset, start } }
  Revision { change: if start + theirs > ours { :extended } else { :shorter }, start }
}

// Compares `later` with the terms of `earlier` from position `start` on, if there are any.
fn compare_from(earlier: Terms, start: Size, later: Terms) -> Comparison? {
  claim (result is none) == (start >= earlier.values().size)
  claim if result is some(compared) {
    (compared is :conflicting) == not agree(earlier.values(), later.values(), start)
  }

  claim if result is some(compared) and compared is not :conflicting {
    (compared is :longer) == (start + later.values().size > earlier.values().size)
  }

  if start >= earlier.count() { return none }
  terms.compare(earlier.after(start), later)
}

// Compares the terms that have the same n, if there are any. The other's first is at `start`.
fn Sequence.compare_by_number(self, start: Int, other: Terms) -> Comparison? {
  if start >= 0 { compare_from(@terms, start, other) } else { compare_from(other, -start, @terms) }
}

// An old line that's sent again, after terms were added in front, is one such excerpt.
fn Sequence.has_excerpt(self, submitted: Version) -> Bool {
  claim result == is_excerpt(submitted, @terms)

  submitted.offset is none and @terms.has_run(submitted.terms)
}

// A correction drops the terms before its own. If it begins this far after the stored offset, the
// offset is as likely to be wrong as a term.
const late_start = 2

// Why a version that doesn't renumber the stored sequence can't be placed among its terms either.
pub type Misfit = no_common_term | late_correction(stored_offset: Offset)

// Works out what a version would do to this sequence, or fails with the reason that it's refused.
pub fn Sequence.revision(self, submitted: Version) -> Revision {
  claim succeeds == (expected_revision(self, submitted) is not none)
  claim if succeeds { expected_revision(self, submitted) == result }
  claim if fails {
    submitted.offset is some(offset)
      and (fails :late_correction(_)) == contradicts(self, offset, submitted.terms)
  }

  start = (submitted.offset else @offset) - @offset
  former_offset: Offset? = if start == 0 { none } else { @offset }
  match terms.compare(@terms, submitted.terms) {
    :same if start == 0 => return Revision { change: :unchanged }
    :same => return Revision { change: :renumbered, former_offset }
    :longer => return Revision { change: :extended, former_offset }
    :shorter => return Revision { change: :shorter, former_offset }
    :conflicting if @has_excerpt(submitted) => return Revision { change: :shorter }
    :conflicting if start == 0 => return Revision { change: :corrected }
    :conflicting => {}
  }

  by_number = @compare_by_number(start, submitted.terms) else fail Misfit.no_common_term
  if by_number is :conflicting {
    if start >= late_start { fail Misfit.late_correction(@offset) }
    return Revision { change: :corrected, former_offset }
  }

  if start < 0 { return Revision { change: :extended, former_offset, start } }
  Revision { change: if by_number is :longer { :extended } else { :shorter }, start }
}

// For a removed sequence, returns true if the version that brings it back gives a term another
// value. That's added like a new sequence, so with no offset it's numbered from 0, and it may begin
// however late.
pub fn Sequence.comes_back_corrected(self, submitted: Version) -> Bool {
  claim result
    == (contradicts(self, submitted.offset else 0, submitted.terms)
      and not is_excerpt(submitted, @terms))

  terms.compare(@terms, submitted.terms) is :conflicting
    and @compare_by_number((submitted.offset else 0) - @offset, submitted.terms) == :conflicting
    and not @has_excerpt(submitted)
}

// Returns `earlier`, and then what `later` has beyond it if its first term is at position `start`.
fn joined(take earlier: Terms, start: Size, later: Terms) -> Terms {
  proved require start <= earlier.values().size and agree(earlier.values(), later.values(), start)
  claim result.values().size == max((old earlier).values().size, start + later.values().size)
  claim has_at(result, 0, old earlier) and has_at(result, start, later)

  earlier.add_from(later, min(earlier.count() - start, later.count()))
  earlier
}

// An excerpt changes nothing, and after a correction the sequence is just the version. Otherwise it
// has the terms of both and no others, and the version's have the numbers that they were sent with.
pub spec fn is_revised(now: Sequence, stored: Sequence, submitted: Version) -> Bool {
  revision = expected_revision(stored, submitted) else return false
  if is_excerpt(submitted, stored.terms) { return now == stored }

  offset = submitted.offset else stored.offset
  if revision.change is :corrected { return now.offset == offset and now.terms == submitted.terms }

  (our_start, their_start) = (max(-revision.start, 0), max(revision.start, 0))
  now.offset + their_start == offset
    and has_at(now.terms, our_start, stored.terms)
    and has_at(now.terms, their_start, submitted.terms)
    and now.terms.values().size
      == max(our_start + stored.terms.values().size, their_start + submitted.terms.values().size)
    and (revision.change is :extended or now.terms == stored.terms)
}

pub fn Sequence.revise(edit self, submitted: Version) -> Revision {
  claim expected_revision(old self, submitted) == result
  claim is_revised(self, old self, submitted)

  revision = @revision(submitted) catch _ {
    panic("a version that can't be placed has been refused")
  }

  if revision.former_offset is not none and submitted.offset is some(offset) { @offset = offset }
  if revision.change.alters_terms() {
    @terms = match revision.start.sign() {
      0 => submitted.terms
      1 => joined(@terms, revision.start, submitted.terms)
      else => joined(submitted.terms, -revision.start, @terms)
    }
  }

  revision
}
