// A sequence's terms with their numbering, and what a submitted version does to them.
import bytes { Bytes }
import ./terms { Change, Terms }

// The n of a sequence's first term, which has at most 15 digits.
pub type Offset = Int where -999_999_999_999_999 <= it <= 999_999_999_999_999

pub data Sequence { offset: Offset, terms: Terms }

pub Sequence is Bytes {
  version = 2

  // Earlier releases saved only the terms, and numbered them from 0.
  fn upgrade(take old: Terms) -> Sequence { Sequence { offset: 0, terms: old } }
}

// A sequence as it was submitted.
pub data Version { offset: Offset?, terms: Terms }

pub fn Sequence.of(submitted: Version) -> Sequence {
  Sequence { offset: submitted.offset else 0, terms: submitted.terms }
}

// What a version does to the stored sequence.
pub data Revision {
  change: Change,
  former_offset: Offset? = none,  // if the stored offset changes
}

pub spec fn expected_revision(stored: Sequence, submitted: Version) -> Revision {
  is_moved = (submitted.offset else stored.offset) != stored.offset
  growth = submitted.terms.values().size - stored.terms.values().size
  change: Change = if terms.conflict(stored.terms, submitted.terms) {
    :corrected
  } else if growth > 0 {
    :extended
  } else if growth < 0 {
    :shorter
  } else if is_moved {
    :renumbered
  } else {
    :unchanged
  }

  Revision { change, former_offset: if is_moved { stored.offset } else { none } }
}

pub fn Sequence.revision(self, submitted: Version) -> Revision {
  claim result == expected_revision(self, submitted)

  offset = submitted.offset else @offset
  change = terms.classify(@terms, submitted.terms)
  if offset == @offset { return Revision { change } }

  Revision {
    change: if change is :unchanged { :renumbered } else { change },
    former_offset: @offset,
  }
}

pub spec fn is_revised(now: Sequence, stored: Sequence, submitted: Version) -> Bool {
  is_replaced = expected_revision(stored, submitted).change is :extended | :corrected
  now.offset == (submitted.offset else stored.offset)
    and now.terms == if is_replaced { submitted.terms } else { stored.terms }
}

pub fn Sequence.revise(edit self, submitted: Version) -> Revision {
  claim result == expected_revision(old self, submitted)
  claim is_revised(self, old self, submitted)

  revision = @revision(submitted)
  @offset = submitted.offset else @offset
  if revision.change.replaces_terms() { @terms = submitted.terms }
  revision
}
