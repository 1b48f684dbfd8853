// Stores a run's sequences, and says what that did to each of them.
import ./pairs { Pair }
import ./sequence { Revision, Sequence, Version }

// The sequences of one run, by name, in the order that they were written.
pub type Batch = Map<Text, Version>

// What a submission did to each sequence that it named.
pub type Changes = Map<Text, Revision>

// What the batch does to the sequence with this name, going by the integers alone.
pub spec fn change_to(name: Str, batch: Batch, sequences: Map<Text, Sequence>) -> Revision? {
  submitted = batch.get(name) else return none
  stored = sequences.get(name) else return Revision { change: :added }
  sequence.expected_revision(stored, submitted)
}

// `now` is what the batch makes of the sequence with this name.
pub spec fn is_stored(
  now: Sequence?,
  name: Str,
  batch: Batch,
  before: Map<Text, Sequence>,
) -> Bool {
  submitted = batch.get(name) else return now == before.get(name)
  revised = now else return false
  stored = before.get(name)
    else return revised.offset == (submitted.offset else 0) and revised.terms == submitted.terms
  sequence.is_revised(revised, stored, submitted)
}

pub fn store(edit sequences: Map<Text, Sequence>, batch: Batch) -> Changes {
  claim every name: Text { result.get(name) == change_to(name, batch, old sequences) }
  claim every name: Text { is_stored(sequences.get(name), name, batch, old sequences) }
  claim if is_resubmission(batch, old sequences) { changes_no_terms(result) }

  var changes = Changes()
  for name, submitted in batch {
    invariant every other: Text {
      changes.get(other)
        == if _rest.has(other) { none } else { change_to(other, batch, old sequences) }
    }

    invariant every other: Text {
      if _rest.has(other) {
        sequences.get(other) == (old sequences).get(other)
      } else {
        is_stored(sequences.get(other), other, batch, old sequences)
      }
    }

    if edit sequences.get(name) is some(stored) {
      changes[name] = stored.revise(submitted)
    } else {
      sequences[name] = Sequence.of(submitted)
      changes[name] = Revision { change: :added }
    }
  }

  changes
}

pub fn is_changed(changes: Changes, name: Str) -> Bool {
  changes.get(name) is some(revision) and revision.change.alters_terms()
}

// Returns how many terms were added in front of this sequence's stored ones.
pub fn prepended(changes: Changes, name: Str) -> Size { changes.get(name)?.prepended() else 0 }

pub fn has_correction(changes: Changes, pair: Pair) -> Bool {
  changes.get(pair.0)?.change == :corrected or changes.get(pair.1)?.change == :corrected
}

// The rest are words for the claims of Index.submit and its stages.

pub spec fn changes_no_terms(changes: Changes) -> Bool {
  every _, revision in changes { revision.change is :unchanged | :shorter | :renumbered }
}

pub spec fn gained_in_front(changes: Changes, name: Str) -> Int {
  max(-(changes.get(name)?.start else 0), 0)
}

// A term that the sequence had before has another value after.
pub spec fn was_corrected(
  before: Map<Text, Sequence>,
  after: Map<Text, Sequence>,
  name: Str,
) -> Bool {
  before.get(name) is some(was)
    and after.get(name) is some(now)
    and sequence.contradicts(was, now.offset, now.terms)
}

// The batch gives another value to a term of this stored sequence.
pub spec fn corrects(batch: Batch, sequences: Map<Text, Sequence>, name: Str) -> Bool {
  batch.get(name) is some(submitted)
    and sequences.get(name) is some(stored)
    and sequence.contradicts(stored, submitted.offset else stored.offset, submitted.terms)
    and not sequence.is_excerpt(submitted, stored.terms)
}

// The sequence has all of the version's terms, with any numbers that it gives them.
pub spec fn has_version(sequences: Map<Text, Sequence>, name: Str, wanted: Version) -> Bool {
  sequences.get(name) is some(now)
    and (sequence.is_excerpt(wanted, now.terms)
      or sequence.has_at(now.terms, (wanted.offset else now.offset) - now.offset, wanted.terms))
}

// The sequence has all of its old terms, either first or with the numbers that they had.
pub spec fn keeps_terms(sequences: Map<Text, Sequence>, name: Str, was: Sequence) -> Bool {
  sequences.get(name) is some(now)
    and (sequence.has_at(now.terms, 0, was.terms)
      or sequence.has_at(now.terms, was.offset - now.offset, was.terms))
}

// Each version is a stretch of the stored terms, or it's their beginning with any offset.
pub spec fn is_resubmission(batch: Batch, sequences: Map<Text, Sequence>) -> Bool {
  every name, submitted in batch {
    has_version(sequences, name, submitted)
      or (sequences.get(name) is some(stored) and sequence.has_at(stored.terms, 0, submitted.terms))
  }
}
