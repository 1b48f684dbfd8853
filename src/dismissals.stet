// Lifts the dismissals that a batch corrects, and forgets removed sequences that have none left.
import ./batches { Batch, Changes, changes_no_terms, has_correction }
import ./pairs { Pair, has_both }
import ./sequence { Sequence }

// The batch brings a removed sequence back, with another value for one of the terms that it had.
pub spec fn corrects_removed(batch: Batch, removed: Map<Text, Sequence>, name: Str) -> Bool {
  batch.get(name) is some(submitted)
    and removed.get(name) is some(was)
    and sequence.contradicts(was, submitted.offset else 0, submitted.terms)
    and not sequence.is_excerpt(submitted, was.terms)
}

pub fn corrected_on_return(removed: Map<Text, Sequence>, batch: Batch) -> Set<Text> {
  claim every name: Text { result.has(name) == corrects_removed(batch, removed, name) }

  var corrected = Set<Text>()
  for name, was in removed {
    invariant every other: Text {
      corrected.has(other) == (not _rest.has(other) and corrects_removed(batch, removed, other))
    }

    submitted = batch.get(name) else continue
    if was.comes_back_corrected(submitted) { corrected.add(name) }
  }

  corrected
}

// A sequence that comes back corrected counts as added, so `changes` doesn't show its correction.
fn is_lifted(pair: Pair, changes: Changes, back_corrected: Set<Text>) -> Bool {
  has_correction(changes, pair) or back_corrected.has(pair.0) or back_corrected.has(pair.1)
}

// Returns the lifted dismissals that may be reported, since both sequences are in the index.
pub fn lift_dismissals(
  edit dismissed: Set<Pair>,
  sequences: Map<Text, Sequence>,
  changes: Changes,
  back_corrected: Set<Text>,
) -> List<Pair> {
  claim every pair: Pair {
    dismissed.has(pair)
      == ((old dismissed).has(pair) and not is_lifted(pair, changes, back_corrected))
  }

  claim every pair: Pair {
    result.has(pair)
      == ((old dismissed).has(pair) and not dismissed.has(pair) and has_both(sequences, pair))
  }

  claim if changes_no_terms(changes) and back_corrected.is_empty() { result.is_empty() }

  lifted = dismissed.keys().filter(pair => {
    is_lifted(pair, changes, back_corrected) and has_both(sequences, pair)
  })

  dismissed.retain(pair => not is_lifted(pair, changes, back_corrected))
  lifted
}

pub spec fn has_dismissal(dismissed: Set<Pair>, name: Str) -> Bool {
  any pair in dismissed { pair.0 == name or pair.1 == name }
}

// Forgets each removed sequence that the batch brings back, or that has no dismissal left.
pub fn forget_removed(edit removed: Map<Text, Sequence>, batch: Batch, dismissed: Set<Pair>) {
  claim every name: Text {
    is_kept = has_dismissal(dismissed, name) and not batch.has(name)
    removed.get(name) == if is_kept { (old removed).get(name) } else { none }
  }

  var needed = Set<Text>()
  for pair in dismissed {
    invariant every name in needed { has_dismissal(dismissed, name) }
    invariant every done in dismissed {
      _rest.has(done) or (needed.has(done.0) and needed.has(done.1))
    }

    needed.add(pair.0)
    needed.add(pair.1)
  }

  removed.retain((name, _) => needed.has(name) and not batch.has(name))
}
