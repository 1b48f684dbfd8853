// All that's remembered between runs, and the rules for changing it. Submissions are here, and the
// other commands are in the two parts.
part rulings, removal

import bytes { Bytes }
import ./batches {
  Batch, Changes, change_to, corrects, has_correction, has_version, is_resubmission, is_stored,
  keeps_terms, was_corrected,
}
import ./dismissals { corrects_removed, has_dismissal }
import ./pairs { Pair, has_both, includes, pair_of }
import ./remembered { Match, all_current, is_current, is_replaced, outdoes }
import ./retesting { Retested, brought_up_to_date, is_reported, is_same_break, is_same_match }
import ./search
import ./sequence { Sequence }

pub type Index {
  pub readonly sequences: Map<Text, Sequence>,  // oldest first
  pub readonly matches: Map<Pair, Match>,
  // These have no match, and aren't searched. A dismissal outlasts the removal of its sequences, in
  // case they're sent again.
  pub readonly dismissed: Set<Pair>,
  // The removed sequences that still have a dismissal, to tell whether they come back corrected.
  pub readonly removed: Map<Text, Sequence> = Map(),
}
  claim every pair in @dismissed { not @matches.has(pair) }
  // A match is filed under its own two names, so a ruling on them can't reach any other.
  claim every pair, found in @matches { pair == found.pair() }
  claim every method except [remove] {
    every name, _ in old @sequences { @sequences.has(name) }
  }
  // Nothing is both in the index and removed from it.
  claim every name, _ in @removed { not @sequences.has(name) }
  // Any command, even one that's added later, keeps the verdicts true, and keeps a dismissal unless
  // it gives an existing term of the pair another value.
  claim every method {
    if all_current(old @matches, old @sequences) { all_current(@matches, @sequences) }
  }
  claim every method {
    every pair in old @dismissed {
      @dismissed.has(pair)
        or was_corrected(old @sequences, @sequences, pair.0)
        or was_corrected(old @sequences, @sequences, pair.1)
        or was_corrected(old @removed, @sequences, pair.0)
        or was_corrected(old @removed, @sequences, pair.1)
    }
  }

pub Index is Bytes { is_saved = true }

pub fn Index.empty() -> Index { Index { sequences: Map(), matches: Map(), dismissed: Set() } }

// Why a ruling or a removal is refused.
pub type Refusal = no_match(Pair) | dismissed(Pair) | broken(Pair) | no_sequence(name: Text)

// What a submission did, for the report.
pub data Outcome {
  changes: Changes,
  retested: Retested,
  lifted: List<Pair>,  // These were dismissed, until a correction to one of the two.
  fresh: List<Match>,
  replaced: List<Match>,  // These are broken, and each has lost its place to a fresh one.
}

// A pair has one match at most. A broken one only gives way to a relationship that holds on more
// terms than it did. Otherwise a sequence that resembles itself, as the Fibonacci numbers do, would
// come straight back in a form that stops just short of the disagreement.
fn Index.is_open_to(self, pair: Pair, overlap_length: Size) -> Bool {
  if @dismissed.has(pair) { return false }
  known = @matches.get(pair) else return true
  not known.verdict.holds() and overlap_length > known.verdict.agreed.length()
}

// Searches for matches of the batch's sequences, and remembers and returns them.
fn Index.discover(edit self, batch: Batch) -> List<Match> {
  claim identical(@dismissed, old @dismissed) and identical(@sequences, old @sequences)
  claim identical(@removed, old @removed)
  claim if all_current(old @matches, @sequences) { all_current(@matches, @sequences) }
  claim every found in result { found.verdict.holds() and is_current(found, @sequences) }
  claim every found in result {
    not found.is_confirmed and @matches.get(found.pair()) == found
  }

  claim every pair, now in @matches { (old @matches).get(pair) == now or result.has(now) }
  claim every pair, was in old @matches {
    @matches.get(pair) == was or is_replaced(was, @matches.get(pair), result)
  }

  claim every found in result {
    if (old @matches).get(found.pair()) is some(was) { outdoes(found, was) }
  }

  if batch.is_empty() { return [] }

  proposals = search.find(
    @sequences,
    is_named: name => batch.has(name),
    is_wanted: (one, other, length) => @is_open_to(pair_of(one, other), length),
  )
  judged = remembered.judge_all(proposals, @sequences)
  var fresh = List<Match>()
  for found in judged {
    if not found.verdict.holds() { panic("the search only proposes relationships that hold") }
    if not @is_open_to(found.pair(), found.verdict.agreed.length()) {
      panic("the search only proposes what's wanted, and once for each pair")
    }

    @matches[found.pair()] = found
    fresh.push(found)
  }

  fresh
}

// The batch leaves this sequence out, or resends terms that it has or had, with no offset.
spec fn is_at_most_resent(name: Str, batch: Batch, index: Index) -> Bool {
  submitted = batch.get(name) else return true
  (index.sequences.get(name) is some(stored) and sequence.is_excerpt(submitted, stored.terms))
    or (index.removed.get(name) is some(was) and sequence.is_excerpt(submitted, was.terms))
}

pub fn Index.submit(edit self, batch: Batch) -> Outcome {
  // Sequences. Each named one is added or revised as README.md says, and any other is left alone.
  claim every name: Text {
    result.changes.get(name) == change_to(name, batch, old @sequences)
  }

  claim every name: Text { is_stored(@sequences.get(name), name, batch, old @sequences) }

  // No submitted term is left out, and no stored term is lost except to a correction. A version
  // that begins two or more after the stored offset loses none, whatever its terms.
  claim every name, submitted in batch { has_version(@sequences, name, submitted) }
  claim every name, stored in old @sequences {
    keeps_terms(@sequences, name, stored) or corrects(batch, old @sequences, name)
  }

  claim every name, stored in old @sequences {
    if batch.get(name)?.offset is some(offset) and offset >= stored.offset + 2 {
      keeps_terms(@sequences, name, stored)
    }
  }

  // A removed sequence's terms are kept just while it's out and has a dismissal.
  claim every name: Text {
    is_kept = has_dismissal(@dismissed, name) and not batch.has(name)
    @removed.get(name) == if is_kept { (old @removed).get(name) } else { none }
  }

  // Breaks and repairs. None goes unreported, each that's reported is true of the terms that the
  // index now has, and no break is reported again.
  claim every pair, now in brought_up_to_date(old @matches, @sequences, result.changes) {
    (old @matches).get(pair) is some(was) and is_reported(was, now, result.changes, result.retested)
  }

  claim every now in result.retested.restored {
    now.verdict.holds() and is_current(now, @sequences)
  }

  claim every now in result.retested.broken {
    not now.verdict.holds()
      and is_current(now, @sequences)
      and (old @matches).get(now.pair()) is some(was)
      and not is_same_break(now, was, result.changes)
  }

  // Dropped matches. A match is kept, with its confirmation, unless the report names it: as
  // withdrawn after a correction, or as broken and replaced by a better one.
  claim every pair, now in brought_up_to_date(old @matches, @sequences, result.changes) {
    @matches.get(pair) == now
      or (result.retested.withdrawn.has(now) and has_correction(result.changes, pair))
      or (result.replaced.has(now) and is_replaced(now, @matches.get(pair), result.fresh))
  }

  claim every now in result.retested.withdrawn {
    now.verdict.holds() and has_correction(result.changes, now.pair())
  }

  // Fresh candidates. Each holds, is remembered, and awaits a ruling. No other match or
  // confirmation appears.
  claim every found in result.fresh {
    found.verdict.holds()
      and is_current(found, @sequences)
      and @matches.get(found.pair()) == found
      and not found.is_confirmed
  }

  claim every pair, now in @matches {
    result.fresh.has(now)
      or ((old @matches).get(pair) is some(was) and is_same_match(now, was, result.changes))
  }

  // Dismissals. One is lifted exactly when one of the pair's existing terms is corrected. The
  // report names just those that were, apart from those of a removed sequence.
  claim every pair: Pair {
    @dismissed.has(pair)
      == ((old @dismissed).has(pair)
        and not corrects(batch, old @sequences, pair.0)
        and not corrects(batch, old @sequences, pair.1)
        and not corrects_removed(batch, old @removed, pair.0)
        and not corrects_removed(batch, old @removed, pair.1))
  }

  claim every pair: Pair {
    result.lifted.has(pair)
      == ((old @dismissed).has(pair)
        and not @dismissed.has(pair)
        and @sequences.has(pair.0)
        and @sequences.has(pair.1))
  }

  // Terms that are sent again. With no offset, they change no sequence and lift no dismissal.
  claim every name, stored in old @sequences {
    if is_at_most_resent(name, batch, old self) { @sequences.get(name) == stored }
  }

  claim every pair in old @dismissed {
    if is_at_most_resent(pair.0, batch, old self) and is_at_most_resent(pair.1, batch, old self) {
      @dismissed.has(pair)
    }
  }

  // If a batch only resubmits or renumbers, its only news is a candidate for a pair that had no
  // match or dismissal, or a broken match that held on fewer terms.
  claim if is_resubmission(batch, old @sequences) {
    result.retested == Retested {} and result.lifted.is_empty()
  }

  claim if is_resubmission(batch, old @sequences) {
    every found in result.fresh {
      not (old @dismissed).has(found.pair())
        and if (old @matches).get(found.pair()) is some(was) { outdoes(found, was) }
    }
  }

  changes = batches.store(edit @sequences, batch)
  prove every name, revision in changes {
    if revision.change is :corrected { was_corrected(old @sequences, @sequences, name) }
  }

  (kept, retested) = retesting.retest(@matches, @sequences, changes)
  prove if all_current(@matches, old @sequences) { all_current(kept, @sequences) }
  @matches = kept

  back_corrected = dismissals.corrected_on_return(@removed, batch)
  prove every name in back_corrected { was_corrected(@removed, @sequences, name) }
  prove if is_resubmission(batch, old @sequences) { back_corrected.is_empty() }
  lifted = dismissals.lift_dismissals(edit @dismissed, @sequences, changes, back_corrected)
  dismissals.forget_removed(edit @removed, batch, @dismissed)

  // Even a sequence that hasn't changed is searched, since an older release may have missed a pair.
  fresh = @discover(batch)
  replaced = remembered.replaced_by(fresh, kept)
  prove every pair, now in kept {
    @matches.get(pair) == now or (is_replaced(now, @matches.get(pair), fresh) and replaced.has(now))
  }

  Outcome { changes, retested, lifted, fresh, replaced }
}
