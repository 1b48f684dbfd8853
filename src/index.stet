// All that's remembered between runs, and the rules for changing it.
import bytes { Bytes }
import ./batches {
  Batch, Changes, change_to, changes_no_terms, corrects, has_correction, has_version,
  is_resubmission, is_stored, keeps_terms, was_corrected,
}
import ./pairs { Pair, has_both, includes, pair_of }
import ./remembered { Match, all_current, is_current, is_replaced, outdoes }
import ./retesting { Retested, brought_up_to_date, is_reported, is_same_break, is_same_match }
import ./search
import ./sequence { Sequence }

pub type Index {
  pub readonly sequences: Map<Text, Sequence>,  // oldest first
  pub readonly matches: Map<Pair, Match>,
  // These have no match, and aren't searched. A dismissal outlasts the removal of its sequences, in
  // case they're sent again.
  pub readonly dismissed: Set<Pair>,
  // The removed sequences that still have a dismissal, to tell whether they come back corrected.
  pub readonly removed: Map<Text, Sequence> = Map(),
}
  claim every pair in @dismissed { not @matches.has(pair) }
  // A match is filed under its own two names, so a ruling on them can't reach any other.
  claim every pair, found in @matches { pair == found.pair() }
  claim every method except [remove] {
    every name, _ in old @sequences { @sequences.has(name) }
  }
  // Nothing is both in the index and removed from it.
  claim every name, _ in @removed { not @sequences.has(name) }
  // Any command, even one that's added later, keeps the verdicts true, and keeps a dismissal unless
  // it gives an existing term of the pair another value.
  claim every method {
    if all_current(old @matches, old @sequences) { all_current(@matches, @sequences) }
  }
  claim every method {
    every pair in old @dismissed {
      @dismissed.has(pair)
        or was_corrected(old @sequences, @sequences, pair.0)
        or was_corrected(old @sequences, @sequences, pair.1)
        or was_corrected(old @removed, @sequences, pair.0)
        or was_corrected(old @removed, @sequences, pair.1)
    }
  }

pub Index is Bytes { is_saved = true }

pub fn Index.empty() -> Index { Index { sequences: Map(), matches: Map(), dismissed: Set() } }

// What a submission did, for the report.
pub data Outcome {
  changes: Changes,
  retested: Retested,
  lifted: List<Pair>,  // These were dismissed, until a correction to one of the two.
  fresh: List<Match>,
  replaced: List<Match>,  // These are broken, and each has lost its place to a fresh one.
}

// The batch brings a removed sequence back, with another value for one of the terms that it had.
spec fn corrects_removed(batch: Batch, removed: Map<Text, Sequence>, name: Str) -> Bool {
  batch.get(name) is some(submitted)
    and removed.get(name) is some(was)
    and sequence.contradicts(was, submitted.offset else 0, submitted.terms)
    and not sequence.is_excerpt(submitted, was.terms)
}

fn corrected_on_return(removed: Map<Text, Sequence>, batch: Batch) -> Set<Text> {
  claim every name: Text { result.has(name) == corrects_removed(batch, removed, name) }

  var corrected = Set<Text>()
  for name, was in removed {
    invariant every other: Text {
      corrected.has(other) == (not _rest.has(other) and corrects_removed(batch, removed, other))
    }

    submitted = batch.get(name) else continue
    if was.is_corrected_by(submitted) { corrected.add(name) }
  }

  corrected
}

// A sequence that comes back corrected counts as added, so `changes` doesn't show its correction.
fn is_lifted(pair: Pair, changes: Changes, back_corrected: Set<Text>) -> Bool {
  has_correction(changes, pair) or back_corrected.has(pair.0) or back_corrected.has(pair.1)
}

// Returns the lifted dismissals that may be reported, since both sequences are in the index.
fn lift_dismissals(
  edit dismissed: Set<Pair>,
  sequences: Map<Text, Sequence>,
  changes: Changes,
  back_corrected: Set<Text>,
) -> List<Pair> {
  claim every pair: Pair {
    dismissed.has(pair)
      == ((old dismissed).has(pair) and not is_lifted(pair, changes, back_corrected))
  }

  claim every pair: Pair {
    result.has(pair)
      == ((old dismissed).has(pair) and not dismissed.has(pair) and has_both(sequences, pair))
  }

  claim if changes_no_terms(changes) and back_corrected.is_empty() { result.is_empty() }

  lifted = dismissed.keys().filter(pair => {
    is_lifted(pair, changes, back_corrected) and has_both(sequences, pair)
  })

  dismissed.retain(pair => not is_lifted(pair, changes, back_corrected))
  lifted
}

spec fn has_dismissal(dismissed: Set<Pair>, name: Str) -> Bool {
  any pair in dismissed { pair.0 == name or pair.1 == name }
}

// Forgets each removed sequence that the batch brings back, or that has no dismissal left.
fn forget_removed(edit removed: Map<Text, Sequence>, batch: Batch, dismissed: Set<Pair>) {
  claim every name: Text {
    is_kept = has_dismissal(dismissed, name) and not batch.has(name)
    removed.get(name) == if is_kept { (old removed).get(name) } else { none }
  }

  var needed = Set<Text>()
  for pair in dismissed {
    invariant every name in needed { has_dismissal(dismissed, name) }
    invariant every done in dismissed {
      _rest.has(done) or (needed.has(done.0) and needed.has(done.1))
    }

    needed.add(pair.0)
    needed.add(pair.1)
  }

  removed.retain((name, _) => needed.has(name) and not batch.has(name))
}

// A pair has one match at most. A broken one only gives way to a relationship that holds on more
// terms than it did. Otherwise a sequence that resembles itself, as the Fibonacci numbers do, would
// come straight back in a form that stops just short of the disagreement.
fn Index.is_open_to(self, pair: Pair, overlap_length: Size) -> Bool {
  if @dismissed.has(pair) { return false }
  known = @matches.get(pair) else return true
  not known.verdict.holds() and overlap_length > known.verdict.agreed.length()
}

// Searches for matches of the named sequences, and remembers and returns them.
fn Index.discover(edit self, named: Set<Text>) -> List<Match> {
  claim identical(@dismissed, old @dismissed) and identical(@sequences, old @sequences)
  claim identical(@removed, old @removed)
  claim if all_current(old @matches, @sequences) { all_current(@matches, @sequences) }
  claim every found in result { found.verdict.holds() and is_current(found, @sequences) }
  claim every found in result {
    not found.is_confirmed and @matches.get(found.pair()) == found
  }

  claim every pair, now in @matches { (old @matches).get(pair) == now or result.has(now) }
  claim every pair, was in old @matches {
    @matches.get(pair) == was or is_replaced(was, @matches.get(pair), result)
  }

  claim every found in result {
    if (old @matches).get(found.pair()) is some(was) { outdoes(found, was) }
  }

  proposals =
    search.find(@sequences, named, (one, other, length) => @is_open_to(pair_of(one, other), length))
  judged = remembered.judge_all(proposals, @sequences)
  var fresh = List<Match>()
  for found in judged {
    if not found.verdict.holds() { panic("the search only proposes relationships that hold") }
    if not @is_open_to(found.pair(), found.verdict.agreed.length()) {
      panic("the search only proposes what's wanted, and once for each pair")
    }

    @matches[found.pair()] = found
    fresh.push(found)
  }

  fresh
}

// The batch leaves this sequence out, or resends terms that it has or had, with no offset.
spec fn is_at_most_resent(name: Str, batch: Batch, index: Index) -> Bool {
  submitted = batch.get(name) else return true
  (index.sequences.get(name) is some(stored) and sequence.is_excerpt(submitted, stored.terms))
    or (index.removed.get(name) is some(was) and sequence.is_excerpt(submitted, was.terms))
}

pub fn Index.submit(edit self, batch: Batch) -> Outcome {
  // Sequences. Each named one is added or revised as README.md says, and any other is left alone.
  claim every name: Text {
    result.changes.get(name) == change_to(name, batch, old @sequences)
  }

  claim every name: Text { is_stored(@sequences.get(name), name, batch, old @sequences) }

  // No submitted term is left out, and no stored term is lost except to a correction. A version
  // that begins two or more after the stored offset loses none, whatever its terms.
  claim every name, submitted in batch { has_version(@sequences, name, submitted) }
  claim every name, stored in old @sequences {
    keeps_terms(@sequences, name, stored) or corrects(batch, old @sequences, name)
  }

  claim every name, stored in old @sequences {
    if batch.get(name)?.offset is some(offset) and offset >= stored.offset + 2 {
      keeps_terms(@sequences, name, stored)
    }
  }

  // A removed sequence's terms are kept just while it's out and has a dismissal.
  claim every name: Text {
    is_kept = has_dismissal(@dismissed, name) and not batch.has(name)
    @removed.get(name) == if is_kept { (old @removed).get(name) } else { none }
  }

  // Breaks and repairs. None goes unreported, each that's reported is true of the terms that the
  // index now has, and no break is reported again.
  claim every pair, now in brought_up_to_date(old @matches, @sequences, result.changes) {
    (old @matches).get(pair) is some(was) and is_reported(was, now, result.changes, result.retested)
  }

  claim every now in result.retested.restored {
    now.verdict.holds() and is_current(now, @sequences)
  }

  claim every now in result.retested.broken {
    not now.verdict.holds()
      and is_current(now, @sequences)
      and (old @matches).get(now.pair()) is some(was)
      and not is_same_break(now, was, result.changes)
  }

  // Dropped matches. A match is kept, with its confirmation, unless the report names it: as
  // withdrawn after a correction, or as broken and replaced by a better one.
  claim every pair, now in brought_up_to_date(old @matches, @sequences, result.changes) {
    @matches.get(pair) == now
      or (result.retested.withdrawn.has(now) and has_correction(result.changes, pair))
      or (result.replaced.has(now) and is_replaced(now, @matches.get(pair), result.fresh))
  }

  claim every now in result.retested.withdrawn {
    now.verdict.holds() and has_correction(result.changes, now.pair())
  }

  // Fresh candidates. Each holds, is remembered, and awaits a ruling. No other match or
  // confirmation appears.
  claim every found in result.fresh {
    found.verdict.holds()
      and is_current(found, @sequences)
      and @matches.get(found.pair()) == found
      and not found.is_confirmed
  }

  claim every pair, now in @matches {
    result.fresh.has(now)
      or ((old @matches).get(pair) is some(was) and is_same_match(now, was, result.changes))
  }

  // Dismissals. One is lifted exactly when one of the pair's existing terms is corrected. The
  // report names just those that were, apart from those of a removed sequence.
  claim every pair: Pair {
    @dismissed.has(pair)
      == ((old @dismissed).has(pair)
        and not corrects(batch, old @sequences, pair.0)
        and not corrects(batch, old @sequences, pair.1)
        and not corrects_removed(batch, old @removed, pair.0)
        and not corrects_removed(batch, old @removed, pair.1))
  }

  claim every pair: Pair {
    result.lifted.has(pair)
      == ((old @dismissed).has(pair)
        and not @dismissed.has(pair)
        and @sequences.has(pair.0)
        and @sequences.has(pair.1))
  }

  // Terms that are sent again. With no offset, they change no sequence and lift no dismissal.
  claim every name, stored in old @sequences {
    if is_at_most_resent(name, batch, old self) { @sequences.get(name) == stored }
  }

  claim every pair in old @dismissed {
    if is_at_most_resent(pair.0, batch, old self) and is_at_most_resent(pair.1, batch, old self) {
      @dismissed.has(pair)
    }
  }

  // If a batch only resubmits or renumbers, its only news is a candidate for a pair that had no
  // match or dismissal, or a broken match that held on fewer terms.
  claim if is_resubmission(batch, old @sequences) {
    result.retested == Retested {} and result.lifted.is_empty() and every found in result.fresh {
      not (old @dismissed).has(found.pair())
        and if (old @matches).get(found.pair()) is some(was) { outdoes(found, was) }
    }
  }

  changes = batches.store(edit @sequences, batch)
  prove every name, revision in changes {
    if revision.change is :corrected { was_corrected(old @sequences, @sequences, name) }
  }

  (kept, retested) = retesting.retest(@matches, @sequences, changes)
  prove if all_current(@matches, old @sequences) { all_current(kept, @sequences) }
  @matches = kept

  back_corrected = corrected_on_return(@removed, batch)
  prove every name in back_corrected { was_corrected(@removed, @sequences, name) }
  prove if is_resubmission(batch, old @sequences) { back_corrected.is_empty() }
  lifted = lift_dismissals(edit @dismissed, @sequences, changes, back_corrected)
  forget_removed(edit @removed, batch, @dismissed)

  // Even a sequence that hasn't changed is searched, since an older release may have missed a pair.
  fresh = @discover(Set.of(batch.keys()))
  replaced = remembered.replaced_by(fresh, kept)
  prove every pair, now in kept {
    @matches.get(pair) == now or (is_replaced(now, @matches.get(pair), fresh) and replaced.has(now))
  }

  Outcome { changes, retested, lifted, fresh, replaced }
}

pub type Refusal = no_match(Pair) | dismissed(Pair) | broken(Pair) | no_sequence(name: Text)

// A confirmed match is still retested, since it was only ever known to hold on the terms so far.
pub fn Index.confirm(edit self, pair: Pair) {
  claim identical(@dismissed, old @dismissed) and identical(@sequences, old @sequences)
  claim succeeds == ((old @matches).get(pair) is some(was) and was.verdict.holds())
  claim if succeeds {
    @matches.get(pair) == Match { ..(old @matches)[pair], is_confirmed: true }
  }

  claim every other: Pair {
    (succeeds and other == pair) or @matches.get(other) == (old @matches).get(other)
  }

  if @dismissed.has(pair) and has_both(@sequences, pair) { fail Refusal.dismissed(pair) }
  edit known = @matches.get(pair) else fail Refusal.no_match(pair)
  if not known.verdict.holds() { fail Refusal.broken(pair) }
  known.is_confirmed = true
}

// Only a pair that has been reported can be dismissed, so that a mistyped name is noticed.
pub fn Index.dismiss(edit self, pair: Pair) {
  claim identical(@sequences, old @sequences)
  claim succeeds
    == ((old @matches).has(pair)
      or ((old @dismissed).has(pair) and @sequences.has(pair.0) and @sequences.has(pair.1)))
  claim every other: Pair {
    @dismissed.has(other) == ((old @dismissed).has(other) or (succeeds and other == pair))
  }

  claim every other: Pair {
    other == pair or @matches.get(other) == (old @matches).get(other)
  }

  is_repeat = @dismissed.has(pair) and has_both(@sequences, pair)
  if not @matches.has(pair) and not is_repeat { fail Refusal.no_match(pair) }
  @matches.retain((other, _) => other != pair)
  @dismissed.add(pair)
}

// Takes a sequence out with its matches, and returns their pairs in order of the other name.
pub fn Index.remove(edit self, name: Str) -> List<Pair> {
  claim succeeds == (old @sequences).has(name)
  claim if fails { identical(self, old self) }
  claim not @sequences.has(name)

  // No other sequence changes, or its place in the order, and no dismissal does.
  claim every other: Text {
    other == name or @sequences.get(other) == (old @sequences).get(other)
  }

  claim @sequences.keys() == (old @sequences).keys().filter(other => other != name)
  claim identical(@dismissed, old @dismissed)

  // No match is left with it, and no match between two others changes.
  claim if succeeds {
    every _, found in @matches { found.target != name and found.source != name }
  }

  claim every pair: Pair {
    pair.0 == name or pair.1 == name or @matches.get(pair) == (old @matches).get(pair)
  }

  // The report names just the matches that went.
  claim if succeeds {
    every pair: Pair {
      result.has(pair) == ((old @matches).has(pair) and not @matches.has(pair))
    }
  }

  // Its terms are kept just if it has a dismissal.
  claim every other: Text {
    is_kept = succeeds and other == name and has_dismissal(@dismissed, name)
    @removed.get(other)
      == if is_kept { (old @sequences).get(name) } else { (old @removed).get(other) }
  }

  stored = @sequences.get(name) else fail Refusal.no_sequence(name)
  if @dismissed.any(pair => includes(pair, name)) { @removed[name] = stored }

  // The search goes by which of two sequences is newer, so the rest keep their order.
  @sequences.retain((other, _) => other != name)
  lost = @matches.keys().filter(pair => includes(pair, name))
  @matches.retain((pair, _) => not includes(pair, name))
  lost.sorted()
}
