// All that's remembered between runs, and the rules for changing it.
import bytes { Bytes }
import ./cache { Cache }
import ./evidence { Assessor }
import ./pairs { Pair, has_both, includes, pair_of }
import ./relation { Relation, Verdict, follows_terms, is_true_verdict }
import ./remembered { Match, all_current, is_current, is_replaced, judge, outdoes }
import ./search
import ./sequence { Revision, Sequence, Version }
import ./submission { Batch }

pub type Index {
  pub readonly sequences: Map<Text, Sequence>,  // oldest first
  pub readonly matches: Map<Pair, Match>,
  // These have no match, and aren't searched. A dismissal outlasts the removal of its sequences, in
  // case they're sent again.
  pub readonly dismissed: Set<Pair>,
  // The removed sequences that still have a dismissal, to tell whether they come back corrected.
  pub readonly removed: Map<Text, Sequence> = Map(),
}
  claim every pair in @dismissed { not @matches.has(pair) }
  // A match is filed under its own two names, so a ruling on them can't reach any other.
  claim every pair, found in @matches { pair == found.pair() }
  claim every method except [remove] {
    every name, _ in old @sequences { @sequences.has(name) }
  }
  // Nothing is both in the index and removed from it.
  claim every name, _ in @removed { not @sequences.has(name) }
  // Any command, even one that's added later, keeps the verdicts true, and keeps a dismissal unless
  // it gives an existing term of the pair another value.
  claim every method {
    if all_current(old @matches, old @sequences) { all_current(@matches, @sequences) }
  }
  claim every method {
    every pair in old @dismissed {
      @dismissed.has(pair)
        or was_corrected(old @sequences, @sequences, pair.0)
        or was_corrected(old @sequences, @sequences, pair.1)
        or was_corrected(old @removed, @sequences, pair.0)
        or was_corrected(old @removed, @sequences, pair.1)
    }
  }

pub Index is Bytes { is_saved = true }

pub fn Index.empty() -> Index { Index { sequences: Map(), matches: Map(), dismissed: Set() } }

// What a submission did to each sequence that it named.
pub type Changes = Map<Text, Revision>

// What a submission did, for the report.
pub data Outcome {
  changes: Changes,
  retested: Retested,
  lifted: List<Pair>,  // These were dismissed, until a correction to one of the two.
  fresh: List<Match>,
  replaced: List<Match>,  // These are broken, and each has lost its place to a fresh one.
}

// The remembered matches that no longer stand as they did.
pub data Retested {
  broken: List<Match> = [],
  restored: List<Match> = [],   // These were broken, and a correction has made them hold.
  withdrawn: List<Match> = [],  // These hold, but a correction has left too little evidence.
}

// It's the same relationship between the same terms, with the same ruling.
spec fn is_same_match(now: Match, was: Match, changes: Changes) -> Bool {
  (to_target, to_source) =
    (gained_in_front(changes, was.target), gained_in_front(changes, was.source))
  now == (Match { ..was, relation: now.relation, verdict: now.verdict })
    and follows_terms(now.relation, was.relation, to_target, to_source)
}

// It's the same match, and it has been judged again if either sequence has other terms.
spec fn is_up_to_date(
  now: Match,
  was: Match,
  sequences: Map<Text, Sequence>,
  changes: Changes,
) -> Bool {
  is_same_match(now, was, changes)
    and if is_affected(changes, was) { is_current(now, sequences) } else { now == was }
}

// Returns how each remembered match stands after these changes, before any is dropped.
fn brought_up_to_date(
  matches: Map<Pair, Match>,
  sequences: Map<Text, Sequence>,
  changes: Changes,
) -> Map<Pair, Match> {
  claim every pair: Pair { result.has(pair) == matches.has(pair) }
  claim every pair, was in matches {
    result.get(pair) is some(now) and is_up_to_date(now, was, sequences, changes)
  }

  cache = cache_for(matches, sequences, changes)
  var updated = copy matches
  for pair, edit found in updated {
    invariant every other, was in matches {
      updated.get(other) is some(now)
        and if _rest.has(other) { now == was } else { is_up_to_date(now, was, sequences, changes) }
    }

    if is_affected(changes, found) { judge_again(edit found, cache, changes) }
  }

  updated
}

fn judge_again(edit found: Match, cache: Cache, changes: Changes) {
  claim is_same_match(found, old found, changes) and is_current(found, cache.sequences)

  (to_target, to_source) = (prepended(changes, found.target), prepended(changes, found.source))
  found.relation = found.relation.after_prepending(to_target, to_source)
  found.verdict = judge(cache, found.target, found.source, found.relation)
}

// Both are broken, and the same term disagrees first with the same values, whatever its number.
spec fn is_same_break(now: Match, was: Match, changes: Changes) -> Bool {
  now.verdict.disagreement is some(first)
    and was.verdict.disagreement is some(known)
    and first.position == known.position + gained_in_front(changes, was.target)
    and (first.actual, first.predicted) == (known.actual, known.predicted)
}

// If the match has broken, breaks differently or has come to hold again, the report says so.
spec fn is_reported(was: Match, now: Match, changes: Changes, retested: Retested) -> Bool {
  match (was.verdict.holds(), now.verdict.holds()) {
    (true, false) => retested.broken.has(now)
    (false, true) => retested.restored.has(now) or retested.withdrawn.has(now)
    (false, false) => is_same_break(now, was, changes) or retested.broken.has(now)
    (true, true) => true
  }
}

spec fn was_corrected(before: Map<Text, Sequence>, after: Map<Text, Sequence>, name: Str) -> Bool {
  before.get(name) is some(was)
    and after.get(name) is some(now)
    and sequence.contradicts(was, now.offset, now.terms)
}

spec fn corrects(batch: Batch, sequences: Map<Text, Sequence>, name: Str) -> Bool {
  batch.get(name) is some(submitted)
    and sequences.get(name) is some(stored)
    and sequence.contradicts(stored, submitted.offset else stored.offset, submitted.terms)
    and not sequence.is_excerpt(submitted, stored.terms)
}

// The batch brings a removed sequence back, with another value for one of the terms that it had.
spec fn corrects_removed(batch: Batch, removed: Map<Text, Sequence>, name: Str) -> Bool {
  batch.get(name) is some(submitted)
    and removed.get(name) is some(was)
    and sequence.contradicts(was, submitted.offset else 0, submitted.terms)
    and not sequence.is_excerpt(submitted, was.terms)
}

// What the batch does to the sequence with this name, going by the integers alone.
spec fn change_to(name: Str, batch: Batch, sequences: Map<Text, Sequence>) -> Revision? {
  submitted = batch.get(name) else return none
  stored = sequences.get(name) else return Revision { change: :added }
  sequence.expected_revision(stored, submitted)
}

// `now` is what the batch makes of the sequence with this name.
spec fn is_stored(now: Sequence?, name: Str, batch: Batch, before: Map<Text, Sequence>) -> Bool {
  submitted = batch.get(name) else return now == before.get(name)
  revised = now else return false
  stored = before.get(name)
    else return revised.offset == (submitted.offset else 0) and revised.terms == submitted.terms
  sequence.is_revised(revised, stored, submitted)
}

fn store(edit sequences: Map<Text, Sequence>, batch: Batch) -> Changes {
  claim every name: Text { result.get(name) == change_to(name, batch, old sequences) }
  claim every name: Text { is_stored(sequences.get(name), name, batch, old sequences) }
  claim if is_resubmission(batch, old sequences) { changes_no_terms(result) }

  var changes = Changes()
  for name, submitted in batch {
    invariant every other: Text {
      changes.get(other)
        == if _rest.has(other) { none } else { change_to(other, batch, old sequences) }
    }

    invariant every other: Text {
      if _rest.has(other) {
        sequences.get(other) == (old sequences).get(other)
      } else {
        is_stored(sequences.get(other), other, batch, old sequences)
      }
    }

    if edit sequences.get(name) is some(stored) {
      changes[name] = stored.revise(submitted)
    } else {
      sequences[name] = Sequence.of(submitted)
      changes[name] = Revision { change: :added }
    }
  }

  changes
}

fn is_changed(changes: Changes, name: Str) -> Bool {
  changes.get(name) is some(revision) and revision.change.alters_terms()
}

spec fn changes_no_terms(changes: Changes) -> Bool {
  every _, revision in changes { revision.change is :unchanged | :shorter | :renumbered }
}

fn prepended(changes: Changes, name: Str) -> Size { changes.get(name)?.prepended() else 0 }

spec fn gained_in_front(changes: Changes, name: Str) -> Int {
  max(-(changes.get(name)?.start else 0), 0)
}

fn is_affected(changes: Changes, found: Match) -> Bool {
  is_changed(changes, found.target) or is_changed(changes, found.source)
}

// Returns a cache for testing again the matches that these changes affect.
fn cache_for(matches: Map<Pair, Match>, sequences: Map<Text, Sequence>, changes: Changes) -> Cache {
  claim identical(result.sequences, sequences)

  var names = List<Str>()
  for _, found in matches {
    if is_affected(changes, found) { names.extend([found.target[..], found.source[..]]) }
  }

  Cache.of(sequences, names)
}

fn has_correction(changes: Changes, pair: Pair) -> Bool {
  changes.get(pair.0)?.change == :corrected or changes.get(pair.1)?.change == :corrected
}

// Returns what to report of the matches, given each as it was and as it is now.
fn differences(
  before: Map<Pair, Match>,
  after: Map<Pair, Match>,
  sequences: Map<Text, Sequence>,
  changes: Changes,
) -> Retested {
  proved require every pair, was in before {
    pair == was.pair()
      and after.get(pair) is some(now)
      and is_up_to_date(now, was, sequences, changes)
  }

  claim every pair, was in before { is_reported(was, after[pair], changes, result) }
  claim every now in result.broken {
    after.get(now.pair()) == now
      and not now.verdict.holds()
      and before.get(now.pair()) is some(was)
      and not is_same_break(now, was, changes)
  }

  claim every now in result.restored {
    after.get(now.pair()) == now
      and now.verdict.holds()
      and before.get(now.pair()) is some(was)
      and not was.verdict.holds()
  }

  claim every now in result.withdrawn {
    after.get(now.pair()) == now and now.verdict.holds() and has_correction(changes, now.pair())
  }

  var retested = Retested {}, assessor = Assessor(sequences)
  for pair, was in before {
    if not is_affected(changes, was) { continue }

    now = after[pair]
    if not now.verdict.holds() {
      is_known = now.verdict.repeats_break(was.verdict, prepended(changes, was.target))
      if not is_known { retested.broken.push(now) }
    } else if has_correction(changes, pair)
        and not assessor.supports(now.target, now.source, now.relation) {
      retested.withdrawn.push(now)
    } else if not was.verdict.holds() {
      retested.restored.push(now)
    }
  }

  retested
}

// Tests each match of a changed sequence again, and returns the matches that are still remembered.
fn retest(
  matches: Map<Pair, Match>,
  sequences: Map<Text, Sequence>,
  changes: Changes,
) -> (Map<Pair, Match>, Retested) {
  proved require every pair, was in matches { pair == was.pair() }
  claim every pair, now in result.0 {
    matches.get(pair) is some(was) and is_up_to_date(now, was, sequences, changes)
  }

  claim every pair, now in brought_up_to_date(matches, sequences, changes) {
    result.0.get(pair) == now or (has_correction(changes, pair) and result.1.withdrawn.has(now))
  }

  claim every pair, now in brought_up_to_date(matches, sequences, changes) {
    matches.get(pair) is some(was) and is_reported(was, now, changes, result.1)
  }

  claim every now in result.1.broken { not now.verdict.holds() and is_current(now, sequences) }
  claim every now in result.1.broken {
    matches.get(now.pair()) is some(was) and not is_same_break(now, was, changes)
  }

  claim every now in result.1.withdrawn {
    now.verdict.holds() and has_correction(changes, now.pair())
  }

  claim every now in result.1.restored { now.verdict.holds() and is_current(now, sequences) }
  claim if changes_no_terms(changes) { result.0 == matches and result.1 == Retested {} }

  var kept = brought_up_to_date(matches, sequences, changes)
  retested = differences(matches, kept, sequences, changes)
  withdrawn = Set.of(retested.withdrawn.map(found => found.pair()))
  if not withdrawn.is_empty() { kept.retain((pair, _) => not withdrawn.has(pair)) }
  (kept, retested)
}

fn corrected_on_return(removed: Map<Text, Sequence>, batch: Batch) -> Set<Text> {
  claim every name: Text { result.has(name) == corrects_removed(batch, removed, name) }

  var corrected = Set<Text>()
  for name, was in removed {
    invariant every other: Text {
      corrected.has(other) == (not _rest.has(other) and corrects_removed(batch, removed, other))
    }

    submitted = batch.get(name) else continue
    if was.is_corrected_by(submitted) { corrected.add(name) }
  }

  corrected
}

// A sequence that comes back corrected counts as added, so `changes` doesn't show its correction.
fn is_lifted(pair: Pair, changes: Changes, back_corrected: Set<Text>) -> Bool {
  has_correction(changes, pair) or back_corrected.has(pair.0) or back_corrected.has(pair.1)
}

// Returns the lifted dismissals that may be reported, since both sequences are in the index.
fn lift_dismissals(
  edit dismissed: Set<Pair>,
  sequences: Map<Text, Sequence>,
  changes: Changes,
  back_corrected: Set<Text>,
) -> List<Pair> {
  claim every pair: Pair {
    dismissed.has(pair)
      == ((old dismissed).has(pair) and not is_lifted(pair, changes, back_corrected))
  }

  claim every pair: Pair {
    result.has(pair)
      == ((old dismissed).has(pair) and not dismissed.has(pair) and has_both(sequences, pair))
  }

  claim if changes_no_terms(changes) and back_corrected.is_empty() { result.is_empty() }

  lifted = dismissed.keys().filter(pair => {
    is_lifted(pair, changes, back_corrected) and has_both(sequences, pair)
  })

  dismissed.retain(pair => not is_lifted(pair, changes, back_corrected))
  lifted
}

spec fn has_dismissal(dismissed: Set<Pair>, name: Str) -> Bool {
  any pair in dismissed { pair.0 == name or pair.1 == name }
}

// Forgets each removed sequence that the batch brings back, or that has no dismissal left.
fn forget_removed(edit removed: Map<Text, Sequence>, batch: Batch, dismissed: Set<Pair>) {
  claim every name: Text {
    is_kept = has_dismissal(dismissed, name) and not batch.has(name)
    removed.get(name) == if is_kept { (old removed).get(name) } else { none }
  }

  var needed = Set<Text>()
  for pair in dismissed {
    invariant every name in needed { has_dismissal(dismissed, name) }
    invariant every done in dismissed {
      _rest.has(done) or (needed.has(done.0) and needed.has(done.1))
    }

    needed.add(pair.0)
    needed.add(pair.1)
  }

  removed.retain((name, _) => needed.has(name) and not batch.has(name))
}

// A pair has one match at most. A broken one only gives way to a relationship that holds on more
// terms than it did. Otherwise a sequence that resembles itself, as the Fibonacci numbers do, would
// come straight back in a form that stops just short of the disagreement.
fn Index.is_open_to(self, pair: Pair, overlap_length: Size) -> Bool {
  if @dismissed.has(pair) { return false }
  known = @matches.get(pair) else return true
  not known.verdict.holds() and overlap_length > known.verdict.agreed.length()
}

// Searches for matches of the named sequences, and remembers and returns them.
fn Index.discover(edit self, named: Set<Text>) -> List<Match> {
  claim identical(@dismissed, old @dismissed) and identical(@sequences, old @sequences)
  claim identical(@removed, old @removed)
  claim if all_current(old @matches, @sequences) { all_current(@matches, @sequences) }
  claim every found in result { found.verdict.holds() and is_current(found, @sequences) }
  claim every found in result {
    not found.is_confirmed and @matches.get(found.pair()) == found
  }

  claim every pair, now in @matches { (old @matches).get(pair) == now or result.has(now) }
  claim every pair, was in old @matches {
    @matches.get(pair) == was or is_replaced(was, @matches.get(pair), result)
  }

  claim every found in result {
    if (old @matches).get(found.pair()) is some(was) { outdoes(found, was) }
  }

  proposals =
    search.find(@sequences, named, (one, other, length) => @is_open_to(pair_of(one, other), length))
  judged = remembered.judge_all(proposals, @sequences)
  var fresh = List<Match>()
  for found in judged {
    if not found.verdict.holds() { panic("the search only proposes relationships that hold") }
    if not @is_open_to(found.pair(), found.verdict.agreed.length()) {
      panic("the search only proposes what's wanted, and once for each pair")
    }

    @matches[found.pair()] = found
    fresh.push(found)
  }

  fresh
}

// The sequence has all of the version's terms, with any numbers that it gives them.
spec fn has_version(sequences: Map<Text, Sequence>, name: Str, wanted: Version) -> Bool {
  sequences.get(name) is some(now)
    and (sequence.is_excerpt(wanted, now.terms)
      or sequence.has_at(now.terms, (wanted.offset else now.offset) - now.offset, wanted.terms))
}

// The sequence has all of its old terms, either first or with the numbers that they had.
spec fn keeps_terms(sequences: Map<Text, Sequence>, name: Str, was: Sequence) -> Bool {
  sequences.get(name) is some(now)
    and (sequence.has_at(now.terms, 0, was.terms)
      or sequence.has_at(now.terms, was.offset - now.offset, was.terms))
}

// Each version is a stretch of the stored terms, or it's their beginning with any offset.
spec fn is_resubmission(batch: Batch, sequences: Map<Text, Sequence>) -> Bool {
  every name, submitted in batch {
    has_version(sequences, name, submitted)
      or (sequences.get(name) is some(stored) and sequence.has_at(stored.terms, 0, submitted.terms))
  }
}

// The batch leaves this sequence out, or resends terms that it has or had, with no offset.
spec fn is_at_most_resent(name: Str, batch: Batch, index: Index) -> Bool {
  submitted = batch.get(name) else return true
  (index.sequences.get(name) is some(stored) and sequence.is_excerpt(submitted, stored.terms))
    or (index.removed.get(name) is some(was) and sequence.is_excerpt(submitted, was.terms))
}

pub fn Index.submit(edit self, batch: Batch) -> Outcome {
  // Sequences. Each named one is added or revised as README.md says, and any other is left alone.
  claim every name: Text {
    result.changes.get(name) == change_to(name, batch, old @sequences)
  }

  claim every name: Text { is_stored(@sequences.get(name), name, batch, old @sequences) }

  // No submitted term is left out, and no stored term is lost except to a correction. A version
  // that begins two or more after the stored offset loses none, whatever its terms.
  claim every name, submitted in batch { has_version(@sequences, name, submitted) }
  claim every name, stored in old @sequences {
    keeps_terms(@sequences, name, stored) or corrects(batch, old @sequences, name)
  }

  claim every name, stored in old @sequences {
    if batch.get(name)?.offset is some(offset) and offset >= stored.offset + 2 {
      keeps_terms(@sequences, name, stored)
    }
  }

  // A removed sequence's terms are kept just while it's out and has a dismissal.
  claim every name: Text {
    is_kept = has_dismissal(@dismissed, name) and not batch.has(name)
    @removed.get(name) == if is_kept { (old @removed).get(name) } else { none }
  }

  // Breaks and repairs. None goes unreported, each that's reported is true of the terms that the
  // index now has, and no break is reported again.
  claim every pair, now in brought_up_to_date(old @matches, @sequences, result.changes) {
    (old @matches).get(pair) is some(was) and is_reported(was, now, result.changes, result.retested)
  }

  claim every now in result.retested.restored {
    now.verdict.holds() and is_current(now, @sequences)
  }

  claim every now in result.retested.broken {
    not now.verdict.holds()
      and is_current(now, @sequences)
      and (old @matches).get(now.pair()) is some(was)
      and not is_same_break(now, was, result.changes)
  }

  // Dropped matches. A match is kept, with its confirmation, unless the report names it: as
  // withdrawn after a correction, or as broken and replaced by a better one.
  claim every pair, now in brought_up_to_date(old @matches, @sequences, result.changes) {
    @matches.get(pair) == now
      or (result.retested.withdrawn.has(now) and has_correction(result.changes, pair))
      or (result.replaced.has(now) and is_replaced(now, @matches.get(pair), result.fresh))
  }

  claim every now in result.retested.withdrawn {
    now.verdict.holds() and has_correction(result.changes, now.pair())
  }

  // Fresh candidates. Each holds, is remembered, and awaits a ruling. No other match or
  // confirmation appears.
  claim every found in result.fresh {
    found.verdict.holds()
      and is_current(found, @sequences)
      and @matches.get(found.pair()) == found
      and not found.is_confirmed
  }

  claim every pair, now in @matches {
    result.fresh.has(now)
      or ((old @matches).get(pair) is some(was) and is_same_match(now, was, result.changes))
  }

  // Dismissals. One is lifted exactly when one of the pair's existing terms is corrected. The
  // report names just those that were, apart from those of a removed sequence.
  claim every pair: Pair {
    @dismissed.has(pair)
      == ((old @dismissed).has(pair)
        and not corrects(batch, old @sequences, pair.0)
        and not corrects(batch, old @sequences, pair.1)
        and not corrects_removed(batch, old @removed, pair.0)
        and not corrects_removed(batch, old @removed, pair.1))
  }

  claim every pair: Pair {
    result.lifted.has(pair)
      == ((old @dismissed).has(pair)
        and not @dismissed.has(pair)
        and @sequences.has(pair.0)
        and @sequences.has(pair.1))
  }

  // Terms that are sent again. With no offset, they change no sequence and lift no dismissal.
  claim every name, stored in old @sequences {
    if is_at_most_resent(name, batch, old self) { @sequences.get(name) == stored }
  }

  claim every pair in old @dismissed {
    if is_at_most_resent(pair.0, batch, old self) and is_at_most_resent(pair.1, batch, old self) {
      @dismissed.has(pair)
    }
  }

  // If a batch only resubmits or renumbers, its only news is a candidate for a pair that had no
  // match or dismissal, or a broken match that held on fewer terms.
  claim if is_resubmission(batch, old @sequences) {
    result.retested == Retested {} and result.lifted.is_empty() and every found in result.fresh {
      not (old @dismissed).has(found.pair())
        and if (old @matches).get(found.pair()) is some(was) { outdoes(found, was) }
    }
  }

  changes = store(edit @sequences, batch)
  prove every name, revision in changes {
    if revision.change is :corrected { was_corrected(old @sequences, @sequences, name) }
  }

  (kept, retested) = retest(@matches, @sequences, changes)
  prove if all_current(@matches, old @sequences) { all_current(kept, @sequences) }
  @matches = kept

  back_corrected = corrected_on_return(@removed, batch)
  prove every name in back_corrected { was_corrected(@removed, @sequences, name) }
  prove if is_resubmission(batch, old @sequences) { back_corrected.is_empty() }
  lifted = lift_dismissals(edit @dismissed, @sequences, changes, back_corrected)
  forget_removed(edit @removed, batch, @dismissed)

  // Even a sequence that hasn't changed is searched, since an older release may have missed a pair.
  fresh = @discover(Set.of(batch.keys()))
  replaced = remembered.replaced_by(fresh, kept)
  prove every pair, now in kept {
    @matches.get(pair) == now or (is_replaced(now, @matches.get(pair), fresh) and replaced.has(now))
  }

  Outcome { changes, retested, lifted, fresh, replaced }
}

pub type Refusal = no_match(Pair) | dismissed(Pair) | broken(Pair) | no_sequence(name: Text)

// A confirmed match is still retested, since it was only ever known to hold on the terms so far.
pub fn Index.confirm(edit self, pair: Pair) {
  claim identical(@dismissed, old @dismissed) and identical(@sequences, old @sequences)
  claim succeeds == ((old @matches).get(pair) is some(was) and was.verdict.holds())
  claim if succeeds {
    @matches.get(pair) == Match { ..(old @matches)[pair], is_confirmed: true }
  }

  claim every other: Pair {
    (succeeds and other == pair) or @matches.get(other) == (old @matches).get(other)
  }

  if @dismissed.has(pair) and has_both(@sequences, pair) { fail Refusal.dismissed(pair) }
  edit known = @matches.get(pair) else fail Refusal.no_match(pair)
  if not known.verdict.holds() { fail Refusal.broken(pair) }
  known.is_confirmed = true
}

// Only a pair that has been reported can be dismissed, so that a mistyped name is noticed.
pub fn Index.dismiss(edit self, pair: Pair) {
  claim identical(@sequences, old @sequences)
  claim succeeds
    == ((old @matches).has(pair)
      or ((old @dismissed).has(pair) and @sequences.has(pair.0) and @sequences.has(pair.1)))
  claim every other: Pair {
    @dismissed.has(other) == ((old @dismissed).has(other) or (succeeds and other == pair))
  }

  claim every other: Pair {
    other == pair or @matches.get(other) == (old @matches).get(other)
  }

  is_repeat = @dismissed.has(pair) and has_both(@sequences, pair)
  if not @matches.has(pair) and not is_repeat { fail Refusal.no_match(pair) }
  @matches.retain((other, _) => other != pair)
  @dismissed.add(pair)
}

// Takes a sequence out with its matches, and returns their pairs in order of the other name.
pub fn Index.remove(edit self, name: Str) -> List<Pair> {
  claim succeeds == (old @sequences).has(name)
  claim if fails { identical(self, old self) }
  claim not @sequences.has(name)

  // No other sequence changes, or its place in the order, and no dismissal does.
  claim every other: Text {
    other == name or @sequences.get(other) == (old @sequences).get(other)
  }

  claim @sequences.keys() == (old @sequences).keys().filter(other => other != name)
  claim identical(@dismissed, old @dismissed)

  // No match is left with it, and no match between two others changes.
  claim if succeeds {
    every _, found in @matches { found.target != name and found.source != name }
  }

  claim every pair: Pair {
    pair.0 == name or pair.1 == name or @matches.get(pair) == (old @matches).get(pair)
  }

  // The report names just the matches that went.
  claim if succeeds {
    every pair: Pair {
      result.has(pair) == ((old @matches).has(pair) and not @matches.has(pair))
    }
  }

  // Its terms are kept just if it has a dismissal.
  claim every other: Text {
    is_kept = succeeds and other == name and has_dismissal(@dismissed, name)
    @removed.get(other)
      == if is_kept { (old @sequences).get(name) } else { (old @removed).get(other) }
  }

  stored = @sequences.get(name) else fail Refusal.no_sequence(name)
  if @dismissed.any(pair => includes(pair, name)) { @removed[name] = stored }

  // The search goes by which of two sequences is newer, so the rest keep their order.
  @sequences.retain((other, _) => other != name)
  lost = @matches.keys().filter(pair => includes(pair, name))
  @matches.retain((pair, _) => not includes(pair, name))
  lost.sorted()
}
