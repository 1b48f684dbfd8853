// Tests the remembered matches again once a batch is stored, and finds what to report of them.
import ./batches {
  Changes, changes_no_terms, gained_in_front, has_correction, is_changed, prepended,
}
import ./cache { Cache }
import ./evidence { Assessor }
import ./pairs { Pair }
import ./relation { follows_terms }
import ./remembered { Match, is_current, judge }
import ./sequence { Sequence }

// The remembered matches that no longer stand as they did.
pub data Retested {
  broken: List<Match> = [],
  restored: List<Match> = [],   // These were broken, and a correction has made them hold.
  withdrawn: List<Match> = [],  // These hold, but a correction has left too little evidence.
}

fn is_affected(changes: Changes, found: Match) -> Bool {
  is_changed(changes, found.target) or is_changed(changes, found.source)
}

// It's the same relationship between the same terms, with the same ruling.
pub spec fn is_same_match(now: Match, was: Match, changes: Changes) -> Bool {
  (to_target, to_source) =
    (gained_in_front(changes, was.target), gained_in_front(changes, was.source))
  now == (Match { ..was, relation: now.relation, verdict: now.verdict })
    and follows_terms(now.relation, was.relation, to_target, to_source)
}

// It's the same match, and it has been judged again if either sequence has other terms.
spec fn is_up_to_date(
  now: Match,
  was: Match,
  sequences: Map<Text, Sequence>,
  changes: Changes,
) -> Bool {
  is_same_match(now, was, changes)
    and if is_affected(changes, was) { is_current(now, sequences) } else { now == was }
}

// Both are broken, and the same term disagrees first with the same values, whatever its number.
pub spec fn is_same_break(now: Match, was: Match, changes: Changes) -> Bool {
  now.verdict.disagreement is some(first)
    and was.verdict.disagreement is some(known)
    and first.position == known.position + gained_in_front(changes, was.target)
    and (first.actual, first.predicted) == (known.actual, known.predicted)
}

// If the match has broken, breaks differently or has come to hold again, the report says so.
pub spec fn is_reported(was: Match, now: Match, changes: Changes, retested: Retested) -> Bool {
  match (was.verdict.holds(), now.verdict.holds()) {
    (true, false) => retested.broken.has(now)
    (false, true) => retested.restored.has(now) or retested.withdrawn.has(now)
    (false, false) => is_same_break(now, was, changes) or retested.broken.has(now)
    (true, true) => true
  }
}

// Tests each match of a changed sequence again, and returns the matches that are still remembered.
pub fn retest(
  matches: Map<Pair, Match>,
  sequences: Map<Text, Sequence>,
  changes: Changes,
) -> (Map<Pair, Match>, Retested) {
  proved require every pair, was in matches { pair == was.pair() }
  claim every pair, now in result.0 {
    matches.get(pair) is some(was) and is_up_to_date(now, was, sequences, changes)
  }

  claim every pair, now in brought_up_to_date(matches, sequences, changes) {
    result.0.get(pair) == now or (has_correction(changes, pair) and result.1.withdrawn.has(now))
  }

  claim every pair, now in brought_up_to_date(matches, sequences, changes) {
    matches.get(pair) is some(was) and is_reported(was, now, changes, result.1)
  }

  claim every now in result.1.broken {
    not now.verdict.holds()
      and is_current(now, sequences)
      and matches.get(now.pair()) is some(was)
      and not is_same_break(now, was, changes)
  }

  claim every now in result.1.withdrawn {
    now.verdict.holds() and has_correction(changes, now.pair())
  }

  claim every now in result.1.restored { now.verdict.holds() and is_current(now, sequences) }

  claim if changes_no_terms(changes) { result.0 == matches and result.1 == Retested {} }

  var kept = brought_up_to_date(matches, sequences, changes)
  broken = newly_broken(matches, kept, changes)
  withdrawn = left_without_evidence(kept, sequences, changes)
  dropped = Set.of(withdrawn.map(found => found.pair()))
  if not dropped.is_empty() { kept.retain((pair, _) => not dropped.has(pair)) }
  restored = holding_again(matches, kept)
  prove if changes_no_terms(changes) {
    broken.is_empty() and withdrawn.is_empty() and restored.is_empty()
  }

  (kept, Retested { broken, restored, withdrawn })
}

// Returns how each remembered match stands after these changes, before any is dropped.
pub fn brought_up_to_date(
  matches: Map<Pair, Match>,
  sequences: Map<Text, Sequence>,
  changes: Changes,
) -> Map<Pair, Match> {
  claim every pair: Pair { result.has(pair) == matches.has(pair) }
  claim every pair, was in matches {
    result.get(pair) is some(now) and is_up_to_date(now, was, sequences, changes)
  }

  cache = cache_for(matches, sequences, changes)
  var updated = copy matches
  for pair, edit found in updated {
    invariant every other, was in matches {
      updated.get(other) is some(now)
        and if _rest.has(other) { now == was } else { is_up_to_date(now, was, sequences, changes) }
    }

    if is_affected(changes, found) { judge_again(edit found, cache, changes) }
  }

  updated
}

fn judge_again(edit found: Match, cache: Cache, changes: Changes) {
  claim is_same_match(found, old found, changes) and is_current(found, cache.sequences)

  (to_target, to_source) = (prepended(changes, found.target), prepended(changes, found.source))
  found.relation = found.relation.after_prepending(to_target, to_source)
  found.verdict = judge(cache, found.target, found.source, found.relation)
}

// Returns a cache for testing again the matches that these changes affect.
fn cache_for(matches: Map<Pair, Match>, sequences: Map<Text, Sequence>, changes: Changes) -> Cache {
  claim identical(result.sequences, sequences)

  var affected = List<(Str, Str)>()
  for _, found in matches {
    if is_affected(changes, found) { affected.push((found.target, found.source)) }
  }

  Cache.for_pairs(sequences, affected)
}

// Returns the matches that are broken `after` the changes, unless they broke the same way `before`.
fn newly_broken(
  before: Map<Pair, Match>,
  after: Map<Pair, Match>,
  changes: Changes,
) -> List<Match> {
  proved require every pair, now in after {
    pair == now.pair() and before.get(pair) is some(was) and was.target == now.target
  }

  claim every now in result {
    after.get(now.pair()) == now
      and not now.verdict.holds()
      and not is_same_break(now, before[now.pair()], changes)
  }

  claim every pair, now in after {
    now.verdict.holds() or is_same_break(now, before[pair], changes) or result.has(now)
  }

  var broken = List<Match>()
  for pair, now in after {
    if now.verdict.holds() { continue }
    is_known = now.verdict.repeats_break(before[pair].verdict, prepended(changes, now.target))
    if not is_known { broken.push(now) }
  }

  broken
}

// Returns the matches that hold, but that a correction has left too little evidence.
fn left_without_evidence(
  matches: Map<Pair, Match>,
  sequences: Map<Text, Sequence>,
  changes: Changes,
) -> List<Match> {
  proved require every pair, found in matches { pair == found.pair() }
  claim every found in result {
    matches.get(found.pair()) == found
      and found.verdict.holds()
      and has_correction(changes, found.pair())
  }

  var withdrawn = List<Match>(), assessor = Assessor(sequences)
  for pair, found in matches {
    if not found.verdict.holds() or not has_correction(changes, pair) { continue }
    if not assessor.supports(found.target, found.source, found.relation) { withdrawn.push(found) }
  }

  withdrawn
}

// Returns the matches that were broken `before` the changes, and hold `after` them.
fn holding_again(before: Map<Pair, Match>, after: Map<Pair, Match>) -> List<Match> {
  proved require every pair, now in after { pair == now.pair() }
  claim every now in result {
    after.get(now.pair()) == now
      and now.verdict.holds()
      and before.get(now.pair()) is some(was)
      and not was.verdict.holds()
  }

  claim every pair, was in before {
    if after.get(pair) is some(now) and now.verdict.holds() {
      was.verdict.holds() or result.has(now)
    }
  }

  var restored = List<Match>()
  for pair, was in before {
    if was.verdict.holds() { continue }
    if after.get(pair) is some(now) and now.verdict.holds() { restored.push(now) }
  }

  restored
}
