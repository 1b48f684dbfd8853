// Tests the remembered matches again once a batch is stored, and finds what to report of them.
import ./batches {
  Changes, changes_no_terms, gained_in_front, has_correction, is_changed, prepended,
}
import ./cache { Cache }
import ./evidence { Assessor }
import ./pairs { Pair }
import ./relation { follows_terms }
import ./remembered { Match, is_current, judge }
import ./sequence { Sequence }

// The remembered matches that no longer stand as they did.
pub data Retested {
  broken: List<Match> = [],
  restored: List<Match> = [],   // These were broken, and a correction has made them hold.
  withdrawn: List<Match> = [],  // These hold, but a correction has left too little evidence.
}

fn is_affected(changes: Changes, found: Match) -> Bool {
  is_changed(changes, found.target) or is_changed(changes, found.source)
}

// It's the same relationship between the same terms, with the same ruling.
pub spec fn is_same_match(now: Match, was: Match, changes: Changes) -> Bool {
  (to_target, to_source) =
    (gained_in_front(changes, was.target), gained_in_front(changes, was.source))
  now == (Match { ..was, relation: now.relation, verdict: now.verdict })
    and follows_terms(now.relation, was.relation, to_target, to_source)
}

// It's the same match, and it has been judged again if either sequence has other terms.
spec fn is_up_to_date(
  now: Match,
  was: Match,
  sequences: Map<Text, Sequence>,
  changes: Changes,
) -> Bool {
  is_same_match(now, was, changes)
    and if is_affected(changes, was) { is_current(now, sequences) } else { now == was }
}

// Both are broken, and the same term disagrees first with the same values, whatever its number.
pub spec fn is_same_break(now: Match, was: Match, changes: Changes) -> Bool {
  now.verdict.disagreement is some(first)
    and was.verdict.disagreement is some(known)
    and first.position == known.position + gained_in_front(changes, was.target)
    and (first.actual, first.predicted) == (known.actual, known.predicted)
}

// If the match has broken, breaks differently or has come to hold again, the report says so.
pub spec fn is_reported(was: Match, now: Match, changes: Changes, retested: Retested) -> Bool {
  match (was.verdict.holds(), now.verdict.holds()) {
    (true, false) => retested.broken.has(now)
    (false, true) => retested.restored.has(now) or retested.withdrawn.has(now)
    (false, false) => is_same_break(now, was, changes) or retested.broken.has(now)
    (true, true) => true
  }
}

// Tests each match of a changed sequence again, and returns the matches that are still remembered.
pub fn retest(
  matches: Map<Pair, Match>,
  sequences: Map<Text, Sequence>,
  changes: Changes,
) -> (Map<Pair, Match>, Retested) {
  proved require every pair, was in matches { pair == was.pair() }
  claim every pair, now in result.0 {
    matches.get(pair) is some(was) and is_up_to_date(now, was, sequences, changes)
  }

  claim every pair, now in brought_up_to_date(matches, sequences, changes) {
    result.0.get(pair) == now or (has_correction(changes, pair) and result.1.withdrawn.has(now))
  }

  claim every pair, now in brought_up_to_date(matches, sequences, changes) {
    matches.get(pair) is some(was) and is_reported(was, now, changes, result.1)
  }

  claim every now in result.1.broken {
    not now.verdict.holds()
      and is_current(now, sequences)
      and matches.get(now.pair()) is some(was)
      and not is_same_break(now, was, changes)
  }

  claim every now in result.1.withdrawn {
    now.verdict.holds() and has_correction(changes, now.pair())
  }

  claim every now in result.1.restored { now.verdict.holds() and is_current(now, sequences) }

  claim if changes_no_terms(changes) { result.0 == matches and result.1 == Retested {} }

  var kept = brought_up_to_date(matches, sequences, changes)
  retested = news_between(matches, kept, sequences, changes)
  withdrawn = Set.of(retested.withdrawn.map(found => found.pair()))
  if not withdrawn.is_empty() { kept.retain((pair, _) => not withdrawn.has(pair)) }
  (kept, retested)
}

// Returns how each remembered match stands after these changes, before any is dropped.
pub fn brought_up_to_date(
  matches: Map<Pair, Match>,
  sequences: Map<Text, Sequence>,
  changes: Changes,
) -> Map<Pair, Match> {
  claim every pair: Pair { result.has(pair) == matches.has(pair) }
  claim every pair, was in matches {
    result.get(pair) is some(now) and is_up_to_date(now, was, sequences, changes)
  }

  cache = cache_for(matches, sequences, changes)
  var updated = copy matches
  for pair, edit found in updated {
    invariant every other, was in matches {
      updated.get(other) is some(now)
        and if _rest.has(other) { now == was } else { is_up_to_date(now, was, sequences, changes) }
    }

    if is_affected(changes, found) { judge_again(edit found, cache, changes) }
  }

  updated
}

fn judge_again(edit found: Match, cache: Cache, changes: Changes) {
  claim is_same_match(found, old found, changes) and is_current(found, cache.sequences)

  (to_target, to_source) = (prepended(changes, found.target), prepended(changes, found.source))
  found.relation = found.relation.after_prepending(to_target, to_source)
  found.verdict = judge(cache, found.target, found.source, found.relation)
}

// Returns a cache for testing again the matches that these changes affect.
fn cache_for(matches: Map<Pair, Match>, sequences: Map<Text, Sequence>, changes: Changes) -> Cache {
  claim identical(result.sequences, sequences)

  var affected = List<(Str, Str)>()
  for _, found in matches {
    if is_affected(changes, found) { affected.push((found.target, found.source)) }
  }

  Cache.for_pairs(sequences, affected)
}

// Returns what to report of the matches, given each as it was and as it is now.
fn news_between(
  before: Map<Pair, Match>,
  after: Map<Pair, Match>,
  sequences: Map<Text, Sequence>,
  changes: Changes,
) -> Retested {
  proved require every pair, was in before {
    pair == was.pair()
      and after.get(pair) is some(now)
      and is_up_to_date(now, was, sequences, changes)
  }

  claim every pair, was in before { is_reported(was, after[pair], changes, result) }
  claim every now in result.broken {
    after.get(now.pair()) == now
      and not now.verdict.holds()
      and before.get(now.pair()) is some(was)
      and not is_same_break(now, was, changes)
  }

  claim every now in result.restored {
    after.get(now.pair()) == now
      and now.verdict.holds()
      and before.get(now.pair()) is some(was)
      and not was.verdict.holds()
  }

  claim every now in result.withdrawn {
    after.get(now.pair()) == now and now.verdict.holds() and has_correction(changes, now.pair())
  }

  var retested = Retested {}, assessor = Assessor(sequences)
  for pair, was in before {
    if not is_affected(changes, was) { continue }

    now = after[pair]
    if not now.verdict.holds() {
      is_known = now.verdict.repeats_break(was.verdict, prepended(changes, was.target))
      if not is_known { retested.broken.push(now) }
    } else if has_correction(changes, pair)
        and not assessor.supports(now.target, now.source, now.relation) {
      retested.withdrawn.push(now)
    } else if not was.verdict.holds() {
      retested.restored.push(now)
    }
  }

  retested
}
