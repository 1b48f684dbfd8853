// A match as the index remembers it, and its verdict on the stored terms.
import parallel
import ./cache { Cache }
import ./pairs { Pair, pair_of }
import ./relation { Relation, Verdict, is_true_verdict }
import ./search { Proposal }
import ./sequence { Sequence }

// A relationship that has been reported, and how it stands on the terms that the index has now.
pub data Match {
  target: Text,
  source: Text,
  relation: Relation,
  verdict: Verdict,
  is_confirmed: Bool = false,
}

pub fn Match.pair(self) -> Pair {
  claim result == (@target, @source) or result == (@source, @target)

  pair_of(@target, @source)
}

// The match's verdict is true of these sequences.
pub spec fn is_current(found: Match, sequences: Map<Text, Sequence>) -> Bool {
  sequences.get(found.target) is some(target)
    and sequences.get(found.source) is some(source)
    and is_true_verdict(
      found.verdict,
      found.relation,
      target.terms.integers(),
      source.terms.integers(),
    )
}

pub spec fn all_current(matches: Map<Pair, Match>, sequences: Map<Text, Sequence>) -> Bool {
  every _, found in matches { is_current(found, sequences) }
}

// The known match is broken, and the other holds on more terms than it did.
pub spec fn outdoes(better: Match, known: Match) -> Bool {
  not known.verdict.holds() and better.verdict.agreed.length() > known.verdict.agreed.length()
}

// The match is broken, and its place has gone to a fresh one that holds on more terms.
pub spec fn is_replaced(known: Match, successor: Match?, fresh: [Match]) -> Bool {
  successor is some(better) and fresh.has(better) and outdoes(better, known)
}

pub fn judge(cache: Cache, target: Str, source: Str, relation: Relation) -> Verdict {
  claim is_current(Match { target, source, relation, verdict: result }, cache.sequences)

  relation.check(cache.get(target).terms, cache.get(source).value)
}

pub fn judge_all(proposals: [Proposal], sequences: Map<Text, Sequence>) -> List<Match> {
  claim every found in result { is_current(found, sequences) and not found.is_confirmed }

  cache = Cache.for_pairs(sequences, proposals.map(both => (both.target[..], both.source[..])))
  parallel.map(proposals, proposal => {
    Proposal { target, source, relation } = proposal
    Match { target, source, relation, verdict: judge(cache, target, source, relation) }
  })
}

// Returns the known matches whose pairs have a fresh one.
pub fn replaced_by(fresh: [Match], known: Map<Pair, Match>) -> List<Match> {
  claim every found in fresh {
    if known.get(found.pair()) is some(was) { result.has(was) }
  }

  fresh.filter_map(found => known.get(found.pair()))
}
