// Keeps a sequence's exact terms at hand while its pairs are checked. Reading a long sequence takes
// far longer than checking a short overlap with it.
import parallel
import ./exact { ExactTerms }
import ./sequence { Sequence }

// Exact terms take many times the memory of their text. So a sequence that's in no more pairs
// than this is read each time, and not kept.
const few_pairs = 8

pub type Cache {
  pub readonly sequences: read Map<Text, Sequence>,
  kept: Map<Text, Frozen<ExactTerms>>,
}
  claim every name, kept in @kept {
    @sequences.get(name) is some(stored) and kept.terms == stored.terms.integers()
  }

// Makes a cache for checking each of these pairs of sequences once.
pub fn Cache.for_pairs(sequences: Map<Text, Sequence>, pairs: [(Str, Str)]) -> Cache {
  claim identical(result.sequences, sequences)

  var uses = Map<Text, Int>()
  for (one, other) in pairs {
    uses.increment(one)
    uses.increment(other)
  }

  names = uses.keys().filter(name => uses[name] > few_pairs)
  all = parallel.map(names, name => ExactTerms.of(sequences[name].terms))
  var kept = Map<Text, Frozen<ExactTerms>>()
  for at, terms in take all { kept[names[at]] = Frozen.of(terms) }
  Cache { sequences, kept }
}

pub fn Cache.get(self, name: Str) -> Frozen<ExactTerms> {
  claim @sequences.get(name) is some(stored) and result.terms == stored.terms.integers()

  @kept.get(name) else Frozen.of(ExactTerms.of(@sequences[name].terms))
}
