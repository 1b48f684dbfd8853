// Keeps a sequence's exact terms at hand while its pairs are checked. Reading a long sequence takes
// far longer than checking a short overlap with it.
import parallel
import ./exact { ExactTerms }
import ./sequence { Sequence }

// Exact terms take many times the memory of their text. So a sequence that's needed no more often
// than this is read each time, and not kept.
const few_uses = 8

pub type Cache {
  pub readonly sequences: read Map<Text, Sequence>,
  kept: Map<Text, Frozen<ExactTerms>>,
}
  claim every name, kept in @kept {
    @sequences.get(name) is some(stored) and kept.terms == stored.terms.integers()
  }

// `needed` has a sequence's name once for each time that it will be asked for.
pub fn Cache.of(sequences: Map<Text, Sequence>, needed: [Str]) -> Cache {
  claim identical(result.sequences, sequences)

  var uses = Map<Text, Int>()
  for name in needed { uses.increment(name) }

  names = uses.keys().filter(name => uses[name] > few_uses)
  all = parallel.map(names, name => ExactTerms.of(sequences[name].terms.integers()))
  var kept = Map<Text, Frozen<ExactTerms>>()
  for at, terms in take all { kept[names[at]] = Frozen.of(terms) }
  Cache { sequences, kept }
}

pub fn Cache.get(self, name: Str) -> Frozen<ExactTerms> {
  claim @sequences.get(name) is some(stored) and result.terms == stored.terms.integers()

  @kept.get(name) else Frozen.of(ExactTerms.of(@sequences[name].terms.integers()))
}
