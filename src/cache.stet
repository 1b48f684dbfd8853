// Keeps a sequence's exact terms at hand while its pairs are checked. Reading a long sequence takes
// far longer than checking a short overlap with it.
import big { Integer }
import parallel
import ./sequence { Sequence }

// Exact terms take many times the memory of their text. So a sequence that's needed no more often
// than this is read each time, and not kept.
const few_uses = 3

pub type Cache {
  pub readonly sequences: read Map<Text, Sequence>,
  kept: Map<Text, Frozen<List<Integer>>>,
}
  claim every name, exact in @kept {
    @sequences.get(name) is some(stored) and exact.value == stored.terms.integers()
  }

// `needed` has a sequence's name once for each time that it will be asked for.
pub fn Cache.of(sequences: Map<Text, Sequence>, needed: [Str]) -> Cache {
  claim identical(result.sequences, sequences)

  var uses = Map<Text, Int>()
  for name in needed { uses.increment(name) }

  names = uses.keys().filter(name => uses[name] > few_uses)
  exact = parallel.map(names, name => sequences[name].terms.integers())
  var kept = Map<Text, Frozen<List<Integer>>>()
  for at, terms in take exact { kept[names[at]] = Frozen.of(terms) }
  Cache { sequences, kept }
}

pub fn Cache.get(self, name: Str) -> Frozen<List<Integer>> {
  claim @sequences.get(name) is some(stored) and result.value == stored.terms.integers()

  @kept.get(name) else Frozen.of(@sequences[name].terms.integers())
}
