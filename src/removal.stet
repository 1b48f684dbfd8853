// Removing a sequence from the index.
part of index

// Takes a sequence out with its matches, and returns their pairs in order of the other name.
pub fn Index.remove(edit self, name: Str) -> List<Pair> {
  claim succeeds == (old @sequences).has(name)
  claim if fails { identical(self, old self) }
  claim not @sequences.has(name)

  // No other sequence changes, or its place in the order, and no dismissal does.
  claim every other: Text {
    other == name or @sequences.get(other) == (old @sequences).get(other)
  }

  claim @sequences.keys() == (old @sequences).keys().filter(other => other != name)
  claim identical(@dismissed, old @dismissed)

  // No match is left with it, and no match between two others changes.
  claim if succeeds {
    every _, found in @matches { found.target != name and found.source != name }
  }

  claim every pair: Pair {
    pair.0 == name or pair.1 == name or @matches.get(pair) == (old @matches).get(pair)
  }

  // The report names just the matches that went.
  claim if succeeds {
    every pair: Pair {
      result.has(pair) == ((old @matches).has(pair) and not @matches.has(pair))
    }
  }

  // Its terms are kept just if it has a dismissal.
  claim every other: Text {
    is_kept = succeeds and other == name and has_dismissal(@dismissed, name)
    @removed.get(other)
      == if is_kept { (old @sequences).get(name) } else { (old @removed).get(other) }
  }

  stored = @sequences.get(name) else fail Refusal.no_sequence(name)
  if @dismissed.any(pair => includes(pair, name)) { @removed[name] = stored }

  // The search goes by which of two sequences is newer, so the rest keep their order.
  @sequences.retain((other, _) => other != name)
  lost = @matches.keys().filter(pair => includes(pair, name))
  @matches.retain((pair, _) => not includes(pair, name))
  lost.sorted()
}
