// An editor's rulings on a pair.
part of index

// A confirmed match is still retested, since it was only ever known to hold on the terms so far.
pub fn Index.confirm(edit self, pair: Pair) {
  claim identical(@dismissed, old @dismissed) and identical(@sequences, old @sequences)
  claim succeeds == ((old @matches).get(pair) is some(was) and was.verdict.holds())
  claim if succeeds {
    @matches.get(pair) == Match { ..(old @matches)[pair], is_confirmed: true }
  }

  claim every other: Pair {
    (succeeds and other == pair) or @matches.get(other) == (old @matches).get(other)
  }

  if @dismissed.has(pair) and has_both(@sequences, pair) { fail Refusal.dismissed(pair) }
  edit known = @matches.get(pair) else fail Refusal.no_match(pair)
  if not known.verdict.holds() { fail Refusal.broken(pair) }
  known.is_confirmed = true
}

// Only a pair that has been reported can be dismissed, so that a mistyped name is noticed.
pub fn Index.dismiss(edit self, pair: Pair) {
  claim identical(@sequences, old @sequences)
  claim succeeds
    == ((old @matches).has(pair)
      or ((old @dismissed).has(pair) and @sequences.has(pair.0) and @sequences.has(pair.1)))
  claim every other: Pair {
    @dismissed.has(other) == ((old @dismissed).has(other) or (succeeds and other == pair))
  }

  claim every other: Pair {
    other == pair or @matches.get(other) == (old @matches).get(other)
  }

  is_repeat = @dismissed.has(pair) and has_both(@sequences, pair)
  if not @matches.has(pair) and not is_repeat { fail Refusal.no_match(pair) }
  @matches.retain((other, _) => other != pair)
  @dismissed.add(pair)
}
