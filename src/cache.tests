import ./helpers { integers, primes, sequence_of }

test "a sequence's terms are the same, however often they were said to be needed" {
  sequences: Map<Text, Sequence> =
    Map.of_pairs([("a", sequence_of(primes)), ("b", sequence_of([-1, 0]))])
  cache = Cache.of(sequences, List<Str>.filled(each(0, few_uses, few_uses + 1), each("a", "b")))
  expect cache.get("a").terms == integers(primes) and cache.get("b").terms == integers([-1, 0])
}
