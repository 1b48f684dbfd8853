import ./helpers { integers, primes, sequence_of }

test "a sequence's terms are the same, however many pairs it's said to be in" {
  sequences: Map<Text, Sequence> =
    Map.of_pairs([("a", sequence_of(primes)), ("b", sequence_of([-1, 0])), ("c", sequence_of([1]))])
  pairs = List<(Str, Str)>.filled(each(0, few_pairs, few_pairs + 1), (each("a", "b"), "c"))
  cache = Cache.for_pairs(sequences, pairs)
  expect cache.get("a").terms == integers(primes) and cache.get("b").terms == integers([-1, 0])
}
