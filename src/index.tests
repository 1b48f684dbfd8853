import ./helpers { primes, relation_of, terms_of }

fn Index.put(edit self, name: Str, values: [Int]) -> ignorable Outcome {
  @submit(Map.of_pairs([(name, terms_of(values))]))
}

test "a match is fresh once, and is then remembered" {
  var index = Index.empty()
  expect index.put("a", primes).fresh.is_empty()
  [found] = index.put("b", primes[1..10]).fresh else panic("expected one match")
  expect found.relation == relation_of(:terms, shift: 1) and found.verdict.agreed.length() == 9
  expect index.matches[("a", "b")] == found
  expect index.put("b", primes[1..10]).fresh.is_empty()
  expect index.put("b", primes[1..20]).fresh.is_empty()
}

test "more terms can bring a match to light" {
  var index = Index.empty()
  index.put("a", primes[..4])
  expect index.put("b", primes).fresh.is_empty()
  expect index.put("a", primes[..8]).fresh.size == 1
}

test "a shorter version takes no terms away, unless it corrects one" {
  var index = Index.empty()
  index.put("a", [1, 2, 3])
  expect index.put("a", [1, 2]).changes["a"] == :shorter
  expect index.sequences["a"] == terms_of([1, 2, 3])
  expect index.put("a", [1, 5]).changes["a"] == :corrected
  expect index.sequences["a"] == terms_of([1, 5])
}
