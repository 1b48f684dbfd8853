import ./helpers { generate, is_square, primes, relation_of, sequence_of, version_of }
import ./pairs { Pair, pair_of }
import ./remembered { Match }
import ./retesting { Retested }
import ./sequence { Offset, Revision }

fn Index.put(edit self, name: Str, values: [Int], offset: Offset? = none) -> ignorable Outcome {
  @submit(Map.of_pairs([(name, version_of(values, offset))]))
}

test "a match is fresh once, and is then remembered" {
  var index = Index.empty()
  expect index.put("a", primes).fresh.is_empty()
  [found] = index.put("b", primes[1..10]).fresh else panic("expected one match")
  expect found.relation == relation_of(:terms, shift: 1) and found.verdict.agreed.length() == 9
  expect index.matches[("a", "b")] == found
  expect index.put("b", primes[1..10]).fresh.is_empty()
  expect index.put("b", primes[1..20]).fresh.is_empty()
}

test "more terms can bring a match to light" {
  var index = Index.empty()
  index.put("a", primes[..4])
  expect index.put("b", primes).fresh.is_empty()
  expect index.put("a", primes[..8]).fresh.size == 1
}

test "a shorter version takes no terms away, unless it corrects one" {
  var index = Index.empty()
  index.put("a", [1, 2, 3])
  expect index.put("a", [1, 2]).changes["a"].change == :shorter
  expect index.sequences["a"] == sequence_of([1, 2, 3])
  expect index.put("a", [1, 5]).changes["a"].change == :corrected
  expect index.sequences["a"] == sequence_of([1, 5])
}

// In this index, b is the first ten terms of a.
fn matched() -> Index {
  var index = Index.empty()
  index.put("a", primes)
  index.put("b", primes[..10])
  index
}

fn break_position(found: Match) -> Size? { found.verdict.disagreement?.position }

test "terms that agree lengthen a match, without a report" {
  var index = matched()
  expect index.put("b", primes[..15]).retested == Retested {}
  expect index.matches[("a", "b")].verdict.agreed.length() == 15
}

test "a break is reported once, at its first term" {
  var index = matched()
  expect index.put("b", primes[..12] + [0, 0]).retested.broken.map(m => break_position(m)) == [12]
  expect index.put("b", primes[..12] + [0, 0, 0]).retested == Retested {}
}

test "terms that are added to the source can break a match too" {
  var index = matched()
  expect index.put("b", primes + [1]).retested == Retested {}
  expect index.put("a", primes + [2]).retested.broken.map(m => break_position(m)) == [primes.size]
}

test "a correction can break a match, move its break, or restore it" {
  var index = matched()
  expect index.put("b", [2, 3, 0, 7, 11, 13, 0]).retested.broken.map(m => break_position(m)) == [2]
  expect index.put("b", [2, 3, 5, 7, 11, 13, 0]).retested.broken.map(m => break_position(m)) == [6]
  outcome = index.put("b", primes[..7])
  expect outcome.retested.restored.map(m => break_position(m)) == [none]
    and outcome.fresh.is_empty()
}

test "a match is withdrawn if a correction leaves too little of it" {
  var index = matched()
  index.put("c", [0] + primes[..10])
  expect index.put("c", [1, 2, 3]).retested.withdrawn.size == 2
  expect index.matches.keys() == [("a", "b")]
}

test "a correction withdraws a sparse match just if it leaves too few distances" {
  var index = Index.empty()
  index.put("a", is_square(50))
  index.put("b", [7] + is_square(50))
  index.confirm(("a", "b"))
  expect index.put("b", [8] + is_square(37)).retested == Retested {}
  expect index.matches[("a", "b")].is_confirmed
  expect index.put("b", [9] + is_square(36)).retested.withdrawn.size == 1
}

test "a broken pair comes back by a relationship that holds on more terms" {
  var index = matched()
  outcome = index.put("b", primes[..10].map(p => 2 * p))
  expect outcome.retested.broken.map(m => break_position(m)) == [0]
  expect outcome.fresh.map(m => m.relation) == [relation_of(:terms, multiplier: 2)]
}

test "a broken pair doesn't come back by stopping short of the disagreement" {
  fibonacci: List<Int> = [0, 1, 1, 2, 3, 5, 8, 13, 21, 34, 55, 89, 144]
  var index = Index.empty()
  index.put("a", fibonacci + [233])
  index.put("b", fibonacci)
  outcome = index.put("b", fibonacci + [234])
  expect outcome.retested.broken.size == 1 and outcome.fresh.is_empty()
}

test "equal steps aren't evidence for an added constant, after a correction either" {
  var index = Index.empty()
  steps = generate(10, n => n + 1)
  whole = steps + primes[5..15].map(p => p * p)
  index.put("a", whole)
  index.put("b", [0] + whole.map(value => value + 100))
  expect index.matches[("a", "b")].relation == relation_of(:terms, shift: -1, constant: 100)
  expect index.put("b", [1] + steps.map(value => value + 100)).retested.withdrawn.size == 1
}

test "a dismissal outlasts new terms, whether or not they agree, and shorter versions" {
  var index = matched()
  index.dismiss(pair_of("b", "a"))
  outcome = index.put("b", each<List<Int>>(primes, primes[..10] + [0], copy primes[..8]))
  expect outcome.fresh.is_empty() and outcome.lifted.is_empty() and outcome.retested == Retested {}
  expect index.dismissed.has(("a", "b")) and index.matches.is_empty()
}

test "a correction to either sequence lifts a dismissal, and one to another doesn't" {
  var index = matched()
  index.put("c", [1])
  index.dismiss(("a", "b"))
  expect index.put("c", [2]).lifted.is_empty()
  outcome = index.put(each("a", "b"), primes.map(p => -p))
  expect outcome.lifted == [("a", "b")] and outcome.fresh.size == 1 and index.dismissed.is_empty()
}

test "a confirmation lasts through a break and its repair, but not into another relationship" {
  var index = matched()
  index.confirm(("a", "b"))
  expect index.put("b", primes[..10] + [0]).retested.broken.map(m => m.is_confirmed) == [true]
  expect index.confirm(("a", "b")) fails :broken(_)
  expect index.put("b", primes).retested.restored.map(m => m.is_confirmed) == [true]
  expect index.put("b", primes.map(p => -p)).fresh.map(m => m.is_confirmed) == [false]
}

// Leaves a pair as a release that had missed its match would have.
pub fn overlook(edit index: Index, pair: Pair) { index.matches.retain((other, _) => other != pair) }

test "resubmitting stored terms leaves a pair that has a match or a dismissal as it is" {
  var index = matched()
  if each(false, true) { index.confirm(("a", "b")) }
  if each(false, true) { index.put("b", primes[..10] + [0]) }
  if each(false, true) { index.dismiss(("a", "b")) }

  before = index
  outcome = index.put(each("a", "b"), primes[..each(1, 10)])
  expect outcome.fresh.is_empty() and outcome.lifted.is_empty() and outcome.retested == Retested {}
  expect index == before
}

test "renumbering leaves a pair's match, break or ruling as it is" {
  var index = matched()
  if each(false, true) { index.confirm(("a", "b")) }
  if each(false, true) { index.put("b", primes[..10] + [0]) }
  if each(false, true) { index.dismiss(("a", "b")) }

  (before, name, offset) = (index, each("a", "b"), each(-3, 1, 500))
  outcome = index.put(name, primes[..each(1, 10)], offset)
  expect outcome.fresh.is_empty() and outcome.lifted.is_empty() and outcome.retested == Retested {}
  expect index.matches == before.matches and index.dismissed == before.dismissed
  expect index.sequences[name] == Sequence { offset, terms: before.sequences[name].terms }
}

test "terms that are added at either end keep a confirmation or a dismissal" {
  var index = matched()
  is_dismissed = each(false, true)
  if is_dismissed { index.dismiss(("a", "b")) } else { index.confirm(("a", "b")) }

  for outcome in [
    index.put("a", [0, 1, 2], -2),
    index.put("b", [1, 2], -1),
    index.put("b", primes[9..], 9),
  ] {
    expect outcome.fresh.is_empty()
      and outcome.lifted.is_empty()
      and outcome.retested == Retested {}
  }

  expect index.sequences["b"] == sequence_of([1] + primes, -1)
  expect index.dismissed.has(("a", "b")) == is_dismissed
  if not is_dismissed {
    found = index.matches[("a", "b")]
    expect found.is_confirmed and found.verdict.agreed.length() == primes.size + 1
  }
}

test "a break is reported again only if a term that's added in front disagrees first" {
  var index = matched()
  expect index.put("b", primes[..10] + [0]).retested.broken.map(m => break_position(m)) == [10]
  expect index.put("b", [9, 1, 2], -2).retested == Retested {}
  expect index.put("a", [1, 2], -1).retested == Retested {}
  expect break_position(index.matches[("a", "b")]) == 12
  expect index.put("a", [8, 1], -2).retested.broken.map(m => break_position(m)) == [0]
}

test "a correction judges a running total from the term where it starts" {
  totals = generate(12, n => primes[..n + 1].sum())
  var index = Index.empty()
  index.put("a", primes)
  index.put("b", totals)
  index.put("a", [9, 9, 2], -2)
  expect index.put("a", [8, 8] + primes[..6]).retested == Retested {}
  expect index.put("a", [7, 7] + primes[..each(0, 5)]).retested.withdrawn.size == 1
}

// In this index, b was the first ten primes from n = 1. It was dismissed with a, and then removed.
fn dismissed_and_removed() -> Index {
  var index = matched()
  index.put("b", primes[..10], 1)
  index.dismiss(("a", "b"))
  expect index.remove("b").is_empty()
  index
}

test "a removed sequence comes back as it's sent, and lifts a dismissal just if it's corrected" {
  (values, offset, is_corrected) = each<(List<Int>, Offset?, Bool)>(
    (copy primes[..10], none, false),
    (copy primes[..7], 1, false),
    (primes, 5, false),
    ([1] + primes, none, false),
    (copy primes[3..], 4, false),
    (copy primes[10..], 11, false),  // This has no n in common.
    (copy primes[3..10], none, false),
    (copy primes[3..10], 0, true),
    ([1] + primes, 1, true),
    (copy primes[3..], none, true),
    (primes.map(p => -p), 1, true),
    (copy primes[3..], 5, true),  // A stored sequence's correction couldn't begin so late.
  )
  var index = dismissed_and_removed()
  outcome = index.put("b", values, offset)
  expect outcome.changes["b"] == Revision { change: :added }
  expect index.sequences["b"] == sequence_of(values, offset else 0) and index.removed.is_empty()
  expect outcome.lifted.size == Int(is_corrected) and outcome.fresh.size == Int(is_corrected)
  expect index.dismissed.is_empty() == is_corrected
}

test "a dismissal outlasts the removal of both sequences" {
  var index = dismissed_and_removed()
  expect index.remove("a").is_empty()
  for name in each(["a", "b"], ["b", "a"]) { expect index.put(name, primes).fresh.is_empty() }
  expect index.dismissed.has(("a", "b")) and index.removed.is_empty()
}

test "a correction lifts a dismissal without a word while the other sequence is removed" {
  var index = dismissed_and_removed()
  if each(false, true) { expect index.remove("a").is_empty() }
  expect index.put("a", primes[..20] + [0]).lifted.is_empty()
  expect index.dismissed.is_empty() and index.removed.is_empty()
  expect index.put("b", primes[..10]).fresh.size == 1
}

test "nothing is kept of a removed sequence that has no dismissal" {
  var index = matched()
  index.dismiss(("a", "b"))
  before = index
  index.put("c", primes)
  expect index.remove("c") == [("a", "c"), ("b", "c")]
  expect index == before
}
