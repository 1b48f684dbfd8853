// Runs random histories through the index, beside a slow model of README.md's rules. The model
// tries every form and shift on small integers, and calls none of the program's code to do so.
import big
import random
import ./helpers { generate, is_varied, terms_of }
import ./index { Index, Match, Pair }
import ./view { View }

fn viewed(view: View, terms: [Int]) -> List<Int> {
  var values = List<Int>()
  for n, term in terms {
    match view {
      :terms => values.push(term)
      :differences => if n > 0 { values.push(term - terms[n - 1]) }
      :totals => values.push(terms[..n + 1].sum())
      :even_terms => if n % 2 == 0 { values.push(term) }
      :odd_terms => if n % 2 == 1 { values.push(term) }
    }
  }

  values
}

fn positions(ours: [Int], theirs: [Int], shift: Int) -> List<Int> {
  generate(ours.size, n => n).filter(n => 0 <= n + shift < theirs.size)
}

fn is_geometric(values: [Int]) -> Bool {
  every k in 2..values.size { values[k - 2] * values[k] == values[k - 1] * values[k - 1] }
}

fn is_informative(ours: [Int], theirs: [Int], shift: Int) -> Bool {
  shared = positions(ours, theirs, shift)
  values = shared.map(n => ours[n])
  is_varied(values)
    and (shared.size >= 16 or 3 * shared.size >= min(ours.size, theirs.size))
    and (not is_geometric(values)
      or (is_geometric(ours[shared[0]..]) and is_geometric(theirs[shared[0] + shift..])))
}

// Returns the length of each informative overlap on which one side is a multiple of the other.
fn multiple_lengths(ours: [Int], theirs: [Int]) -> List<Int> {
  var lengths = List<Int>()
  for shift in -ours.size..theirs.size {
    shared = positions(ours, theirs, shift)
    unit = shared.first_where(n => ours[n] != 0 and theirs[n + shift] != 0) else continue
    is_multiple = shared.all(n => ours[n] * theirs[unit + shift] == theirs[n + shift] * ours[unit])
    if is_multiple and is_informative(ours, theirs, shift) { lengths.push(shared.size) }
  }

  lengths
}

// Returns the longest informative overlap of any relationship that gives `target` from `source`.
fn longest_overlap(target: [Int], source: [Int]) -> Int {
  lengths = View.all.flat_map(view => multiple_lengths(target, viewed(view, source)))
  steps = multiple_lengths(viewed(:differences, target), viewed(:differences, source))
  (lengths + steps.map(length => length + 1)).max() else 0
}

fn small(n: big.Integer) -> Int { n.to_int() else panic("the model's numbers are small") }

// Returns how many terms agree, and the position of the first that doesn't.
fn standing(found: Match, sequences: Map<Text, List<Int>>) -> (Int, Int?) {
  (r, target) = (found.relation, sequences[found.target])
  values = viewed(r.view, sequences[found.source])
  shared = positions(target, values, r.shift)
  for count, n in shared {
    predicted = small(r.multiplier) * values[n + r.shift] + small(r.constant)
    if small(r.divisor) * target[n] != predicted { return (count, n) }
  }

  (shared.size, none)
}

fn has_evidence(found: Match, sequences: Map<Text, List<Int>>) -> Bool {
  (r, target, source) = (found.relation, sequences[found.target], sequences[found.source])
  if r.constant.is_zero() and is_informative(target, viewed(r.view, source), r.shift) {
    return true
  }

  r.view is :terms
    and is_informative(viewed(:differences, target), viewed(:differences, source), r.shift)
}

type Model {
  index: Index = Index.empty(),
  sequences: Map<Text, List<Int>> = Map(),
  dismissed: Set<Pair> = Set(),
}

fn pairs_in(matches: [Match]) -> List<Pair> {
  matches.map(found => index.pair_of(found.target, found.source)).sorted()
}

fn Model.submit(edit self, batch: Map<Text, List<Int>>) {
  var changed = Set<Text>(), corrected = Set<Text>()
  before = copy @sequences
  for name, values in batch {
    stored: List<Int> = before.get(name) else []
    if any n in 0..min(stored.size, values.size) { stored[n] != values[n] } { corrected.add(name) }
    if corrected.has(name) or values.size > stored.size {
      changed.add(name)
      @sequences[name] = values
    }
  }

  @dismissed.retain(pair => not corrected.has(pair.0) and not corrected.has(pair.1))
  remembered = copy @index.matches
  outcome = @index.submit(Map.of(batch.keys(), name => (name, terms_of(batch[name]))))
  expect @index.dismissed == @dismissed

  var fresh = List<Pair>()
  for one, ours in @sequences {
    for other, theirs in @sequences {
      pair: Pair = (one, other)
      if one >= other or @dismissed.has(pair) { continue }
      if not changed.has(one) and not changed.has(other) { continue }

      var to_beat = 0
      if remembered.get(pair) is some(was) {
        (agreed, wrong) = standing(was, @sequences)
        is_corrected = corrected.has(one) or corrected.has(other)
        is_reported = pairs_in(outcome.retested.broken).has(pair)
        if wrong is none {
          is_withdrawn = is_corrected and not has_evidence(was, @sequences)
          expect not is_reported and pairs_in(outcome.retested.withdrawn).has(pair) == is_withdrawn
          if not is_withdrawn { continue }
        } else {
          if wrong != standing(was, before).1 { expect is_reported }
          if not is_corrected { expect is_reported == (standing(was, before).1 is none) }
          to_beat = agreed
        }
      }

      if max(longest_overlap(ours, theirs), longest_overlap(theirs, ours)) > to_beat {
        fresh.push(pair)
      }
    }
  }

  expect pairs_in(outcome.fresh) == fresh.sorted()
  for found in outcome.fresh {
    expect found.verdict.holds() and has_evidence(found, @sequences)
  }

  for found in outcome.fresh + outcome.retested.broken + @index.matches.values() {
    expect (found.verdict.agreed.length(), found.verdict.disagreement?.position)
      == standing(found, @sequences)
    expect not @dismissed.has(index.pair_of(found.target, found.source))
  }
}

fn original(edit rng: random.Rng) -> List<Int> {
  match rng.below(6) {
    0 => generate(60, _ => rng.below(2))
    1 => generate(20, n => 2.pow(n))
    2 => generate(24, n => n + 1)
    3 => generate(40, n => if n < 20 { 0 } else { rng.below(9) - 4 })
    4 => generate(40, n => (n * n) % 13)
    else => generate(24, _ => rng.below(41) - 20)
  }
}

fn disguise(edit rng: random.Rng, terms: [Int]) -> List<Int> {
  values = viewed(if rng.below(2) == 0 { :terms } else { View.all[rng.below(5)] }, terms)
  (scale, constant) = ([1, 1, -1, 2, 3][rng.below(5)], [0, 0, 0, 5][rng.below(4)])
  generate(max(rng.below(5) - 2, 0), _ => rng.below(9))
    + values[max(rng.below(6) - 2, 0)..].map(value => scale * value + constant)
}

test "the index reports what the model does, over any history" (seed: u64) {
  var rng = random.new(seed), model = Model {}
  source = original(edit rng)
  var wholes = Map<Text, List<Int>>()
  for name in ["d", "a", "c", "b"] { wholes[name] = disguise(edit rng, source) }

  for _ in 0..6 {
    var batch = Map<Text, List<Int>>()
    for name in wholes.keys() {
      if rng.below(2) == 0 { continue }
      size = wholes[name].size
      match rng.below(10) {
        0 => wholes[name] = disguise(edit rng, source)
        1 | 2 => wholes[name][rng.below(size)] += 1
        else => {}
      }

      batch[name] = copy wholes[name].first_items(size / 3 + rng.below(size))
    }

    model.submit(batch)
    if rng.below(2) == 0 and rng.choice(model.index.matches.keys()) is some(pair) {
      model.index.dismiss(pair)
      model.dismissed.add(pair)
    }
  }
}
