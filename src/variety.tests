import random
import ./helpers { generate, integers, is_varied, random_sparse }

fn ends_by_trying(values: [Integer]) -> List<Size> {
  var ends = List<Size>()
  for start in 0..values.size {
    for end in start..=values.size {
      if is_varied(values[start..end]) {
        ends.push(end)
        break
      }
    }
  }

  ends
}

test "the shortest varied stretches are those that trying every end finds" (seed: u64) {
  var rng = random.new(seed)
  kinds = 2 + rng.below(7)
  values = integers(generate(rng.below(70), _ => rng.below(kinds) - 1))
  expect varied_stretch_ends(keys_of(values)) == ends_by_trying(values)
}

test "the shortest varied stretches of a sparse pattern are those that trying every end finds" (
  seed: u64,
) {
  var rng = random.new(seed)
  leading_zeros = generate(rng.below(12), _ => 0)
  (kinds, gap_limit, least_count) = (1 + rng.below(7), 6 + rng.below(8), rng.below(16))
  values = integers(leading_zeros + random_sparse(edit rng, kinds, gap_limit, least_count))
  expect varied_stretch_ends(keys_of(values)) == ends_by_trying(values)
}
