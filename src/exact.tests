import random
import ./helpers { generate, integers }

test "any value of any view is the one that listing them all gives" (seed: u64, view: View) {
  var rng = random.new(seed)
  terms = integers(generate([20, 300, 4200][rng.below(3)] + rng.below(40), _ => rng.below(99) - 40))
  skipped = rng.below(terms.size - 1)
  values = view.values(terms[skipped..])
  k = rng.below(values.size)
  expect ExactTerms.of_integers(terms).view_value(view, k, skipped) == values[k]
}
