import ./helpers { terms_of_integers }
import ./residue { times }

type Digit = Int where -2 <= it <= 2

// Numbers near small multiples of half the prime, and of its square, often share a residue, and so
// do their differences and totals.
data Awkward { units: Digit, halves: Digit, primes: Digit, squares: Digit }

fn Awkward.integer(self) -> Integer {
  prime = Integer.from_int(Int(residue.prime))
  prime.mul_int(@squares)
    .add_int(@primes)
    .mul(prime)
    .add(prime.shr(1).mul_int(@halves))
    .add_int(@units)
}

fn expect_values_told_apart(terms: [Integer]) {
  made = Sketch.of(terms_of_integers(terms))
  for view in View.all {
    (values, keys, stand_ins) = (view.values(terms), made.keys(view), made.stand_ins(view))
    expect keys.size == stand_ins.size == made.length(view) == values.size
    for k, value in values {
      expect (keys[k] == 0) == value.is_zero() and (stand_ins[k] == 0) == value.is_zero()
      expect keys.find(keys[k]) == values.find(value)
    }
  }
}

test "a sketch shows which values are zero, and which are equal" (terms: List<Awkward>) {
  expect_values_told_apart(terms.map(term => term.integer()))
}

test "terms that are each far below the prime can add up to it" {
  (part, sign) = (Int(residue.prime) / 100, each(1, -1))
  terms = List.filled(100, part) + [Int(residue.prime) % 100]
  expect_values_told_apart(terms.map(term => Integer.from_int(sign * term)))
}

test "a multiple's stand-ins are a multiple of the original's" (
  terms: List<Awkward>,
  scale: Awkward,
  view: View,
) {
  values = terms.map(term => term.integer())
  ours = Sketch.of(terms_of_integers(values)).stand_ins(view)
  scaled = values.map(value => value.mul(scale.integer()))
  theirs = Sketch.of(terms_of_integers(scaled)).stand_ins(view)
  unit = ours.find_where(value => value != 0) else 0
  for k in 0..ours.size {
    expect times(ours[k], theirs[unit]) == times(theirs[k], ours[unit])
  }
}

test "large terms don't need listed views just because small ones repeat" {
  powers = List.filled_by(40, n => Integer.from_int(n).pow(n * n))
  expect Sketch.of(terms_of_integers([Integer.from_int(0)] + powers)).listed_views.is_empty()
}

test "one huge term doesn't have all the running totals after it worked out" {
  terms = [Integer.from_int(7).pow(1000)] + helpers.integers([1, 2, 1, 1, 0, 3, -3, 1])
  expect Sketch.of(terms_of_integers(terms)).listed(:totals) is none
  expect_values_told_apart(terms)
}

// Each of these is added to the total, or taken away from it.
data Step { size: Magnitude, is_down: Bool }

table Magnitude | base: Int | power: Size {
  nothing       | 0         | 1
  small         | 3         | 1
  large         | 10        | 19
  huge          | 7         | 500
}

test "totals are only worked out if two differ by a multiple of the prime" (steps: List<Step>) {
  terms = steps.map(step => {
    Integer.from_int(step.size.base).pow(step.size.power).mul_int(if step.is_down { -1 } else { 1 })
  })

  expect Sketch.of(terms_of_integers(terms)).listed(:totals) is none
  expect_values_told_apart(terms)
}

test "after a huge term, totals that differ by the prime are told apart" {
  half = Int(residue.prime / 2)
  steps = each<List<Int>>([half, half + 1], [-half, half, half, 1], [half + 1, -half, -half - 1])
  expect_values_told_apart([Integer.from_int(7).pow(100)] + helpers.integers(steps))
}
