// Helpers for the tests of several modules.
import big { Integer }
import random
import ./relation { Relation }
import ./sequence { Offset, Sequence, Version }
import ./terms { Terms }
import ./view { View }

// Makes terms from integers that are separated by spaces.
pub fn terms_from(text: Str) -> Terms {
  var made = Terms.empty()
  for word in text.words() { expect made.push(word) }
  made
}

pub fn spaced(values: [Int]) -> Text { values.map(value => "{value}").join(" ") }

pub fn terms_of(values: [Int]) -> Terms { terms_from(spaced(values)) }

pub fn sequence_of(values: [Int], offset: Offset = 0) -> Sequence {
  Sequence { offset, terms: terms_of(values) }
}

pub fn version_of(values: [Int], offset: Offset? = none) -> Version {
  Version { offset, terms: terms_of(values) }
}

pub fn integers(values: [Int]) -> List<Integer> { values.map(value => Integer.from_int(value)) }

pub fn terms_of_integers(values: [Integer]) -> Terms {
  terms_from(values.map(value => value.decimal()).join(" "))
}

pub fn relation_of(
  view: View,
  shift: Int = 0,
  multiplier: Int = 1,
  constant: Int = 0,
  divisor: Int = 1,
) -> Relation {
  Relation {
    view,
    shift,
    multiplier: Integer.from_int(multiplier),
    constant: Integer.from_int(constant),
    divisor: Integer.from_int(divisor),
  }
}

pub fn generate(count: Size, term: fn(Int) -> Int) -> List<Int> { List.filled_by(count, term) }

pub fn thue_morse(count: Size) -> List<Int> { generate(count, n => Int(u64(n).count_ones()) % 2) }

pub fn ones_at(count: Size, positions: [Int]) -> List<Int> {
  generate(count, n => Int(positions.has(n)))
}

pub fn is_square(count: Size) -> List<Int> { generate(count, n => Int(n.isqrt().pow(2) == n)) }

// Draws values from 1 to `kinds`, each with fewer than `gap_limit` zeros after it, until it has
// drawn `least_count` of them and has `least_length` terms.
pub fn random_sparse(
  edit rng: random.Rng,
  kinds: Int,
  gap_limit: Int,
  least_count: Int = 0,
  least_length: Int = 0,
) -> List<Int> {
  var values = List<Int>(), count = 0
  while count < least_count or values.size < least_length {
    values.push(1 + rng.below(kinds))
    values.grow_by(rng.below(gap_limit), 0)
    count += 1
  }

  values
}

// README.md's rule of variety, on exact values.
pub fn is_varied(values: [Integer]) -> Bool {
  var blocks = Set<List<Integer>>()
  for end in 8..=values.size {
    if values[end - 1] != values[end - 2] { blocks.add(copy values[end - 8..end]) }
  }

  kinds = Set.of(values.filter(value => not value.is_zero())).size
  nonzero = generate(values.size, n => n).filter(n => not values[n].is_zero())
  distances = Set.of(generate(max(nonzero.size - 1, 0), k => nonzero[k + 1] - nonzero[k]))
  kinds >= 6
    or (blocks.size >= 12 and (kinds >= 3 or values.size >= 32))
    or (values.size >= 32 and distances.size >= 6)
}

pub const primes: List<Int> = [
  2, 3, 5, 7, 11, 13, 17, 19, 23, 29, 31, 37, 41, 43, 47, 53, 59, 61, 67, 71, 73, 79, 83, 89, 97,
  101, 103, 107, 109, 113, 127, 131,
]
