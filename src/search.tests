import ./helpers {
  generate, integers, is_square, primes, relation_of, sequence_of, terms_of, terms_of_integers,
  thue_morse,
}
import ./residue
import ./terms { Terms }

// Searches as if `new` had just joined `old`.
fn search_terms(older: Terms, newer: Terms) -> List<Proposal> {
  sequences: Map<Text, Sequence> = Map.of_pairs([
    ("old", Sequence { offset: 0, terms: older }),
    ("new", Sequence { offset: 0, terms: newer }),
  ])
  find(sequences, name => name == "new", (_, _, _) => true)
}

fn search(older: [Int], newer: [Int]) -> List<Proposal> {
  search_terms(terms_of(older), terms_of(newer))
}

fn new_is(relation: Relation) -> List<Proposal> {
  [Proposal { target: "new", source: "old", relation }]
}

test "shifts either way, and scales that are whole, fractional or negative" {
  expect search(primes, primes) == new_is(relation_of(:terms))
  expect search(primes, primes[5..15]) == new_is(relation_of(:terms, shift: 5))
  expect search(primes, [9, 9] + primes) == new_is(relation_of(:terms, shift: -2))
  expect search(primes.map(p => -4 * p), primes.map(p => 6 * p))
    == new_is(relation_of(:terms, multiplier: -3, divisor: 2))
}

test "an added constant" {
  expect search(primes, primes[1..].map(p => (p - 1) / 2))
    == new_is(relation_of(:terms, shift: 1, constant: -1, divisor: 2))
}

test "differences and running totals" {
  (odd, squares) = (generate(12, n => 2 * n + 1), generate(12, n => n * n))
  expect search(squares, odd) == new_is(relation_of(:differences))
  expect search(odd, squares) == new_is(relation_of(:totals, shift: -1))
}

test "alternate terms, whichever came first" {
  halves = generate(10, n => primes[2 * n + 3])
  expect search(primes, generate(10, n => primes[2 * n])) == new_is(relation_of(:even_terms))
  expect search(primes, halves) == new_is(relation_of(:odd_terms, shift: 1))
  expect search(halves, primes)
    == [Proposal { target: "old", source: "new", relation: relation_of(:odd_terms, shift: 1) }]
}

test "of many relationships, the simplest is chosen" {
  expect search(generate(20, n => 2.pow(n)), generate(20, n => 2.pow(n + 1)))
    == new_is(relation_of(:terms, multiplier: 2))
}

test "a pattern of zeros and ones" {
  expect search(thue_morse(80), thue_morse(80)[3..].map(bit => 5 * bit))
    == new_is(relation_of(:terms, shift: 3, multiplier: 5))
}

test "a copy is found wherever the same copy plus a constant would be" {
  // The terms have too few different blocks, but their differences have enough.
  bits = "111110011110010111111101111000111011".bytes.map(digit => Int(digit) - Int('0'))
  constant = each(0, 5)
  expect search(bits, bits.map(bit => bit + constant))
    == new_is(relation_of(:terms, constant: constant))
}

test "a multiple that only passes on its differences is as simple as any other" {
  // The new sequence begins with the old one's last 6 terms, and ends with its first 9.
  (head, tail) = ([9, 3, 12, 10, 10, 12, 3, 9, 4], [21, 22, 24, 27, 35, 41])
  expect search(head[..] + tail, tail[..] + [0] + head) == new_is(relation_of(:terms, shift: -7))
}

test "one wrong term anywhere in the overlap rules a match out" {
  var almost = copy primes
  almost[each(0..primes.size)] += 1000
  expect search(primes, almost).is_empty()
}

test "terms that only agree modulo the prime aren't a match" {
  var almost = copy primes
  almost[each(0, 3, 20)] += Int(residue.prime)
  expect search(primes, almost).is_empty()
}

test "a match is found behind a simpler one that only holds modulo the prime" {
  cycle = generate(60, n => primes[n % 7])
  var flawed = copy cycle[..20]
  flawed[0] += Int(residue.prime)
  expect search(cycle, flawed) == new_is(relation_of(:terms, shift: -7))
}

test "an added constant that's a multiple of the prime isn't taken for none" {
  prime = Int(residue.prime)
  expect search(primes, primes.map(p => p + prime)) == new_is(relation_of(:terms, constant: prime))
}

test "of the shifts at which the differences fit, one that needs no constant is chosen" {
  rising = generate(70, n => 100 * (n / 7) + primes[n % 7])
  expect search(rising, rising[35..55]) == new_is(relation_of(:terms, shift: 35))
}

test "a scale that's a multiple of the prime is found, in either order" {
  scale = Integer.from_int(Int(residue.prime)).pow(each(1, 3))
  plain = each<List<Int>>([2, 3, 5, 7, 11, 13, 17, 19, 23], thue_morse(50))
  scaled = terms_of_integers(plain.map(value => scale.mul_int(value)))
  expect search_terms(terms_of(plain), scaled)
    == new_is(Relation { ..relation_of(:terms), multiplier: scale })
  expect search_terms(scaled, terms_of(plain))
    == new_is(Relation { ..relation_of(:terms), divisor: scale })
}

test "each disguise is found of terms that are all the same modulo the prime" {
  terms = integers(primes).map(value => value.mul_int(Int(residue.prime)).add_int(1))
  view = each(View.all)
  expect search_terms(terms_of_integers(terms), terms_of_integers(view.values(terms)[1..]))
    == new_is(relation_of(view, shift: 1))
}

test "long runs of zeros aren't a match" {
  zeros = generate(100, _ => 0)
  expect search(primes + zeros, zeros + [1, 2, 3]).is_empty()
  expect search(zeros + [1], zeros + [1]).is_empty()
}

type ShortCycle = List<i16> where 1 <= it.size <= 5

test "a cycle of up to five terms isn't a match, whatever they are" (cycle: ShortCycle) {
  repeated = generate(96, n => Int(cycle[n % cycle.size]))
  constant = each(0, 1)
  expect search(repeated, repeated.map(value => value + constant)).is_empty()
}

test "a cycle of six different nonzero values is a match, as one turn of it would be" {
  sevenths = generate(each(6, 96), n => [1, 4, 2, 8, 5, 7][n % 6])
  expect search(sevenths, sevenths) == new_is(relation_of(:terms))
}

test "a constant's running totals are a match, since they're varied" {
  expect search(generate(60, _ => 7), generate(8, n => n + 50))
    == new_is(relation_of(:totals, shift: 49, divisor: 7))
}

test "a cycle of four with one irregular term is a match" {
  flawed = generate(40, n => if n == 20 { 3 } else { n % 4 + 1 })
  expect search(flawed, flawed) == new_is(relation_of(:terms))
}

test "leading zeros count toward the length of a pattern of bits" {
  bits = generate(19, _ => 0) + [1, 0, 1, 0, 1, 0, 1, 0, 0, 1, 0, 1, 0]
  expect search(bits, bits) == new_is(relation_of(:terms))
  expect search(bits[1..], bits[1..]).is_empty()
}

test "ones that lie far apart among zeros are a match, if the gaps are irregular" {
  squares = is_square(10_000)
  expect search(squares, squares.map(bit => 2 * bit)) == new_is(relation_of(:terms, multiplier: 2))
}

test "a sparse pattern is found with a shift or an added constant, whichever came first" {
  (squares, constant) = (is_square(105), each(0, 1))
  other = squares[2..].map(bit => constant - bit)
  expect search(squares, other)
    == new_is(relation_of(:terms, shift: 2, multiplier: -1, constant: constant))
  expect search(other, squares)
    == new_is(relation_of(:terms, shift: -2, multiplier: -1, constant: constant))
}

test "a sparse pattern plus a constant is judged by its differences" {
  powers = helpers.ones_at(128, [0, 1, 3, 7, 15, 31, 63, 127])
  complement = powers.map(bit => 1 - bit)
  expect search(powers, complement[..127]).is_empty()
  expect search(powers, complement) == new_is(relation_of(:terms, multiplier: -1, constant: 1))
}

test "a sparse pattern is found in each view of another sequence, whichever came first" {
  squares = is_square(105)
  among_ones = squares.flat_map(bit => [bit, 1])
  (view, source) = each<(View, List<Int>)>(
    (:differences, [7] + generate(105, n => n.isqrt() + 8)),
    (:totals, [1] + generate(104, n => squares[n + 1] - squares[n])),
    (:even_terms, among_ones),
    (:odd_terms, [1] + among_ones),
  )
  expect search(source, squares) == new_is(relation_of(view))

  // Differences and totals undo each other, and the newer sequence is given by the older if it can.
  expect search(squares, source)
    == if view is :totals {
      new_is(relation_of(:differences, shift: -1))
    } else {
      [Proposal { target: "old", source: "new", relation: relation_of(view) }]
    }
}

test "evenly spaced ones among zeros aren't a match, however many there are" {
  (spacing, margin) = (each(1..=12), generate(each(0, 40), _ => 0))
  spaced = margin + generate(300, n => Int(n % spacing == 0)) + margin
  constant = each(0, 1)
  expect search(spaced, spaced.map(bit => 3 * bit + constant)).is_empty()
}

test "the Fibonacci word is never varied, nor is floor(n * phi) plus a constant" {
  floors = generate(2000, n => (n + (5 * n * n).isqrt()) / 2)
  word = generate(1999, n => floors[n + 1] - floors[n] - 1)
  expect search(word, word).is_empty()
  expect search(floors, floors.map(value => value - 1)).is_empty()
}

test "a huge scale is found exactly" {
  scale = Integer.from_int(7).pow(3000)
  scaled = helpers.terms_from(primes.map(p => scale.mul_int(p).decimal()).join(" "))
  expect search_terms(terms_of(primes), scaled)
    == new_is(Relation { ..relation_of(:terms), multiplier: scale })
}

test "only pairs with a named sequence are searched" {
  sequences: Map<Text, Sequence> = Map.of(["a", "b", "c"], name => (name, sequence_of(primes)))
  expect find(sequences, name => name == "a", (_, _, _) => true)
      .map(found => found.target + found.source)
    == ["ba", "ca"]
}
