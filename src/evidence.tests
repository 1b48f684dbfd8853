import ./helpers { generate, is_square, ones_at, terms_of, thue_morse }
import ./residue

fn counts(ours: [Int], theirs: [Int], shift: Int = 0) -> Bool {
  is_informative(Profile.of(terms_of(ours), :terms), Profile.of(terms_of(theirs), :terms), shift)
}

fn counts_as_a_copy(values: [Int]) -> Bool { counts(values, values) }

test "runs and short repeating patterns don't count, however long they are" {
  zeros = generate(500, _ => 0)
  expect not counts_as_a_copy(zeros)
  expect not counts_as_a_copy(generate(500, _ => 7))
  expect not counts_as_a_copy(generate(500, n => n % 6))
  expect not counts_as_a_copy(generate(500, n => n / 100))
  expect not counts_as_a_copy(generate(500, n => if n == 250 { 5 } else { n % 2 }))
  expect not counts_as_a_copy(zeros + [1, 2, 3, 4, 5] + zeros)
}

test "six different nonzero values count, and so does an irregular pattern of two" {
  expect counts_as_a_copy([2, 3, 5, 7, 11, 13])
  expect not counts_as_a_copy([0, 2, 3, 5, 7, 11, 2])
  expect counts_as_a_copy(generate(500, _ => 0) + [1, 2, 3, 4, 5, 6])
  expect counts_as_a_copy(thue_morse(40))
}

test "a pattern of bits needs 32 terms" {
  bits = "01001101000101101110010101100101".bytes.map(digit => Int(digit) - Int('0'))
  expect counts_as_a_copy(bits) and not counts_as_a_copy(bits[..31])
}

test "a sparse pattern needs six different distances, and 32 terms" {
  triangular = [0, 1, 3, 6, 10, 15, 21]
  expect counts_as_a_copy(ones_at(32, triangular)) and not counts_as_a_copy(ones_at(31, triangular))
  expect counts_as_a_copy(is_square(37)) and not counts_as_a_copy(is_square(36))
  expect not counts_as_a_copy(ones_at(200, [0, 10, 30, 60, 100, 150, 160, 180]))
}

test "zeros before the first nonzero term, or after the last, give no distance" {
  expect not counts_as_a_copy(ones_at(300, [70, 80, 100, 130, 170, 220]))
}

test "only distances inside the overlap count" {
  squares = is_square(48)
  expect counts(squares, squares[..37]) and not counts(squares, squares[..36])
  expect not counts(squares, squares[1..], -1)
}

test "an overlap needs a third of the shorter sequence, or 16 terms" {
  expect counts(generate(30, n => n + 21), generate(30, n => n + 1), 20)
  expect not counts(generate(30, n => n + 22), generate(30, n => n + 1), 21)
  expect counts(generate(99, n => n + 84), generate(99, n => n + 1), 83)
  expect not counts(generate(99, n => n + 85), generate(99, n => n + 1), 84)
}

test "a geometric overlap counts only if neither side goes on to leave the progression" {
  powers = generate(12, n => 2.pow(n))
  expect counts(powers, [1] + powers, 1)
  expect not counts(powers + [4095], powers)
  expect not counts(powers, powers + [4095])
}

test "values that are only equal, or only geometric, modulo the search's prime aren't taken to be" {
  prime = Int(residue.prime)
  expect counts_as_a_copy([2, 3, 5, 7, 11, each(prime, 2 + prime)])

  powers = generate(12, n => 2.pow(n))
  expect not counts(powers + [4096 + prime], powers)
  expect counts(powers + [4096 + prime, 1], powers + [4096 + prime])
}
