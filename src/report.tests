import ./helpers { relation_of }

fn shown(relation: Relation, b_offset: Offset = 0, a_offset: Offset = 0) -> Text {
  formula("B", b_offset, "A", a_offset, relation)
}

test "a formula for each view" {
  expect shown(relation_of(:terms)) == "B(n) = A(n)"
  expect shown(relation_of(:terms, shift: -2)) == "B(n) = A(n - 2)"
  expect shown(relation_of(:differences, shift: -1)) == "B(n) = A(n) - A(n - 1)"
  expect shown(relation_of(:totals, shift: 1)) == "B(n) = A(0) + ... + A(n + 1)"
  expect shown(relation_of(:even_terms, shift: 2)) == "B(n) = A(2n + 4)"
  expect shown(relation_of(:odd_terms, shift: -1)) == "B(n) = A(2n - 1)"
}

test "a formula is in each sequence's own numbering" {
  expect shown(relation_of(:terms), -1, 1) == "B(n) = A(n + 2)"
  expect shown(relation_of(:differences), 3, 1) == "B(n) = A(n - 1) - A(n - 2)"
  expect shown(relation_of(:totals, shift: -1), 0, 1) == "B(n) = A(1) + ... + A(n)"
  expect shown(relation_of(:totals), 0, -2) == "B(n) = A(-2) + ... + A(n - 2)"
  expect shown(relation_of(:even_terms), 1, 1) == "B(n) = A(2n - 1)"
  expect shown(relation_of(:odd_terms), -999_999_999_999_999, 999_999_999_999_999)
    == "B(n) = A(2n + 2999999999999998)"
}

test "a formula stays word for word when terms are added in front" {
  (before, to_b, to_a) = (relation_of(each(View.all), shift: each(-3, 2)), each(0..3), each(0..4))
  expect shown(before.after_prepending(to_b, to_a), 5 - to_b, 1 - to_a) == shown(before, 5, 1)
}

test "parentheses go where they're needed" {
  expect shown(relation_of(:terms, multiplier: -1, constant: 4)) == "B(n) = -A(n) + 4"
  expect shown(relation_of(:terms, multiplier: 3, divisor: 2)) == "B(n) = 3 * A(n) / 2"
  expect shown(relation_of(:terms, constant: -1, divisor: 2)) == "B(n) = (A(n) - 1) / 2"
  expect shown(relation_of(:differences, multiplier: -1)) == "B(n) = -(A(n + 1) - A(n))"
  expect shown(relation_of(:totals, divisor: 3)) == "B(n) = (A(0) + ... + A(n)) / 3"
}

expect quotient(Integer.from_int(-6), Integer.from_int(2)) == "-3"
expect quotient(Integer.from_int(-7), Integer.from_int(2)) == "-7/2"
