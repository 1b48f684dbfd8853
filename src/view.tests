import ./helpers { integers }

test "each view of a few terms" {
  terms = integers([3, -1, 4, 10, 5])
  expect View.terms.values(terms) == terms
  expect View.differences.values(terms) == integers([-4, 5, 6, -5])
  expect View.totals.values(terms) == integers([3, 2, 6, 16, 21])
  expect View.even_terms.values(terms) == integers([3, 4, 5])
  expect View.odd_terms.values(terms) == integers([-1, 10])
}

test "no terms have no values" { expect each(View.all).values([]).is_empty() }
