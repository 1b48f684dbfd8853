import ./helpers { integers, relation_of }

fn Relation.check_on(self, target: [Integer], source: [Integer]) -> Verdict {
  @check(target, ExactTerms.of_integers(source))
}

test "a relation holds on the whole overlap, and says nothing outside it" {
  // 2 * target(n) = 3 * source(n - 1) + 4
  relation = relation_of(:terms, shift: -1, multiplier: 3, constant: 4, divisor: 2)
  expect relation.check_on(integers([99, 2, 5, 8, 99]), integers([0, 2, 4]))
    == Verdict { agreed: Span { start: 1, end: 4 }, disagreement: none }
}

test "the first of several disagreements is named" {
  verdict = relation_of(:totals, shift: 1)
    .check_on(integers([3, 6, 11, 15, 0]), integers([1, 2, 3, 4, 5, 6]))
  expect verdict.agreed == Span { start: 0, end: 2 }
  expect verdict.disagreement
    == Disagreement { position: 2, actual: Integer.from_int(11), predicted: Integer.from_int(10) }
}

test "a difference in the last of a thousand digits is seen" {
  huge = Integer.from_int(10).pow(1000)
  expect relation_of(:terms).check_on([huge, huge], [huge, huge]).holds()
  expect relation_of(:terms).check_on([huge, huge], [huge, huge.add_int(1)]).disagreement?.position
    == 1
}

test "sequences that are shifted past each other don't overlap" {
  verdict =
    relation_of(:terms, shift: each(-5, -2, 2, 5)).check_on(integers([1, 2]), integers([3, 4]))
  expect verdict.holds() and verdict.agreed.length() == 0
}

test "a running total has no value before the term where it starts" {
  relation = Relation { ..relation_of(:totals, shift: -1), skipped: 2 }
  expect relation.check_on(integers([99, 3, 7, 12]), integers([1, 2, 3, 4, 5]))
    == Verdict { agreed: Span { start: 1, end: 4 }, disagreement: none }
  expect relation.check_on(integers([99, 3, 7, 12]), integers([1])).agreed.length() == 0
}

test "a relation pairs the same terms once others are added in front" {
  (view, to_target, to_source) = (each(View.all), each(0..3), each(0..4))
  source = integers([2, 3, 5, 7, 11, 13, 17, 19, 23])
  wider = integers(List.filled(to_source, 100)) + source
  relation = relation_of(view).after_prepending(to_target, to_source)
  for n, value in view.values(source) {
    expect relation.view.values(wider[relation.skipped..])[to_target + n + relation.shift] == value
  }
}
