// A relationship between two sequences, and the exact test of it. The search only proposes
// relationships. `check` alone decides whether one holds.
import big { Integer }
import ./exact { ExactTerms }
import ./view { View, has_value, value_of }

// Says that, wherever both sides exist,
//
//     divisor * target(n) = multiplier * view of source(n + shift) + constant
//
// Here `n` is a position from the target's first term, whatever the two offsets are.
pub data Relation {
  view: View,
  shift: Int,
  multiplier: Integer,
  constant: Integer,
  divisor: Integer,
  skipped: Size = 0,  // how many of the source's terms come before a running total's first
} where not divisor.is_zero()

// The position of the source's term that's given for the target's first, if it had such a term.
// Differences begin at that term, and a running total ends there.
spec fn paired_position(relation: Relation) -> Int {
  relation.skipped + match relation.view {
    :terms | :differences | :totals => relation.shift
    :even_terms => 2 * relation.shift
    :odd_terms => 2 * relation.shift + 1
  }
}

// `now` does the same arithmetic on the same terms as `was`, after these many were added in front.
pub spec fn follows_terms(now: Relation, was: Relation, to_target: Int, to_source: Int) -> Bool {
  is_alternate = was.view is :even_terms | :odd_terms
  step = if is_alternate { 2 } else { 1 }
  (now.multiplier, now.constant, now.divisor) == (was.multiplier, was.constant, was.divisor)
    and (if is_alternate { now.view is :even_terms | :odd_terms } else { now.view == was.view })
    and now.skipped == was.skipped + (if was.view is :totals { to_source } else { 0 })
    and paired_position(now) + step * to_target == paired_position(was) + to_source
}

// Returns the relation that pairs the same terms, once others are added in front of the two.
pub fn Relation.after_prepending(take self, to_target: Size, to_source: Size) -> Relation {
  claim follows_terms(result, old self, to_target, to_source)

  shift = @shift - to_target
  match @view {
    :terms | :differences => Relation { ..self, shift: shift + to_source }
    :totals => Relation { ..self, shift, skipped: @skipped + to_source }
    :even_terms | :odd_terms => {
      first = to_source + Int(@view is :odd_terms)
      view: View = if first % 2 == 0 { :even_terms } else { :odd_terms }
      Relation { ..self, view, shift: shift + first / 2 }
    }
  }
}

// Positions in the target, from `start` up to but not including `end`.
pub data Span { start: Size, end: Size } where start <= end

pub fn Span.length(self) -> Size { @end - @start }

// Returns the positions `n` of one list for which `n + shift` is a position of another.
pub fn overlap(length: Size, other_length: Size, shift: Int) -> Span {
  claim every n: Int {
    (result.start <= n < result.end) == (0 <= n < length and 0 <= n + shift < other_length)
  }

  start = max(-shift, 0)
  Span { start, end: max(min(length, other_length - shift), start) }
}

// The target's term at `position` is `actual`, where the relation gives `predicted` / its divisor.
pub data Disagreement { position: Size, actual: Integer, predicted: Integer }

// `agreed` is the whole overlap if there's no disagreement, and otherwise the part before it.
pub data Verdict { agreed: Span, disagreement: Disagreement? }

pub fn Verdict.holds(self) -> Bool { @disagreement is none }

// Both verdicts name the same term with the same values. `prepended` terms were added in between.
pub fn Verdict.repeats_break(self, earlier: Verdict, prepended: Size) -> Bool {
  @disagreement is some(now)
    and earlier.disagreement is some(was)
    and now == Disagreement { ..was, position: was.position + prepended }
}

// Takes time for the overlap alone, however long the two sequences are.
pub fn Relation.check(self, target: [Integer], source: ExactTerms) -> Verdict {
  claim is_true_verdict(result, self, target, source.terms)

  skipped = min(@skipped, source.terms.size)
  shared = overlap(target.size, @view.length(source.terms.size - skipped), @shift)
  var value = Integer.from_int(0)
  for n in shared.start..shared.end {
    invariant n == shared.start
      or value.value() == value_of(@view, source.terms[skipped..], n - 1 + @shift)

    value = if @view is :totals and n > shared.start {
      value.add(source.terms[skipped + n + @shift])
    } else {
      source.view_value(@view, n + @shift, skipped)
    }

    predicted = @multiplier.mul(value).add(@constant)
    if @divisor.mul(target[n]).compare(predicted) != 0 {
      return Verdict {
        agreed: Span { start: shared.start, end: n },
        disagreement: Disagreement { position: n, actual: target[n], predicted },
      }
    }
  }

  Verdict { agreed: shared, disagreement: none }
}

spec fn in_view(relation: Relation, source: [Integer]) -> [Integer] {
  source[min(relation.skipped, source.size)..]
}

spec fn overlaps(relation: Relation, target: [Integer], source: [Integer], n: Int) -> Bool {
  0 <= n < target.size
    and has_value(relation.view, in_view(relation, source).size, n + relation.shift)
}

spec fn prediction(relation: Relation, source: [Integer], n: Int) -> Int {
  value = value_of(relation.view, in_view(relation, source), n + relation.shift)
  relation.multiplier.value() * value + relation.constant.value()
}

spec fn agrees(relation: Relation, target: [Integer], source: [Integer], n: Int) -> Bool {
  0 <= n < target.size
    and relation.divisor.value() * target[n].value() == prediction(relation, source, n)
}

// Every term that's said to agree does. If there's no disagreement, no overlapping term is left
// out. If there is one, it's real, its numbers are right, and no overlapping term before it is left
// out, so it's the first.
pub spec fn is_true_verdict(
  verdict: Verdict,
  relation: Relation,
  target: [Integer],
  source: [Integer],
) -> Bool {
  agreed = verdict.agreed
  all_agree = every n in agreed.start..agreed.end {
    overlaps(relation, target, source, n) and agrees(relation, target, source, n)
  }

  all_agree
    and if verdict.disagreement is some(first) {
      first.position == agreed.end
        and overlaps(relation, target, source, first.position)
        and not agrees(relation, target, source, first.position)
        and first.actual == target[first.position]
        and first.predicted.value() == prediction(relation, source, first.position)
        and every n in 0..agreed.start { not overlaps(relation, target, source, n) }
    } else {
      every n in 0..target.size {
        if overlaps(relation, target, source, n) { agreed.start <= n < agreed.end }
      }
    }
}

// The index's claims say `holds` and `length`, as its code does. This ties both to the terms.
pub proof fn a_verdict_means_what_it_says(
  verdict: Verdict,
  relation: Relation,
  target: [Integer],
  source: [Integer],
) {
  require is_true_verdict(verdict, relation, target, source)
  claim verdict.holds() == every n in 0..target.size {
    if overlaps(relation, target, source, n) { agrees(relation, target, source, n) }
  }

  claim verdict.agreed.start + verdict.agreed.length() == verdict.agreed.end
}

// `wider` has all of these terms, after `added` others.
pub spec fn surrounds(wider: [Integer], added: Int, terms: [Integer]) -> Bool {
  0 <= added <= wider.size - terms.size
    and every k in 0..terms.size { wider[added + k].value() == terms[k].value() }
}

// Wherever a relation gave a value, it gives the same one after terms are added at either end.
proof fn predictions_outlast_new_terms(
  was: Relation,
  source: [Integer],
  now: Relation,
  wider: [Integer],
  to_target: Int,
  to_source: Int,
  n: Int,
) {
  require follows_terms(now, was, to_target, to_source), surrounds(wider, to_source, source)
  require has_value(was.view, in_view(was, source).size, n + was.shift)
  claim has_value(now.view, in_view(now, wider).size, n + to_target + now.shift)
  claim prediction(now, wider, n + to_target) == prediction(was, source, n)

  if was.view is :totals {
    end = n + was.shift + 1
    view.equal_terms_have_equal_sums(in_view(now, wider)[..end], in_view(was, source)[..end])
  }
}

// Adding terms at either end can't make a broken relation hold.
pub proof fn a_break_outlasts_new_terms(
  earlier: Verdict,
  was: Relation,
  target: [Integer],
  source: [Integer],
  later: Verdict,
  now: Relation,
  wider_target: [Integer],
  wider_source: [Integer],
  to_target: Int,
  to_source: Int,
) {
  require is_true_verdict(earlier, was, target, source)
  require is_true_verdict(later, now, wider_target, wider_source)
  require follows_terms(now, was, to_target, to_source)
  require surrounds(wider_target, to_target, target), surrounds(wider_source, to_source, source)
  claim if not earlier.holds() { not later.holds() }

  if earlier.disagreement is some(first) {
    predictions_outlast_new_terms(
      was, source, now, wider_source, to_target, to_source, first.position,
    )
  }
}
