// The ways to look at a sequence: as it is, or in one of the disguises that are searched for.
import big { Integer }

pub type View = terms | differences | totals | even_terms | odd_terms

// Returns how many values this view has, of a sequence with `count` terms.
pub fn View.length(self, count: Size) -> Size {
  claim every k: Int { has_value(self, count, k) == (0 <= k < result) }

  match self {
    :terms | :totals => count
    :differences => max(count - 1, 0)
    :even_terms => (count + 1) / 2
    :odd_terms => count / 2
  }
}

pub fn View.values(self, terms: [Integer]) -> List<Integer> {
  claim result.size == @length(terms.size)
  claim every k in 0..result.size { result[k].value() == value_of(self, terms, k) }

  length = @length(terms.size)
  match self {
    :terms => copy terms
    :differences => List.filled_by(length, k => terms[k + 1].sub(terms[k]))
    :totals => running_totals(terms)
    :even_terms => List.filled_by(length, k => terms[2 * k])
    :odd_terms => List.filled_by(length, k => terms[2 * k + 1])
  }
}

fn running_totals(terms: [Integer]) -> List<Integer> {
  claim result.size == terms.size
  claim every k in 0..result.size { result[k].value() == sum_of(terms[..k + 1]) }

  var totals = List<Integer>(), total = Integer.from_int(0)
  for at, term in terms {
    invariant totals.size == at and total.value() == sum_of(terms[..at])

    total = total.add(term)
    totals.push(total)
  }

  totals
}

pub spec fn sum_of(terms: [Integer]) -> Int { terms.sum(term => term.value()) }

pub proof fn equal_terms_have_equal_sums(ours: [Integer], theirs: [Integer]) {
  require ours.size == theirs.size, every k in 0..ours.size { ours[k].value() == theirs[k].value() }
  decreases ours.size
  claim sum_of(ours) == sum_of(theirs)

  if not ours.is_empty() { equal_terms_have_equal_sums(ours[1..], theirs[1..]) }
}

spec fn term_at(terms: [Integer], k: Int) -> Int {
  if 0 <= k < terms.size { terms[k].value() } else { 0 }
}

// Value `k` of a view exists if all the terms that it's made from do.
pub spec fn has_value(view: View, count: Int, k: Int) -> Bool {
  k >= 0 and match view {
    :terms | :totals => k < count
    :differences => k + 1 < count
    :even_terms => 2 * k < count
    :odd_terms => 2 * k + 1 < count
  }
}

// What value `k` of a view is, in exact arithmetic.
pub spec fn value_of(view: View, terms: [Integer], k: Int) -> Int {
  match view {
    :terms => term_at(terms, k)
    :differences => term_at(terms, k + 1) - term_at(terms, k)
    :totals => if 0 <= k < terms.size { sum_of(terms[..k + 1]) } else { 0 }
    :even_terms => term_at(terms, 2 * k)
    :odd_terms => term_at(terms, 2 * k + 1)
  }
}
