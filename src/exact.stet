// A sequence's exact terms, from which any value of any view can be had without going through the
// ones before it.
import big { Integer }
import ./terms { Terms }
import ./view { View, sum_of, value_of }

const block = 16

// Running totals aren't stored, since after one huge term they're all huge. `blocks` has the sum of
// each block of terms, and then of each block of those sums, and so on.
pub type ExactTerms { pub readonly terms: List<Integer>, blocks: Box<ExactTerms>? }
  claim if @blocks is some(blocks) { are_block_sums(blocks.terms, @terms) }

spec fn are_block_sums(sums: [Integer], terms: [Integer]) -> Bool {
  sums.size == terms.size / block
    and every k in 0..sums.size { sums[k].value() == sum_of(terms[block * k..block * (k + 1)]) }
}

fn added_up(terms: [Integer]) -> Integer {
  claim result.value() == sum_of(terms)

  var total = Integer.from_int(0)
  for term in terms { total = total.add(term) }
  total
}

pub fn ExactTerms.of(terms: Terms) -> ExactTerms {
  claim result.terms == terms.integers()

  ExactTerms.of_integers(terms.integers())
}

pub fn ExactTerms.of_integers(take terms: List<Integer>) -> ExactTerms {
  claim result.terms == old terms

  if terms.size < block * block { return ExactTerms { terms, blocks: none } }
  sums = List.filled_by(terms.size / block, k => added_up(terms[block * k..block * (k + 1)]))
  ExactTerms { terms, blocks: Box.of(ExactTerms.of_integers(sums)) }
}

proof fn blocks_add_up(sums: [Integer], terms: [Integer], first: Int, last: Int) {
  require are_block_sums(sums, terms), 0 <= first <= last <= sums.size
  decreases last - first
  claim sum_of(sums[first..last]) == sum_of(terms[block * first..block * last])

  if first < last { blocks_add_up(sums, terms, first, last - 1) }
}

pub fn ExactTerms.sum(self, start: Size, end: Size) -> Integer {
  require start <= end <= @terms.size
  claim result.value() == sum_of(@terms[start..end])

  (first, last) = (start.ceil_div(block), end / block)
  if first >= last { return added_up(@terms[start..end]) }

  blocks = @blocks else return added_up(@terms[start..end])
  proof blocks_add_up(blocks.terms, @terms, first, last)
  added_up(@terms[start..block * first])
    .add(added_up(@terms[block * last..end]))
    .add(blocks.sum(first, last))
}

// Returns value `k` of a view of the terms that come after the `skipped` ones.
pub fn ExactTerms.view_value(self, view: View, k: Int, skipped: Size = 0) -> Integer {
  require skipped <= @terms.size, 0 <= k < view.length(@terms.size - skipped)
  claim result.value() == value_of(view, @terms[skipped..], k)

  terms = @terms[skipped..]
  match view {
    :terms => terms[k]
    :differences => terms[k + 1].sub(terms[k])
    :totals => @sum(skipped, skipped + k + 1)
    :even_terms => terms[2 * k]
    :odd_terms => terms[2 * k + 1]
  }
}
