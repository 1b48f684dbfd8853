// A sequence's terms with their numbering.
import bytes { Bytes }
import ./terms { Terms }

// The n of a sequence's first term, which has at most 15 digits.
pub type Offset = Int where -999_999_999_999_999 <= it <= 999_999_999_999_999

pub data Sequence { offset: Offset, terms: Terms }

pub Sequence is Bytes {
  version = 2

  // Earlier releases saved only the terms, and numbered them from 0.
  fn upgrade(take old: Terms) -> Sequence { Sequence { offset: 0, terms: old } }
}
