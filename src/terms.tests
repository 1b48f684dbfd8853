import ./helpers { terms_from, terms_of }

test "terms read back as the integers that were written" (values: List<Int>) {
  expect terms_of(values).integers() == values.map(value => Integer.from_int(value))
  expect terms_of(values).count() == values.size
}

test "a term may have any number of digits" {
  expect terms_from("-1{"0".repeat(6000)}").integers() == [Integer.from_int(10).pow(6000).neg()]
}

test "a term's spelling doesn't matter" {
  expect terms_from("+7 007 -007 -0 000 100") == terms_of([7, 7, -7, 0, 0, 100])
}

test "what isn't an integer is refused" {
  var made = Terms.empty()
  expect not made.push(each("", "-", "+", "--1", "-+1", "1-", "1.5", "1e3", "1,2", "٣"))
  expect made == Terms.empty()
}

// Reads saved terms whose text has been replaced by another of five bytes.
fn read_as_saved(text: Str) -> Terms? {
  bytes.try_decode<Terms>(bytes.encode(terms_of([1234])).replace("1234,", text))
}

test "saved terms are refused unless they're integers, in their one spelling" {
  expect read_as_saved("0,-5,") == terms_of([0, -5])
  expect read_as_saved(each("1,05,", "1,-0,", "+1,5,", "1,,5,", ",1,5,", "1,234", "1-23,", "1,ab,"))
    is none
}

// These are chosen so that one's digits often begin another's.
type Tricky = Int where it == 1 or it == 12 or it == -1

test "a correction is a difference in a term that both have" (
  stored: List<Tricky>,
  submitted: List<Tricky>,
) {
  expected: Comparison = if any n in 0..min(stored.size, submitted.size) {
    stored[n] != submitted[n]
  } {
    :conflicting
  } else if submitted.size == stored.size {
    :same
  } else if submitted.size > stored.size {
    :longer
  } else {
    :shorter
  }

  expect compare(terms_of(stored), terms_of(submitted)) == expected
}

test "a run is made of whole terms" (whole: List<Tricky>, part: List<Tricky>) {
  expect terms_of(whole).has_run(terms_of(part))
    == any start in 0..=whole.size { whole[start..].first_items(part.size) == part }
}

expect not terms_of([12, -2, 3]).has_run(terms_of(each<List<Int>>([2], [2, 3], [1], [12, 3])))
expect compare(terms_of([1, 1]), terms_of([1, 12])) == :conflicting
