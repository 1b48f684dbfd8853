// How a list of integers is stored as text: each in decimal and followed by a comma, with no plus
// sign, no leading zero and no "-0". The lemmas show that comparing such texts compares the
// integers.

pub spec fn spelled(values: [Int]) -> [u8] {
  first = values.first() else return []
  signed_decimal(first) + [','] + spelled(values[1..])
}

pub spec fn words_in(text: [u8]) -> [[u8]] { text.parts(',').filter(word => not word.is_empty()) }

pub spec fn values_in(text: [u8]) -> [Int] { words_in(text).map(word => parsed_int(word) else 0) }

// Returns 1 if `byte` may come after these two, and otherwise 0. Every stored byte is tested on
// every run, so this has no branches.
fn may_follow(earlier: u8, last: u8, byte: u8) -> u8 {
  claim result == u8(is_allowed(earlier, last, byte))

  ends_term = u8(byte == ',') & u8(last -% '0' < 10)
  is_sign = u8(byte == '-') & u8(last == ',')
  is_minus_zero = u8(byte == '0') & u8(last == '-')
  follows_leading_zero = u8(last == '0') & u8(earlier == ',')
  ends_term | is_sign | (u8(byte -% '0' < 10) & ~is_minus_zero & ~follows_leading_zero)
}

// The text reads as if there were commas all around it.
spec fn byte_at(text: [u8], at: Int) -> u8 {
  if 0 <= at < text.size { text[at] } else { ',' }
}

spec fn is_allowed(earlier: u8, last: u8, byte: u8) -> Bool {
  match byte {
    ',' => '0' <= last <= '9'
    '-' => last == ','
    '0'..='9' => not (last == '-' and byte == '0') and not (earlier == ',' and last == '0')
    else => false
  }
}

spec fn fits_at(text: [u8], at: Int) -> Bool {
  is_allowed(byte_at(text, at - 2), byte_at(text, at - 1), byte_at(text, at))
}

pub spec fn is_spelling(text: [u8]) -> Bool {
  byte_at(text, text.size - 1) == ',' and every at in 0..text.size { fits_at(text, at) }
}

pub fn check(text: [u8]) -> Bool {
  claim never panics
  claim result == is_spelling(text)

  if text.size < 2 { return text.is_empty() }

  var all_fit = may_follow(',', ',', text[0]) & may_follow(',', text[0], text[1])
  for at in 2..text.size {
    invariant all_fit <= 1
    invariant (all_fit == 1) == every k in 0..at { fits_at(text, k) }

    fits = may_follow(text[at - 2], text[at - 1], text[at])
    all_fit &= fits
  }

  all_fit == 1 and text[text.size - 1] == ','
}

// Adding an integer to a spelling gives a spelling.
proof fn spelling_grows(text: [u8], n: Int) {
  require is_spelling(text)
  claim is_spelling(text + signed_decimal(n) + [','])
}

proof fn spelled_with_one_more(values: [Int], n: Int) {
  claim spelled(values + [n]) == spelled(values) + signed_decimal(n) + [',']

  if not values.is_empty() { spelled_with_one_more(values[1..], n) }
}

proof fn first_word_reads_back(n: Int, rest: [u8]) {
  claim words_in(signed_decimal(n) + [','] + rest) == [signed_decimal(n)] + words_in(rest)
  claim values_in(signed_decimal(n) + [','] + rest) == [n] + values_in(rest)
}

// Integers read back from their spelling.
pub proof fn reads_back(values: [Int]) {
  claim values_in(spelled(values)) == values
  claim words_in(spelled(values)) == values.map(n => signed_decimal(n))

  if values.first() is some(first) {
    first_word_reads_back(first, spelled(values[1..]))
    reads_back(values[1..])
  }
}

pub proof fn each_integer_has_one_comma(values: [Int]) {
  claim spelled(values).count(byte => byte == ',') == values.size

  if not values.is_empty() { each_integer_has_one_comma(values[1..]) }
}

proof fn first_word_is_decimal(text: [u8], end: Int) {
  require is_spelling(text), 0 <= end < text.size, text[end] == ','
  require every at in 0..end { text[at] != ',' }
  claim text[..end] == signed_decimal(parsed_int(text[..end]) else 0)

  start = Int(text[0] == '-')
  one_decimal(text[start..end])
}

// Text that passes the check is the one spelling of the integers that it's read as.
pub proof fn is_the_only_spelling(text: [u8]) {
  require is_spelling(text)
  decreases text.size
  claim text == spelled(values_in(text))

  if text.find_where(byte => byte == ',') is some(end) {
    (first, rest) = (parsed_int(text[..end]) else 0, text[end + 1..])
    first_word_is_decimal(text, end)
    first_word_reads_back(first, rest)
    prove every at in 0..rest.size { fits_at(rest, at) } by { prove fits_at(text, end + 1 + at) }
    is_the_only_spelling(rest)
  }
}

// One spelling begins another just if its integers begin the other's.
pub proof fn prefixes_agree(short: [Int], long: [Int]) {
  decreases short.size
  claim spelled(short).is_prefix_of(spelled(long)) == short.is_prefix_of(long)

  if short.first() is some(ours) and long.first() is some(theirs) {
    prefixes_agree(short[1..], long[1..])
    first_words_agree(
      signed_decimal(ours),
      spelled(short[1..]),
      signed_decimal(theirs),
      spelled(long[1..]),
    )
  }
}

proof fn first_words_agree(word: [u8], rest: [u8], other_word: [u8], other_rest: [u8]) {
  require not word.has(','), not other_word.has(',')
  claim (word + [','] + rest).is_prefix_of(other_word + [','] + other_rest)
    == (word == other_word and rest.is_prefix_of(other_rest))
}

// `whole` has all of `part`, in order and with nothing between.
pub spec fn has_run(whole: [Int], part: [Int]) -> Bool {
  any start in 0..=whole.size { part.is_prefix_of(whole[start..]) }
}

// With a comma before each, one spelling contains another just if its integers have the other's.
pub proof fn runs_agree(whole: [Int], part: [Int]) {
  decreases whole.size
  claim ([','] + spelled(whole)).contains([','] + spelled(part)) == has_run(whole, part)

  prefixes_agree(part, whole)
  if not whole.is_empty() { runs_agree(whole[1..], part) }
}

// Adding an integer's word to a spelling adds that integer, and changes no other.
pub proof fn appends(text: [u8], n: Int) {
  require is_spelling(text)
  claim is_spelling(text + signed_decimal(n) + [','])
  claim values_in(text + signed_decimal(n) + [',']) == values_in(text) + [n]

  spelling_grows(text, n)
  is_the_only_spelling(text)
  spelled_with_one_more(values_in(text), n)
  reads_back(values_in(text) + [n])
}

pub proof fn leading_zeros_add_nothing(digits: [u8], zeros: Int) {
  require 0 <= zeros <= digits.size, every at in 0..zeros { digits[at] == '0' }
  decreases digits.size
  claim value_of_digits(digits, 10) == value_of_digits(digits[zeros..], 10)

  if not digits.is_empty() {
    last = digits.size - 1
    leading_zeros_add_nothing(digits[..last], min(zeros, last))
  }
}
