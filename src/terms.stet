// The terms of one sequence, and how a new version of them differs from an old one.
import big { Integer }
import bytes { Bytes }
import system

// Terms are kept in decimal, each followed by a comma and with no plus sign or leading zero, so
// equal terms have equal text. That's far smaller than a list of big integers, and most sequences
// are never needed as exact numbers in a run.
pub type Terms { text: Text }

pub Terms is Bytes

pub fn Terms.empty() -> Terms { Terms { text: "" } }

// Adds a term that's written in decimal, or returns false if `word` isn't an integer.
pub fn Terms.push(edit self, word: Str) -> Bool {
  is_negative = word.starts_with("-")
  digits = word.strip_prefix(if is_negative { "-" } else { "+" }) else word
  if digits.is_empty() or not digits.bytes.all(byte => byte.is_digit()) { return false }

  significant = digits[digits.skip(0, "0")..]
  if significant.is_empty() {
    @text.add("0,")
  } else {
    @text.add("{if is_negative { "-" } else { "" }}{significant},")
  }

  true
}

pub fn Terms.count(self) -> Size { @text.bytes.count(byte => byte == ',') }

// Returns each term in decimal.
pub fn Terms.decimals(self) -> List<Str> { @text.split(',').filter(word => not word.is_empty()) }

pub fn Terms.integers(self) -> List<Integer> {
  @decimals().map(word => {
    Integer.parse_decimal(word, system.no_limit) else panic("a stored term is an integer")
  })
}

// Returns true if these are `other`'s terms, and perhaps more after them.
pub fn Terms.begins_with(self, other: Terms) -> Bool { @text.starts_with(other.text) }

// What a submission does to a sequence.
pub type Change = added | extended | corrected | unchanged | shorter

// A shorter version that agrees as far as it goes takes nothing away from the stored one.
pub fn Change.replaces_terms(self) -> Bool { self is :added | :extended | :corrected }

// The two versions differ somewhere that both reach. Since each term ends with a comma, that's in
// a term that both have.
pub spec fn conflict(one: Terms, other: Terms) -> Bool {
  shared = min(one.text.size, other.text.size)
  one.text.bytes[..shared] != other.text.bytes[..shared]
}

pub fn classify(stored: Terms, submitted: Terms) -> Change {
  claim (result is :corrected) == conflict(stored, submitted)

  match (submitted.begins_with(stored), stored.begins_with(submitted)) {
    (true, true) => :unchanged
    (true, false) => :extended
    (false, true) => :shorter
    (false, false) => :corrected
  }
}
