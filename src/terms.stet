// The terms of one sequence, and how a new version of them differs from an old one.
import big { Integer, Nat }
import bytes { Bytes }
import system
import ./spelling

// Terms are kept as text. That's far smaller than a list of big integers, and most sequences are
// never needed as exact numbers in a run.
pub type Terms { text: Text }
  // The text is the one spelling of some integers. This is also tested as an index is read.
  claim spelling.check(@text)

pub Terms is Bytes

// The integers that the terms stand for.
pub spec fn Terms.values(self) -> [Int] { spelling.values_in(@text) }

pub fn Terms.empty() -> Terms {
  claim result.values().is_empty()

  Terms { text: "" }
}

// Returns the stored spelling of an integer that's written in decimal.
fn respelled(word: Str) -> Text? {
  claim (result is none) == (parsed_int(word) is none)
  claim if result is some(text) and parsed_int(word) is some(n) { text == signed_decimal(n) }

  is_negative = word.starts_with("-")
  digits = word.strip_prefix(if is_negative { "-" } else { "+" }) else word
  if digits.is_empty() or not digits.bytes.all(byte => byte.is_digit()) { return none }

  zeros = digits.skip(0, "0")
  significant = digits[zeros..]
  proof spelling.leading_zeros_add_nothing(digits, zeros)
  proof one_decimal(significant)
  if significant.is_empty() { "0" } else if is_negative { "-{significant}" } else { significant }
}

// Adds a term that's written in decimal, or returns false if `word` isn't an integer.
pub fn Terms.push(edit self, word: Str) -> Bool {
  claim result == (parsed_int(word) is not none)
  claim if parsed_int(word) is some(n) {
    @values() == (old self).values() + [n]
  } else {
    self == old self
  }

  term = respelled(word) else return false
  spec n = parsed_int(word) else 0
  proof spelling.appends(@text, n)
  @text.add(term)
  @text.push(',')
  true
}

pub fn Terms.count(self) -> Size {
  claim result == @values().size

  proof spelling.is_the_only_spelling(@text)
  proof spelling.each_integer_has_one_comma(@values())
  @text.bytes.count(byte => byte == ',')
}

// Returns each term in decimal.
pub fn Terms.decimals(self) -> List<Str> {
  claim result.size == @values().size
  claim every k in 0..result.size { result[k] == signed_decimal(@values()[k]) }

  proof spelling.is_the_only_spelling(@text)
  proof spelling.reads_back(@values())
  @text.split(',').filter(word => not word.is_empty())
}

// Adds those of `other`'s terms that are at position `start` or later.
pub fn Terms.add_from(edit self, other: Terms, start: Size) {
  require start <= other.count()
  claim @values() == (old self).values() + other.values()[start..]

  words = other.decimals()
  for at in start..words.size {
    invariant @values() == (old self).values() + other.values()[start..at]

    if not @push(words[at]) { panic("a stored term is an integer") }
  }
}

// Returns the terms from position `start` on.
pub fn Terms.after(self, start: Size) -> Terms {
  require start <= @count()
  claim result.values() == @values()[start..]

  if start == 0 { return self }
  var rest = Terms.empty()
  rest.add_from(self, start)
  rest
}

fn integer_of(word: Str) -> Integer {
  proved require parsed_int(word) is not none and not word.starts_with("+")
  claim parsed_int(word) == result.value()

  magnitude = Nat.parse_decimal(word.trim_prefix("-"), system.no_limit)
    else panic("a stored term is an integer")
  Integer.from_sign_and_magnitude(word.starts_with("-"), magnitude)
}

pub fn Terms.integers(self) -> List<Integer> {
  claim result.size == @values().size
  claim every k in 0..result.size { result[k].value() == @values()[k] }

  @decimals().map(word => integer_of(word))
}

// Returns true if these are `other`'s terms, and perhaps more after them.
pub fn Terms.begins_with(self, other: Terms) -> Bool {
  claim result == other.values().is_prefix_of(@values()) by {
    // Each text is the spelling of its values, and spellings compare as their values do.
    spelling.is_the_only_spelling(other.text)
    spelling.is_the_only_spelling(@text)
    spelling.prefixes_agree(other.values(), @values())
  }

  @text.starts_with(other.text)
}

// Returns true if `other`'s terms are among these, in order and with nothing between them.
pub fn Terms.has_run(self, other: Terms) -> Bool {
  claim result == spelling.has_run(@values(), other.values()) by {
    spelling.is_the_only_spelling(other.text)
    spelling.runs_agree(@values(), other.values())
  }

  ",{@text}".contains(",{other.text}")
}

// The two versions have different integers at a position that both reach.
pub spec fn conflict(one: Terms, other: Terms) -> Bool {
  (ours, theirs) = (one.values(), other.values())
  any n in 0..min(ours.size, theirs.size) { ours[n] != theirs[n] }
}

// How one version compares with another, term by term from their first terms.
pub type Comparison = same | longer | shorter | conflicting

// Returns how `submitted` compares with `stored`.
pub fn compare(stored: Terms, submitted: Terms) -> Comparison {
  claim (result is :conflicting) == conflict(stored, submitted)
  claim if result is :longer { submitted.values().size > stored.values().size }
  claim if result is :shorter { submitted.values().size < stored.values().size }
  claim if result is :same { submitted.values() == stored.values() }

  match (submitted.begins_with(stored), stored.begins_with(submitted)) {
    (true, true) => :same
    (true, false) => :longer
    (false, true) => :shorter
    (false, false) => :conflicting
  }
}
