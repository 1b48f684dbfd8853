// Terms modulo one large prime, so that the search costs the same for a term of any size.
//
// Products are Montgomery's: `times(a, b)` is a * b / 2^64. So a residue `r` acts as the number
// r / 2^64. Terms aren't converted to that form, since it only scales them all by the same factor,
// and the search ignores scale.
import ./terms { Terms }
import ./view { View }

// A safe prime that was drawn at random. A famous one, such as 2^61 - 1, would itself be a term of
// real sequences, and would make the powers of 2 repeat.
pub const prime: u64 = 4_287_027_819_990_757_679
const negated_inverse: u64 = 0xac5c_023a_b2b5_4a31  // -1 / prime, modulo 2^64

pub type Residue = u64 where it < prime

fn montgomery_form(n: u64) -> Residue { (n % prime).div_wide(0, prime).1 }

pub const one: Residue = montgomery_form(1)

fn reduced(n: u64) -> Residue {
  if n >= prime { n - prime } else { n }
}

pub fn plus(a: Residue, b: Residue) -> Residue { reduced(u64(a) + b) }

pub fn minus(a: Residue, b: Residue) -> Residue { reduced(prime + a - b) }

pub fn times(a: Residue, b: Residue) -> Residue {
  low = a *% b
  reduced(a.mul_high(b) + (low *% negated_inverse).mul_high(prime) + u64(low != 0))
}

// By Fermat's little theorem.
fn inverse(a: Residue) -> Residue {
  var power = one
  for bit in reverse 0..62 {
    power = times(power, power)
    if (((prime - 2) >> bit) & 1) == 1 { power = times(power, a) }
  }

  power
}

// Returns each value's inverse, or 0 for 0, at the cost of one inversion for them all.
pub fn inverses(values: [Residue]) -> List<Residue> {
  var inverted = List<Residue>.filled(values.size, 0), product = one
  for at, value in values {
    if value == 0 { continue }
    inverted[at] = product
    product = times(product, value)
  }

  var remaining = inverse(product)
  for at in reverse 0..values.size {
    if values[at] == 0 { continue }
    inverted[at] = times(inverted[at], remaining)
    remaining = times(remaining, values[at])
  }

  inverted
}

const chunk_digits = 18
const chunk_weight: Residue = montgomery_form(1_000_000_000_000_000_000)

fn of_decimal(word: Str) -> Residue {
  digits = word.trim_prefix("-").bytes
  var total: Residue = 0, start = 0
  for end in (digits.size - 1) % chunk_digits + 1..=digits.size by chunk_digits {
    chunk = digits[start..end].to_u64() else panic("a stored term is an integer")
    total = plus(times(total, chunk_weight), chunk)
    start = end
  }

  if word.starts_with("-") { minus(0, total) } else { total }
}

// A sequence's residues. `sums[k]` adds up its first `k` terms, which gives any value of any view
// in one step.
pub type Residues {
  sums: List<Residue>,
  small_count: Size,  // The magnitudes of this many terms add up to less than half the prime.
} where sums.size > 0

pub fn Residues.of(terms: Terms) -> Residues {
  decimals = terms.decimals()
  var sums = List<Residue>.filled(decimals.size + 1, 0), small_count = 0, room = prime / 2
  for at, word in decimals {
    term = of_decimal(word)
    sums[at + 1] = plus(sums[at], term)
    magnitude = if word.size <= chunk_digits { min(u64(term), prime - term) } else { prime }
    if small_count == at and magnitude <= room {
      small_count += 1
      room -= magnitude
    }
  }

  Residues { sums, small_count }
}

pub fn Residues.length(self, view: View) -> Size { view.length(@sums.size - 1) }

fn Residues.term(self, k: Int) -> Residue { minus(@sums[k + 1], @sums[k]) }

pub fn Residues.value(self, view: View, k: Int) -> Residue {
  match view {
    :terms => @term(k)
    :differences => minus(@term(k + 1), @term(k))
    :totals => @sums[k + 1]
    :even_terms => @term(2 * k)
    :odd_terms => @term(2 * k + 1)
  }
}

pub fn Residues.values(self, view: View) -> List<Residue> {
  List.filled_by(@length(view), k => @value(view, k))
}

// Returns true only if the view's different values have different residues, and only 0 has the
// residue 0. Values that are made from the small terms are too close together to share a residue.
// Any other has to have one to itself.
pub fn Residues.tell_values_apart(self, view: View) -> Bool {
  if @small_count == @length(:terms) { return true }

  var seen = Set<Residue>()
  seen.reserve(@length(view) + 1)
  seen.add(0)
  for k in 0..@length(view) {
    is_new = seen.add(@value(view, k))
    if not is_new and k >= view.length(@small_count) { return false }
  }

  true
}
