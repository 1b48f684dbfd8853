import big { Integer }
import ./helpers { terms_from }

fn exact(n: u64) -> Integer { Integer.from_i128(i128(n)) }

fn remainder(n: Integer) -> Int? { (try n.div_rem_floor(exact(prime))).remainder.to_int() }

test "a product is Montgomery's" (a: u64, b: u64) {
  (x, y) = (a % prime, b % prime)
  expect remainder(exact(times(x, y)).shl(64)) == remainder(exact(x).mul(exact(y)))
}

test "each value times its inverse is one" (numbers: List<u64>) {
  values: List<Residue> = numbers.map(n => n % prime)
  for at, inverted in inverses(values) {
    expect if values[at] == 0 { inverted == 0 } else { times(inverted, values[at]) == one }
  }
}

test "a view's residues are those of its exact values" (powers: List<(i16, u8)>, view: View) {
  exact_terms = powers.map(((base, exponent)) => Integer.from_int(base).pow(exponent % 40))
  residues = Residues.of(terms_from(exact_terms.map(term => term.decimal()).join(" ")))
  expect residues.values(view).map(value => some(Int(value)))
    == view.values(exact_terms).map(value => remainder(value))
}
