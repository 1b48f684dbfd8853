// Fingerprints of stretches of values. Two stretches have the same one if one is a multiple of the
// other, and otherwise almost never.
import splitmix
import ./residue { Residue, minus, plus, times }

const base: Residue = 2_718_281_828_459_045_235

// Gives the fingerprint of any stretch of some values in a few steps. It's a polynomial hash of the
// stretch, divided by the part that its first nonzero value would contribute at the stretch's
// start. That cancels both the scale and the position, but not the zeros that come before that
// value.
pub type Fingerprints {
  sums: List<Residue>,      // of the parts before each position
  inverses: List<Residue>,  // of the divisor for a stretch that starts at each position
}

// Takes a view's stand-ins from a Sketch.
pub fn Fingerprints.of(values: [Residue]) -> Fingerprints {
  var parts = List<Residue>.filled(values.size, 0), weight = residue.one
  var sums = List<Residue>.filled(values.size + 1, 0)
  for at, value in values {
    parts[at] = times(value, weight)
    sums[at + 1] = plus(sums[at], parts[at])
    weight = times(weight, base)
  }

  var inverses = residue.inverses(parts)
  for at in reverse 1..inverses.size {
    if inverses[at - 1] == 0 { inverses[at - 1] = times(inverses[at], base) }
  }

  Fingerprints { sums, inverses }
}

pub fn Fingerprints.between(self, start: Size, end: Size) -> u64 {
  times(minus(@sums[end], @sums[start]), @inverses[start]) ^ splitmix.mix(u64(end - start))
}
