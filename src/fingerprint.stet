// Fingerprints of varied stretches. Two stretches have the same one if one is a multiple of the
// other, and otherwise almost never.
import splitmix
import ./evidence
import ./residue { Residue, minus, plus, times }

const base: Residue = 2_718_281_828_459_045_235

// Returns a fingerprint of the shortest varied stretch at each start that has one. It's a
// polynomial hash of the stretch, divided by the part that its first nonzero value contributes,
// which cancels both the scale and the position. It takes a view's stand-ins and keys from a
// Sketch.
pub fn fingerprints(values: [Residue], keys: [u64]) -> List<u64> {
  ends = evidence.varied_stretch_ends(keys)
  if ends.is_empty() { return [] }

  var parts = List<Residue>.filled(values.size, 0), weight = residue.one
  var sums = List<Residue>.filled(values.size + 1, 0)
  for at, value in values {
    parts[at] = times(value, weight)
    sums[at + 1] = plus(sums[at], parts[at])
    weight = times(weight, base)
  }

  inverses = residue.inverses(parts)
  var prints = List<u64>.filled(ends.size, 0), nonzero = 0
  for start, end in ends {
    while nonzero < start or values[nonzero] == 0 { nonzero += 1 }
    hash = times(minus(sums[end], sums[start]), inverses[nonzero])
    prints[start] = hash ^ splitmix.mix(u64(end - start))
  }

  prints
}

// Most sequences are varied within this many values. This only affects speed.
const usual_opening = 10

// Returns the first of `fingerprints(values, keys)`.
pub fn opening(values: [Residue], keys: [u64]) -> u64? {
  early = fingerprints(values.first_items(usual_opening), keys.first_items(usual_opening))
  early.first() else fingerprints(values, keys).first()
}
