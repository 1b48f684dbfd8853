import ./helpers { generate, terms_of, thue_morse }
import ./sketch { Sketch }
import ./variety

// Returns the fingerprint of the shortest varied stretch at each start.
fn prints_of(values: [Int]) -> List<u64> {
  made = Sketch.of(terms_of(values))
  prints = Fingerprints.of(made.stand_ins(:terms))
  ends = variety.varied_stretch_ends(made.keys(:terms))
  List.filled_by(ends.size, start => prints.between(start, ends[start]))
}

test "scale and position don't change a fingerprint" (prefix: List<i8>, scale: i16) {
  values = each<List<Int>>([0, 0, 3, 1, 4, 1, 5, 9, 2, 6, 5, 3, 5, 8], thue_morse(50))
  factor = if scale == 0 { 1 } else { Int(scale) }
  disguised = prefix.map(value => Int(value)) + values.map(value => value * factor)
  expect not prints_of(values).is_empty()
  expect prints_of(disguised)[prefix.size..] == prints_of(values)
}

test "stretches that aren't multiples of each other have different fingerprints" {
  expect Set.of(prints_of(generate(1005, n => n + 1))).size == 1000
  expect prints_of([0, 1, 2, 3, 4, 5, 6])[0] != prints_of([1, 2, 3, 4, 5, 6])[0]
}

test "the same values have different fingerprints if they lie elsewhere among their zeros" {
  made = Sketch.of(terms_of([0, 0, 0, 1, 0, 2, 0, 0, 0]))
  prints = Fingerprints.of(made.stand_ins(:terms))
  expect Set.of(List.filled_by(4, start => prints.between(start, start + 6))).size == 4
}
