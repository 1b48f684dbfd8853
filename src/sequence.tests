import ./helpers { sequence_of, version_of }

// Returns what a version does to the terms 2, 3, 5, 7 at n = 1 to 4, and what they become.
fn revised(values: [Int], offset: Offset?) -> (Revision, Sequence) {
  var stored = sequence_of([2, 3, 5, 7], 1)
  revision = stored.revise(version_of(values, offset))
  (revision, stored)
}

test "no offset means the stored one, or 0 for a new sequence" {
  expect Sequence.of(version_of([2, 3])) == sequence_of([2, 3], 0)
  expect revised([2, 3, 5, 7], each<Offset?>(none, 1))
    == (Revision { change: :unchanged }, sequence_of([2, 3, 5, 7], 1))
  expect revised([1, 2, 3], none) == (Revision { change: :corrected }, sequence_of([1, 2, 3], 1))
}

test "versions that agree from their first terms give the new offset, and the longer one's terms" {
  offset = each(-9, 0, 2, 100)
  expect revised([2, 3, 5, 7], offset)
    == (Revision { change: :renumbered, former_offset: 1 }, sequence_of([2, 3, 5, 7], offset))
  expect revised([2, 3], offset)
    == (Revision { change: :shorter, former_offset: 1 }, sequence_of([2, 3, 5, 7], offset))
  expect revised([2, 3, 5, 7, 11], offset)
    == (Revision { change: :extended, former_offset: 1 }, sequence_of([2, 3, 5, 7, 11], offset))
}

test "a correction has the submitted offset and terms" {
  expect revised([1, 2, 4], 0)
    == (Revision { change: :corrected, former_offset: 1 }, sequence_of([1, 2, 4], 0))
}
