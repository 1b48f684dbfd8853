import ./helpers { sequence_of, version_of }

// Returns what a version does to the terms 2, 3, 5, 7 at n = 1 to 4, and what they become.
fn revised(values: [Int], offset: Offset?) -> (Revision, Sequence) {
  var stored = sequence_of([2, 3, 5, 7], 1)
  revision = stored.revise(version_of(values, offset))
  (revision, stored)
}

test "no offset means the stored one, or 0 for a new sequence" {
  expect Sequence.of(version_of([2, 3])) == sequence_of([2, 3], 0)
  expect revised([2, 3, 5, 7], each<Offset?>(none, 1))
    == (Revision { change: :unchanged }, sequence_of([2, 3, 5, 7], 1))
  expect revised([1, 2, 3], none) == (Revision { change: :corrected }, sequence_of([1, 2, 3], 1))
}

test "versions that agree from their first terms give the new offset, and the longer one's terms" {
  offset = each(-9, 0, 2, 100)
  expect revised([2, 3, 5, 7], offset)
    == (Revision { change: :renumbered, former_offset: 1 }, sequence_of([2, 3, 5, 7], offset))
  expect revised([2, 3], offset)
    == (Revision { change: :shorter, former_offset: 1 }, sequence_of([2, 3, 5, 7], offset))
  expect revised([2, 3, 5, 7, 11], offset)
    == (Revision { change: :extended, former_offset: 1 }, sequence_of([2, 3, 5, 7, 11], offset))
}

test "versions with no n in common can't be placed" {
  (values, offset) =
    each<(List<Int>, Offset)>(([11, 13], 5), ([0, 1], -1), ([9], 999_999_999_999_999))
  expect sequence_of([2, 3, 5, 7], 1).revision(version_of(values, offset)) fails :no_common_term
}

test "terms are added in front, and at both ends at once" {
  in_front = Revision { change: :extended, former_offset: 1, start: -2 }
  expect revised(each<List<Int>>([0, 1, 2], [0, 1, 2, 3, 5, 7]), -1)
    == (in_front, sequence_of([0, 1, 2, 3, 5, 7], -1))
  expect revised([0, 1, 2, 3, 5, 7, 11], -1) == (in_front, sequence_of([0, 1, 2, 3, 5, 7, 11], -1))
}

test "a later stretch leaves the offset, and adds any terms that are new" {
  expect revised([7, 11], 4)
    == (Revision { change: :extended, start: 3 }, sequence_of([2, 3, 5, 7, 11], 1))
  expect revised(each<List<Int>>([3], [3, 5, 7]), 2)
    == (Revision { change: :shorter, start: 1 }, sequence_of([2, 3, 5, 7], 1))
}

test "agreeing from the first terms comes before agreeing by number" {
  var stored = sequence_of([1, 2, 1, 2, 9], 0)
  expect stored.revise(version_of([1, 2], 2)) == Revision { change: :shorter, former_offset: 0 }
  expect stored == sequence_of([1, 2, 1, 2, 9], 2)
}

test "a next term that equals the first renumbers the sequence, and isn't refused" {
  expect revised([2], 5)
    == (Revision { change: :shorter, former_offset: 1 }, sequence_of([2, 3, 5, 7], 5))
}

test "a correction has the submitted offset and terms" {
  expect revised([1, 2, 4], 0)
    == (Revision { change: :corrected, former_offset: 1 }, sequence_of([1, 2, 4], 0))
  expect revised([3, 8], 2)
    == (Revision { change: :corrected, former_offset: 1 }, sequence_of([3, 8], 2))
}

test "a correction can't begin two or more after the stored offset" {
  expect sequence_of([2, 3, 5, 7], 1)
    .revision(version_of([5, 8], each<Offset>(3, 4))) fails :late_correction(1)
}
