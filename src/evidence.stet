// Decides whether an overlap says enough to be worth an editor's time. README.md gives the rules.
// None of them depends on scale, which lets the search compare sequences before it knows theirs.
import ./relation { Relation, overlap }
import ./residue { Residue, Residues, times }
import ./terms { Terms }

const values_needed = 6

// A sequence of few values, such as one of 0s and 1s, shows its variety in blocks of terms. More
// blocks are needed than one irregular term could give to a short, repeating pattern.
const block_length = 8
const blocks_needed = 12

// Among thousands of sequences of bits, short stretches coincide by chance. So a pattern has to be
// this long, unless it has this many different nonzero values.
const long_pattern = 32
const pattern_values = 3

// An overlap this long needn't be a large share of either sequence.
const long_overlap = 16

// Returns, for each start, where the shortest stretch that has `needed` different keys ends. A key
// of 0 doesn't count. Starts that have no such stretch come last, and are left out.
fn ends_with_enough(keys: [u64], needed: Int) -> List<Size> {
  var ends = List<Size>(), counts = Map<u64, Int>()
  for at, key in keys {
    if key != 0 { counts.increment(key) }
    while counts.size == needed {
      leaving = keys[ends.size]
      ends.push(at + 1)
      if leaving == 0 { continue }
      counts[leaving] -= 1
      if counts[leaving] == 0 { counts.swap_remove(leaving) }
    }
  }

  ends
}

// A block that ends by repeating a term only continues a run, so it gets the key that doesn't
// count.
fn block_key(block: [Residue]) -> u64 {
  if block[block_length - 1] == block[block_length - 2] { return 0 }

  var key: u64 = 1
  for value in block { key = key *% 0x9e37_79b9_7f4a_7c15 +% value }
  key
}

// Returns, for each start, where the shortest varied stretch ends. Starts that have no such stretch
// come last, and are left out.
pub fn varied_stretch_ends(values: [Residue]) -> List<Size> {
  var ends = ends_with_enough(values, values_needed)

  // Usually the values suffice within fewer terms than the blocks would take.
  shortest_pattern = blocks_needed + block_length - 1
  pattern_starts = values.size - shortest_pattern + 1
  if ends.size >= pattern_starts
      and every start in 0..pattern_starts { ends[start] <= start + shortest_pattern } {
    return ends
  }

  block_count = values.size - block_length + 1
  blocks = List.filled_by(block_count, start => block_key(values[start..start + block_length]))
  several_ends = ends_with_enough(values, pattern_values)
  for start, blocks_end in ends_with_enough(blocks, blocks_needed) {
    long_end = start + long_pattern
    end = max(blocks_end + block_length - 1, min(several_ends.get(start) else long_end, long_end))
    if end > values.size { break }
    if start < ends.size { ends[start] = min(ends[start], end) } else { ends.push(end) }
  }

  ends
}

fn is_geometric(values: [Residue]) -> Bool {
  every k in 2..values.size {
    times(values[k - 2], values[k]) == times(values[k - 1], values[k - 1])
  }
}

// Judges an overlap on which `ours[n]` is a multiple of `theirs[n + shift]`.
pub fn is_informative(ours: [Residue], theirs: [Residue], shift: Int) -> Bool {
  span = overlap(ours.size, theirs.size, shift)
  if span.length() < values_needed { return false }

  // Among many sequences, the last few terms of one are often the first few of another.
  if span.length() < long_overlap and 3 * span.length() < min(ours.size, theirs.size) {
    return false
  }

  shared = ours[span.start..span.end]
  if varied_stretch_ends(shared).is_empty() { return false }

  // A geometric progression fits itself at every shift, so a shift could be chosen just to push the
  // place where two sequences part out of the overlap.
  not is_geometric(shared)
    or (is_geometric(ours[span.start..]) and is_geometric(theirs[span.start + shift..]))
}

// Judges a relation that holds. An added constant could make any run of equal steps fit any other,
// so a relation that has one is judged only by the differences. A plain multiple may be too.
pub fn supports(relation: Relation, target: Terms, source: Terms) -> Bool {
  (ours, theirs, shift) = (Residues.of(target), Residues.of(source), relation.shift)
  by_terms = relation.constant.is_zero()
    and is_informative(ours.values(:terms), theirs.values(relation.view), shift)
  by_differences = relation.view is :terms
    and is_informative(ours.values(:differences), theirs.values(:differences), shift)
  by_terms or by_differences
}
